// The state that all connections share: every float, and what each drummer has yet to be sent.
import shared_state { SharedState, Table, Tx, Visitor }
import tasks
import ./command { Question }
import ./float { Float }
import ./letter { DrummerId, Letter }
import ./messages
import ./narration
import ./parade { Parade }
import ./phrase { Phrase }
import ./turn_clock { TurnClock }

const max_outbox_size = 64 << 10  // A drummer who falls further behind than this is disconnected.
const output_added = tasks.Notify.new()

// If `is_last` is set, the connection ends once `text` has been sent.
pub data Outbox { text: Text = "", is_last: Bool = false }

pub data Seat { float: Text, drummer: DrummerId }

pub shared port Shared = SharedState<Town>

// A float lasts only while someone is on it, so the limit on connections bounds every table.
pub type Town {
  floats: Table<Text, Float> = Table(),
  outboxes: Table<DrummerId, Outbox> = Table(),
  clock: TurnClock,
  next_id: Int = 0,
}

fn Town.visit_tables(edit self, edit visitor: Visitor) {
  @floats.visit(edit visitor)
  @outboxes.visit(edit visitor)
  @clock.visit_tables(edit visitor)
}

pub fn new(turn_length: Duration) -> SharedState<Town> {
  shared_state.new(Town { clock: TurnClock.new(turn_length) }, Town.visit_tables)
}

pub fn Town.turn_length(self) -> Duration { @clock.turn_length }

pub fn Town.join(edit self, edit tx: Tx, float: Str) -> Seat {
  is_new = not @floats.has(float)
  if is_new { @floats.put(float, Float.new()) }

  drummer = DrummerId(@next_id)
  letters = @floats.at_to_edit(float).join(drummer, Clock.monotonic())
  @next_id += 1
  @outboxes.put(drummer, Outbox {})
  @deliver(edit tx, letters)
  if is_new { @post(edit tx, drummer, messages.new_float) }
  Seat { float, drummer }
}

// A drummer who runs out of time is off the float a little before their connection ends. Any move
// that it makes in between is ignored.
fn Town.is_aboard(self, seat: Seat) -> Bool {
  @floats.get(seat.float) is some(float) and float.parade.is_aboard(seat.drummer)
}

// A cleanup may run twice, so it's safe to leave a seat again.
pub fn Town.leave(edit self, edit tx: Tx, seat: Seat) {
  @outboxes.remove(seat.drummer)
  @unseat(edit tx, seat)
}

fn Town.unseat(edit self, edit tx: Tx, seat: Seat) {
  if not @is_aboard(seat) { return }
  letters = @floats.at_to_edit(seat.float).parade.leave(seat.drummer)
  @follow_move(edit tx, seat.float, letters)
}

pub fn Town.go(edit self, edit tx: Tx, seat: Seat, seed: u64) {
  claim before Parade.go(_, passed) { passed == seed }

  if not @is_aboard(seat) { return }
  letters = @floats.at_to_edit(seat.float).parade.go(seed)
  @follow_move(edit tx, seat.float, letters)
}

pub fn Town.play(edit self, edit tx: Tx, seat: Seat, phrase: Phrase) {
  if not @is_aboard(seat) { return }
  letters = @floats.at_to_edit(seat.float).parade.play(seat.drummer, phrase)
  @follow_move(edit tx, seat.float, letters)
}

// Going by the outbox keeps an answer in step with the other letters. So an entry in the book never
// gets ahead of the reveal that it came from.
pub fn Town.answer(edit self, edit tx: Tx, seat: Seat, question: Question) {
  if not @is_aboard(seat) { return }
  parade = @floats.at(seat.float).parade
  letters = match question {
    :look => parade.look(seat.drummer)
    :crew => parade.call_roll(seat.drummer)
    :book(topic) => parade.read_book(seat.drummer, topic)
  }

  @deliver(edit tx, letters)
}

// Runs beside the connections, so a turn ends on time whatever its drummer's task is waiting for.
pub fn keep_time() {
  loop {
    pause = shared_state.read(Shared, town => town.clock.time_to_alarm(Clock.monotonic()))
    if tasks.sleep(pause) is not :woke { return }
    tasks.isolated(() => {
      while shared_state.change(Shared, (town, tx) => town.ring_alarm(edit tx)) {}
    }) catch why {
      // The alarm is still due, and would hold up those of every other float.
      Log.line("dropping a turn's alarm: {why}")
      _ = shared_state.change(Shared, (town, _) => town.clock.take_due(Clock.monotonic()))
    }
  }
}

// Returns false if none was due.
fn Town.ring_alarm(edit self, edit tx: Tx) -> Bool {
  alarm = @clock.take_due(Clock.monotonic()) else return false
  match alarm {
    :warning(drummer) => @post(edit tx, drummer, messages.hurry)
    :time_up(float, drummer) => {
      @post(edit tx, drummer, messages.out_of_time, is_last: true)
      @unseat(edit tx, Seat { float, drummer })
    }
  }

  true
}

// Delivers a move's letters, and has apprentices play until it's the turn of someone who's aboard.
// If nobody is, they reach the corner, where the leavers climb down and so empty the float.
fn Town.follow_move(edit self, edit tx: Tx, float: Str, letters: [Letter]) {
  @deliver(edit tx, letters)
  while @floats.at_to_edit(float).parade.stand_in() is some(more) { @deliver(edit tx, more) }
  @clock.follow(float, @floats.at(float).parade.whose_turn(), Clock.monotonic())
  if @floats.at(float).parade.crew.is_empty() { @floats.remove(float) }
}

fn Town.deliver(edit self, edit tx: Tx, letters: [Letter]) {
  for letter in letters {
    @post(edit tx, letter.to, narration.text(letter.notice, @turn_length()))
  }
}

fn Town.post(edit self, edit tx: Tx, to: DrummerId, text: Str, is_last: Bool = false) {
  edit outbox = @outboxes.get_to_edit(to) else return  // A leaver has none.
  if outbox.is_last { return }
  is_full = outbox.text.size + text.size > max_outbox_size
  outbox.is_last = is_last or is_full
  outbox.text.add(if is_full { messages.fell_behind } else { text })
  tx.wake_all(output_added_for(to))
}

pub fn output_added_for(drummer: DrummerId) -> tasks.Notify { output_added.derive(Int(drummer)) }

pub fn Town.has_output(self, drummer: DrummerId) -> Bool {
  not @outboxes.at(drummer).text.is_empty()
}

pub fn Town.take_outbox(edit self, drummer: DrummerId) -> Outbox {
  replace(edit @outboxes.at_to_edit(drummer), Outbox {})
}
