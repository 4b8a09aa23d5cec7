// The state that all connections share: every float, and what each drummer has yet to be sent.
import shared_state { SharedState, Table, Tx, Visitor }
import tasks
import ./narration
import ./parade { DrummerId, Letter, Parade }
import ./phrase { Phrase }

const max_outbox_size = 64 << 10  // A drummer who falls further behind than this is disconnected.
const output_added = tasks.Notify.new()

// If `is_last` is set, the connection ends once `text` has been sent.
pub data Outbox { text: Text = "", is_last: Bool = false }

pub data Seat { float: Text, drummer: DrummerId }

pub shared port Shared = SharedState<Town>

// A float lasts only while someone is on it, so the limit on connections bounds both tables.
pub type Town {
  floats: Table<Text, Parade> = Table(),
  outboxes: Table<DrummerId, Outbox> = Table(),
  next_id: Int = 0,
}

fn Town.visit_tables(edit self, edit visitor: Visitor) {
  @floats.visit(edit visitor)
  @outboxes.visit(edit visitor)
}

pub fn new() -> SharedState<Town> { shared_state.new(Town {}, Town.visit_tables) }

pub fn Town.join(edit self, edit tx: Tx, float: Str) -> Seat {
  drummer = DrummerId(@next_id)
  letters = @floats.get_or_insert(float, Parade.new()).join(drummer)
  @next_id += 1
  @outboxes.put(drummer, Outbox {})
  @deliver(edit tx, letters)
  Seat { float, drummer }
}

// A cleanup may run twice, so it's safe to leave a seat again.
pub fn Town.leave(edit self, edit tx: Tx, seat: Seat) {
  if not @outboxes.has(seat.drummer) { return }
  @outboxes.remove(seat.drummer)
  letters = @floats.at_to_edit(seat.float).leave(seat.drummer)
  @follow_move(edit tx, seat.float, letters)
}

pub fn Town.go(edit self, edit tx: Tx, seat: Seat, seed: u64) {
  claim before Parade.go(_, passed) { passed == seed }

  letters = @floats.at_to_edit(seat.float).go(seed)
  @follow_move(edit tx, seat.float, letters)
}

pub fn Town.play(edit self, edit tx: Tx, seat: Seat, phrase: Phrase) {
  letters = @floats.at_to_edit(seat.float).play(seat.drummer, phrase)
  @follow_move(edit tx, seat.float, letters)
}

pub fn Town.look(edit self, edit tx: Tx, seat: Seat) {
  letters = @floats.at(seat.float).look(seat.drummer)
  @deliver(edit tx, letters)
}

// Delivers a move's letters, and has apprentices play until it's the turn of someone who's aboard.
// If nobody is, they reach the corner, where the leavers climb down and so empty the float.
fn Town.follow_move(edit self, edit tx: Tx, float: Str, letters: [Letter]) {
  @deliver(edit tx, letters)
  while @floats.at_to_edit(float).stand_in() is some(more) { @deliver(edit tx, more) }
  if @floats.at(float).crew.is_empty() { @floats.remove(float) }
}

fn Town.deliver(edit self, edit tx: Tx, letters: [Letter]) {
  for letter in letters {
    edit outbox = @outboxes.get_to_edit(letter.to) else continue  // A leaver has none.
    if outbox.is_last { continue }
    text = narration.text(letter.notice)
    outbox.is_last = outbox.text.size + text.size > max_outbox_size
    outbox.text.add(if outbox.is_last { "You fell too far behind the parade.\n" } else { text })
    tx.wake_all(output_added_for(letter.to))
  }
}

pub fn output_added_for(drummer: DrummerId) -> tasks.Notify { output_added.derive(Int(drummer)) }

pub fn Town.has_output(self, drummer: DrummerId) -> Bool {
  not @outboxes.at(drummer).text.is_empty()
}

pub fn Town.take_outbox(edit self, drummer: DrummerId) -> Outbox {
  replace(edit @outboxes.at_to_edit(drummer), Outbox {})
}
