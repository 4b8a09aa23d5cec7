// Times the turn of each moving float.
import shared_state { KeyQueue, Table, Visitor }
import ./letter { DrummerId }

data Turn { drummer: DrummerId, began: MonotonicTime }

pub type Alarm = warning(DrummerId) | time_up(float: Text, drummer: DrummerId)

// Every turn is as long as every other, so both queues of floats are in the order that they fall
// due.
pub type TurnClock {
  pub readonly turn_length: Duration,
  turns: Table<Text, Turn> = Table(),
  to_warn: KeyQueue<Text> = KeyQueue(),
  to_end: KeyQueue<Text> = KeyQueue(),
}

pub fn TurnClock.new(turn_length: Duration) -> TurnClock { TurnClock { turn_length } }

pub fn TurnClock.visit_tables(edit self, edit visitor: Visitor) {
  @turns.visit(edit visitor)
  @to_warn.visit(edit visitor)
  @to_end.visit(edit visitor)
}

// Call this after each move, with whose turn it now is, or none if the float rests. Nobody has two
// turns without a rest between them, so the same drummer means the same turn.
pub fn TurnClock.follow(edit self, float: Str, whose_turn: DrummerId?, now: MonotonicTime) {
  if @turns.get(float)?.drummer == whose_turn { return }
  @turns.remove(float)
  @to_warn.remove(float)
  @to_end.remove(float)

  drummer = whose_turn else return
  @turns.put(float, Turn { drummer, began: now })
  @to_warn.push_back(float)
  @to_end.push_back(float)
}

// Returns none if no alarm is due. Each is only returned once.
pub fn TurnClock.take_due(edit self, now: MonotonicTime) -> Alarm? {
  if @time_to_warning(now) <= 0s and @to_warn.pop_front() is some(float) {
    return :warning(@turns.at(float).drummer)
  }

  if @time_to_end(now) <= 0s and @to_end.pop_front() is some(float) {
    return :time_up(float, @turns.at(float).drummer)
  }

  none
}

// No alarm is due any sooner than this, even for a turn that hasn't begun yet.
pub fn TurnClock.time_to_alarm(self, now: MonotonicTime) -> Duration {
  min(@time_to_warning(now), @time_to_end(now))
}

fn TurnClock.time_to_warning(self, now: MonotonicTime) -> Duration {
  @turn_length * 3 / 4 - @longest_wait(@to_warn, now)
}

fn TurnClock.time_to_end(self, now: MonotonicTime) -> Duration {
  @turn_length - @longest_wait(@to_end, now)
}

fn TurnClock.longest_wait(self, floats: KeyQueue<Text>, now: MonotonicTime) -> Duration {
  if floats.first() is some(float) { now - @turns.at(float).began } else { 0s }
}
