// Times the turn of each moving float.
import shared_state { KeyQueue, Table, Visitor }
import ./parade { DrummerId }

data Turn { drummer: DrummerId, began: MonotonicTime }

pub type Alarm = time_up(float: Text, drummer: DrummerId)

// Every turn is as long as every other, so they run out in the order in which they began.
pub type TurnClock {
  pub readonly turn_length: Duration,
  turns: Table<Text, Turn> = Table(),
  to_end: KeyQueue<Text> = KeyQueue(),
}

pub fn TurnClock.new(turn_length: Duration) -> TurnClock { TurnClock { turn_length } }

pub fn TurnClock.visit_tables(edit self, edit visitor: Visitor) {
  @turns.visit(edit visitor)
  @to_end.visit(edit visitor)
}

// Call this after each move, with whose turn it now is, or none if the float rests. Nobody has two
// turns without a rest between them, so the same drummer means the same turn.
pub fn TurnClock.follow(edit self, float: Str, whose_turn: DrummerId?, now: MonotonicTime) {
  if @turns.get(float)?.drummer == whose_turn { return }
  @turns.remove(float)
  @to_end.remove(float)

  drummer = whose_turn else return
  @turns.put(float, Turn { drummer, began: now })
  @to_end.push_back(float)
}

// Returns none if no alarm is due. Each is only returned once.
pub fn TurnClock.take_due(edit self, now: MonotonicTime) -> Alarm? {
  float = try @to_end.first()
  if now < @turns.at(float).began + @turn_length { return none }
  @to_end.remove(float)
  :time_up(float, @turns.at(float).drummer)
}

// No alarm is due any sooner than this, even for a turn that hasn't begun yet.
pub fn TurnClock.time_to_alarm(self, now: MonotonicTime) -> Duration {
  began = if @to_end.first() is some(float) { @turns.at(float).began } else { now }
  began + @turn_length - now
}
