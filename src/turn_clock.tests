type Float = heron | moon | eel
type Drummer = Int where 0 <= it < 2
type Step = move(Float, whose_turn: Drummer?) | tick

// The model counts the ticks of each float's turn, and a turn is four of them.
test "each float's turn is warned of at three quarters, and ends on time, whatever the others do" (
  steps: List<Step>,
) {
  var clock = TurnClock.new(4s), now = Clock.monotonic(), model = Map<Float, (DrummerId, Int)>()
  var quiet_until = now
  for step in steps + List.filled(5, Step.tick) {
    var expected = List<Alarm>()
    match step {
      :move(float, whose_turn) => {
        drummer = whose_turn.map(id => DrummerId(2 * Int(float) + id))
        clock.follow(float.name, drummer, now)
        if model.get(float)?.0 != drummer { model.swap_remove(float) }
        if drummer is some(id) { _ = model.get_or_insert(float, (id, 0)) }
      }
      :tick => {
        now += 1s
        for float, edit turn in model {
          turn.1 += 1
          if turn.1 == 3 { expected.push(:warning(turn.0)) }
          if turn.1 == 4 { expected.push(:time_up(float.name, turn.0)) }
        }
      }
    }

    // As in the town, the clock is only asked once the time that it last gave has passed.
    var rung = List<Alarm>()
    if now >= quiet_until {
      while clock.take_due(now) is some(alarm) { rung.push(alarm) }
      quiet_until = now + clock.time_to_alarm(now)
      expect quiet_until > now
    }

    expect rung.size == expected.size and expected.all(alarm => rung.has(alarm))
  }

  for float in Float.all { clock.follow(float.name, none, now) }
  expect clock.turns.is_empty() and clock.to_warn.is_empty() and clock.to_end.is_empty()
}
