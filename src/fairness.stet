// Why a crew has to talk. Nothing here runs in the server. fairness.tests shows the other half:
// that a crew that does talk can survive every street.
import ./street { Street, Topic }
import ./stretch { Play, agree_on, lean_by_the_rules, safe_lean }

spec fn spills(street: Street, plays: [Play]) -> Bool {
  not (-safe_lean <= lean_by_the_rules(street, plays) <= safe_lean)
}

// Whatever one drummer is told, and even if they choose everybody's phrases, those phrases spill on
// some street that fits their clue. It has the same wind and crowd, so the same crew can be dealt
// it.
pub proof fn nobody_can_manage_alone(street: Street, topic: Topic, plays: [Play]) {
  claim any other: Street {
    agree_on(topic, street, other)
      and other.wind == street.wind
      and other.crowd == street.crowd
      and spills(other, plays)
  }

  if topic is :tilt {
    prove spills(Street { ..street, slope: :downhill, turn: :left }, plays)
      or spills(Street { ..street, slope: :downhill, turn: :right }, plays)
  } else {
    prove spills(Street { ..street, tilt: -2 }, plays)
      or spills(Street { ..street, tilt: 2 }, plays)
  }
}

// Nor can a crew get by if each drummer just answers their own clue, without listening. Here one
// plays `if_uphill` or `if_downhill`, another plays `if_left` or `if_right`, and the rest play
// `others`. One of the four streets spills.
pub proof fn a_crew_has_to_listen(
  street: Street,
  if_uphill: Play,
  if_downhill: Play,
  if_left: Play,
  if_right: Play,
  others: [Play],
) {
  claim spills(Street { ..street, slope: :uphill, turn: :left }, others + [if_uphill, if_left])
    or spills(Street { ..street, slope: :uphill, turn: :right }, others + [if_uphill, if_right])
    or spills(Street { ..street, slope: :downhill, turn: :left }, others + [if_downhill, if_left])
    or spills(Street { ..street, slope: :downhill, turn: :right }, others + [if_downhill, if_right])
}
