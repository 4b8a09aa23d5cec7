expect text(RollCall { reader: :carp, statuses: [:waiting, :waiting], is_moving: false }) == """
  Crane         front left
  Carp (you)    front right
  Three places are free.

  """

expect text(RollCall {
  reader: :turtle,
  statuses: [3, 4, 0, 1, 2].map(turn => Status.would_play(turn)),
  is_moving: false,
}) == """
  Crane         front left   plays fourth
  Carp          front right  plays fifth
  Fox           back left    plays first
  Hare          back right   plays second
  Turtle (you)  middle left  plays third
  The float is full.

  """

expect text(RollCall {
  reader: :hare,
  statuses: [:still_to_play, :has_played, :is_playing, :watching],
  is_moving: true,
}) == """
  Crane         front left   still to play
  Carp          front right  has played
  Fox           back left    playing now
  Hare (you)    back right   watching
  One place is free, unless someone else has joined during this stretch.

  """

test "a roll call fits seven lines of 80 columns, and marks only its reader" {
  size = each(1..6)
  reader = Place.all[each(0..size)]
  status = each(Status.waiting, :would_play(1), :has_played, :is_playing, :still_to_play, :watching)
  shown =
    text(RollCall { reader, statuses: List.filled(size, status), is_moving: each(true, false) })
  expect shown.lines().size == size + 1 and shown.lines().all(line => line.size <= 80)
  expect shown.count("(you)") == 1 and shown.contains("{reader.title} (you)")
}
