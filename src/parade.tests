import ./language
import ./phrase { parse }
import ./place { CrewSize }

// Drummer 0 is the Crane, drummer 1 is the Carp, and so on.
fn crew_of(size: Int, seed: Int = 1) -> Parade {
  var parade = Parade.new(seed)
  for id in 0..size { _ = parade.join(DrummerId(id)) }
  parade
}

// Plays one stretch, in which each drummer goes only by the letter that says it's their turn.
fn Parade.ride(edit self, choose: fn(View) -> Phrase) {
  var letters = @go()
  while letters.first_where(letter => letter.notice is :your_turn(_)) is some(letter) {
    :your_turn(view) = letter.notice else panic("it was just found")
    letters = @play(letter.to, choose(view))
  }
}

test "a float takes three to five drummers" {
  var pair = crew_of(2), full = crew_of(5)
  expect pair.go() fails :too_few
  expect full.join(DrummerId(5)) fails :float_is_full
}

test "a phrase is only taken in its drummer's turn" {
  var parade = crew_of(3)
  expect parade.play(DrummerId(0), parse("don")) fails :not_moving
  _ = parade.go()
  expect parade.go() fails :already_moving
  expect parade.play(DrummerId(1), parse("don")) fails :out_of_turn
  _ = parade.play(DrummerId(0), parse("don"))
  expect parade.play(DrummerId(0), parse("don")) fails :out_of_turn
}

test "a crew with a language keeps every lantern" (size: CrewSize, seed: Int) {
  var parade = crew_of(size, seed)
  for _ in 0..8 { parade.ride(language.choose_phrase) }
  expect parade.progress == Progress { corner: 8, lanterns: 40 }
}

test "a crew that spills every lantern still reaches the shrine, and can parade again" {
  var parade = crew_of(3)
  for _ in 0..8 { parade.ride(_ => parse("don don don don")) }
  expect parade.progress == Progress { corner: 8, lanterns: 0 }
  _ = parade.go()
  expect parade.progress == Progress { corner: 0, lanterns: 40 }
}

test "a latecomer watches until the corner, and is then dealt in" {
  var parade = crew_of(3)
  _ = parade.go()
  late = DrummerId(3)
  expect parade.join(late).has(Letter { to: late, notice: :watching })
  expect parade.play(late, parse("ka")) fails :out_of_turn
  for id in 0..3 { _ = parade.play(DrummerId(id), parse("ka")) }
  expect parade.go().any(letter => letter.to == late and letter.notice is :told(_))
}
