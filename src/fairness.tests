import ./language
import ./place { CrewSize, Side }
import ./street { Slope, topics }
import ./stretch { Part, Stretch, is_upright, order_of_play }

fn every_street(size: CrewSize) -> List<Street> {
  shoves: List<Side?> = [none, :left, :right]
  var streets = List<Street>()
  for slope in Slope.all {
    for turn in Side.all {
      for tilt in -2..=2 {
        for wind in shoves[..if size >= 4 { 3 } else { 1 }] {
          for crowd in shoves[..if size == 5 { 3 } else { 1 }] {
            streets.push(Street { slope, turn, tilt, wind, crowd })
          }
        }
      }
    }
  }

  streets
}

fn every_order(items: [Topic]) -> List<List<Topic>> {
  if items.is_empty() { return [[]] }
  items.flat_map(
    first => every_order(items.filter(item => item != first)).map(rest => rest + [first])
  )
}

fn survives(street: Street, parts: [Part]) -> Bool {
  var stretch = Stretch.new(street, copy parts)
  while stretch.next_to_play() is some(place) {
    view = stretch.view(place) else panic("it's their turn")
    stretch.play(place, language.choose_phrase(view))
  }

  is_upright(stretch.outcome()?.lean else panic("everyone has played"))
}

test "one language survives every street, in every order of play, whoever is told what" {
  set_time_limit(120s)
  var deals = 0
  for size in 3..=5 {
    streets = every_street(size)
    for corner in 0..size {
      order = order_of_play(size, corner)
      for told in every_order(topics(size)) {
        parts = List.filled_by(size, at => Part { place: order[at], topic: told[at] })
        expect streets.filter(street => not survives(street, parts)) == []
        deals += streets.size
      }
    }
  }

  expect deals == 171_180
}
