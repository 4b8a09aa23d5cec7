test "floats are kept apart" {
  var town = Town {}, tx = Tx.for_test()
  first = town.join(edit tx, "heron")
  _ = town.take_outbox(first.drummer)

  other = town.join(edit tx, "moon")
  expect town.take_outbox(other.drummer).text.starts_with("You are Crane")
  expect not town.has_output(first.drummer)

  _ = town.join(edit tx, "heron")
  expect town.take_outbox(first.drummer).text.starts_with("Carp climbs up")
}

test "a float goes when its last drummer does, and leaving twice does no harm" {
  var town = Town {}, tx = Tx.for_test()
  first = town.join(edit tx, "heron")
  second = town.join(edit tx, "heron")
  town.leave(edit tx, first)
  town.leave(edit tx, first)
  expect town.floats.at("heron").crew == [second.drummer]

  town.leave(edit tx, second)
  expect town.floats.is_empty() and town.outboxes.is_empty()
}

test "a drummer who never reads is cut off" {
  var town = Town {}, tx = Tx.for_test()
  seat = town.join(edit tx, "heron")
  for _ in 0..1000 { town.look(edit tx, seat) }
  outbox = town.take_outbox(seat.drummer)
  expect outbox.is_last and outbox.text.ends_with("You fell too far behind the parade.\n")
  expect outbox.text.size <= max_outbox_size + 36
}
