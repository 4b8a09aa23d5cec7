expect parse("ka").weight() == 1
expect parse("don doko ka").weight() == 6
expect parse("don don don don").weight() == 12

expect parse("  DON \t Ka ").spoken() == "don ka"

expect parse(" ") fails :no_strokes
expect parse("ka ka ka ka ka") fails :too_many_strokes
expect parse("don left!") fails :unknown_syllable

test "a phrase reads back as it's spoken" (phrase: Phrase) {
  expect parse(phrase.spoken()) == phrase
}
