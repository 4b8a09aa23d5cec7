type Word = night | heron | nightheron
type Blank = space | tab

fn spacing(run: [Blank]) -> Text {
  run.map(blank => Text(if blank is :tab { "\t" } else { " " })).join("")
}

test "a name is its words, whatever spaces and tabs are around them" (
  words: List<(Blank, List<Blank>, Word)>,
  trailing: List<Blank>,
) {
  typed =
    words.map(((first, more, word)) => "{spacing([first])}{spacing(more)}{word.name}").join("")
  name = words.map(((_, _, word)) => Text(word.name)).join(" ")
  expect parse("join{typed}{spacing(trailing)}") == :join(name)
}

test parse {
  "book slope"      => :book(Topic.slope)
  "book turn"       => :book(Topic.turn)
  "book tower"      => :book(Topic.tilt)
  "book wind"       => :book(Topic.wind)
  "book crowd"      => :book(Topic.crowd)
  "book tilt"       => :unknown_topic
  "book left"       => :unknown_topic
  "book slope turn" => :unknown_topic
}
