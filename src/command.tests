type Word = night | heron | nightheron
type Blank = space | tab

fn spacing(run: [Blank]) -> Text {
  run.map(blank => Text(if blank is :tab { "\t" } else { " " })).join("")
}

test "a name is its words, whatever spaces and tabs are around them" (
  words: List<(Blank, List<Blank>, Word)>,
  trailing: List<Blank>,
) {
  typed =
    words.map(((first, more, word)) => "{spacing([first])}{spacing(more)}{word.name}").join("")
  name = words.map(((_, _, word)) => Text(word.name)).join(" ")
  expect parse("join{typed}{spacing(trailing)}") == :join(name)
}

// Every control character is in this range.
test "a name is taken unless it has a control character that isn't a blank" {
  code = each(0..256)
  is_refused = code is 0..=8 | 0x0e..=0x1f | 0x7f..=0x84 | 0x86..=0x9f
  (start, end) = each(("", "heron"), ("he", "ron"), ("heron", ""), ("", ""))
  expect (parse("join {start}{Char(u8(code))}{end}") is :join(_)) == not is_refused
}

test parse {
  "book slope"      => :book(Topic.slope)
  "book turn"       => :book(Topic.turn)
  "book tower"      => :book(Topic.tilt)
  "book wind"       => :book(Topic.wind)
  "book crowd"      => :book(Topic.crowd)
  "book tilt"       => :unknown_topic
  "book left"       => :unknown_topic
  "book slope turn" => :unknown_topic
}
