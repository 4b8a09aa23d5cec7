test parse {
  " Join  Night Heron "                   => :join("night heron")
  "join 祭"                               => :join("祭")
  "join the night herons of eel market 2" => :join("the night herons of eel market 2")
  "join"                                  => :join("")
  "GO"                                    => :go
  "Look"                                  => :ask(:look)
  " CREW "                                => :ask(:crew)
  "book"                                  => :ask(:book(none))
  "book slope"                            => :ask(:book(Topic.slope))
  "book turn"                             => :ask(:book(Topic.turn))
  "book tower"                            => :ask(:book(Topic.tilt))
  " BOOK\tTower "                         => :ask(:book(Topic.tilt))
  "book wind"                             => :ask(:book(Topic.wind))
  "book crowd"                            => :ask(:book(Topic.crowd))
  "?"                                     => :help
  " \t"                                   => :nothing
  "don ka"                                => :play(Phrase { strokes: [:don, :ka] })
}

expect parse("go left") fails :unknown_syllable
expect parse("crew all") fails :unknown_syllable
expect parse("book tilt") fails :unknown_topic
expect parse("book left") fails :unknown_topic
expect parse("book slope turn") fails :unknown_topic

test "any line is read or refused" (line: Text) {
  _ = parse(line) catch _ { :nothing }
}

type Word = night | heron | nightheron
type Blank = Int where 0 <= it < 25

// This is Unicode's White_Space.
const white_space: Text =
  " \t\n\u{b}\u{c}\r\u{85}\u{a0}\u{1680}\u{2028}\u{2029}\u{202f}\u{205f}\u{3000}"
    + "\u{2000}\u{2001}\u{2002}\u{2003}\u{2004}\u{2005}\u{2006}\u{2007}\u{2008}\u{2009}\u{200a}"

fn spacing(run: [Blank]) -> Text {
  run.map(blank => "{white_space.char_list()[blank]}").join("")
}

test "a name is its words, whatever blanks are around them" (
  words: List<(Blank, List<Blank>, Word)>,
  trailing: List<Blank>,
) {
  typed =
    words.map(((first, more, word)) => "{spacing([first])}{spacing(more)}{word.name}").join("")
  name = words.map(((_, _, word)) => Text(word.name)).join(" ")
  expect parse("join{typed}{spacing(trailing)}") == :join(name)
}

test "any blank does just what a space does, anywhere in any line" {
  line = each(
    " ",
    " join ",
    " join A b ",
    " go ",
    " look ",
    " crew ",
    " book turn ",
    " help ",
    " quit ",
    " don ka ",
  )
  blank = spacing([each(0..25)])
  expect parse(line.replace(" ", blank)) == parse(line)
  expect parse(" book x ".replace(" ", blank)) fails :unknown_topic
}

// Every control character is in this range.
test "a name is taken unless it has a control character that isn't a blank" {
  code = each(0..256)
  is_refused = code is 0..=8 | 0x0e..=0x1f | 0x7f..=0x84 | 0x86..=0x9f
  (start, end) = each(("", "heron"), ("he", "ron"), ("heron", ""), ("", ""))
  line = "join {start}{Char(u8(code))}{end}"
  if is_refused { expect parse(line) fails :bad_name } else { expect parse(line) is :join(_) }
}
