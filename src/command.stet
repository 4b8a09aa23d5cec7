// Reads a line that a player typed.
import unicode
import ./bad_line { BadLine }
import ./phrase { Phrase }
import ./street { Topic }
import ./words

pub type Command =
  | join(float: Text)
  | go
  | play(Phrase)
  | look
  | crew
  | book(Topic?)
  | help
  | quit
  | nothing

// Any line that isn't a command is meant as a phrase.
pub fn parse(typed: Str) -> Command fails BadLine {
  line = unicode.words(typed).join(" ")
  match line.lower_ascii().words().list() {
    [] => :nothing
    ["join", ..] if line.chars.any(c => unicode.category(c) is :control) => fail BadLine.bad_name
    ["join", ..] => :join(unicode.name_key(line["join".size..]))
    ["go"] => :go
    ["look"] => :look
    ["crew"] => :crew
    ["book"] => :book(none)
    ["book", name] if topic_named(name) is some(topic) => :book(topic)
    ["book", ..] => fail BadLine.unknown_topic
    ["help"] | ["?"] => :help
    ["quit"] => :quit
    else => :play(phrase.parse(line))
  }
}

fn topic_named(name: Str) -> Topic? {
  Topic.all.first_where(topic => words.topic_name(topic) == name)
}

expect parse(" Join  Night Heron ") == :join("night heron")
expect parse("join 祭") == :join("祭")
expect parse("join the night herons of eel market 2") == :join("the night herons of eel market 2")
expect parse("join") == :join("")
expect parse("GO") == :go
expect parse("Look") == :look
expect parse(" CREW ") == :crew
expect parse("crew all") fails :unknown_syllable
expect parse("book") == :book(none)
expect parse(" BOOK\tTower ") == :book(Topic.tilt)
expect parse("?") == :help
expect parse(" \t") == :nothing
expect parse("don ka") == :play(Phrase { strokes: [:don, :ka] })
expect parse("go left") fails :unknown_syllable

test "any line is read or refused" (line: Text) {
  _ = parse(line) catch _ { :nothing }
}
