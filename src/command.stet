// Reads a line that a player typed.
import unicode
import ./bad_line { BadLine }
import ./phrase { Phrase }
import ./street { Topic }
import ./words

pub type Command = join(float: Text) | go | play(Phrase) | ask(Question) | help | quit | nothing

// A question changes nothing on a float, and only its asker gets the answer.
pub type Question = look | crew | book(Topic?)

// Any line that isn't a command is meant as a phrase.
pub fn parse(typed: Str) -> Command fails BadLine {
  line = unicode.words(typed).join(" ")
  match line.lower_ascii().words().list() {
    [] => :nothing
    ["join", ..] if line.chars.any(c => unicode.category(c) is :control) => fail BadLine.bad_name
    ["join", ..] => :join(unicode.name_key(line["join".size..]))
    ["go"] => :go
    ["look"] => :ask(:look)
    ["crew"] => :ask(:crew)
    ["book"] => :ask(:book(none))
    ["book", name] if topic_named(name) is some(topic) => :ask(:book(topic))
    ["book", ..] => fail BadLine.unknown_topic
    ["help"] | ["?"] => :help
    ["quit"] => :quit
    else => :play(phrase.parse(line))
  }
}

fn topic_named(name: Str) -> Topic? {
  Topic.all.first_where(topic => words.topic_name(topic) == name)
}
