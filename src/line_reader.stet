// Puts the pieces that a player sends together into lines, however they're split.
import ./bad_line { BadLine }

pub const max_line_size = 256

pub type Ending = lf | crlf

// Some or all of one line. `ending` is what came after `bytes`, or none if nothing has yet.
pub data Piece { bytes: List<u8>, ending: Ending? }

// `size` counts all of the line so far. `kept` leaves out telnet's option requests at its start,
// and stops growing once it's too long.
pub type LineReader { kept: List<u8> = [], size: Int = 0 }

pub fn LineReader.new() -> LineReader { LineReader {} }

// Returns the line that this piece ends, if it ends one. After a bad line, the next starts afresh.
pub fn LineReader.add(edit self, piece: Piece) -> Text? fails BadLine {
  require not piece.bytes.has('\n')

  for byte in piece.bytes { @push(byte) }
  ending = try piece.ending

  // A telnet option can be any byte, even the first of what looked like an ending.
  if @awaits_option() {
    @push(if ending is :lf { '\n' } else { '\r' })
    if ending is :lf { return none }
  }

  replace(edit self, LineReader.new()).line(ending)
}

fn LineReader.awaits_option(self) -> Bool { @kept is [0xff, 0xfb..=0xfe] }

fn LineReader.push(edit self, byte: u8) {
  if @awaits_option() { @kept.clear() } else if @kept.size <= max_line_size { @kept.push(byte) }

  @size += 1
}

fn LineReader.line(self, ending: Ending) -> Text fails BadLine {
  // A CR LF may have been split, which leaves its CR among the bytes.
  cr_size = if ending is :lf and @kept.ends_with("\r") { 1 } else { 0 }
  if @size - cr_size > max_line_size { fail BadLine.too_long }

  // Replacing the bytes that can't be read would make different floats' names the same.
  @kept[..@kept.size - cr_size].utf8() else fail BadLine.not_utf8
}
