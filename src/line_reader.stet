// Puts the bytes that a player sends together into lines, however they're split.
import ./bad_line { BadLine }

pub const max_line_size = 256

// `size` counts all of the line so far. `kept` leaves out telnet's option requests at its start,
// and stops growing once it's too long.
pub type LineReader { kept: List<u8> = [], size: Int = 0 }

pub fn LineReader.new() -> LineReader { LineReader {} }

// Returns the line that this piece ends, if it ends one. After a bad line, the next starts afresh.
pub fn LineReader.add(edit self, piece: [u8]) -> Text? fails BadLine {
  require piece.find_or_end('\n') >= piece.size - 1

  for byte in piece {
    if @kept is [0xff, 0xfb..=0xfe] {
      @kept.clear()  // This byte is the option of a telnet request, even if it's an LF.
    } else if byte == '\n' {
      return replace(edit self, LineReader.new()).line()
    } else if @kept.size <= max_line_size {
      @kept.push(byte)
    }

    @size += 1
  }

  none
}

fn LineReader.line(self) -> Text fails BadLine {
  cr_size = if @kept.ends_with("\r") { 1 } else { 0 }
  if @size - cr_size > max_line_size { fail BadLine.too_long }

  // Replacing the bytes that can't be read would make different floats' names the same.
  @kept[..@kept.size - cr_size].utf8() else fail BadLine.not_utf8
}
