// Hands `sent` over as a connection does, in pieces that stop at each LF.
fn lines_in(sent: [u8], piece_size: Int) -> List<Line> {
  var reader = LineReader.new(), lines = List<Line>(), at = 0
  while at < sent.size {
    rest = sent[at..]
    piece = rest.first_items(min(piece_size, rest.find_or_end('\n') + 1))
    if reader.add(piece) is some(line) { lines.push(line) }
    at += piece.size
  }

  lines
}

test "a line has up to 256 bytes besides its ending, and leaves nothing behind for the next" {
  size = each(0, 1, 255, 256, 257, 258, 259, 1000)
  typed = each("x", "\r").repeat(max(size - 1, 0)) + "x".repeat(min(size, 1))
  expected: Line = if size <= 256 { :typed(typed) } else { :too_long }
  expect lines_in("{typed}{each("\n", "\r\n")}祭\nhalf", each(1, 2, 7, 2000))
    == [expected, :typed("祭")]
}

expect lines_in(concat(["caf", [0xe9], "\n"]), 2) == [:not_utf8]
