type Line = typed(Text) | bad(BadLine)

// Hands `sent` over as a connection does, in pieces that stop at each LF.
fn pieces_of(sent: [u8], piece_size: Int, finds_crlf: Bool) -> List<Piece> {
  var pieces = List<Piece>(), at = 0
  while at < sent.size {
    rest = sent[at..]
    taken = rest.first_items(min(piece_size, rest.find_or_end('\n') + 1))
    at += taken.size
    if finds_crlf and taken.strip_suffix("\r\n") is some(bytes) {
      pieces.push(Piece { bytes, ending: :crlf })
    } else if taken.strip_suffix("\n") is some(bytes) {
      pieces.push(Piece { bytes, ending: :lf })
    } else {
      pieces.push(Piece { bytes: taken, ending: none })
    }
  }

  pieces
}

fn lines_from(pieces: [Piece]) -> List<Line> {
  var reader = LineReader.new()
  pieces.filter_map(piece => Line.typed(try reader.add(piece)) catch problem { Line.bad(problem) })
}

// It mustn't matter whether a CR comes as the last of the bytes, or as part of the ending.
fn lines_in(sent: [u8], piece_size: Int) -> List<Line> {
  lines = lines_from(pieces_of(sent, piece_size, finds_crlf: false))
  expect lines_from(pieces_of(sent, piece_size, finds_crlf: true)) == lines
  lines
}

test "a line has up to 256 bytes besides its ending, and leaves nothing behind for the next" {
  size = each(0, 1, 255, 256, 257, 258, 259, 1000)
  typed = each("x", "\r").repeat(max(size - 1, 0)) + "x".repeat(min(size, 1))
  expected: Line = if size <= 256 { :typed(typed) } else { :bad(:too_long) }
  expect lines_in("{typed}{each("\n", "\r\n")}祭\nhalf", each(1, 2, 7, 2000))
    == [expected, :typed("祭")]
}

expect lines_in(concat(["caf", [0xe9], "\n"]), 2) == [:bad(:not_utf8)]
expect lines_in("x\r\r\n", 2000) == [:typed("x\r")]

// An option can be any byte, even CR or LF.
test "any of telnet's requests is dropped from the start of a line, but counts toward its size" {
  request: List<u8> = [0xff, u8(each(0xfb..=0xfe)), u8(each(0..256))]
  for (count, size) in [(1, 0), (2, 4), (1, 253), (1, 254), (85, 1), (86, 0), (200, 4)] {
    typed = "x".repeat(size)
    expected: Line = if 3 * count + size <= 256 { :typed(typed) } else { :bad(:too_long) }
    line = concat([List.filled(count, request).join([]), typed])
    for piece_size in [2, 2000] {
      expect lines_in(concat([line, "\n", line, "\r\n"]), piece_size) == [expected, expected]
    }
  }
}

test "nothing else that has an FF is taken for a request" {
  verb = u8(each(0..256))
  if verb is not 0xfb..=0xfe {
    expect lines_in([0xff, verb, 'x', '\n'], 1)[0] == :bad(:not_utf8)
  }

  expect lines_in([' ', 0xff, verb, 'x', '\n'], 1)[0] == :bad(:not_utf8)
}
