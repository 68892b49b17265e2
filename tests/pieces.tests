// Sources and failures for the tests of the calls that read or write a piece at a time.

// Splits bytes into pieces of these sizes, going around the list until the bytes run out. A size of
// 0 gives an empty piece, even after the last byte.
pub fn pieces_of(bytes: [u8], sizes: [Int]) -> Deque<List<u8>> {
  require sizes.any(size => size > 0)

  var pieces = Deque<List<u8>>(), given = 0
  loop {
    size = sizes[pieces.size % sizes.size]
    if given == bytes.size and size > 0 { return pieces }
    piece = bytes[given..].first_items(size)
    given += piece.size
    pieces.push_back(copy piece)
  }
}

test "pieces have each size in turn" {
  expect pieces_of("abc", [2]).map(piece => piece.utf8_lossy()) == ["ab", "c"]
  expect pieces_of("abc", [2, 0]).map(piece => piece.utf8_lossy()) == ["ab", "", "c", ""]
}

pub data Unplugged {}
pub data DiskFull {}

// Returns the next piece of a source that fails where it should have ended.
pub fn next_until_unplugged(edit pieces: Deque<List<u8>>) -> List<u8>? {
  if pieces.is_empty() { fail Unplugged {} }
  pieces.pop_front()
}
