// What the tests of reading and of writing bedGraph share.
import half { F16 }
import ../coverage { Track }
import ../samples { zero }
import ./pieces { pieces_of }

// This has a header, a line of chr2 among chr1's, two lines that merge, and gaps.
pub const interleaved_text =
  "track type=bedGraph\nchr1 2 5 10\nchr2 0 1 7\nchr1 5 6 10.0\nchr1 8 9 30"

// Reads text all at once or a byte at a time. A test that calls this runs both ways.
pub fn read(text: [u8], sizes: [(Text, Int)]? = none, gap: F16 = zero) -> Track {
  if each(true, false) { return Track.from_bedgraph(text, gap, sizes) }
  read_in_pieces(text, [1], sizes, gap)
}

pub fn read_in_pieces(
  text: [u8],
  piece_sizes: [Int],
  sizes: [(Text, Int)]? = none,
  gap: F16 = zero,
) -> Track {
  var pieces = pieces_of(text, piece_sizes)
  Track.load_bedgraph(gap, sizes, () => pieces.pop_front())
}
