import half { F16 }
import ../coverage { BadName, Track }
import ../samples { chromosome_of, depth, mark, minus_zero, nan, other_nan, zero }
import ./bedgraph_samples { interleaved_text, read }
import ./pieces { DiskFull }

// Returns the text that has these lines, with a tab for each space.
fn tabbed(rows: [Str]) -> Text { rows.map(row => row.replace(" ", "\t") + "\n").join("") }

// The sizes put chr2 first, and add a chrM that's all gap.
fn sample_with_gaps() -> Track {
  read(interleaved_text, [("chr2", 3), ("chrM", 4), ("chr1", 10)])
}

test "each run is a line, in the track's order" {
  expect sample_with_gaps().to_bedgraph() == tabbed([
    "chr2 0 1 7", "chr2 1 3 0", "chrM 0 4 0", "chr1 0 2 0", "chr1 2 6 10", "chr1 6 8 0",
    "chr1 8 9 30", "chr1 9 10 0",
  ])
}

test "runs of the gap value are left out" {
  expect sample_with_gaps().to_bedgraph(zero)
    == tabbed(["chr2 0 1 7", "chr1 2 6 10", "chr1 8 9 30"])
}

test "values are rounded when they're read, and written with the fewest places" {
  values = "2048 2049 2051 1e-1 -0 0 NaN 65519 0.15625 6e-8 -inf 4104".words().list()
  text = List.filled_by(values.size, base => "c {base} {base + 1} {values[base]}").join("\n")
  expect Track.from_bedgraph(text, zero).to_bedgraph(zero) == tabbed([
    "c 0 2 2048", "c 2 3 2052", "c 3 4 0.1", "c 4 5 -0", "c 6 7 nan", "c 7 8 65504", "c 8 9 0.1562",
    "c 9 10 0.00000006", "c 10 11 -inf", "c 11 12 4104",
  ])
}

test "a value that's too small for a half float is read as a zero, with its sign" {
  track = read("c 0 1 2e-8\nc 1 2 4e-8\nc 2 3 -2e-8\n")
  expect track.to_bedgraph(zero) == tabbed(["c 1 2 0.00000006", "c 2 3 -0"])
}

test "a gap leaves out only its own bits, unless it's a NaN" {
  var track = Track {}
  track.chromosomes["c"] = chromosome_of([(zero, 1), (minus_zero, 1), (nan, 1), (other_nan, 1)])
  expect track.to_bedgraph(minus_zero) == tabbed(["c 0 1 0", "c 2 3 nan", "c 3 4 nan"])
  expect track.to_bedgraph(each(nan, other_nan, F16.from_bits(0x7c01)))
    == tabbed(["c 0 1 0", "c 1 2 -0"])
}

test "a long run takes no time" {
  var track = Track {}
  track.chromosomes["c"] = chromosome_of([(zero, 1), (depth(2.0), Int.max_value() - 1)])
  expect track.to_bedgraph(zero) == "c\t1\t9223372036854775807\t2\n"
}

test "a track with no runs gives no text" {
  var track = Track {}
  expect track.to_bedgraph() == ""
  _ = track.get_or_add("c")
  expect track.to_bedgraph() == ""
}

test "writing with a gap and reading without sizes loses the gaps that no line follows" {
  track = read("chr1 0 4 10\nchr1 4 10 0\nchrY 0 10 0\n")
  expect (try track.get("chr1")).median(0, 10) == 0.0

  read_back = read(track.to_bedgraph(zero))
  expect read_back.get("chrY") is none
  chr1 = try read_back.get("chr1")
  expect chr1.length == 4 and chr1.median(0, 4) == 10.0
}

test "text that was cut off inside a value is read, and the rest of its chromosome is gap" {
  track = read("chr1 0 5 10\nchr1 5 9 3", [("chr1", 12)])
  expect track.to_bedgraph() == tabbed(["chr1 0 5 10", "chr1 5 9 3", "chr1 9 12 0"])
}

test "appending to a copy of a loaded track changes only the copy" {
  loaded = Track.from_bytes(read("chr1 0 5 10\nchr1 5 9 30\n").to_bytes())
  var longer = copy loaded
  longer.get_or_add("chr1").append_run(depth(30.0), 3)
  expect longer.to_bedgraph() == tabbed(["chr1 0 5 10", "chr1 5 12 30"])
  expect (try longer.get("chr1")).median(0, 12) == 30.0
  expect loaded.to_bedgraph() == tabbed(["chr1 0 5 10", "chr1 5 9 30"])
}

// Its text fills several pieces.
fn long_track() -> Track {
  var track = Track {}
  track.chromosomes["chr1"] = chromosome_of(List.filled_by(12_000, i => (depth(F32(i % 3)), 1)))
  track
}

test "a name that couldn't be read back is refused, before anything is written" {
  name = each("chr 2", "#2", "track", "browser", "", "a\tb", "a\r", "\na", "{mark}c")
  var track = long_track(), writes = 0
  track.get_or_add(name).append_run(zero, each(0, 1))
  _ = track.get_or_add("also bad")
  expect track.save_bedgraph(zero, _ => { writes += 1 }) fails BadName { name }
  expect writes == 0
  expect track.to_bedgraph() fails BadName { name }
  expect Track.from_bytes(track.to_bytes()) == track
}

test "a name's refusal says in words what's wrong" {
  var track = Track {}
  track.get_or_add("chr 2").append(zero)
  expect track.to_bedgraph() fails bad
    and "{bad}" == `bedGraph can't hold a chromosome named "chr 2"`
}

test "a name that only looks like a bad one is written, and reads back" {
  name = each("track1", "Track", "c#", "a\u{b}\u{c}\u{a0}b", "c{mark}", "\u{0}")
  var track = Track {}
  track.get_or_add(name).append(zero)
  expect Track.from_bedgraph(track.to_bedgraph(), nan) == track
}

test "the pieces are small, and make up the whole text" {
  var pieces = List<List<u8>>()
  long_track().save_bedgraph(piece => pieces.push(piece))
  expect pieces.size == 4 and pieces.all(piece => 0 < piece.size < 66_000)
  expect pieces.join([]).into_text()
    == tabbed(List.filled_by(12_000, i => "chr1 {i} {i + 1} {i % 3}").map(row => row[..]))
}

test "a failed write is passed on, and nothing more is written" {
  failing = each(1..=4)
  var writes = 0
  expect long_track().save_bedgraph(_ => {
    writes += 1
    if writes == failing { fail DiskFull {} }
  }) fails DiskFull {}

  expect writes == failing
}
