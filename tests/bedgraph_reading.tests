// Examples of reading bedGraph, by subject. Most use `read`, which tries whole text and pieces.
import ../coverage { BadLine, BadSizes, Track }
import ../samples { chromosome_of, depth, mark, nan, other_nan, zero }
import ./bedgraph_samples { interleaved_text, read, read_in_pieces }
import ./pieces { Unplugged, next_until_unplugged, pieces_of }

fn with_or_without(sizes: List<(Text, Int)>) -> List<(Text, Int)>? { each(some(sizes), none) }

// ---- Runs and gaps ----

test "lines become runs, with the gap value between them" {
  text = interleaved_text.replace(" ", each(" ", "\t")) + each("", "\n")
  track = read(text.replace("\n", each("\n", "\r\n")))
  expect track.chromosomes.keys() == ["chr1", "chr2"]
  expect track.get("chr1")
    == chromosome_of([(zero, 2), (depth(10.0), 4), (zero, 2), (depth(30.0), 1)])
  expect track.get("chr2") == chromosome_of([(depth(7.0), 1)])
}

test "a gap of NaN keeps its bits, and is left out of a mean" {
  gap = each(nan, other_nan)
  chr1 = try read(interleaved_text, gap: gap).get("chr1")
  expect chr1.mean(0, 9) == 14.0 and chr1.get(0) == gap
}

test "a long gap or run takes no time" {
  track = read("track1 9000000000000 9000000000001 2")
  expect track.get("track1") == chromosome_of([(zero, 9_000_000_000_000), (depth(2.0), 1)])
  longest = read("c 1 9223372036854775807 2")
  expect longest.get("c") == chromosome_of([(zero, 1), (depth(2.0), Int.max_value() - 1)])
}

test "text with no runs gives no chromosomes" {
  expect read(each("", "\n", "\r\n", "# x\nbrowser hide all\n")) == Track {}
}

// ---- Refusals ----

test "a refusal gives the first bad line, counting those that are skipped" {
  expect read("# x\n\nc 0 5 1\nc 4 6 1\nbad") fails BadLine { line: 4, reason: :out_of_order }

  expect read("c 0 5 1\nd 0 9 1\nc 4 6 1") fails BadLine { line: 3, reason: :out_of_order }

  expect read(each("c 0 5 65520", "c 0 5 1e999")) fails BadLine {
    line: 1,
    reason: :value_too_large,
  }

  malformed =
    each("c 5 5 1", "c 0 5", "c 0 5 1 x", "c -1 5 1", "c 0 5 1,5", "c 0 9223372036854775808 1")
  expect read(malformed) fails BadLine { line: 1, reason: :malformed }
}

test "a line that has the gap value still counts for the order" {
  expect read("c 0 5 0\nc 4 6 1") fails BadLine { line: 2, reason: :out_of_order }
}

test "a line that has several faults gets the first in the list" {
  sizes: List<(Text, Int)> = [("c", 5)]
  expect read("c 0 5 1\nc 4 6 1e9", sizes) fails BadLine { line: 2, reason: :value_too_large }

  expect read("d 0 5 1e9", sizes) fails BadLine { line: 1, reason: :value_too_large }

  expect read("c 0 5 1\nc 4 6 1", sizes) fails BadLine { line: 2, reason: :out_of_order }
}

test "a refusal says in words what's wrong" {
  expect "{BadLine { line: 4, reason: :malformed }}"
    == "line 4 of the bedGraph is refused, since it's malformed"
  expect "{BadSizes.repeated_name("a")}" == `the sizes have "a" twice`
  expect "{BadSizes.bad_name("#1")}" == `the sizes have "#1", a name that bedGraph can't hold`
  expect read("c 0 5 70000\n") fails BadLine(bad)
    and "{bad}"
      == "line 1 of the bedGraph is refused, since its value is too large for a half float"
  expect read("", [("chr1", -1)]) fails BadSizes(bad)
    and "{bad}" == `the sizes give "chr1" a negative length`
}

// ---- Line endings ----

test "a CR only ends a line along with an LF" {
  text = each("c 0 5 1\r", "c 0 5 1\r\r\n", "c 0 5 1\rc 5 6 1\n")
  expect read(text) fails BadLine { line: 1, reason: :malformed }
}

test "a CR with no LF after it is malformed, even in a line that would be skipped" {
  text = "track type=bedGraph\rchr1 0 5 10\rchr1 5 9 30\r"
  sizes = with_or_without([("chr1", 9)])
  expect read(text, sizes) fails BadLine { line: 1, reason: :malformed }
  expect read("chr1 0 5 10\n# note\rchr1 5 9 30\n") fails BadLine { line: 2, reason: :malformed }
  expect (try read(text.replace("\r", "\r\n"), sizes).get("chr1")).median(0, 9) == 10.0
}

// ---- Byte order marks ----

test "a byte order mark at the very start is ignored" {
  header = each("", "track type=bedGraph\n", "# x\n")
  track = read("{mark}{header}chr1 0 5 10\nchr1 5 9 30\n", with_or_without([("chr1", 9)]))
  expect track.chromosomes.keys() == ["chr1"]
  expect track.get("chr1") == chromosome_of([(depth(10.0), 5), (depth(30.0), 4)])
}

test "a byte order mark adds no line and no chromosome" {
  expect read(mark) == Track {}
  expect read("{mark}c 0 5 1\nc 4 6 1\n") fails BadLine { line: 2, reason: :out_of_order }
}

test "any other byte order mark that begins a first field is malformed" {
  joined = "chr1 0 5 10\n{mark}chr2 0 5 10\nchr2 5 9 30\n"
  expect read(joined) fails BadLine { line: 2, reason: :malformed }
  expect read("{each(mark, " ")}{mark}chr1 0 5 10\n") fails BadLine { line: 1, reason: :malformed }
}

// ---- Headers ----

test "track lines before the data are skipped, and so are comments and browser lines anywhere" {
  text = "track name=a\ntrack name=b\nchr1 0 5 10\n# x\nbrowser hide all\ntrack1 0 2 7\n"
  track = read(text, with_or_without([("chr1", 5), ("track1", 2)]))
  expect track.chromosomes.keys() == ["chr1", "track1"]
  expect track.get("chr1") == chromosome_of([(depth(10.0), 5)])
  expect track.get("track1") == chromosome_of([(depth(7.0), 2)])
}

test "a track line after any line of data is a second track, unless it's malformed" {
  text = "track name=tumor\nchr1 0 5 10\ntrack name=normal\nchr1 5 9 30\n"
  expect read(text, with_or_without([("chr1", 9)])) fails BadLine { line: 3, reason: :second_track }
  expect read("chr1 0 5 0\ntrack{each("\n", "")}") fails BadLine { line: 2, reason: :second_track }
  expect read("chr1 0 5 10\ntrack a\rb\n") fails BadLine { line: 2, reason: :malformed }
}

// ---- Sizes ----

test "sizes give the chromosomes, their order and their lengths" {
  track = read(interleaved_text, [("chr2", 3), ("chrM", 4), ("chr1", 10)])
  expect track.chromosomes.keys() == ["chr2", "chrM", "chr1"]
  expect track.get("chr2") == chromosome_of([(depth(7.0), 1), (zero, 2)])
  expect track.get("chrM") == chromosome_of([(zero, 4)])
  chr1 = try track.get("chr1")
  expect chr1.length == 10 and chr1.mean(0, 10) == 7.0
}

test "sizes may have any length" {
  track = read("", [("chr1", 0), ("chr2", Int.max_value())], gap: nan)
  expect track.get("chr1")?.length == 0
  expect track.get("chr2") == chromosome_of([(nan, Int.max_value())])
}

test "a line has to fit the sizes" {
  expect read(interleaved_text, [("chr1", 10)]) fails BadLine { line: 3, reason: :not_in_sizes }

  expect read(interleaved_text, []) fails BadLine { line: 2, reason: :not_in_sizes }
  expect read(interleaved_text, [("chr1", 8), ("chr2", 1)]) fails BadLine {
    line: 5,
    reason: :past_the_end,
  }

  expect read(interleaved_text, [("chr1", 9), ("chr2", 1)]) == read(interleaved_text)
}

test "sizes that repeat a name or have a negative length are refused, before any line" {
  expect read("bad", [("a", 1), ("b", 1), ("a", 1)]) fails BadSizes.repeated_name("a")
  expect read("bad", [("a", 1), ("b", -1)]) fails BadSizes.negative_length("b")
}

test "sizes are refused if they have a name that writing refuses" {
  expect read("#1 0 10 30\n", [("#1", 10)]) fails BadSizes.bad_name("#1")
  name = each("track", "browser", "chr 2", "{mark}c", "")
  expect read("", [(name, 10)]) fails BadSizes.bad_name(name)
}

test "sizes are refused for the first entry at fault, and for its name before its length" {
  expect read("", [("chr1", 5), ("#1", -1)]) fails BadSizes.bad_name("#1")
  expect read("", [("chr1", -1), ("#1", 5)]) fails BadSizes.negative_length("chr1")
}

// ---- Pieces ----

test "a piece may end anywhere, even inside a character or a CRLF" {
  text = (interleaved_text + "\n\u{e9} 0 1 1")
    .replace(" ", each(" ", "\t"))
    .replace("\n", each("\n", "\r\n"))
  gap = each(zero, nan)
  for size in 1..=text.size {
    track = read_in_pieces(text, [size, 0], gap: gap)
    expect track == Track.from_bedgraph(text, gap)
    expect track.chromosomes.keys() == ["chr1", "chr2", "\u{e9}"]
    expect read_in_pieces(text + "\n\nchr2 0 1 7", [size, 0], gap: gap) fails BadLine {
      line: 8,
      reason: :out_of_order,
    }
  }
}

test "a line may be far longer than a piece" {
  name = "c".repeat(200_000)
  track = read_in_pieces("{name}{" ".repeat(200_000)}0 5 1.{"0".repeat(200_000)}\n", [3, 0])
  expect track.get(name) == chromosome_of([(depth(1.0), 5)])
}

test "a failed read is passed on, even after the last byte" {
  var pieces = pieces_of(interleaved_text.bytes[..each(0..=interleaved_text.size)], [1])
  expect Track.load_bedgraph(zero, () => next_until_unplugged(edit pieces)) fails Unplugged {}
}

test "nothing more is read after a refusal" {
  var reads = 0
  expect Track.load_bedgraph(zero, [("c", 9)], () => {
    reads += 1
    copy "c 0 5 1\n".bytes
  }) fails BadLine { line: 2, reason: :out_of_order }

  expect Track.load_bedgraph(zero, [("c", -1)], () => {
    reads += 1
    none
  }) fails BadSizes.negative_length("c")

  expect Track.load_bedgraph(zero, [("#1", 9)], () => {
    reads += 1
    none
  }) fails BadSizes.bad_name("#1")

  expect reads == 2
}
