// Tries the rules that must always hold of bedGraph, on generated tracks and text.
import half { F16 }
import random
import ../coverage { BadLine, BadSizes, LineFault, Track }
import ../samples { Chromosomes, Values, any_value, depth, mark, sample_track }
import ./bedgraph_samples { read_in_pieces }

// Unlike generated text, these are names that bedGraph can hold.
type Name = a | b | c

fn bases_of(track: Track) -> List<(Text, List<F16>)> {
  track.chromosomes.map((name, chromosome) => {
    (
      name,
      List.filled_by(chromosome.length, base => chromosome.get(base) else panic("it's inside")),
    )
  })
}

// Returns the names and bases, with none for any NaN.
fn numbers_of(track: Track) -> List<(Text, List<F16?>)> {
  bases_of(track).map(((name, bases)) => {
    (name, bases.map(value => if value.to_f32().is_nan() { none } else { some(value) }))
  })
}

test "a written track reads back with its sizes and its gap value" (
  chromosomes: Chromosomes<Name>,
  gap_seed: Int,
  gap_values: Values,
) {
  var rng = random.new(gap_seed)
  track = sample_track(chromosomes)
  gap = any_value(edit rng, gap_values, 0)
  sizes = track.chromosomes.map((name, chromosome) => (name, Int(chromosome.length)))
  for text in [track.to_bedgraph(), track.to_bedgraph(gap)] {
    expect numbers_of(Track.from_bedgraph(text, gap, sizes)) == numbers_of(track)
  }
}

test "sizes accept just the names that are written, and each gets its line's bases" (seed: Int) {
  var rng = random.new(seed)
  parts = ["c", "1", "#", "track", "browser", " ", "\t", "\r", "\n", mark, "\u{a0}"]
  for _ in 0..20 {
    name = List.filled_by(rng.below(3), _ => parts[rng.below(parts.size)]).join("")
    var track = Track {}
    track.get_or_add(name).append_run(depth(30.0), 10)
    text = "{name} 0 10 30\n"
    if track.to_bedgraph() succeeds {
      expect Track.from_bedgraph(text, depth(9.0), [(name, 10)]) == track
    } else {
      expect Track.from_bedgraph(text, depth(9.0), [(name, 10)]) fails BadSizes.bad_name(name)
    }
  }
}

type Outcome = chromosomes(List<(Text, List<F16>)>) | refused(BadLine)

// Reads text from pieces of random sizes, some of them empty.
fn outcome_in_pieces(text: [u8], sizes: [(Text, Int)]?, edit rng: random.Rng) -> Outcome {
  longest = 1 + rng.below(30)
  piece_sizes = List.filled_by(text.size, _ => rng.below(longest + 1)) + [longest]
  track = read_in_pieces(text, piece_sizes, sizes, depth(9.0)) catch BadLine(refusal) {
    return :refused(refusal)
  }

  :chromosomes(bases_of(track))
}

// A line that is well formed.
data Row { name: Text, from: Int, to: Int, value: F16 }

// Follows the rules base by base, on rows that need no parsing.
fn plain_outcome(rows: [Row], sizes: [(Text, Int)]?) -> Outcome {
  var read = Map<Text, List<F16>>()
  for (name, _) in sizes else [] { read[name] = [] }
  for index, row in rows {
    size = (sizes else []).first_where(((name, _)) => name == row.name)
    edit bases = read.get_or_insert(row.name, [])
    fault: LineFault? = if row.from < bases.size {
      :out_of_order
    } else if sizes is not none and size is none {
      :not_in_sizes
    } else if size is some((_, length)) and row.to > length {
      :past_the_end
    } else {
      none
    }

    if fault is some(reason) { return :refused(BadLine { line: index + 1, reason }) }
    bases.grow_to(row.from, depth(9.0))
    bases.grow_to(row.to, row.value)
  }

  for (name, length) in sizes else [] { read[name].grow_to(length, depth(9.0)) }
  :chromosomes(read.into_list())
}

// Returns rows that are nearly always in order.
fn some_rows(edit rng: random.Rng) -> List<Row> {
  var ends = [0; 3]
  List.filled_by(rng.below(12), _ => {
    index = rng.below(3)
    from = max(ends[index] + if rng.chance(0.03) { -1 } else { rng.below(3) }, 0)
    ends[index] = from + 1 + rng.below(3)
    Row { name: Name.all[index].name, from, to: ends[index], value: depth(F32(7 + rng.below(3))) }
  })
}

fn some_sizes(edit rng: random.Rng) -> List<(Text, Int)>? {
  if rng.chance(0.5) { return none }
  var sizes: List<(Text, Int)> = Name.all.map(name => (name.name, 5 + rng.below(15)))
  rng.shuffle(edit sizes)
  if rng.chance(0.2) { sizes.pop() }
  sizes
}

// Writes rows with any of the blanks and line endings that a reader has to accept.
fn loosely_written(rows: [Row], edit rng: random.Rng) -> List<u8> {
  var text = ""
  for row in rows {
    blank = ["\t", " ", " \t"][rng.below(3)]
    text.add("{row.name}{blank}{row.from}{blank}{row.to}{blank}{row.value}")
    text.add(["\n", "\r\n"][rng.below(2)])
  }

  copy (if rng.chance(0.5) { text.trim_end() } else { text[..] }).bytes
}

test "reading in any pieces agrees with a plain list of bases" (seed: Int) {
  var rng = random.new(seed)
  for _ in 0..20 {
    (rows, sizes) = (some_rows(edit rng), some_sizes(edit rng))
    text = loosely_written(rows, edit rng)
    expect outcome_in_pieces(text, sizes, edit rng) == plain_outcome(rows, sizes)
  }
}

test "the lines on each side of a track line never end up in one track" (seed: Int) {
  var rng = random.new(seed)
  for _ in 0..20 {
    (rows, sizes) = (some_rows(edit rng), some_sizes(edit rng))
    if plain_outcome(rows, sizes) is :refused(_) { continue }

    at = rng.below(rows.size + 1)
    var text = loosely_written(rows[..at], edit rng)
    text.extend(["\n", "\n# x\n", "\r\n\nbrowser hide all\n"][rng.below(3)])
    line = text.count(byte => byte == '\n') + 1
    text.extend(["track\n", "track name=b\r\n", " \ttrack\t0 5 1\n"][rng.below(3)])
    text.extend(loosely_written(rows[at..], edit rng))

    refusal: Outcome = :refused(BadLine { line, reason: :second_track })
    expected = if at == 0 { plain_outcome(rows, sizes) } else { refusal }
    expect outcome_in_pieces(text, sizes, edit rng) == expected
  }
}

test "damaged text gives the same track or refusal, however it's split or marked" (seed: Int) {
  var rng = random.new(seed)
  for _ in 0..20 {
    var text = loosely_written(some_rows(edit rng), edit rng)
    for _ in 0..1 + rng.below(2) {
      strays = concat(["\r\n\t #-.e09", [0, 0xc3, 0xff]])
      text.insert(rng.below(text.size + 1), strays[rng.below(strays.size)])
    }

    sizes = some_sizes(edit rng)
    whole: Outcome = :chromosomes(
      bases_of(Track.from_bedgraph(text, depth(9.0), sizes))
    ) catch BadLine(refusal) {
      :refused(refusal)
    }

    expect outcome_in_pieces(text, sizes, edit rng) == whole
    expect outcome_in_pieces(concat([mark, text]), sizes, edit rng) == whole
  }
}
