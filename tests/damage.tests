// Damages files that have several chromosomes, and several records of runs in a row.
import half { F16 }
import random
import ../coverage { Track }
import ../samples { Chromosomes, chromosome_of, sample_track }

// The first chromosome fills two records of runs and starts a third. Those two have the same body,
// so only their checksums tell them apart.
fn long_file() -> List<u8> {
  var track = Track {}
  track.chromosomes["long"] =
    chromosome_of(List.filled_by(2 * 8192 + 5, i => (F16.from_bits(u16(i % 2)), 1 << 40)))
  _ = track.get_or_add("")
  track.chromosomes["short"] = chromosome_of([(F16.from_bits(7), 300)])
  track.to_bytes()
}

// Returns where each record starts and ends, going by the layout's description.
fn records_of(file: [u8]) -> List<(Int, Int)> {
  var records = List<(Int, Int)>(), start = 9
  while start < file.size {
    end = start + 9 + Int(file.load_le64(start + 1)) + 4
    records.push((start, end))
    start = end
  }

  records
}

// Returns the positions of each record's kind, size and checksum, and of the ends of its body.
fn edges_of(file: [u8]) -> List<Int> {
  var edges = List<Int>()
  for (start, end) in records_of(file) {
    for at in start..end {
      if at <= start + 9 or at >= end - 5 { edges.push(at) }
    }
  }

  edges
}

fn flipped(file: [u8], at: Int, bit: Int) -> List<u8> {
  var changed = copy file
  changed[at] ^= u8(1) << bit
  changed
}

test "a long chromosome is saved in records of 64 KiB" {
  file = long_file()
  expect records_of(file).map(((start, end)) => (Char(file[start]), end - start - 13))
    == [('C', 4), ('R', 65_536), ('R', 65_536), ('R', 40), ('C', 0), ('C', 5), ('R', 4), ('E', 0)]
  expect (try Track.from_bytes(file).get("long")).length == (2 * 8192 + 5) << 40
}

test "a long file that's cut off at or near the end of any record is refused" {
  file = long_file()
  for size in edges_of(file) + [1 << 16, 2 << 16] {
    expect Track.from_bytes(file[..size]) fails :cut_off
  }
}

test "a long file with a bit flipped at either end of any record is refused" {
  set_time_limit(120s)
  file = long_file()
  for at in edges_of(file) {
    for bit in 0..8 { expect Track.from_bytes(flipped(file, at, bit)) fails _ }
  }
}

test "a file that has lost, repeated or swapped any records is refused" {
  file = long_file()
  records = records_of(file)
  for index, (start, end) in records {
    expect Track.from_bytes(file[..start] + file[end..]) fails _
    expect Track.from_bytes(file[..end] + file[start..]) fails _
    for (later_start, later_end) in records[index + 1..] {
      swapped = concat([
        file[..start],
        file[later_start..later_end],
        file[end..later_start],
        file[start..end],
        file[later_end..],
      ])
      expect Track.from_bytes(swapped) fails _
    }
  }
}

// The proofs leave out a changed size, and damage to more than one byte.
test "any saved track is refused once it's damaged" (chromosomes: Chromosomes<Text>, seed: Int) {
  var rng = random.new(seed)
  file = sample_track(chromosomes).to_bytes()
  for (start, _) in records_of(file) {
    for at in start + 1..start + 9 {
      expect Track.from_bytes(flipped(file, at, rng.below(8))) fails _
    }
  }

  for _ in 0..4 {
    from = rng.below(file.size)
    to = min(from + 1 + rng.below(512), file.size)
    zeroed = file[..from] + List.filled(to - from, u8(0)) + file[to..]
    expect Track.from_bytes(file[..from]) fails :cut_off
    expect Track.from_bytes(file[..from] + file[to..]) fails _
    expect Track.from_bytes(flipped(file, from, rng.below(8))) fails _
    if zeroed != file { expect Track.from_bytes(zeroed) fails _ }
  }
}
