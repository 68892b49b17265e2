import codec
import crc
import half { F16 }
import ../coverage { Run, Track }
import ../samples { Chromosomes, chromosome_of, depth, minus_zero, sample_track }
import ./pieces { DiskFull, Unplugged, next_until_unplugged, pieces_of }

fn small_track() -> Track {
  var track = Track {}
  track.get_or_add("chr1").append_run(depth(1.0), 3)
  track.get_or_add("chr1").append_run(minus_zero, 300)
  _ = track.get_or_add("M")
  track
}

// These bytes were worked out from the layout's description, apart from the package.
fn small_file() -> List<u8> {
  rows = [
    "434f56545241434b01",
    "43 0400000000000000 63687231 1ddd3627",
    "52 0700000000000000 003c030080ac02 afe4b91f",
    "43 0100000000000000 4d 990001ef",
    "45 0000000000000000 74c54cc6",
  ]

  rows.flat_map(row => codec.from_hex(row.replace(" ", "")) else panic("each row is hex"))
}

test "a track is saved and loaded in the documented layout" {
  expect small_track().to_bytes() == small_file()
  expect Track.from_bytes(small_file()) == small_track()
}

test "a track with no chromosomes is saved as 22 bytes, and loads back" {
  file = Track {}.to_bytes()
  expect file.size == 22 and Track.from_bytes(file) == Track {}
}

test "a failed write stops the save" {
  // There's one write for the header, and three for each of the four records.
  failing = each(1..=13)
  var writes = 0
  expect small_track().save(_ => {
    writes += 1
    if writes == failing { fail DiskFull {} }
  }) fails DiskFull {}

  expect writes == failing
}

test "a failed read stops the load, even after the last byte" {
  var pieces = pieces_of(small_file()[..each(0..=73)], [1])
  expect Track.load(() => next_until_unplugged(edit pieces)) fails Unplugged {}
}

// A track's names and runs, in order, so that a test doesn't rest on the package's `==`.
fn listed(track: Track) -> List<(Text, List<Run>)> {
  track.chromosomes.map((name, chromosome) => (name, chromosome.all_runs().list()))
}

test "a saved track loads back exactly, from pieces of any size" (
  chromosomes: Chromosomes<Text>,
  size: u8,
) {
  track = sample_track(chromosomes)
  var pieces = pieces_of(track.to_bytes(), [Int(size) + 1, 0])
  loaded = Track.load(() => pieces.pop_front())
  expect loaded == track and loaded.chromosomes.keys() == track.chromosomes.keys()
  expect listed(loaded) == listed(track)
}

test "every bit pattern and the greatest length load back, over several records" {
  var track = Track {}
  track.chromosomes["all"] =
    chromosome_of(List.filled_by(0x1_0000, bits => (F16.from_bits(u16(bits)), bits + 1)))
  track.chromosomes["long"] = chromosome_of([(minus_zero, Int.max_value())])
  loaded = Track.from_bytes(track.to_bytes())
  expect loaded == track and listed(loaded) == listed(track)
}

test "a piece may be larger than a record, or be the whole file" {
  var track = Track {}
  track.chromosomes["a"] = chromosome_of(List.filled_by(50_000, i => (depth(F32(i % 3)), 1)))
  bytes = track.to_bytes()
  var pieces = pieces_of(bytes, [each(65_537, 100_000, bytes.size)])
  expect Track.load(() => pieces.pop_front()) == track
}

test "a file that's cut off anywhere is refused" {
  file = small_file()
  for size in 0..file.size { expect Track.from_bytes(file[..size]) fails :cut_off }
}

test "a file with any bit flipped is refused" {
  for bit in 0..8 * small_file().size {
    var file = small_file()
    file[bit / 8] ^= u8(1) << (bit % 8)
    expect Track.from_bytes(file) fails _
  }
}

test "a refusal says what's wrong, and where" {
  file = small_file()
  expect Track.from_bytes("chr1\t0\t10\t3.5\n") fails :not_a_track
  expect Track.from_bytes(concat(["COVTRACK", [2]])) fails :unknown_version(2)
  expect Track.from_bytes(file + [0]) fails :extra_bytes(73)

  // This loses the whole record of runs.
  expect Track.from_bytes(file[..26] + file[46..]) fails :wrong_checksum(26)
}

test "a refusal says in words what's wrong" {
  expect Track.from_bytes(Track {}.to_bytes() + [0]) fails bad
    and "{bad}" == "there's more data after the track, at byte 22"
  expect Track.from_bytes("") fails bad and "{bad}" == "the track is cut off"
  expect Track.from_bytes("chr1\t0\t5\t10\n") fails bad and "{bad}" == "this isn't a coverage track"
}

test "a file that's shorter than the header is only cut off if it starts as a track does" {
  expect Track.from_bytes("404\n") fails :not_a_track
  expect Track.from_bytes("COVTRACE") fails :not_a_track
  expect Track.from_bytes("COV") fails :cut_off
}

// Returns a file whose checksums are right, whatever its records hold.
fn file_of(records: [(u8, List<u8>)]) -> List<u8> {
  var file = concat(["COVTRACK", [1]])
  var checksum = crc.crc32c(0, file)
  for (kind, body) in records + [('E', [])] {
    record = concat([[kind], u64(body.size).le_bytes(), body])
    checksum = crc.crc32c(checksum, record)
    file.extend(record)
    file.put_le32(checksum)
  }

  file
}

test "a record that makes no sense is refused, though its checksum is right" {
  longest: List<u8> = concat([[0, 0], List.filled(8, u8(0xff)), [0x7f]])
  too_long: List<u8> = concat([[0, 0], List.filled(9, u8(0xff)), [0x01]])
  bad_records: List<(u8, List<u8>)> = [
    ('C', ['a']),  // The name is taken.
    ('C', [0xff]),
    ('R', [0]),
    ('R', [0, 0]),
    ('R', [0, 0, 0x80]),
    ('R', too_long),
    ('R', longest + [0, 0, 1]),
    ('E', [0]),
    ('X', []),
  ]

  for record in bad_records {
    expect Track.from_bytes(file_of([('C', ['a']), record])) fails :bad_record(23)
  }

  expect Track.from_bytes(file_of([('R', [0, 0, 1])])) fails :bad_record(9)
}

test "another writer's empty runs are dropped, and its equal ones merged" {
  track =
    Track.from_bytes(file_of([('C', ['a']), ('R', [0, 0x3c, 2, 0, 0, 0]), ('R', [0, 0x3c, 5])]))
  expect track.get("a") == chromosome_of([(depth(1.0), 7)])
}
