import codec
import ../coverage { Track }
import ../samples { depth, minus_zero }

fn small_track() -> Track {
  var track = Track {}
  track.get_or_add("chr1").append_run(depth(1.0), 3)
  track.get_or_add("chr1").append_run(minus_zero, 300)
  _ = track.get_or_add("M")
  track
}

// These bytes were worked out from the layout's description, apart from the package.
fn small_file() -> List<u8> {
  rows = [
    "434f56545241434b01",
    "43 0400000000000000 63687231 1ddd3627",
    "52 0700000000000000 003c030080ac02 afe4b91f",
    "43 0100000000000000 4d 990001ef",
    "45 0000000000000000 74c54cc6",
  ]

  rows.flat_map(row => codec.from_hex(row.replace(" ", "")) else panic("each row is hex"))
}

test "a track is saved in the documented layout" { expect small_track().to_bytes() == small_file() }

type DiskFull {}

test "a failed write stops the save" {
  var writes = 0
  expect small_track().save(_ => {
    writes += 1
    if writes == 3 { fail DiskFull {} }
  }) fails DiskFull {}

  expect writes == 3
}
