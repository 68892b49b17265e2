import ./samples { depth }

test "each name has its own chromosome, and they stay in order" {
  var track = Track {}
  track.get_or_add("chrX").append_run(depth(1.0), 10)
  track.get_or_add("chr1").append_run(depth(2.0), 5)
  track.get_or_add("chrX").append_run(depth(4.0), 5)
  expect track.chromosomes.keys() == ["chrX", "chr1"]
  expect (try track.get("chrX")).mean(0, 15) == 2.0
  expect (try track.get("chr1")).length == 5
  expect track.get("chrx") is none
}
