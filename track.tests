import ./samples { depth }

test "each name has its own chromosome, and they stay in order" {
  var track = Track {}
  track.get_or_add("chrX").append_run(depth(1.0), 10)
  track.get_or_add("chr1").append_run(depth(2.0), 5)
  track.get_or_add("chrX").append_run(depth(4.0), 5)
  expect track.chromosomes.keys() == ["chrX", "chr1"]
  expect (try track.get("chrX")).mean(0, 15) == 2.0
  expect (try track.get("chr1")).length == 5
  expect track.get("chrx") is none
}

test "tracks are equal if their names have the same chromosomes, in any order" {
  var a = Track {}, b = Track {}
  for name in ["chr1", "chr2"] { a.get_or_add(name).append(depth(1.0)) }
  for name in ["chr2", "chr1"] { b.get_or_add(name).append(depth(1.0)) }
  expect a == b
  b.get_or_add("chr2").append(depth(1.0))
  expect a != b
}
