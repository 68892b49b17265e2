import ./samples { depth }

test "each name has its own chromosome, and they stay in order" {
  var track = Track {}
  track.get_or_add("chrX").append_run(depth(1.0), 10)
  track.get_or_add("chr1").append_run(depth(2.0), 5)
  track.get_or_add("chrX").append_run(depth(4.0), 5)
  expect track.chromosomes.keys() == ["chrX", "chr1"]
  expect (try track.get("chrX")).mean(0, 15) == 2.0
  expect (try track.get("chr1")).length == 5
  expect track.get("chrx") is none
}

test "names that look alike are different chromosomes" {
  names: List<Text> = [
    "chr1",
    "Chr1",
    "chr1 ",
    " chr1",
    "chr1\n",
    "chr01",
    "1",
    "",
    "\u{e9}",
    "e\u{301}",
  ]
  var track = Track {}
  for index, name in names { track.get_or_add(name).append_run(depth(1.0), index) }
  expect track.chromosomes.keys() == names
  for index, name in names { expect track.get(name)?.length == index }
}

test "tracks are equal if their names have the same chromosomes, in any order" {
  var a = Track {}, b = Track {}
  for name in ["chr1", "chr2"] { a.get_or_add(name).append(depth(1.0)) }
  for name in ["chr2", "chr1"] { b.get_or_add(name).append(depth(1.0)) }
  expect a == b
  b.get_or_add("chr2").append(depth(1.0))
  expect a != b
}
