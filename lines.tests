import ./samples { depth, mark }

test "fields are separated by any number of tabs and spaces" {
  line = each("chr1 2 5 10", "chr1\t2\t5\t10", "chr1 \t 2  5\t\t10", " \tchr1 002 05 10\t ")
  expect parse(line)
    == :entry(Entry { name: "chr1", run: Run { from: 2, to: 5, value: depth(10.0) } })
}

test "blank lines, comments and browser lines are skipped" {
  expect parse(each("", " \t", "#", " #c 0 5 1", " browser 0 5 1")) is :skipped
  expect parse(['#', ' ', 0xff]) is :skipped
}

test "a track line is known by its first field" {
  expect parse(each("track", "track\ta=b", " track 0 5 1")) is :track_line
}

test "any other first field is a name" {
  name = each("track1", "Track", "browsers", "c#", "\u{e9}", "a\u{b}\u{c}\u{a0}b", "c{mark}")
  expect parse("{name} 0 5 1") is :entry(entry) and entry.name == name
}

test "an end can be as large as 2^63 - 1" {
  expect parse("c 0 9223372036854775807 1") is :entry(entry) and entry.run.to == Int.max_value()
  expect parse("c 0 9223372036854775808 1") fails :malformed
}

test "a line needs four fields, and a range that isn't empty" {
  expect parse(each("c", "c 0", "c 0 5", "c 0 5 ", "c 0 5 1 x", "c 0 5 1 #")) fails :malformed
  expect parse(each("c 5 5 1", "c 6 5 1", "c -1 5 1", "c +0 5 1", "c 0 5.0 1")) fails :malformed
  expect parse("c 0 5 1,5") fails :malformed
}

test "a name is malformed if it isn't UTF-8 or holds a CR" {
  expect parse(concat([[0xc3], " 0 5 1"])) fails :malformed
  expect parse(each("\rc 0 5 1", "c\r 0 5 1")) fails :malformed
}

test "a line is malformed if its first field begins with a byte order mark" {
  rest = each("", " 0 5 1", "c 0 5 1", "c 0 5 65520", "# x", "track")
  expect parse("{each("", " ")}{mark}{rest}") fails :malformed
}

test "a value is only too large if the rest of its line is well formed" {
  expect parse("c 0 5 65520") fails :value_too_large
  expect parse(each("c 5 5 65520", "c 0 5 65520 x")) fails :malformed
  expect parse(concat([[0xc3], " 0 5 65520"])) fails :malformed
}
