// What a file means, written as a plain reader from the description in layout.stet. It shares no
// code or constants with saving and loading, which are proved against it. None of this runs.
part of track

// What a file holds, or none if it isn't valid.
internal spec fn contents_of(file: [u8]) -> List<Stored>? {
  opaque

  if file.size < 9 or file[..9] != "COVTRACK".bytes + [1] { return none }
  with_records([], crc.crc32c_of(0, file[..9]), file[9..])
}

// Whether a file differs from "COVTRACK" before either of them ends, so that it can't be a track or
// the start of one.
spec fn is_another_kind(file: [u8]) -> Bool {
  any at in 0..min(file.size, 8) { file[at] != "COVTRACK".bytes[at] }
}

// Adds the records in the rest of a file, given the checksum of what came before.
spec fn with_records(so_far: [Stored], checksum: u32, bytes: [u8]) -> List<Stored>? {
  decreases bytes.size

  record = try first_record(checksum, bytes)
  if record.kind == 'E' and record.body.size == 0 {
    return if record.rest.size == 0 { so_far } else { none }
  }

  with_records(try with_record(so_far, record.kind, record.body), record.checksum, record.rest)
}

// A record, and the bytes after it.
spec data Record { kind: u8, body: List<u8>, checksum: u32, rest: List<u8> }

spec fn first_record(earlier_checksum: u32, bytes: [u8]) -> Record? {
  claim if result is some(record) { bytes.size == 13 + record.body.size + record.rest.size }

  if bytes.size < 9 { return none }
  end = 9 + little_endian(bytes[1..9])
  if bytes.size < end + 4 { return none }
  checksum = crc.crc32c_of(earlier_checksum, bytes[..end])
  if little_endian(bytes[end..end + 4]) != checksum { return none }
  Record { kind: bytes[0], body: bytes[9..end], checksum, rest: bytes[end + 4..] }
}

spec fn with_record(so_far: [Stored], kind: u8, body: [u8]) -> List<Stored>? {
  if kind == 'C' {
    if not is_utf8(body) or (any stored in so_far { stored.name == body }) { return none }
    return so_far + [Stored { name: body, bases: [] }]
  }

  if kind != 'R' { return none }
  last = try so_far.last()
  so_far[..so_far.size - 1] + [Stored { name: last.name, bases: try with_runs(last.bases, body) }]
}

spec fn with_runs(bases: [F16], body: [u8]) -> List<F16>? {
  decreases body.size

  if body.size == 0 { return bases }
  if body.size < 2 or leb128.end(body[2..], 0) == 0 { return none }
  value = F16.from_bits(u16(body[0]) + 256 * u16(body[1]))
  length = Int(leb128.first(body[2..]))
  if bases.size + length > Int.max_value() { return none }
  with_runs(bases + repeated(value, length), body[2 + leb128.end(body[2..], 0)..])
}

// Whether a file's byte is one of the eight that give a record's size.
internal spec fn is_in_a_size(file: [u8], at: Int) -> Bool {
  file.size >= 9 and is_in_a_size_of(file[9..], at - 9)
}

spec fn is_in_a_size_of(records: [u8], at: Int) -> Bool {
  decreases records.size

  if records.size < 9 or at < 9 { return 1 <= at < 9 }
  next = 9 + little_endian(records[1..9]) + 4
  next <= records.size and is_in_a_size_of(records[next..], at - next)
}
