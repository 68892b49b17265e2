// Terms and lemmas for the proofs of saving and loading.
//
// The plain reader goes from the front of a file, and a writer adds to its end. So what's been
// written is described by how the reader would carry on after it, whatever came next.
part of track

// Unlike an `every` over lists, one over these has no limit on their size.
spec data Rest { bytes: List<u8> }

// What's been written is a header and some records, which give the chromosomes in `stored`.
spec fn BinaryWriter.is_open(self) -> Bool {
  opaque

  every rest: Rest {
    contents_of(@written + rest.bytes) == with_records(@stored, @checksum, rest.bytes)
  }
}

// The same chromosomes, with other bases in the last.
spec fn ending_with(stored: [Stored], bases: [F16]) -> List<Stored> {
  last = stored.last() else return []
  stored[..stored.size - 1] + [Stored { name: last.name, bases }]
}

// This has one more record than `before`.
spec fn BinaryWriter.follows(self, before: BinaryWriter, kind: u8, body: [u8]) -> Bool {
  opaque

  before.written.is_prefix_of(@written) and every rest: Rest {
    first_record(before.checksum, @written[before.written.size..] + rest.bytes)
      == some(Record { kind, body, checksum: @checksum, rest: rest.bytes })
  }
}

// The runs in a body take a chromosome from one list of bases to another.
spec fn body_leads(body: [u8], from: [F16], to: [F16]) -> Bool {
  every rest: Rest {
    with_runs(from, body + rest.bytes) == with_runs(to, rest.bytes)
  }
}

proof fn starts_a_file(writer: BinaryWriter) {
  require writer.written == "COVTRACK".bytes + [1],
    writer.checksum == crc.crc32c_of(0, writer.written)
  require writer.stored.size == 0
  claim writer.is_open()
}

proof fn is_a_record(
  before: BinaryWriter,
  head: [u8],
  body: [u8],
  tail: [u8],
  writer: BinaryWriter,
) {
  require head.size == 9, little_endian(head[1..9]) == body.size
  require writer.checksum == crc.crc32c_of(before.checksum, head + body)
  require tail.size == 4, little_endian(tail) == writer.checksum
  require writer.written == before.written + head + body + tail
  claim writer.follows(before, head[0], body)
}

proof fn adds_a_record(before: BinaryWriter, kind: u8, body: [u8], writer: BinaryWriter) {
  require before.is_open(), writer.follows(before, kind, body)
  claim if with_record(before.stored, kind, body) == some(writer.stored) { writer.is_open() }
  claim if kind == 'E' and body.size == 0 { contents_of(writer.written) == some(before.stored) }

  reads_a_record(before, kind, body, writer, Rest { bytes: [] })
  if with_record(before.stored, kind, body) == some(writer.stored) {
    prove every rest: Rest {
      contents_of(writer.written + rest.bytes)
        == with_records(writer.stored, writer.checksum, rest.bytes)
    } by {
      reads_a_record(before, kind, body, writer, rest)
    }
  }
}

proof fn reads_a_record(
  before: BinaryWriter,
  kind: u8,
  body: [u8],
  writer: BinaryWriter,
  rest: Rest,
) {
  spec longer = Rest {
    bytes: writer.written[min(before.written.size, writer.written.size)..] + rest.bytes,
  }

  require before.is_open(), writer.follows(before, kind, body)

  claim contents_of(writer.written + rest.bytes)
    == with_records(before.stored, before.checksum, longer.bytes)
  claim first_record(before.checksum, longer.bytes)
    == some(Record { kind, body, checksum: writer.checksum, rest: rest.bytes })
}

proof fn adds_a_run(body: [u8], from: [F16], to: [F16], value: F16, length: Int) {
  spec run = [u8.wrap(value.bits()), u8.wrap(value.bits() >> 8)] + leb128.encoding(length)

  require body_leads(body, from, to), 0 <= length <= Int.max_value() - to.size

  claim body_leads(body + run, from, to + repeated(value, length))

  prove every rest: Rest {
    with_runs(from, body + run + rest.bytes) == with_runs(to + repeated(value, length), rest.bytes)
  } by {
    longer = Rest { bytes: run + rest.bytes }
    prove with_runs(from, body + longer.bytes) == with_runs(to, longer.bytes)

    // The reader finds the length and the value that were written.
    leb128.reads_back(longer.bytes[2..], u64(length))
    prove F16.from_bits(u16(longer.bytes[0]) + 256 * u16(longer.bytes[1])) == value
  }
}

proof fn ends_a_body(body: [u8], from: [F16], to: [F16]) {
  require body_leads(body, from, to)
  claim with_runs(from, body) == some(to)
}

proof fn checksums_join(checksum: u32, first: [u8], second: [u8]) {
  claim crc.crc32c_of(crc.crc32c_of(checksum, first), second)
    == crc.crc32c_of(checksum, first + second)
}
