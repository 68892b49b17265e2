// Saves and loads a track. The layout is "COVTRACK", a version byte of 1, and then records:
//
//   1 byte    the record's kind
//   8 bytes   the size of its body
//   the body
//   4 bytes   the CRC-32C of the file up to here, leaving out the earlier records' checksums
//
//   Kind  Body
//   C     A new chromosome's name, in UTF-8
//   R     Runs to append to that chromosome, each 2 bytes of value and then a length in LEB128
//   E     Nothing. This ends the file
//
// Numbers are little-endian. Since each checksum goes on from the last, it also shows a record that
// was lost, repeated or moved. Pages aren't saved, so their design can change without the layout.
part of track

const magic = "COVTRACK"
const version: u8 = 1
const head_size = 9
const checksum_size = 4

// A chromosome's runs are split into records of about this size, so that saving and loading need
// little memory beyond the track's own.
const record_size = 1 << 16

// Passes the track's bytes to `write`, a piece at a time.
pub fn Track.save<E>(self, write: fn([u8]) fails E) fails E {
  var output = Output {}
  write_track(self, edit output, write)
}

// Returns all that `save` would write.
pub fn Track.to_bytes(self) -> List<u8> {
  claim contents_of(result) == some(@contents())
  claim terminates

  var bytes = List<u8>(), output = Output {}
  write_track(self, edit output, piece => {
    invariant bytes == output.written

    bytes.extend(piece)
  })

  bytes
}

// Writes a valid file, which holds the track's names and bases.
fn write_track<E>(track: Track, edit output: Output, write: fn([u8]) fails E) fails E {
  proved require output.written.size == 0 and output.stored.size == 0
  claim if succeeds { contents_of(output.written) == some(track.contents()) }

  header = concat([magic, [version]])
  output.put(header, write)
  output.checksum = crc.crc32c(0, header)
  proof starts_a_file(output)

  var body = List<u8>()
  for index in 0..track.chromosomes.size {
    invariant output.is_open() and output.stored == track.contents()[..index] and body.size == 0

    output.put_record('C', track.chromosomes.key_at(index).bytes, write)
    write_runs(track.chromosomes.value_at(index), edit body, edit output, write)
  }

  output.put_record('E', [], write)
}

// Writes the runs of the chromosome that was named last. `body` is only a buffer.
fn write_runs<E>(
  chromosome: Chromosome,
  edit body: List<u8>,
  edit output: Output,
  write: fn([u8]) fails E,
) fails E {
  spec bases = chromosome.bases
  spec named = old output.stored

  proved require body.size == 0
    and output.is_open()
    and named.last() is some(last)
    and last.bases.size == 0
  claim if succeeds {
    body.size == 0 and output.is_open() and output.stored == ending_with(named, bases)
  }

  // The bases before `saved` have been written, and `body` has those from there to `done`.
  spec var saved = 0, done = 0
  for run in chromosome.all_runs() {
    invariant 0 <= saved <= done == _rest.at
    invariant output.is_open() and output.stored == ending_with(named, bases[..saved])
    invariant body_leads(body, bases[..saved], bases[..done])
    invariant done < chromosome.length or (saved == done and body.size == 0)

    length = run.to - run.from
    prove bases[..run.to] == bases[..done] + repeated(run.value, length)
    proof adds_a_run(body, bases[..saved], bases[..done], run.value, length)
    body.put_le16(run.value.bits())
    leb128.put(edit body, u64(length))
    spec done = run.to
    prove body_leads(body, bases[..saved], bases[..done])
    if body.size >= record_size or run.to == chromosome.length {
      proof ends_a_body(body, bases[..saved], bases[..done])
      output.put_record('R', body, write)
      spec saved = done
      body.clear()
    }
  }
}

// A file that's being written.
type Output {
  checksum: u32 = 0,

  // For proofs, all that has been passed to `write`, and the chromosomes that it gives.
  written: ProofOnly<List<u8>> = proof_only([]),
  stored: ProofOnly<List<Stored>> = proof_only([]),
}

fn Output.put<E>(edit self, bytes: [u8], write: fn([u8]) fails E) fails E {
  claim if succeeds {
    identical(self, Output { ..old self, written: old @written + bytes })
  }

  write(bytes)
  @written = proof_only(@written + bytes)
}

fn Output.put_record<E>(edit self, kind: u8, body: [u8], write: fn([u8]) fails E) fails E {
  proved require @is_open()
  claim if succeeds and with_record(old @stored, kind, body) is some(next) {
    @is_open() and @stored == next
  }

  claim if succeeds and kind == 'E' and body.size == 0 {
    contents_of(@written) == some(old @stored)
  }

  spec before = self
  var head = [kind; head_size]
  head.store_le64(1, u64(body.size))
  proof checksums_join(@checksum, head, body)
  @checksum = crc.crc32c(crc.crc32c(@checksum, head), body)
  @put(head, write)
  @put(body, write)
  tail = @checksum.le_bytes()
  @put(tail, write)
  @stored = proof_only(with_record(@stored, kind, body) else @stored)
  proof {
    loads_64(head, 1)
    loads_32(tail, 0)
    is_a_record(before, head, body, tail, self)
    adds_a_record(before, kind, body, self)
  }
}

// Why bytes couldn't be loaded. An `offset` is where in the file the record or the extra bytes
// start.
pub type BadFile =
  | not_a_track
  | unknown_version(u8)
  | cut_off
  | wrong_checksum(offset: Int)
  | bad_record(offset: Int)
  | extra_bytes(offset: Int)

BadFile is Shown {
  fn text(self) -> Text {
    match self {
      :not_a_track => "this isn't a coverage track"
      :unknown_version(number) =>
        "the track's layout is version {number}, and only {version} is known"
      :cut_off => "the track is cut off"
      :wrong_checksum(offset) => "the track's record at byte {offset} is damaged"
      :bad_record(offset) => "the track's record at byte {offset} isn't valid"
      :extra_bytes(offset) => "there's more data after the track, at byte {offset}"
    }
  }
}

// Loads a track from `next_piece`, which returns the file in pieces of any size, and then none. An
// empty piece doesn't end the file.
pub fn Track.load<E>(next_piece: fn() -> List<u8>? fails E | BadFile) -> Track fails E | BadFile {
  // What's claimed of `read_track` holds for any file, so it doesn't matter which is named here.
  var input = Input.new(proof_only([]))
  read_track(edit input, next_piece)
}

// Loads a track from a whole file.
pub fn Track.from_bytes(bytes: [u8]) -> Track fails BadFile {
  claim if succeeds { contents_of(bytes) == some(result.contents()) }
  claim if fails { contents_of(bytes) is none }
  claim (fails BadFile.not_a_track) == is_another_kind(bytes)
  claim terminates

  var input = Input.new(proof_only(bytes)), given = 0
  read_track(edit input, () => {
    invariant input.is_file and input.file == bytes and given == input.received() <= bytes.size

    if given == bytes.size { return none }
    piece = bytes[given..].first_items(record_size)
    given += piece.size
    copy piece
  })
}

// However a file is split into pieces, this loads what it holds, or refuses it if it isn't valid.
fn read_track<E>(edit input: Input, next_piece: fn() -> List<u8>? fails E | BadFile) -> Track
    fails E | BadFile {
  proved require input.offset == 0
  claim input.file == old input.file
  claim if input.is_file and succeeds { contents_of(input.file) == some(result.contents()) }
  claim if input.is_file and fails { contents_of(input.file) is none }
  claim if input.is_file { (fails BadFile.not_a_track) == is_another_kind(input.file) }

  var track = Track {}
  var checksum = read_header(edit input, next_piece)
  loop {
    invariant input.file == old input.file
    invariant if input.is_file { not is_another_kind(input.file) }
    invariant if input.is_file {
      contents_of(input.file) == with_records(track.contents(), checksum, input.rest())
    }

    decreases Int.max_value() - input.offset

    offset = input.offset
    (kind, body) = read_record(edit input, edit checksum, next_piece)
    if kind == 'E' and body.is_empty() { break }
    if not track.try_apply(kind, body) { fail BadFile.bad_record(offset) }
  }

  if input.has_more(next_piece) { fail BadFile.extra_bytes(input.offset) }
  track
}

// Returns the header's checksum.
fn read_header<E>(edit input: Input, next_piece: fn() -> List<u8>? fails E | BadFile) -> u32
    fails E | BadFile {
  proved require input.offset == 0
  claim input.file == old input.file
  claim if input.is_file {
    contents_of(input.file) == if succeeds { with_records([], result, input.rest()) } else { none }
  }

  claim if input.is_file { (fails BadFile.not_a_track) == is_another_kind(input.file) }

  // This goes a byte at a time, so that a short file of another kind isn't taken to be cut off.
  for at in 0..magic.size {
    invariant input.file == old input.file and input.offset == at
    invariant if input.is_file { input.file[..at] == magic.bytes[..at] }

    if input.read(1, next_piece)[0] != magic[at] { fail BadFile.not_a_track }
  }

  number = input.read(1, next_piece)[0]
  if number != version { fail BadFile.unknown_version(number) }
  crc.crc32c(0, concat([magic, [version]]))
}

// Returns a record's kind and body, and adds it to the checksum.
fn read_record<E>(
  edit input: Input,
  edit checksum: u32,
  next_piece: fn() -> List<u8>? fails E | BadFile,
) -> (u8, List<u8>) fails E | BadFile {
  claim input.file == old input.file and (old input.is_file or not input.is_file)
  claim if succeeds { input.offset > old input.offset }
  claim if input.is_file { never (fails BadFile.not_a_track) }
  claim if input.is_file {
    if first_record(old checksum, (old input).rest()) is some(record) {
      succeeds
        and result.0 == record.kind
        and result.1 == record.body
        and checksum == record.checksum
        and input.rest() == record.rest
    } else {
      fails
    }
  }

  offset = input.offset
  head = input.read(head_size, next_piece)
  body = input.read(head.load_le64(1), next_piece)
  proof loads_64(head, 1)
  proof checksums_join(checksum, head, body)
  checksum = crc.crc32c(crc.crc32c(checksum, head), body)
  saved = input.read(checksum_size, next_piece)
  proof loads_32(saved, 0)
  if saved.load_le32(0) != checksum { fail BadFile.wrong_checksum(offset) }

  (head[0], body)
}

// Adds what a record holds, and returns false if it isn't valid.
fn Track.try_apply(edit self, kind: u8, body: [u8]) -> Bool {
  claim with_record((old self).contents(), kind, body)
    == if result { some(@contents()) } else { none }

  if kind == 'C' {
    name = body.utf8() else return false
    if @chromosomes.has(name) { return false }
    @chromosomes[name] = Chromosome.new()
    return true
  }

  if kind != 'R' or @chromosomes.is_empty() { return false }
  try_append_runs(edit @chromosomes.value_at(@chromosomes.size - 1), body)
}

fn try_append_runs(edit chromosome: Chromosome, body: [u8]) -> Bool {
  claim with_runs(old chromosome.bases, body) == if result { some(chromosome.bases) } else { none }

  var at = 0
  while at < body.size {
    invariant with_runs(chromosome.bases, body[at..]) == with_runs(old chromosome.bases, body)

    bits = body.le16(at) else return false
    at += 2
    length = Int.of(leb128.read(body, edit at) else return false) else return false
    chromosome.append_run(F16.from_bits(bits), length) catch _ { return false }
  }

  true
}

// A file that's being read. `piece[used..]` has the bytes that come next, from `offset` on.
type Input {
  piece: List<u8>,
  used: Size,
  offset: Int,

  // For proofs, any file, and whether the input has agreed with it so far. It has if its pieces
  // were that file's bytes in order, it ended only at that file's end, and it never failed.
  file: ProofOnly<List<u8>>,
  is_file: ProofOnly<Bool>,
} where used <= piece.size
  claim @offset >= 0
  claim if @is_file {
    @offset <= @file.size and @piece[@used..].is_prefix_of(@file[@offset..])
  }

fn Input.new(file: ProofOnly<List<u8>>) -> Input {
  Input { piece: [], used: 0, offset: 0, file, is_file: proof_only(true) }
}

// The part of the file that hasn't been read.
spec fn Input.rest(self) -> [u8] { @file[min(@offset, @file.size)..] }

// How many bytes have arrived, whether they've been read or not.
spec fn Input.received(self) -> Int { @offset + @piece.size - @used }

fn Input.has_more<E>(edit self, next_piece: fn() -> List<u8>? fails E) -> Bool fails E {
  claim @file == old @file and @offset == old @offset and (old @is_file or not @is_file)
  claim if succeeds { result == (@used < @piece.size) }
  claim if @is_file { succeeds and result == (@offset < @file.size) }

  while @used == @piece.size {
    next = next_piece() catch failure {
      @is_file = proof_only(false)
      fail failure
    }

    piece = take next else {
      @is_file = proof_only(@is_file and @offset == @file.size)
      return false
    }

    is_file: ProofOnly<Bool> = proof_only(@is_file and piece.is_prefix_of(@rest()))
    self = Input { piece, used: 0, offset: @offset, file: @file, is_file }
  }

  true
}

// Memory grows only as bytes arrive, since a damaged file may give any size.
fn Input.read<E>(edit self, size: u64, next_piece: fn() -> List<u8>? fails E | BadFile) -> List<u8>
    fails E | BadFile {
  claim if succeeds { result.size == size and @offset == old @offset + size }
  claim @file == old @file and (old @is_file or not @is_file)
  claim if @is_file {
    if old @offset + size <= @file.size { succeeds } else { fails BadFile.cut_off }
  }

  claim if @is_file and succeeds { result == @file[old @offset..@offset] }

  var bytes = List<u8>()
  while bytes.size < size {
    invariant @file == old @file and (old @is_file or not @is_file)
    invariant bytes.size <= size and @offset == old @offset + bytes.size
    invariant if @is_file { bytes == @file[old @offset..@offset] }

    if not @has_more(next_piece) { fail BadFile.cut_off }
    count = Int(min(size - u64(bytes.size), u64(@piece.size - @used)))
    bytes.extend(@piece[@used..@used + count])
    @used += count
    @offset = @offset.checked_add(count) else panic("no file has 2^63 bytes")
  }

  bytes
}
