// Saves and loads a track. The layout is "COVTRACK", a version byte of 1, and then records:
//
//   1 byte    the record's kind
//   8 bytes   the size of its body
//   the body
//   4 bytes   the CRC-32C of the file up to here, leaving out the earlier records' checksums
//
//   Kind  Body
//   C     A new chromosome's name, in UTF-8
//   R     Runs to append to that chromosome, each 2 bytes of value and then a length in LEB128
//   E     Nothing. This ends the file
//
// Numbers are little-endian. Since each checksum goes on from the last, it also shows a record that
// was lost, repeated or moved. Pages aren't saved, so their design can change without the layout.
part of track

const magic = "COVTRACK"
const version: u8 = 1
const head_size = 9
const checksum_size = 4

// A chromosome's runs are split into records of about this size, so that saving and loading need
// little memory beyond the track's own.
const record_size = 1 << 16

// Passes the track's bytes to `write`, a piece at a time.
pub fn Track.save<E>(self, write: fn([u8]) fails E) fails E {
  header = concat([magic, [version]])
  write(header)
  var checksum = crc.crc32c(0, header), body = List<u8>()
  for name, chromosome in @chromosomes {
    write_record('C', name.bytes, edit checksum, write)
    for run in chromosome.all_runs() {
      body.put_le16(run.value.bits())
      leb128.put(edit body, u64(run.to - run.from))
      if body.size >= record_size or run.to == chromosome.length {
        write_record('R', body, edit checksum, write)
        body.clear()
      }
    }
  }

  write_record('E', [], edit checksum, write)
}

fn write_record<E>(kind: u8, body: [u8], edit checksum: u32, write: fn([u8]) fails E) fails E {
  var head = [kind; head_size]
  head.store_le64(1, u64(body.size))
  checksum = crc.crc32c(crc.crc32c(checksum, head), body)
  write(head)
  write(body)
  write(checksum.le_bytes())
}

// Returns all that `save` would write.
pub fn Track.to_bytes(self) -> List<u8> {
  claim terminates

  var bytes = List<u8>()
  @save(piece => bytes.extend(piece))
  bytes
}

// Why bytes couldn't be loaded. An `offset` is where in the file the record or the extra bytes
// start.
pub type BadFile =
  | not_a_track
  | unknown_version(u8)
  | cut_off
  | wrong_checksum(offset: Int)
  | bad_record(offset: Int)
  | extra_bytes(offset: Int)

BadFile is Shown {
  fn text(self) -> Text {
    match self {
      :not_a_track => "this isn't a coverage track"
      :unknown_version(number) =>
        "the track's layout is version {number}, and only {version} is known"
      :cut_off => "the track is cut off"
      :wrong_checksum(offset) => "the track's record at byte {offset} is damaged"
      :bad_record(offset) => "the track's record at byte {offset} isn't valid"
      :extra_bytes(offset) => "there's more data after the track, at byte {offset}"
    }
  }
}

// Loads a track from `next_piece`, which returns the file in pieces of any size, and then none.
pub fn Track.load<E>(next_piece: fn() -> List<u8>? fails E | BadFile) -> Track fails E | BadFile {
  var input = Input {}, track = Track {}
  var checksum = read_header(edit input, next_piece)
  loop {
    offset = input.offset
    head = input.read(head_size, next_piece)
    (kind, size) = (head[0], head.load_le64(1))
    checksum = crc.crc32c(checksum, head)
    body = input.read(size, next_piece)
    checksum = crc.crc32c(checksum, body)
    if input.read(checksum_size, next_piece).load_le32(0) != checksum {
      fail BadFile.wrong_checksum(offset)
    }

    if kind == 'E' and body.is_empty() { break }
    if not track.try_apply(kind, body) { fail BadFile.bad_record(offset) }
  }

  if input.has_more(next_piece) { fail BadFile.extra_bytes(input.offset) }
  track
}

// Loads a track from a whole file.
pub fn Track.from_bytes(bytes: [u8]) -> Track fails BadFile {
  var pieces = bytes.chunks(record_size)
  Track.load(() => copy (try pieces.next()))
}

// Returns the header's checksum.
fn read_header<E>(edit input: Input, next_piece: fn() -> List<u8>? fails E | BadFile) -> u32
    fails E | BadFile {
  header = input.read(u64(magic.size + 1), next_piece)
  if not header.starts_with(magic) { fail BadFile.not_a_track }
  if header[magic.size] != version { fail BadFile.unknown_version(header[magic.size]) }
  crc.crc32c(0, header)
}

// Adds what a record holds, and returns false if it isn't valid.
fn Track.try_apply(edit self, kind: u8, body: [u8]) -> Bool {
  if kind == 'C' {
    name = body.utf8() else return false
    if @chromosomes.has(name) { return false }
    @chromosomes[name] = Chromosome.new()
    return true
  }

  if kind != 'R' or @chromosomes.is_empty() { return false }
  edit chromosome = @chromosomes.value_at(@chromosomes.size - 1)
  var at = 0
  while at < body.size {
    bits = body.le16(at) else return false
    at += 2
    length = Int.of(leb128.read(body, edit at) else return false) else return false
    chromosome.append_run(F16.from_bits(bits), length) catch _ { return false }
  }

  true
}

// A file that's being read. `piece[used..]` has the bytes that come next, from `offset` on.
type Input { piece: List<u8> = [], used: Size = 0, offset: Int = 0 } where used <= piece.size

fn Input.has_more<E>(edit self, next_piece: fn() -> List<u8>? fails E) -> Bool fails E {
  while @used == @piece.size {
    piece = next_piece() else return false
    self = Input { piece, offset: @offset }
  }

  true
}

// Memory grows only as bytes arrive, since a damaged file may give any size.
fn Input.read<E>(edit self, size: u64, next_piece: fn() -> List<u8>? fails E | BadFile) -> List<u8>
    fails E | BadFile {
  claim if succeeds { result.size == size }

  var bytes = List<u8>()
  while bytes.size < size {
    if not @has_more(next_piece) { fail BadFile.cut_off }
    count = Int(min(size - u64(bytes.size), u64(@piece.size - @used)))
    bytes.extend(@piece[@used..@used + count])
    @used += count
    @offset = @offset.checked_add(count) else panic("no file has 2^63 bytes")
  }

  bytes
}
