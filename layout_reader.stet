// Builds a track from a file in the layout that layout.stet describes, which may come in pieces.
part of track

// A file that's being read. `piece[used..]` has the bytes that come next, from `offset` on.
internal type BinaryReader {
  piece: List<u8>,
  used: Size,
  offset: Int,

  // For proofs, any file, and whether the input has agreed with it so far. It has if its pieces
  // were that file's bytes in order, it ended only at that file's end, and it never failed.
  internal readonly file: ProofOnly<List<u8>>,
  internal readonly is_file: ProofOnly<Bool>,
} where used <= piece.size
  claim @offset >= 0
  claim if @is_file {
    @offset <= @file.size and @piece[@used..].is_prefix_of(@file[@offset..])
  }

internal fn BinaryReader.new(file: ProofOnly<List<u8>>) -> BinaryReader {
  BinaryReader { piece: [], used: 0, offset: 0, file, is_file: proof_only(true) }
}

// The part of the file that hasn't been read.
spec fn BinaryReader.rest(self) -> [u8] { @file[min(@offset, @file.size)..] }

// How many bytes have arrived, whether they've been read or not.
internal spec fn BinaryReader.received(self) -> Int { @offset + @piece.size - @used }

// However a file is split into pieces, this loads what it holds, or refuses it if it isn't valid.
internal fn BinaryReader.read_track<E>(
  edit self,
  next_piece: fn() -> List<u8>? fails E | BadFile,
) -> Track fails E | BadFile {
  proved require @offset == 0
  claim @file == old @file
  claim if @is_file and succeeds { contents_of(@file) == some(result.contents()) }
  claim if @is_file and fails { contents_of(@file) is none }
  claim if @is_file { (fails BadFile.not_a_track) == is_another_kind(@file) }

  var track = Track {}
  var checksum = @read_header(next_piece)
  loop {
    invariant @file == old @file
    invariant if @is_file { not is_another_kind(@file) }
    invariant if @is_file {
      contents_of(@file) == with_records(track.contents(), checksum, @rest())
    }

    decreases Int.max_value() - @offset

    offset = @offset
    (kind, body) = @read_record(edit checksum, next_piece)
    if kind == 'E' and body.is_empty() { break }
    if not track.try_apply(kind, body) { fail BadFile.bad_record(offset) }
  }

  if @has_more(next_piece) { fail BadFile.extra_bytes(@offset) }
  track
}

// Returns the header's checksum.
fn BinaryReader.read_header<E>(edit self, next_piece: fn() -> List<u8>? fails E | BadFile) -> u32
    fails E | BadFile {
  proved require @offset == 0
  claim @file == old @file
  claim if @is_file {
    contents_of(@file) == if succeeds { with_records([], result, @rest()) } else { none }
  }

  claim if @is_file { (fails BadFile.not_a_track) == is_another_kind(@file) }

  // This goes a byte at a time, so that a short file of another kind isn't taken to be cut off.
  for at in 0..magic.size {
    invariant @file == old @file and @offset == at
    invariant if @is_file { @file[..at] == magic.bytes[..at] }

    if @read(1, next_piece)[0] != magic[at] { fail BadFile.not_a_track }
  }

  number = @read(1, next_piece)[0]
  if number != version { fail BadFile.unknown_version(number) }
  crc.crc32c(0, concat([magic, [version]]))
}

// Returns a record's kind and body, and adds it to the checksum.
fn BinaryReader.read_record<E>(
  edit self,
  edit checksum: u32,
  next_piece: fn() -> List<u8>? fails E | BadFile,
) -> (u8, List<u8>) fails E | BadFile {
  claim @file == old @file and (old @is_file or not @is_file)
  claim if succeeds { @offset > old @offset }
  claim if @is_file { never (fails BadFile.not_a_track) }
  claim if @is_file {
    if first_record(old checksum, (old self).rest()) is some(record) {
      succeeds
        and result.0 == record.kind
        and result.1 == record.body
        and checksum == record.checksum
        and @rest() == record.rest
    } else {
      fails
    }
  }

  offset = @offset
  head = @read(head_size, next_piece)
  body = @read(head.load_le64(1), next_piece)
  proof loads_64(head, 1)
  proof checksums_join(checksum, head, body)
  checksum = crc.crc32c(crc.crc32c(checksum, head), body)
  saved = @read(checksum_size, next_piece)
  proof loads_32(saved, 0)
  if saved.load_le32(0) != checksum { fail BadFile.wrong_checksum(offset) }

  (head[0], body)
}

fn BinaryReader.has_more<E>(edit self, next_piece: fn() -> List<u8>? fails E) -> Bool fails E {
  claim @file == old @file and @offset == old @offset and (old @is_file or not @is_file)
  claim if succeeds { result == (@used < @piece.size) }
  claim if @is_file { succeeds and result == (@offset < @file.size) }

  while @used == @piece.size {
    next = next_piece() catch failure {
      @is_file = proof_only(false)
      fail failure
    }

    piece = take next else {
      @is_file = proof_only(@is_file and @offset == @file.size)
      return false
    }

    is_file: ProofOnly<Bool> = proof_only(@is_file and piece.is_prefix_of(@rest()))
    self = BinaryReader { piece, used: 0, offset: @offset, file: @file, is_file }
  }

  true
}

// Memory grows only as bytes arrive, since a damaged file may give any size.
fn BinaryReader.read<E>(
  edit self,
  size: u64,
  next_piece: fn() -> List<u8>? fails E | BadFile,
) -> List<u8> fails E | BadFile {
  claim if succeeds { result.size == size and @offset == old @offset + size }
  claim @file == old @file and (old @is_file or not @is_file)
  claim if @is_file {
    if old @offset + size <= @file.size { succeeds } else { fails BadFile.cut_off }
  }

  claim if @is_file and succeeds { result == @file[old @offset..@offset] }

  var bytes = List<u8>()
  while bytes.size < size {
    invariant @file == old @file and (old @is_file or not @is_file)
    invariant bytes.size <= size and @offset == old @offset + bytes.size
    invariant if @is_file { bytes == @file[old @offset..@offset] }

    if not @has_more(next_piece) { fail BadFile.cut_off }
    count = Int(min(size - u64(bytes.size), u64(@piece.size - @used)))
    bytes.extend(@piece[@used..@used + count])
    @used += count
    @offset = @offset.checked_add(count) else panic("no file has 2^63 bytes")
  }

  bytes
}

// Adds what a record holds, and returns false if it isn't valid.
fn Track.try_apply(edit self, kind: u8, body: [u8]) -> Bool {
  claim with_record((old self).contents(), kind, body)
    == if result { some(@contents()) } else { none }

  if kind == 'C' {
    name = body.utf8() else return false
    if @chromosomes.has(name) { return false }
    @chromosomes[name] = Chromosome.new()
    return true
  }

  if kind != 'R' or @chromosomes.is_empty() { return false }
  try_append_runs(edit @chromosomes.value_at(@chromosomes.size - 1), body)
}

fn try_append_runs(edit chromosome: Chromosome, body: [u8]) -> Bool {
  claim with_runs(old chromosome.bases, body) == if result { some(chromosome.bases) } else { none }

  var at = 0
  while at < body.size {
    invariant with_runs(chromosome.bases, body[at..]) == with_runs(old chromosome.bases, body)

    bits = body.le16(at) else return false
    at += 2
    length = Int.of(leb128.read(body, edit at) else return false) else return false
    chromosome.append_run(F16.from_bits(bits), length) catch _ { return false }
  }

  true
}
