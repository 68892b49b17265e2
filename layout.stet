// The calls that save and load a track in the package's binary layout, and what they fail with. The
// work is done in layout_reader.stet and layout_writer.stet.
//
// The layout is "COVTRACK", a version byte of 1, and then records:
//
//   1 byte    the record's kind
//   8 bytes   the size of its body
//   the body
//   4 bytes   the CRC-32C of the file up to here, leaving out the earlier records' checksums
//
//   Kind  Body
//   C     A new chromosome's name, in UTF-8
//   R     Runs to append to that chromosome, each 2 bytes of value and then a length in LEB128
//   E     Nothing. This ends the file
//
// Numbers are little-endian. Since each checksum goes on from the last, it also shows a record that
// was lost, repeated or moved. Pages aren't saved, so their design can change without the layout.
part of track

const magic = "COVTRACK"
const version: u8 = 1
const head_size = 9
const checksum_size = 4

// A chromosome's runs are split into records of about this size, so that saving and loading need
// little memory beyond the track's own.
const record_size = 1 << 16

// Passes the track's bytes to `write`, a piece at a time.
pub fn Track.save<E>(self, write: fn([u8]) fails E) fails E {
  var writer = BinaryWriter {}
  writer.put_track(self, write)
}

// Returns all that `save` would write.
pub fn Track.to_bytes(self) -> List<u8> {
  claim contents_of(result) == some(@contents())
  claim terminates

  var bytes = List<u8>(), writer = BinaryWriter {}
  writer.put_track(self, piece => {
    invariant bytes == writer.written

    bytes.extend(piece)
  })

  bytes
}

// Loads a track from `next_piece`, which returns the file in pieces of any size, and then none. An
// empty piece doesn't end the file.
pub fn Track.load<E>(next_piece: fn() -> List<u8>? fails E | BadFile) -> Track fails E | BadFile {
  // What's claimed of `read_track` holds for any file, so it doesn't matter which is named here.
  var reader = BinaryReader.new(proof_only([]))
  reader.read_track(next_piece)
}

// Loads a track from a whole file.
pub fn Track.from_bytes(bytes: [u8]) -> Track fails BadFile {
  claim if succeeds { contents_of(bytes) == some(result.contents()) }
  claim if fails { contents_of(bytes) is none }
  claim (fails BadFile.not_a_track) == is_another_kind(bytes)
  claim terminates

  var reader = BinaryReader.new(proof_only(bytes)), given = 0
  reader.read_track(() => {
    invariant reader.is_file and reader.file == bytes and given == reader.received() <= bytes.size

    if given == bytes.size { return none }
    piece = bytes[given..].first_items(record_size)
    given += piece.size
    copy piece
  })
}

// Why bytes couldn't be loaded. An `offset` is where in the file the record or the extra bytes
// start.
pub type BadFile =
  | not_a_track
  | unknown_version(u8)
  | cut_off
  | wrong_checksum(offset: Int)
  | bad_record(offset: Int)
  | extra_bytes(offset: Int)

BadFile is Shown {
  fn text(self) -> Text {
    match self {
      :not_a_track => "this isn't a coverage track"
      :unknown_version(number) =>
        "the track's layout is version {number}, and only {version} is known"
      :cut_off => "the track is cut off"
      :wrong_checksum(offset) => "the track's record at byte {offset} is damaged"
      :bad_record(offset) => "the track's record at byte {offset} isn't valid"
      :extra_bytes(offset) => "there's more data after the track, at byte {offset}"
    }
  }
}
