// Saves and loads a track. The layout is "COVTRACK", a version byte of 1, and then records:
//
//   1 byte    the record's kind
//   8 bytes   the size of its body
//   the body
//   4 bytes   the CRC-32C of the file up to here, leaving out the earlier records' checksums
//
//   Kind  Body
//   C     A new chromosome's name, in UTF-8
//   R     Runs to append to that chromosome, each 2 bytes of value and then a length in LEB128
//   E     Nothing. This ends the file
//
// Numbers are little-endian. Since each checksum goes on from the last, it also shows a record that
// was lost, repeated or moved. Pages aren't saved, so their design can change without the layout.
part of track

const magic = "COVTRACK"
const version: u8 = 1

// A chromosome's runs are split into records of about this size, so that saving and loading need
// little memory beyond the track's own.
const record_size = 1 << 16

// Passes the track's bytes to `write`, a piece at a time.
pub fn Track.save<E>(self, write: fn([u8]) fails E) fails E {
  header = concat([magic, [version]])
  write(header)
  var checksum = crc.crc32c(0, header), body = List<u8>()
  for name, chromosome in @chromosomes {
    write_record('C', name.bytes, edit checksum, write)
    for run in chromosome.all_runs() {
      body.put_le16(run.value.bits())
      leb128.put(edit body, u64(run.to - run.from))
      if body.size >= record_size or run.to == chromosome.length {
        write_record('R', body, edit checksum, write)
        body.clear()
      }
    }
  }

  write_record('E', [], edit checksum, write)
}

fn write_record<E>(kind: u8, body: [u8], edit checksum: u32, write: fn([u8]) fails E) fails E {
  var head = [kind; 9]
  head.store_le64(1, u64(body.size))
  checksum = crc.crc32c(crc.crc32c(checksum, head), body)
  write(head)
  write(body)
  write(checksum.le_bytes())
}

// Returns all that `save` would write.
pub fn Track.to_bytes(self) -> List<u8> {
  var bytes = List<u8>()
  @save(piece => bytes.extend(piece))
  bytes
}
