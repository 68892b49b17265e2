// Lemmas that say that a valid file is no longer valid once it's cut off or changed.
part of track

internal proof fn valid_file_has_one_end(file: [u8], size: Int) {
  require 0 <= size < file.size
  claim contents_of(file) is none or contents_of(file[..size]) is none

  if size >= 9 {
    records_have_one_end([], crc.crc32c_of(0, file[..9]), file[9..], size - 9)
  }
}

proof fn records_have_one_end(so_far: [Stored], checksum: u32, bytes: [u8], size: Int) {
  require 0 <= size < bytes.size
  claim with_records(so_far, checksum, bytes) is none
    or with_records(so_far, checksum, bytes[..size]) is none
  decreases bytes.size

  if first_record(checksum, bytes[..size]) is some(record) {
    end = 9 + record.body.size
    if with_record(so_far, record.kind, record.body) is some(next) {
      records_have_one_end(next, record.checksum, bytes[end + 4..], size - end - 4)
    }
  }
}

internal proof fn change_is_not_valid(file: [u8], at: Int, byte: u8) {
  spec changed = file.with_item_at(at, byte)

  require 0 <= at < file.size, byte != file[at], not is_in_a_size(file, at)

  claim contents_of(file) is none or contents_of(changed) is none

  if at >= 9 {
    records_show_change([], crc.crc32c_of(0, file[..9]), file[9..], at - 9, byte)
  }
}

proof fn records_show_change(so_far: [Stored], checksum: u32, bytes: [u8], at: Int, byte: u8) {
  spec changed = bytes.with_item_at(at, byte)

  require 0 <= at < bytes.size, byte != bytes[at], not is_in_a_size_of(bytes, at)

  claim with_records(so_far, checksum, bytes) is none
    or with_records(so_far, checksum, changed) is none

  decreases bytes.size

  if first_record(checksum, bytes) is some(record) {
    end = 9 + record.body.size
    if at < end {
      // The checksum that's worked out has changed.
      prove changed[..end] == bytes[..end].with_item_at(at, byte)
      crc.crc32c_shows_change(checksum, bytes[..end], at, byte)
    } else if at < end + 4 {
      // The one that was saved has changed.
      prove changed[..end] == bytes[..end]
      little_endian_same(changed[end..end + 4], bytes[end..end + 4])
    } else {
      // A later record has changed.
      prove changed[..end] == bytes[..end] and changed[end..end + 4] == bytes[end..end + 4]
      prove changed[9..end] == bytes[9..end]
      prove changed[end + 4..] == record.rest.with_item_at(at - end - 4, byte)
      if with_record(so_far, record.kind, record.body) is some(next) {
        records_show_change(next, record.checksum, record.rest, at - end - 4, byte)
      }
    }
  }
}
