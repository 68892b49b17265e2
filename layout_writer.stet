// Turns a track into the records that layout.stet describes.
part of track

// A file that's being written.
type BinaryWriter {
  checksum: u32 = 0,

  // For proofs, all that has been passed to `write`, and the chromosomes that it gives.
  written: ProofOnly<List<u8>> = proof_only([]),
  stored: ProofOnly<List<Stored>> = proof_only([]),
}

// Writes a valid file, which holds the track's names and bases.
fn BinaryWriter.put_track<E>(edit self, track: Track, write: fn([u8]) fails E) fails E {
  proved require @written.size == 0 and @stored.size == 0
  claim if succeeds { contents_of(@written) == some(track.contents()) }

  header = concat([magic, [version]])
  @put(header, write)
  @checksum = crc.crc32c(0, header)
  proof starts_a_file(self)

  var body = List<u8>()
  for index in 0..track.chromosomes.size {
    invariant @is_open() and @stored == track.contents()[..index] and body.size == 0

    @put_record('C', track.chromosomes.key_at(index).bytes, write)
    @put_runs(track.chromosomes.value_at(index), edit body, write)
  }

  @put_record('E', [], write)
}

// Writes the runs of the chromosome that was named last. `body` is only a buffer.
fn BinaryWriter.put_runs<E>(
  edit self,
  chromosome: Chromosome,
  edit body: List<u8>,
  write: fn([u8]) fails E,
) fails E {
  spec bases = chromosome.bases
  spec named = old @stored

  proved require body.size == 0
    and @is_open()
    and named.last() is some(last)
    and last.bases.size == 0
  claim if succeeds {
    body.size == 0 and @is_open() and @stored == ending_with(named, bases)
  }

  // The bases before `saved` have been written, and `body` has those from there to `done`.
  spec var saved = 0, done = 0
  for run in chromosome.all_runs() {
    invariant 0 <= saved <= done == _rest.at
    invariant @is_open() and @stored == ending_with(named, bases[..saved])
    invariant body_leads(body, bases[..saved], bases[..done])
    invariant done < chromosome.length or (saved == done and body.size == 0)

    length = run.to - run.from
    prove bases[..run.to] == bases[..done] + repeated(run.value, length)
    proof adds_a_run(body, bases[..saved], bases[..done], run.value, length)
    body.put_le16(run.value.bits())
    leb128.put(edit body, u64(length))
    spec done = run.to
    prove body_leads(body, bases[..saved], bases[..done])
    if body.size >= record_size or run.to == chromosome.length {
      proof ends_a_body(body, bases[..saved], bases[..done])
      @put_record('R', body, write)
      spec saved = done
      body.clear()
    }
  }
}

fn BinaryWriter.put<E>(edit self, bytes: [u8], write: fn([u8]) fails E) fails E {
  claim if succeeds {
    identical(self, BinaryWriter { ..old self, written: old @written + bytes })
  }

  write(bytes)
  @written = proof_only(@written + bytes)
}

fn BinaryWriter.put_record<E>(edit self, kind: u8, body: [u8], write: fn([u8]) fails E) fails E {
  proved require @is_open()
  claim if succeeds and with_record(old @stored, kind, body) is some(next) {
    @is_open() and @stored == next
  }

  claim if succeeds and kind == 'E' and body.size == 0 {
    contents_of(@written) == some(old @stored)
  }

  spec before = self
  var head = [kind; head_size]
  head.store_le64(1, u64(body.size))
  proof checksums_join(@checksum, head, body)
  @checksum = crc.crc32c(crc.crc32c(@checksum, head), body)
  @put(head, write)
  @put(body, write)
  tail = @checksum.le_bytes()
  @put(tail, write)
  @stored = proof_only(with_record(@stored, kind, body) else @stored)
  proof {
    loads_64(head, 1)
    loads_32(tail, 0)
    is_a_record(before, head, body, tail, self)
    adds_a_record(before, kind, body, self)
  }
}
