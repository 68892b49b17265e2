// Turns a track into bedGraph text, a piece at a time.
part of track

// Text is passed on in pieces of about this size.
const text_piece_size = 1 << 16

// Text that's being written. For proofs, `written` is all that has been passed to `write`.
type TextWriter { piece: Text = "", written: ProofOnly<List<u8>> = proof_only([]) }

fn TextWriter.put_track<E>(edit self, track: Track, gap: F16?, write: fn(Str) fails E | BadName)
    fails E | BadName {
  proved require @written.size == 0 and @piece.size == 0
  claim if succeeds { @written == text_of(track.contents(), gap) }

  check_names(track)
  for index in 0..track.chromosomes.size {
    invariant @written + @piece.bytes == text_of(track.contents()[..index], gap)

    @put_runs(track.chromosomes.key_at(index), track.chromosomes.value_at(index), gap, write)
  }

  if not @piece.is_empty() { @flush(write) }
}

fn check_names(track: Track) fails BadName {
  claim succeeds == every stored in track.contents() { lines.is_good_name(stored.name) }
  claim if fails BadName(bad) {
    track.chromosomes.has(bad.name) and not lines.is_good_name(bad.name.bytes)
  }

  for name, _ in track.chromosomes {
    if not lines.is_readable_name(name) { fail BadName { name } }
  }
}

fn TextWriter.put_runs<E>(
  edit self,
  name: Str,
  chromosome: Chromosome,
  gap: F16?,
  write: fn(Str) fails E,
) fails E {
  spec bases = chromosome.bases
  spec earlier = old @written + old @piece.bytes

  claim if succeeds {
    @written + @piece.bytes == earlier + lines_of(name.bytes, bases, gap)
  }

  for run in chromosome.all_runs() {
    invariant @written + @piece.bytes == earlier + lines_of(name.bytes, bases[.._rest.at], gap)
    invariant _rest.at == 0 or _rest.at == bases.size or bases[_rest.at - 1] != bases[_rest.at]

    prove last_run_start(bases[..run.to]) == run.from
    if is_left_out(run.value, gap) { continue }
    lines.put(edit @piece, name, run)
    if @piece.size >= text_piece_size { @flush(write) }
  }
}

fn TextWriter.flush<E>(edit self, write: fn(Str) fails E) fails E {
  claim if succeeds {
    @written == old @written + old @piece.bytes and @piece.size == 0
  }

  write(@piece)
  @written = proof_only(@written + @piece.bytes)
  @piece.clear()
}

inline fn is_left_out(value: F16, gap: F16?) -> Bool {
  claim result == (gap is some(given) and lines.are_alike(value, given))

  given = gap else return false
  if is_number(given) { value == given } else { not is_number(value) }
}
