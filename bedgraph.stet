// The calls that read and write a track as bedGraph text, and what they fail with. The work is done
// in bedgraph_reader.stet and bedgraph_writer.stet, and lines.stet has the form of each line.
part of track

// Reads a track from `next_piece`, which returns bedGraph text in pieces of any size, and then
// none. An empty piece doesn't end the text.
//
// Bases that no line covers get the value `gap`. If there are `sizes`, each a name and a length,
// the track has exactly those chromosomes, in that order.
pub fn Track.load_bedgraph<E>(
  gap: F16,
  sizes: [(Text, Int)]? = none,
  next_piece: fn() -> List<u8>? fails E | BadLine | BadSizes,
) -> Track fails E | BadLine | BadSizes {
  var reader = TextReader.new(gap, sizes)
  reader.add_pieces(next_piece)
  reader.finish()
}

// Reads a track from whole bedGraph text, as `load_bedgraph` would.
pub fn Track.from_bedgraph(text: [u8], gap: F16, sizes: [(Text, Int)]? = none) -> Track
    fails BadLine | BadSizes {
  spec plain = reading_of(text, gap, sizes)

  claim first_fault(sizes) == if fails BadSizes(bad) { some(bad) } else { none }
  claim if succeeds { plain.refusal is none and plain.stored == result.contents() }
  claim if fails BadLine(bad) {
    plain.refusal == Refusal { line: bad.line, reason: bad.reason }
  }

  // The only recursion is in `Peaks.push`, which goes a level deeper for each 32 times as many
  // pages.
  claim never panics except ["deep recursion"]
  claim terminates

  var reader = TextReader.new(gap, sizes)
  reader.add_piece(text)
  reader.finish()
}

// Passes the track's bedGraph text to `write`, a piece at a time. Runs that have the bits of `gap`
// are left out, and if that's a NaN, so is every NaN. A refused track has nothing written.
pub fn Track.save_bedgraph<E>(self, gap: F16? = none, write: fn([u8]) fails E | BadName)
    fails E | BadName {
  var writer = TextWriter {}
  writer.put_track(self, gap, piece => write(piece))
}

// Returns all that `save_bedgraph` would write.
pub fn Track.to_bedgraph(self, gap: F16? = none) -> Text fails BadName {
  claim succeeds == every stored in @contents() { lines.is_good_name(stored.name) }
  claim if succeeds { result.bytes == text_of(@contents(), gap) }
  claim terminates

  var text = "", writer = TextWriter {}
  writer.put_track(self, gap, piece => {
    invariant text.bytes == writer.written

    text.add(piece)
  })

  text
}

// The first line of bedGraph text that was refused. Every line is counted, from 1.
pub data BadLine { line: Int, reason: LineFault }

BadLine is Shown {
  fn text(self) -> Text { "line {@line} of the bedGraph is refused, since {@reason}" }
}

// Why sizes were refused, with the name of the first chromosome that's at fault. A bad name is one
// that writing refuses, and comes before that entry's other faults.
pub type BadSizes = repeated_name(Text) | negative_length(Text) | bad_name(Text)

BadSizes is Shown {
  fn text(self) -> Text {
    match self {
      :repeated_name(name) => "the sizes have \"{name}\" twice"
      :negative_length(name) => "the sizes give \"{name}\" a negative length"
      :bad_name(name) => "the sizes have \"{name}\", a name that bedGraph can't hold"
    }
  }
}

// A track has a chromosome whose name couldn't be read back from bedGraph.
pub data BadName { name: Text }

BadName is Shown {
  fn text(self) -> Text { "bedGraph can't hold a chromosome named \"{@name}\"" }
}
