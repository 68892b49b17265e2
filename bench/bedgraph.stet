// Times bedGraph on a simulated genome. The text goes through a pipe, since a human's takes 24 GB.
//
//   bedgraph write CHROMOSOMES MEGABASES | bedgraph read CHROMOSOMES MEGABASES
//
// The reader exits with 1 unless it gets the track that the writer had.
import coverage { Track }
import half { F16 }
import io
import random
import ./genome { build, megabase, simulated_megabase }

// This is the commonest depth, so that there are many gaps.
const gap = F16.from_f32(30.0)

data WrongTrack {}

fn write(track: Track) {
  start = Clock.monotonic()
  track.save_bedgraph(gap, piece => io.write_stdout(piece))
  Log.line("wrote bedGraph in {Clock.monotonic() - start}")
}

fn read(count: Int, megabases: Int, pattern: [F16]) {
  sizes = List.filled_by(count, index => ("chr{index + 1}", megabases * megabase))
  var reader = io.stdin()
  start = Clock.monotonic()
  track = Track.load_bedgraph(gap, sizes, () => reader.next())
  Log.line("read bedGraph in {Clock.monotonic() - start}")

  // Every chromosome is the same, so this needn't hold a second whole track.
  first = build(1, megabases, pattern)
  is_right = track.chromosomes.size == count
    and track.chromosomes.all((_, chromosome) => chromosome == first.chromosomes.value_at(0))
  if not is_right { fail WrongTrack {} }
}

fn main() -> u8 {
  [direction, count_text, megabases_text] = Env.args() else return usage()
  count = count_text.to_int() else return usage()
  megabases = megabases_text.to_int() else return usage()
  if count < 1 or megabases < 1 { return usage() }

  var rng = random.new(1)
  pattern = simulated_megabase(edit rng)
  match "{direction}" {
    "write" => write(build(count, megabases, pattern))
    "read" => read(count, megabases, pattern)
    else => return usage()
  }

  0
}

fn usage() -> u8 {
  Log.line("usage: bedgraph write|read CHROMOSOMES MEGABASES")
  2
}
