// Builds a small track, saves it in the file that the argument names, loads it back and queries it.
import coverage { Track }
import half { F16 }
import io

fn main() -> u8 {
  [file] = Env.args() else {
    Log.line("usage: demo FILE")
    return 2
  }

  path: Path = "{file}"

  var track = Track {}
  edit built = track.get_or_add("chr1")
  built.append_run(F16.from_f32(0.0), 1000)
  built.append_bases([F32(12.0), 30.0, 30.0, 31.5, 8.0].map(depth => F16.from_f32(depth)))
  built.append_run(F16.from_f32(25.0), 995)
  io.save_with(path, write => track.save(write))

  var reader = io.reader(path)
  loaded = Track.load(() => reader.next())
  for name, chromosome in loaded.chromosomes {
    (end, ten) = (chromosome.length, F16.from_f32(10.0))
    Console.print("{name} has {end} bases in {chromosome.all_runs().count()} runs")
    if chromosome.mean(0, end) is some(mean) { Console.print("mean: {mean}") }
    if chromosome.maximum(0, end) is some(peak) { Console.print("maximum: {peak}") }
    Console.print("bases above 10: {chromosome.count_above(0, end, ten)}")
    for span in chromosome.spans_above(0, end, ten) { Console.print("  {span.from}..{span.to}") }
    _ = chromosome.mean(0, end + 1) catch refusal { Console.print("refused: {refusal}") }
  }

  0
}
