// A simulated genome, for the benchmarks.
import coverage { Track }
import half { F16 }
import random

pub const megabase = 1_000_000
const read_length = 150
const mean_depth = 30

// Returns the depths that reads at random places give. Their runs average about three bases.
pub fn simulated_megabase(edit rng: random.Rng) -> List<F16> {
  var depths = List.filled(megabase, 0)
  for _ in 0..megabase * mean_depth / read_length {
    start = rng.below(megabase)
    for base in start..start + read_length { depths[base % megabase] += 1 }
  }

  depths.map(depth => F16.from_f32(F32(depth)))
}

// Every megabase of each chromosome is a copy of `pattern`.
pub fn build(count: Int, megabases: Int, pattern: [F16]) -> Track {
  var track = Track {}
  for number in 1..=count {
    edit chromosome = track.get_or_add("chr{number}")
    for _ in 0..megabases { chromosome.append_bases(pattern) }
  }

  track
}
