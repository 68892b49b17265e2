// Coverage for the tests, both as a Chromosome and as a plain list with a value for each base.
import half { F16 }
import random
import ./chromosome { Chromosome }
import ./track { Track }

pub fn depth(number: F32) -> F16 { F16.from_f32(number) }

pub const zero = F16.from_bits(0x0000)
pub const minus_zero = F16.from_bits(0x8000)
pub const infinity = F16.from_bits(0x7c00)
pub const minus_infinity = F16.from_bits(0xfc00)
pub const nan = F16.from_bits(0x7e00)
pub const other_nan = F16.from_bits(0xfc01)

// A byte order mark.
pub const mark = "\u{feff}"

// Returns a chromosome that has these runs, each a value and a length.
pub fn chromosome_of(runs: [(F16, Int)]) -> Chromosome {
  var chromosome = Chromosome.new()
  for (value, length) in runs { chromosome.append_run(value, length) }
  chromosome
}

pub type Values = depths | drifting | finite | special | any_bits

pub data Sample { chromosome: Chromosome, bases: List<F16> }

// Returns up to several pages of short runs, some of which are empty or repeat a value.
pub fn sample(seed: Int, values: Values) -> Sample {
  var rng = random.new(seed), chromosome = Chromosome.new(), bases = List<F16>()
  for _ in 0..rng.below(if rng.chance(0.3) { 8 } else { 1200 }) {
    value = any_value(edit rng, values, bases.size)
    length = rng.below(if rng.chance(0.01) { 100 } else { 4 })
    chromosome.append_run(value, length)
    bases.grow_by(length, value)
  }

  Sample { chromosome, bases }
}

// A name, a seed and a kind of values for each chromosome of a generated track.
pub type Chromosomes<Name> = List<(Name, Int, Values)> where it.size <= 4

pub fn sample_track<Name: Shown>(chromosomes: Chromosomes<Name>) -> Track {
  var track = Track {}
  for (name, seed, values) in chromosomes {
    track.chromosomes["{name}"] = sample(seed, values).chromosome
  }

  track
}

// Values that drift with their position leave whole pages on one side of a threshold.
pub fn any_value(edit rng: random.Rng, values: Values, position: Int) -> F16 {
  match values {
    :depths => depth(F32(rng.below(6)))
    :drifting => depth(F32(position / 600 % 2 * 5 + rng.below(5)))
    :finite => F16.from_bits(u16(rng.below(0x7c00) + 0x8000 * rng.below(2)))
    :special => {
      common = [zero, minus_zero, nan, other_nan, depth(-1.0)]
      if rng.chance(0.004) {
        [infinity, minus_infinity][rng.below(2)]
      } else {
        common[rng.below(5)]
      }
    }
    :any_bits => F16.from_bits(u16(rng.below(0x1_0000)))
  }
}

// Returns the whole range, the empty ones at each end, and some short and long ones between.
pub fn some_ranges(seed: Int, length: Int) -> List<(Int, Int)> {
  var rng = random.stream(seed, 1)
  var ranges: List<(Int, Int)> = [(0, length), (0, 0), (length, length)]
  for _ in 0..12 {
    from = rng.below(length + 1)
    longest = if rng.chance(0.5) { length - from } else { min(length - from, 20) }
    ranges.push((from, from + rng.below(longest + 1)))
  }

  ranges
}
