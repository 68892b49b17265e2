// Times the package on a simulated genome, and checks some of its answers against plain scans.
//
//   bench CHROMOSOMES MEGABASES FILE
//
// That's how many chromosomes, how long each is, and where to save the track. A human genome is
// about 24 of 130.
import coverage { Chromosome, Track }
import half { F16 }
import io
import random
import ./genome { build, megabase, simulated_megabase }

data WrongAnswer { what: Text }

fn timed<T: Owned, E>(what: Str, count: Int, unit: Str, work: fn() -> T fails E) -> T fails E {
  start = Clock.monotonic()
  answer = work()
  seconds = (Clock.monotonic() - start).float_seconds()
  each_ns = (seconds * 1e9 / F64(count)).to_fixed(2)
  Console.print(
    "{what.pad_end(36)} {seconds.to_fixed(3).pad_start(7)} s {each_ns.pad_start(11)} ns a {unit}"
  )
  answer
}

fn check_answers(chromosome: Chromosome, pattern: [F16], edit rng: random.Rng) {
  for _ in 0..20 {
    width = 1 + rng.below(min(chromosome.length, 1 << rng.below(24)))
    from = rng.below(chromosome.length - width + 1)
    var sum = 0.0, peak = F32(0), above = 0
    for base in from..from + width {
      depth = pattern[base % megabase].to_f32()
      (sum, peak, above) = (sum + F64(depth), max(peak, depth), above + Int(depth > 30.0))
    }

    is_right = chromosome.mean(from, from + width) == sum / F64(width)
      and chromosome.maximum(from, from + width) == F16.from_f32(peak)
      and chromosome.count_above(from, from + width, F16.from_f32(30.0)) == above
      and chromosome.median(from, from + width) == tallied_median(pattern, from, from + width)
    if not is_right {
      fail WrongAnswer { what: "the range {from}..{from + width}" }
    }
  }
}

// The simulated depths are small whole numbers, so a tally of each puts them in order.
fn tallied_median(pattern: [F16], from: Int, to: Int) -> F64 {
  var tally = [0; 256]
  for base in from..to {
    tally[pattern[base % megabase].to_f32().to_int() else panic("depths are finite")] += 1
  }

  F64(depth_at(tally, (to - from - 1) / 2) + depth_at(tally, (to - from) / 2)) / 2.0
}

fn depth_at(tally: [Int], position: Int) -> Int {
  var depth = 0, seen = tally[0]
  while seen <= position {
    depth += 1
    seen += tally[depth]
  }

  depth
}

// Runs a query on ranges of one width, at random places in the track.
fn time_query<E>(
  what: Str,
  track: Track,
  width: Int,
  query: fn(Chromosome, Int, Int) -> Bool fails E,
) fails E {
  var rng = random.new(width)
  count = 200_000
  answered = timed("{what} of {width} bases", count, "query", () => {
    var found = 0
    for _ in 0..count {
      chromosome = track.chromosomes.value_at(rng.below(track.chromosomes.size))
      from = rng.below(chromosome.length - width + 1)
      found += Int(query(chromosome, from, from + width))
    }

    found
  })

  if answered == 0 { panic("no query had an answer") }
}

fn time_queries(track: Track, bases: Int) {
  for width in [100, 10_000, megabase] {
    time_query("mean", track, width, (it, from, to) => (it.mean(from, to) else 0.0) > 1.0)
    time_query("maximum", track, width, (it, from, to) => it.maximum(from, to) is not none)
  }

  for depth in [F32(10.0), 30.0] {
    threshold = F16.from_f32(depth)
    counted = timed("count all above {depth}", bases, "base", () => {
      var count = 0
      for _, it in track.chromosomes { count += it.count_above(0, it.length, threshold) }
      count
    })

    listed = timed("list all spans above {depth}", bases, "base", () => {
      var count = 0
      for _, it in track.chromosomes {
        for span in it.spans_above(0, it.length, threshold) { count += span.to - span.from }
      }

      count
    })

    if counted != listed { fail WrongAnswer { what: "the spans above {depth}" } }
  }
}

// A median takes time for each run, so it's timed on exons and on whole chromosomes.
fn time_medians(track: Track, bases: Int, pattern: [F16]) {
  for width in [100, 1000] {
    time_query("median", track, width, (it, from, to) => it.median(from, to) is not none)
  }

  // A chromosome is whole copies of the pattern, so the two have the same median.
  expected = tallied_median(pattern, 0, megabase)
  timed("median of each chromosome", bases, "base", () => {
    for name, it in track.chromosomes {
      if it.median(0, it.length) != expected { fail WrongAnswer { what: "the median of {name}" } }
    }
  })
}

fn main() -> u8 {
  [count_text, megabases_text, file] = Env.args() else return usage()
  count = count_text.to_int() else return usage()
  megabases = megabases_text.to_int() else return usage()
  if count < 1 or megabases < 1 { return usage() }
  path: Path = "{file}"
  bases = count * megabases * megabase

  var rng = random.new(1)
  pattern = simulated_megabase(edit rng)
  _ = timed("append, one chromosome base by base", megabases * megabase, "base", () => {
    var chromosome = Chromosome.new()
    for _ in 0..megabases {
      for value in pattern { chromosome.append(value) }
    }

    chromosome.length
  })

  track = timed("append_bases", bases, "base", () => build(count, megabases, pattern))
  for _, chromosome in track.chromosomes { check_answers(chromosome, pattern, edit rng) }
  time_queries(track, bases)
  time_medians(track, bases, pattern)

  timed(
    "save",
    bases,
    "base",
    () => io.save_with(path, durable: false, fill: write => track.save(write)),
  )
  var reader = io.reader(path)
  loaded = timed("load", bases, "base", () => Track.load(() => reader.next()))
  if loaded != track { fail WrongAnswer { what: "the loaded track" } }
  0
}

fn usage() -> u8 {
  Log.line("usage: bench CHROMOSOMES MEGABASES FILE")
  2
}
