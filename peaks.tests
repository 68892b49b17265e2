import random

test "the highest rank is what a scan finds, with up to three levels" (seed: Int) {
  var rng = random.new(seed), peaks = Peaks {}
  ranks = List.filled_by(rng.below(4000), _ => u16(rng.below(0x1_0000)))
  for rank in ranks { peaks.push(rank) }
  for _ in 0..30 {
    to = rng.below(ranks.size + 1)
    from = rng.below(to + 1)
    expect peaks.highest(from, to) == (ranks[from..to].max() else 0)
  }
}

test "a lone peak is seen by exactly the ranges that have it" {
  edges = [0, 1, 31, 32, 33, 1023, 1024, 1025, 2047, 2048, 2049, 3071, 3072, 3099]
  for peak_at in edges {
    var peaks = Peaks {}
    for at in 0..3100 {
      peaks.push(if at == peak_at { 9 } else { 0 })
    }

    for from in edges {
      for to in edges.filter(to => to >= from) {
        expect (peaks.highest(from, to) == 9) == (from <= peak_at < to)
      }
    }
  }
}
