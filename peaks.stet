// A growing list of ranks that finds the highest in any range, in logarithmic time.
part proofs/peaks

import ./ranks { Rank }

// A group of ranks is as large as a cache line.
const group_size = 32

pub type Peaks {
  pub readonly ranks: List<Rank> = [],

  // The highest rank of each full group, once there is one.
  groups: Box<Peaks>? = none,
}
  claim (@groups is none) == (@ranks.size < group_size)
  claim if @groups is some(groups) {
    groups.ranks.size == @ranks.size / group_size and every group in 0..groups.ranks.size {
      groups.ranks[group] == peak_of(@ranks[group * group_size..(group + 1) * group_size])
    }
  }

// The highest of some ranks, or 0 if there are none.
pub spec fn peak_of(ranks: [Rank]) -> Rank {
  last = ranks.last() else return 0
  max(peak_of(ranks[..ranks.size - 1]), last)
}

pub fn Peaks.new() -> Peaks { Peaks {} }

pub fn Peaks.push(edit self, rank: Rank) {
  claim @ranks == old @ranks + [rank]

  @ranks.push(rank)
  if @ranks.size % group_size != 0 { return }
  peak = highest_of(@ranks[@ranks.size - group_size..])
  if edit @groups is some(groups) {
    groups.push(peak)
  } else {
    @groups = Box.of(Peaks { ranks: [peak] })
  }
}

// Returns the highest rank in a range, or 0 if it's empty.
pub fn Peaks.highest(self, from: Size, to: Size) -> Rank {
  require from <= to <= @ranks.size
  claim result == peak_of(@ranks[from..to])

  // Each level covers the ends of the range, and leaves the whole groups between to the next one.
  var level: read Peaks = self, start = from, end = to, highest: Rank = 0
  while level.groups is some(groups) {
    invariant max(highest, peak_of(level.ranks[start..end])) == peak_of(@ranks[from..to])
    decreases end

    (first_group, end_group) = (start.ceil_div(group_size), end / group_size)
    if first_group >= end_group { break }

    // The range splits in three, and the middle part's peak is the peak of its groups.
    proof peak_splits(level.ranks, start, first_group * group_size, end_group * group_size)
    proof peak_splits(level.ranks, start, end_group * group_size, end)
    proof groups_have_the_peak(level.ranks, groups.ranks, first_group, end_group)
    highest = max(highest, highest_of(level.ranks[start..first_group * group_size]))
    highest = max(highest, highest_of(level.ranks[end_group * group_size..end]))
    level = groups
    (start, end) = (first_group, end_group)
  }

  max(highest, highest_of(level.ranks[start..end]))
}

simd fn highest_of(ranks: [Rank]) -> Rank {
  claim result == peak_of(ranks)

  var highest: Rank = 0
  for rank in ranks { highest = max(highest, rank) }

  highest
}
