// A growing list of ranks that finds the highest in any range, in logarithmic time.
import ./ranks { Rank }

// A group of ranks is as large as a cache line.
const group_size = 32

pub type Peaks {
  pub readonly ranks: List<Rank> = [],

  // The highest rank of each full group, once there is one.
  groups: Box<Peaks>? = none,
}

pub fn Peaks.new() -> Peaks { Peaks {} }

pub fn Peaks.push(edit self, rank: Rank) {
  @ranks.push(rank)
  if @ranks.size % group_size != 0 { return }
  peak = highest_of(@ranks[@ranks.size - group_size..])
  if edit @groups is some(groups) {
    groups.push(peak)
  } else {
    @groups = Box.of(Peaks { ranks: [peak] })
  }
}

// Returns the highest rank in a range, or 0 if it's empty.
pub fn Peaks.highest(self, from: Size, to: Size) -> Rank {
  require from <= to <= @ranks.size

  (first_group, end_group) = (from.ceil_div(group_size), to / group_size)
  if first_group < end_group and @groups is some(groups) {
    before = highest_of(@ranks[from..first_group * group_size])
    after = highest_of(@ranks[end_group * group_size..to])
    max(max(before, groups.highest(first_group, end_group)), after)
  } else {
    highest_of(@ranks[from..to])
  }
}

simd fn highest_of(ranks: [Rank]) -> Rank {
  var highest: Rank = 0
  for rank in ranks { highest = max(highest, rank) }
  highest
}
