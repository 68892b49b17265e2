// Lemmas that say that a range's peak can be found from its parts and its groups.
part of peaks

proof fn peak_splits(ranks: [Rank], from: Int, middle: Int, to: Int) {
  require 0 <= from <= middle <= to <= ranks.size
  claim peak_of(ranks[from..to]) == max(peak_of(ranks[from..middle]), peak_of(ranks[middle..to]))
  decreases to - middle

  if middle < to { peak_splits(ranks, from, middle, to - 1) }
}

proof fn groups_have_the_peak(ranks: [Rank], groups: [Rank], first: Int, end: Int) {
  require 0 <= first <= end <= groups.size, groups.size * group_size <= ranks.size
  require every group in 0..groups.size {
    groups[group] == peak_of(ranks[group * group_size..(group + 1) * group_size])
  }

  claim peak_of(groups[first..end]) == peak_of(ranks[first * group_size..end * group_size])
  decreases end - first

  if first < end {
    groups_have_the_peak(ranks, groups, first, end - 1)
    peak_splits(ranks, first * group_size, (end - 1) * group_size, end * group_size)
  }
}
