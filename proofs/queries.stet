// Lemmas that say that comparing ranks gives the same maximum and count as a scan does.
part of chromosome

proof fn pages_have_the_peak(chromosome: Chromosome, first: Int, end: Int) {
  spec starts = chromosome.starts.all

  require 0 <= first <= end < chromosome.pages.size

  claim peak_of(chromosome.peaks.ranks[first..end])
    == highest_rank(chromosome.bases[starts[first]..starts[end]])

  decreases end - first

  if first < end {
    pages_have_the_peak(chromosome, first, end - 1)

    // The bases split into the last page's and those before it.
    model.highest_rank_splits(chromosome.bases, starts[first], starts[end - 1], starts[end])
  }
}

proof fn bar_agrees(threshold: F16) {
  claim every value: F16 {
    (rank_of(value) > ranks.bar_for(threshold)) == is_greater(value, threshold)
  }
}
