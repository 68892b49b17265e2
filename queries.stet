// Range queries. They use what's kept about each closed page, and read a page's runs only where
// that doesn't settle the answer.
part of chromosome

// Returns the largest value in a range, or none if it's empty or all NaN. 0 is larger than -0.
pub fn Chromosome.maximum(self, from: Int, to: Int) -> F16? fails BadRange {
  claim same as Chromosome.plain_maximum
  claim succeeds == (0 <= from <= to <= @length)
  claim never allocates
  claim never frees
  claim terminates

  // Whatever the scan does, a maximum is never made up, and never misses a deeper base.
  claim if succeeds and result is some(peak) {
    @bases[from..to].has(peak) and every value in @bases[from..to] { not is_greater(value, peak) }
  }

  @check_range(from, to)

  // After each base, the plain scan holds the number that has the highest rank so far.
  prove every end in from..to + 1 {
    Chromosome.plain_maximum.after(end - from).best
      == ranks.number_of(highest_rank(@bases[from..end]))
  }

  ranks.number_of(@highest(from, to))
}

fn Chromosome.highest(self, from: Bases, to: Bases) -> Rank {
  proved require from <= to <= @length
  claim result == highest_rank(@bases[from..to])

  if from == to { return 0 }
  (first, last) = @pages_of(from, to)
  (head, head_start) = (@pages[first], @starts.all[first])
  if first == last { return head.highest(from - head_start, to - head_start) }

  in_head = head.highest(from - head_start, head.length)
  in_tail = @pages[last].highest(0, to - @starts.all[last])
  proof pages_have_the_peak(self, first + 1, last)
  proof model.highest_rank_splits(@bases, from, @starts.all[first + 1], @starts.all[last])
  proof model.highest_rank_splits(@bases, from, @starts.all[last], to)
  max(max(in_head, @peaks.highest(first + 1, last)), in_tail)
}

// Returns the mean of a range's values, leaving out NaNs, or none if it's empty or all NaN. It's
// the F64 that's nearest to the exact mean.
pub fn Chromosome.mean(self, from: Int, to: Int) -> F64? fails BadRange {
  claim same as Chromosome.plain_mean
  claim succeeds == (0 <= from <= to <= @length)
  claim never allocates
  claim never frees
  claim terminates

  // Whatever the scan does, no F64 is nearer to the exact mean of finite values.
  claim if succeeds
      and result is some(mean)
      and not @bases[from..to].any(value => signed_magnitude(value).abs() == 0x7c00) {
    rounding.is_nearest(
      mean,
      model.sum_of_units(@bases[from..to]),
      @bases[from..to].count(halves.is_number),
    )
  }

  @check_range(from, to)

  // After each base, the plain scan has the totals of the bases so far.
  prove every end in from..to + 1 {
    Chromosome.plain_mean.after(end - from).sum == model.sum_of_units(@bases[from..end])
      and Chromosome.plain_mean.after(end - from).numbers
        == @bases[from..end].count(halves.is_number)
      and Chromosome.plain_mean.after(end - from).has_infinity
        == (@bases[from..end].count(halves.is_plus_infinity) > 0)
      and Chromosome.plain_mean.after(end - from).has_minus_infinity
        == (@bases[from..end].count(halves.is_minus_infinity) > 0)
  }

  @totals(from, to).mean()
}

fn Chromosome.totals(self, from: Bases, to: Bases) -> Totals {
  proved require from <= to <= @length
  claim are_totals(result, @bases[from..to])
  claim never panics

  if from == to { return Totals {} }
  (first, last) = @pages_of(from, to)
  (head, head_start) = (@pages[first], @starts.all[first])
  if first == last { return head.totals(from - head_start, to - head_start) }

  proof model.totals_split(@bases, 0, @starts.all[first + 1], @starts.all[last])
  proof model.totals_split(@bases, from, @starts.all[first + 1], @starts.all[last])
  proof model.totals_split(@bases, from, @starts.all[last], to)
  between = @running_totals[last - 1].minus(@running_totals[first])
  in_head = head.totals(from - head_start, head.length)
  in_tail = @pages[last].totals(0, to - @starts.all[last])
  in_head.plus(between).plus(in_tail)
}

// Returns the middle one of a range's values in order of size, leaving out NaNs, or none if it's
// empty or all NaN. With an even number of values, it's exactly halfway between the middle two.
pub fn Chromosome.median(self, from: Int, to: Int) -> F64? fails BadRange {
  claim same as Chromosome.plain_median
  claim succeeds == (0 <= from <= to <= @length)
  claim never allocates
  claim never frees
  claim terminates

  // This holds even for a range that's too long to list.
  claim if succeeds { is_median(result, @bases[from..to]) }

  @check_range(from, to)
  numbers = @count_over(from, to, ranks.lowest_number - 1)
  proof numbers_are_over_nans(@bases[from..to])
  if numbers == 0 { return none }
  (above_lower, above_upper) = (numbers / 2, (numbers - 1) / 2)
  lower = @nth_highest(from, to, above_lower)

  // The two middle values are usually the same, and one count shows that sooner than a search.
  is_shared = @count_over(from, to, rank_of(lower)) <= above_upper
  upper = if is_shared { lower } else { @nth_highest(from, to, above_upper) }

  proof ranks_give_the_place(@bases[from..to], above_lower, lower)
  proof ranks_give_the_place(@bases[from..to], above_upper, upper)
  proof median_is_unique(@bases[from..to])
  halfway(lower, upper)
}

// A median's rules for zeros and infinities are a mean's, and a mean of two needs no rounding.
fn halfway(lower: F16, upper: F16) -> F64 {
  proved require not is_nan(lower) and not is_nan(upper)
  claim is_halfway(result, lower, upper)

  Totals.of_run(lower, 1).plus(Totals.of_run(upper, 1)).mean() else never
}

// Returns the number that comes after `n` others, if a range's numbers are listed from the highest
// down. A sort would allocate, so this is a binary search of the ranks, which counts 16 times.
fn Chromosome.nth_highest(self, from: Bases, to: Bases, n: Bases) -> F16 {
  proved require from <= to <= @length
  proved require n < model.count_over(@bases[from..to], ranks.lowest_number - 1)
  claim is_nth_by_rank(result, n, @bases[from..to])

  var low = ranks.lowest_number, high = Rank.max_value()
  while low < high {
    // At most `n` bases are over `high`, and more than `n` are at `low` or over it.
    invariant ranks.lowest_number <= low <= high
    invariant model.count_over(@bases[from..to], high) <= n
    invariant n < model.count_over(@bases[from..to], low - 1)

    bar = low + (high - low) / 2
    if @count_over(from, to, bar) <= n { high = bar } else { low = bar + 1 }
  }

  ranks.number_of(low) else never
}

// Counts the bases in a range whose value is greater than a threshold.
pub fn Chromosome.count_above(self, from: Int, to: Int, threshold: F16) -> Int fails BadRange {
  claim same as Chromosome.plain_count_above
  claim succeeds == (0 <= from <= to <= @length)
  claim if succeeds {
    result == @bases[from..to].count(value => is_greater(value, threshold))
  }

  claim never allocates
  claim never frees
  claim terminates

  @check_range(from, to)
  bar = ranks.bar_for(threshold)

  // After each base, the plain scan has counted the ranks so far that are over the bar.
  proof bar_agrees(threshold)
  prove every end in from..to + 1 {
    Chromosome.plain_count_above.after(end - from).count == model.count_over(@bases[from..end], bar)
  }

  @count_over(from, to, bar)
}

fn Chromosome.count_over(self, from: Bases, to: Bases, bar: Rank) -> Bases {
  proved require from <= to <= @length
  claim result == model.count_over(@bases[from..to], bar)

  if from == to { return 0 }
  var count = 0, at = from, index = @starts.index_at(from)
  while at < to {
    // Each pass counts the rest of one page.
    invariant from <= at <= to and count == model.count_over(@bases[from..at], bar)
    invariant at == to or (index < @pages.size and @starts.all[index] <= at < @page_end(index))

    (start, end) = (@starts.all[index], min(@page_end(index), to))
    count += match @side_of_page(index, bar) {
      :over => end - at
      :not_over => 0
      :unknown => @pages[index].count_over(at - start, end - start, bar)
    }

    proof model.count_over_splits(@bases, from, at, end, bar)
    (at, index) = (end, index + 1)
  }

  count
}

type Side = over | not_over | unknown

// Says which side of a bar all of a page's ranks are on, if that's known without reading the page.
inline fn Chromosome.side_of_page(self, index: Size, bar: Rank) -> Side {
  proved require index < @pages.size
  claim if result is not :unknown {
    every base in @starts.all[index]..@page_end(index) {
      (rank_of(@bases[base]) > bar) == (result is :over)
    }
  }

  if index >= @floors.size { return :unknown }
  if @floors[index] > bar { return :over }
  if @peaks.ranks[index] <= bar { :not_over } else { :unknown }
}

// Returns the indexes of the first and last pages of a range that isn't empty, and starts to load
// those pages, since a query on a large track spends most of its time waiting for memory.
inline fn Chromosome.pages_of(self, from: Bases, to: Bases) -> (Size, Size) {
  proved require from < to <= @length
  claim result.0 <= result.1 < @pages.size
  claim @starts.all[result.0] <= from < @page_end(result.0)
  claim @starts.all[result.1] < to <= @page_end(result.1)

  first = @starts.index_at(from)
  @pages.prefetch(first)
  if to <= @page_end(first) { return (first, first) }
  last = @starts.index_at(to - 1)
  @pages.prefetch(last)
  (first, last)
}
