// Iterators over a range of a chromosome.
part of chromosome

// The bases `from..to`, which all have one value. A run is never empty.
pub data Run { from: Bases, to: Bases, value: F16 } where from < to

// The runs of `at..to`, which is the part of a range that hasn't been visited yet.
pub type Runs {
  internal readonly chromosome: read Chromosome,
  pub readonly at: Bases,
  pub readonly to: Bases,
  index: Size,
  slot: Slot,
}
  claim @at <= @to <= @chromosome.length
  claim @at == @to or @chromosome.run_covers(@index, @slot, @at)

spec fn Chromosome.run_covers(self, index: Size, slot: Slot, base: Int) -> Bool {
  index < @pages.size
    and slot <= @pages[index].last_slot
    and @pages[index].run_start(slot) <= base - @starts.all[index] < @pages[index].run_end(slot)
}

// Returns all of the chromosome's runs, in order.
pub fn Chromosome.all_runs(self) -> Runs {
  claim never allocates
  claim never frees
  claim terminates
  claim identical(result.chromosome, self) and result.at == 0 and result.to == @length

  Runs { chromosome: self, at: 0, to: @length, index: 0, slot: 0 }
}

// Returns the runs in a range, in order. The first and the last are cut to fit the range.
pub fn Chromosome.runs(self, from: Int, to: Int) -> Runs fails BadRange {
  claim never allocates
  claim never frees
  claim terminates
  claim succeeds == (0 <= from <= to <= @length)
  claim if succeeds {
    identical(result.chromosome, self) and result.at == from and result.to == to
  }

  @check_range(from, to)
  if from == to {
    return Runs { chromosome: self, at: from, to, index: 0, slot: 0 }
  }

  index = @starts.index_at(from)
  slot = @pages[index].slot_at(from - @starts.all[index])
  Runs { chromosome: self, at: from, to, index, slot }
}

pub Runs is Iterator {
  inline fn next(edit self) -> Run? {
    spec bases = (old @chromosome).bases

    claim never allocates
    claim never frees
    claim terminates
    claim identical(@chromosome, old @chromosome) and @to == old @to
    claim (result is none) == (old @at == @to)

    // This is what shows that any loop over runs ends.
    claim result is none or old @at < @at <= @to == old @to

    // Each run starts where the last one ended, and goes on for as long as the bits stay the same.
    claim if result is some(run) {
      old @at == run.from < run.to == @at
        and (every base in run.from..run.to { bases[base] == run.value })
        and (run.to == @to or bases[run.to] != run.value)
    } else {
      @at == old @at
    }

    if @at == @to { return none }
    page = @chromosome.pages[@index]
    end = @chromosome.starts.all[@index] + page.run_end(@slot)
    run = Run { from: @at, to: min(end, @to), value: page.values[@slot] }
    @at = run.to
    if @slot < page.last_slot {
      @slot += 1
    } else {
      @index += 1
      @slot = 0
    }

    run
  }
}

// The bases `from..to`.
pub data Span { from: Bases, to: Bases }

// The spans above a threshold in `rest`, which is the part of a range that hasn't been visited yet.
pub type Spans {
  internal readonly rest: Runs,
  internal readonly threshold: ProofOnly<F16>,
  bar: Rank,
}
  claim every value: F16 { (rank_of(value) > @bar) == is_greater(value, @threshold) }

// Returns each stretch of bases in a range whose values are greater than a threshold, in order. The
// stretches are as long as the range allows, so no two of them touch.
pub fn Chromosome.spans_above(self, from: Int, to: Int, threshold: F16) -> Spans fails BadRange {
  claim never allocates
  claim never frees
  claim terminates
  claim succeeds == (0 <= from <= to <= @length)
  claim if succeeds {
    identical(result.rest.chromosome, self)
      and result.rest.at == from
      and result.rest.to == to
      and result.threshold == threshold
  }

  Spans { rest: @runs(from, to), threshold: proof_only(threshold), bar: ranks.bar_for(threshold) }
}

pub Spans is Iterator {
  fn next(edit self) -> Span? {
    spec bases = (old @rest).chromosome.bases

    claim never allocates
    claim never frees
    claim terminates
    claim identical(@rest.chromosome, old @rest.chromosome)
      and @rest.to == old @rest.to
      and @threshold == old @threshold

    // This is what shows that any loop over spans ends.
    claim result is none or old @rest.at < @rest.at <= @rest.to == old @rest.to

    // No base that's above the threshold is passed over, and a span goes on as far as it can.
    claim if result is some(span) {
      old @rest.at <= span.from < span.to == @rest.at
        and (every base in old @rest.at..span.to {
          is_greater(bases[base], @threshold) == (base >= span.from)
        })
        and (span.to == @rest.to or not is_greater(bases[span.to], @threshold))
    } else {
      @rest.at == @rest.to
        and every base in old @rest.at..@rest.to { not is_greater(bases[base], @threshold) }
    }

    @rest.skip_to(@bar, is_over: true)
    from = @rest.at
    @rest.skip_to(@bar, is_over: false)
    if from < @rest.at { Span { from, to: @rest.at } } else { none }
  }
}

// Moves to the first base whose rank is over `bar`, or isn't, or else to the range's end.
simd fn Runs.skip_to(edit self, bar: Rank, is_over: Bool) {
  spec bases = (old @chromosome).bases

  claim identical(@chromosome, old @chromosome)
  claim @to == old @to and old @at <= @at <= max(old @at, @to)
  claim every base in old @at..@at { (rank_of(bases[base]) > bar) != is_over }
  claim @at == @to or (rank_of(bases[@at]) > bar) == is_over

  other_side: Side = if is_over { :not_over } else { :over }
  while @at < @to {
    // The walk only moves forward, and every base that it has passed is on the other side.
    invariant identical(@chromosome, old @chromosome) and @to == old @to and old @at <= @at <= @to
    invariant @at == @to or @chromosome.run_covers(@index, @slot, @at)
    invariant every base in old @at..@at { (rank_of(bases[base]) > bar) != is_over }

    page = @chromosome.pages[@index]
    if @chromosome.side_of_page(@index, bar) != other_side
        and page.find_run(@slot, bar, is_over) is some(slot) {
      run_start = @chromosome.starts.all[@index] + page.run_start(slot)
      @at = min(max(@at, run_start), @to)
      @slot = slot
      return
    }

    skipped: Bases = min(@chromosome.page_end(@index), @to) - @at
    @at += skipped
    @index += 1
    @slot = 0
  }
}
