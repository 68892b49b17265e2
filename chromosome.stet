// One chromosome's coverage, as a list of pages of runs.
//
// A range is `from` and `to`. As in a BED file, bases count from 0 and `to` isn't included.
part plain, queries, walks, proofs/chromosome, proofs/median, proofs/queries

import half { F16 }
import masks
import ./halves
import ./model { are_totals, highest_rank, repeated }
import ./page { Bases, Page, Slot }
import ./peaks { Peaks, peak_of }
import ./ranks { Rank, rank_of }
import ./rounding
import ./starts { Starts }
import ./totals { Totals }

pub type Chromosome {
  pub readonly length: Bases,
  pages: List<Page>,

  // Each page's first base. These are kept apart from the pages so that a search reads less memory.
  starts: Starts,

  // The highest and lowest ranks in each page but the last, which may still grow.
  peaks: Peaks,
  floors: List<Rank>,

  // For the same pages, the totals from base 0 to the page's end.
  running_totals: List<Totals>,

  // The value of each base that was appended. The claims are stated in terms of this plain list,
  // which only proofs have.
  pub readonly bases: ProofOnly<List<F16>>,
}
  claim @bases.size == @length and @starts.all.size == @pages.size

  // The pages hold the bases in order, with no gaps or overlaps.
  claim if @pages.size == 0 { @length == 0 } else { @starts.all[0] == 0 }
  claim every index in 0..@pages.size {
    @starts.all[index] + @pages[index].length == end_of(@starts.all, index, @length) <= @length
  }
  claim every index in 0..@pages.size {
    @pages[index].bases == @bases[@starts.all[index]..@starts.all[index] + @pages[index].length]
  }

  // A page is only closed when it's full, and no run is split between two pages.
  claim every index in 0..@pages.size - 1 { @pages[index].is_full() }
  claim every index in 1..@pages.size {
    @bases[@starts.all[index] - 1] != @bases[@starts.all[index]]
  }

  // What's kept about each closed page is true of its bases.
  claim @peaks.ranks.size == @floors.size == @running_totals.size == max(@pages.size - 1, 0)
  claim every index in 0..@peaks.ranks.size {
    @peaks.ranks[index] == highest_rank(@pages[index].bases)
  }
  claim every index in 0..@floors.size {
    every value in @pages[index].bases { @floors[index] <= rank_of(value) }
  }
  claim every index in 0..@running_totals.size {
    are_totals(@running_totals[index], @bases[0..@starts.all[index + 1]])
  }

spec fn end_of(starts: [Bases], index: Int, length: Int) -> Int {
  require index >= 0

  if index + 1 < starts.size { starts[index + 1] } else { length }
}

// The same bases always give the same pages, however they were appended.
pub Chromosome is Equal {
  fn equals(self, other: Chromosome) -> Bool {
    claim result == (@bases == other.bases)

    proof if @bases == other.bases {
      same_bases_have_same_pages(self, other, min(@pages.size, other.pages.size))
    }

    proof if @pages == other.pages { same_pages_have_same_bases(self, other, @pages.size) }
    @pages == other.pages
  }
}

// The chromosome would have had more bases than an Int can count.
pub data TooLong {}

TooLong is Shown {
  fn text(self) -> Text { "a chromosome can't have more than {Int.max_value()} bases" }
}

// A range starts before base 0, ends before it starts, or extends past the chromosome's end.
pub data BadRange { from: Int, to: Int, length: Bases }

BadRange is Shown {
  fn text(self) -> Text {
    "{@from}..{@to} isn't a range in a chromosome of {@length} bases"
  }
}

pub fn Chromosome.new() -> Chromosome {
  claim result.bases.size == 0

  Chromosome {
    length: 0,
    pages: [],
    starts: Starts.new(),
    peaks: Peaks.new(),
    floors: [],
    running_totals: [],
    bases: proof_only([]),
  }
}

// Appends one base.
pub fn Chromosome.append(edit self, value: F16) fails TooLong {
  claim fails == (old @length == Int.max_value())
  claim @bases == if succeeds { old @bases + [value] } else { old @bases }

  @append_run(value, 1)
}

// Appends `length` bases that have one value. They join the last run if it has the same bits.
pub inline fn Chromosome.append_run(edit self, value: F16, length: Bases) fails TooLong {
  claim fails == (old @length + length > Int.max_value())
  claim @bases == if succeeds { old @bases + repeated(value, length) } else { old @bases }

  if length > Int.max_value() - @length { fail TooLong {} }
  if length == 0 { return }
  if @pages.is_empty() or not @pages[@pages.size - 1].try_append(value, length) {
    @append_page(value, length)
    return
  }

  @length += length
  @bases = proof_only(@bases + repeated(value, length))
}

// Appends a base for each value. This is faster than a call of `append` for each.
pub simd fn Chromosome.append_bases(edit self, values: [F16]) fails TooLong {
  claim fails == (old @length + values.size > Int.max_value())
  claim @bases == if succeeds { old @bases + values } else { old @bases }

  if values.size > Int.max_value() - @length { fail TooLong {} }

  // Bit k of a mask says that a run ends at `at + k`. The values before `done` have been appended.
  var done = 0, at = 0
  while at + 64 < values.size {
    invariant 0 <= done <= at <= values.size and @bases == old @bases + values[..done]

    // The values from `done` to here are one run.
    invariant every base in done..min(at + 1, values.size) { values[base] == values[done] }

    block = values[at..at + 65]
    var ends = masks.bitmask_x64(k => block[k].bits() != block[k + 1].bits())
    while ends != 0 {
      invariant every base in done..at + 1 { values[base] == values[done] }
      invariant every k in 0..64 {
        has_bit(ends, k) == (at + k >= done and values[at + k] != values[at + k + 1])
      }

      end = at + masks.first_set_bit(ends) + 1
      prove every base in done..end { values[base] == values[done] }
      @append_run(values[done], end - done)
      done = end
      ends = masks.clear_first_set_bit(ends)
    }

    at += 64
  }

  if done < at { @append_run(values[done], at - done) }
  for base in at..values.size {
    invariant @bases == old @bases + values[..base]

    @append(values[base])
  }
}

// Closes the last page, and starts another with one run.
fn Chromosome.append_page(edit self, value: F16, length: Bases) {
  proved require 0 < length <= Int.max_value() - @length
  proved require @length == 0
    or (@bases[@length - 1] != value and @pages[@pages.size - 1].is_full())
  claim @bases == old @bases + repeated(value, length)

  if @pages.last() is some(closed) {
    @peaks.push(closed.highest(0, closed.length))
    @floors.push(closed.lowest())
    proof model.totals_split(@bases, 0, @starts.all[@pages.size - 1], @length)
    earlier = @running_totals.last() else Totals {}
    @running_totals.push(earlier.plus(closed.totals(0, closed.length)))
  }

  @pages.push(Page.new(value, length))
  @starts.push(@length)
  @length += length
  @bases = proof_only(@bases + repeated(value, length))
}

// Returns a base's value, or none if the chromosome has no such base. The first base is 0.
pub fn Chromosome.get(self, base: Int) -> F16? {
  claim result == @bases.get(base)
  claim never allocates
  claim never frees
  claim terminates

  if not (0 <= base < @length) { return none }
  index = @starts.index_at(base)
  page = @pages[index]
  page.values[page.slot_at(base - @starts.all[index])]
}

fn Chromosome.check_range(self, from: Int, to: Int) fails BadRange {
  claim succeeds == (0 <= from <= to <= @length)

  if not (0 <= from <= to <= @length) { fail BadRange { from, to, length: @length } }
}

// Returns the position just after a page's last base, without reading the page.
inline fn Chromosome.page_end(self, index: Size) -> Bases {
  if index + 1 < @starts.all.size { @starts.all[index + 1] } else { @length }
}
