// One chromosome's coverage, as a list of pages of runs.
//
// A range is `from` and `to`. As in a BED file, bases count from 0 and `to` isn't included.
part queries, walks

import half { F16 }
import masks
import ./page { Bases, Page, Slot }
import ./peaks { Peaks }
import ./ranks { Rank }
import ./starts { Starts }
import ./totals { Totals }

pub type Chromosome {
  pub readonly length: Bases,
  pages: List<Page>,

  // Each page's first base. These are kept apart from the pages so that a search reads less memory.
  starts: Starts,

  // The highest and lowest ranks in each page but the last, which may still grow.
  peaks: Peaks,
  floors: List<Rank>,

  // For the same pages, the totals from base 0 to the page's end.
  running_totals: List<Totals>,
}

// The chromosome would have had more bases than an Int can count.
pub data TooLong {}

TooLong is Shown {
  fn text(self) -> Text { "a chromosome can't have more than {Int.max_value()} bases" }
}

// A range starts before base 0, ends before it starts, or extends past the chromosome's end.
pub data BadRange { from: Int, to: Int, length: Bases }

BadRange is Shown {
  fn text(self) -> Text {
    "{@from}..{@to} isn't a range in a chromosome of {@length} bases"
  }
}

pub fn Chromosome.new() -> Chromosome {
  Chromosome {
    length: 0,
    pages: [],
    starts: Starts.new(),
    peaks: Peaks.new(),
    floors: [],
    running_totals: [],
  }
}

// Appends one base.
pub fn Chromosome.append(edit self, value: F16) fails TooLong { @append_run(value, 1) }

// Appends `length` bases that have one value. They join the last run if it has the same bits.
pub inline fn Chromosome.append_run(edit self, value: F16, length: Bases) fails TooLong {
  if length > Int.max_value() - @length { fail TooLong {} }
  if length == 0 { return }
  if @pages.is_empty() or not @pages[@pages.size - 1].try_append(value, length) {
    @append_page(value, length)
    return
  }

  @length += length
}

// Appends a base for each value. This is faster than a call of `append` for each.
pub simd fn Chromosome.append_bases(edit self, values: [F16]) fails TooLong {
  if values.size > Int.max_value() - @length { fail TooLong {} }

  // Bit k of a mask says that a run ends at `at + k`. The values before `done` have been appended.
  var done = 0, at = 0
  while at + 64 < values.size {
    block = values[at..at + 65]
    var ends = masks.bitmask_x64(k => block[k].bits() != block[k + 1].bits())
    while ends != 0 {
      end = at + masks.first_set_bit(ends) + 1
      @append_run(values[done], end - done)
      done = end
      ends = masks.clear_first_set_bit(ends)
    }

    at += 64
  }

  if done < at { @append_run(values[done], at - done) }
  for value in values[at..] { @append_run(value, 1) }
}

// Closes the last page, and starts another with one run.
fn Chromosome.append_page(edit self, value: F16, length: Bases) {
  if @pages.last() is some(closed) {
    @peaks.push(closed.highest(0, closed.length))
    @floors.push(closed.lowest())
    earlier = @running_totals.last() else Totals {}
    @running_totals.push(earlier.plus(closed.totals(0, closed.length)))
  }

  @pages.push(Page.new(value, length))
  @starts.push(@length)
  @length += length
}

// Returns a base's value, or none if the chromosome has no such base. The first base is 0.
pub fn Chromosome.get(self, base: Int) -> F16? {
  if not (0 <= base < @length) { return none }
  index = @starts.index_at(base)
  page = @pages[index]
  page.values[page.slot_at(base - @starts.all[index])]
}

fn Chromosome.check_range(self, from: Int, to: Int) fails BadRange {
  if not (0 <= from <= to <= @length) { fail BadRange { from, to, length: @length } }
}

// Returns the position just after a page's last base, without reading the page.
inline fn Chromosome.page_end(self, index: Size) -> Bases {
  if index + 1 < @starts.all.size { @starts.all[index + 1] } else { @length }
}
