// A page holds up to 128 neighboring runs, in four bytes each.
//
// A run is stored as its value and its start, which is an offset from the page's own start. It ends
// where the next run starts, or at the page's end. So runs can't overlap or leave a gap, and a
// page's last run can be of any length. All positions in this module are relative to the page.
part proofs/page

import half { F16 }
import ./halves
import ./model { are_totals, highest_rank, repeated }
import ./ranks { Rank, rank_of }
import ./totals { Totals }

pub const capacity = 128

// A position, or a number of bases.
pub type Bases = Int where it >= 0

// Where a run is stored in its page.
pub type Slot = Int where 0 <= it < capacity

pub type Page {
  pub readonly length: Bases,
  pub readonly last_slot: Slot,
  starts: [u16; capacity],
  pub readonly values: [F16; capacity],

  // The value of each base, for proofs.
  pub readonly bases: ProofOnly<List<F16>>,
}
  // The runs start at 0, and each has at least one base.
  claim @bases.size == @length and @starts[0] == 0 and @starts[@last_slot] < @length
  claim every later in 0..@last_slot + 1 {
    every slot in 0..later { @starts[slot] < @starts[later] }
  }

  // The unused starts are 0, so that `slot_at` can read them all.
  claim every slot in @last_slot + 1..capacity { @starts[slot] == 0 }

  // The unused values are the first run's, so that `equals` can compare them all.
  claim every slot in @last_slot + 1..capacity { @values[slot] == @values[0] }

  // Neighboring runs differ, and each has the value of all of its bases.
  claim every slot in 0..@last_slot { @values[slot] != @values[slot + 1] }
  claim every slot in 0..@last_slot {
    every base in Int(@starts[slot])..Int(@starts[slot + 1]) { @bases[base] == @values[slot] }
  }
  claim every base in Int(@starts[@last_slot])..@length { @bases[base] == @values[@last_slot] }

pub Page is Equal {
  fn equals(self, other: Page) -> Bool {
    claim result == (@bases == other.bases)

    proof if @bases == other.bases {
      same_bases_have_same_runs(self, other)
      same_bases_have_same_runs(other, self)
    }

    proof if @length == other.length and @starts == other.starts and @values == other.values {
      same_runs_have_same_bases(self, other)
    }

    @length == other.length and @starts == other.starts and @values == other.values
  }
}

// Whether the page has no room for another run.
pub spec fn Page.is_full(self) -> Bool { @last_slot == capacity - 1 or @length > u16.max_value() }

// Returns a page that has one run.
pub fn Page.new(value: F16, length: Bases) -> Page {
  proved require length > 0
  claim result.bases == repeated(value, length)

  Page {
    length,
    last_slot: 0,
    starts: [0; capacity],
    values: [value; capacity],
    bases: proof_only(repeated(value, length)),
  }
}

// Lengthens the last run if it has the same bits, and otherwise starts a run. Returns false, and
// changes nothing, if that run needs a new page.
pub inline fn Page.try_append(edit self, value: F16, length: Bases) -> Bool {
  proved require 0 < length <= Int.max_value() - @length
  claim if result {
    @bases == old @bases + repeated(value, length) and @values[0] == old @values[0]
  } else {
    identical(self, old self) and value != @values[@last_slot] and @is_full()
  }

  if value != @values[@last_slot] {
    if @last_slot == capacity - 1 { return false }
    start = u16.of(@length) else return false
    @last_slot += 1
    @starts[@last_slot] = start
    @values[@last_slot] = value
  }

  @length += length
  @bases = proof_only(@bases + repeated(value, length))
  true
}

pub inline fn Page.run_start(self, slot: Slot) -> Bases { @starts[slot] }

// Returns the position just after a run's last base.
pub inline fn Page.run_end(self, slot: Slot) -> Bases {
  if slot < @last_slot { @starts[slot + 1] } else { @length }
}

// Returns the slot of the run that covers a base.
pub simd fn Page.slot_at(self, base: Bases) -> Slot {
  proved require base < @length
  claim result <= @last_slot and @run_start(result) <= base < @run_end(result)
  claim @values[result] == @bases[base]

  offset = u16.of(base) else return @last_slot

  // Unlike a binary search, a count is vectorized and reads its cache lines side by side.
  var later_runs = u16(0)
  for slot, start in @starts {
    invariant later_runs <= max(min(slot - 1, @last_slot), 0)
    invariant every earlier in 0..min(slot, @last_slot + 1) {
      (@starts[earlier] > offset) == (earlier >= min(slot, @last_slot + 1) - later_runs)
    }

    later_runs += u16(start > offset)
  }

  @last_slot - later_runs
}

// Returns the highest rank in a range that isn't empty.
pub simd fn Page.highest(self, from: Bases, to: Bases) -> Rank {
  proved require from < to <= @length
  claim result == highest_rank(@bases[from..to])

  var highest: Rank = 0
  spec var done = from
  (first, last) = (@slot_at(from), @slot_at(to - 1))
  for slot in first..last + 1 {
    invariant done
      == if slot == first { from } else if slot > last { to } else { Int(@starts[slot]) }
    invariant from <= done <= to and highest == highest_rank(@bases[from..done])

    spec end = min(@run_end(slot), to)

    // This run's bases all have its rank, and extend the part that's done.
    proof model.highest_rank_of_run(@bases, done, end, @values[slot])
    proof model.highest_rank_splits(@bases, from, done, end)
    spec done = end
    highest = max(highest, rank_of(@values[slot]))
  }

  highest
}

// Returns the lowest rank in the page.
pub simd fn Page.lowest(self) -> Rank {
  claim every value in @bases { result <= rank_of(value) }

  var lowest = Rank.max_value()
  for slot in 0..@last_slot + 1 {
    invariant every base in 0..if slot > @last_slot { @length } else { Int(@starts[slot]) } {
      lowest <= rank_of(@bases[base])
    }

    lowest = min(lowest, rank_of(@values[slot]))
  }

  lowest
}

// Counts the bases whose rank is over `bar`, in a range that isn't empty.
pub simd fn Page.count_over(self, from: Bases, to: Bases, bar: Rank) -> Bases {
  proved require from < to <= @length
  claim result == model.count_over(@bases[from..to], bar)

  (first, last) = (@slot_at(from), @slot_at(to - 1))
  var in_runs = u16(0)
  for slot in first..last {
    invariant in_runs == model.count_over(@bases[@starts[first]..@starts[slot]], bar)

    // Either all of a run's bases are over the bar, or none is.
    proof model.count_over_run(
      @bases,
      @starts[slot],
      @starts[slot + 1],
      bar,
      rank_of(@values[slot]) > bar,
    )
    in_runs += if rank_of(@values[slot]) > bar { @starts[slot + 1] - @starts[slot] } else { 0 }
  }

  proof model.count_over_run(@bases, @starts[first], from, bar, rank_of(@values[first]) > bar)
  proof model.count_over_run(@bases, @starts[last], to, bar, rank_of(@values[last]) > bar)
  proof model.count_over_splits(@bases, @starts[first], from, to, bar)
  before_from = if rank_of(@values[first]) > bar { from - @starts[first] } else { 0 }
  in_last_run = if rank_of(@values[last]) > bar { to - @starts[last] } else { 0 }
  in_runs - before_from + in_last_run
}

// Returns the first run from `first` on whose rank is over `bar`, or isn't, as `is_over` says.
pub inline fn Page.find_run(self, first: Slot, bar: Rank, is_over: Bool) -> Slot? {
  proved require first <= @last_slot
  claim if result is some(slot) {
    first <= slot <= @last_slot and (rank_of(@values[slot]) > bar) == is_over
  }

  claim every base in @run_start(first)..if result is some(slot) {
    @run_start(slot)
  } else {
    @length
  } {
    (rank_of(@bases[base]) > bar) != is_over
  }

  for slot in first..@last_slot + 1 {
    invariant every base in @run_start(first)..if slot > @last_slot {
      @length
    } else {
      @run_start(slot)
    } {
      (rank_of(@bases[base]) > bar) != is_over
    }

    if (rank_of(@values[slot]) > bar) == is_over { return slot }
  }

  none
}

// Returns the totals of a range that isn't empty.
pub simd fn Page.totals(self, from: Bases, to: Bases) -> Totals {
  proved require from < to <= @length
  claim are_totals(result, @bases[from..to])
  claim never panics

  (first, last) = (@slot_at(from), @slot_at(to - 1))
  proof model.totals_of_run(@bases, @starts[first], from, @values[first])
  proof model.totals_of_run(@bases, @starts[last], to, @values[last])
  proof model.totals_split(@bases, @starts[first], from, to)
  proof model.totals_split(@bases, @starts[first], @starts[last], to)
  @totals_of_runs(first, last)
    .plus(Totals.of_run(@values[last], to - @starts[last]))
    .minus(Totals.of_run(@values[first], from - @starts[first]))
}

// Returns the totals of the runs `first..end`. Those have under 2^16 bases, so narrow sums will do.
inline fn Page.totals_of_runs(self, first: Slot, end: Slot) -> Totals {
  proved require first <= end <= @last_slot
  claim are_totals(result, @bases[@starts[first]..@starts[end]])
  claim never panics

  var sum = 0, numbers = u16(0), infinities = u16(0), minus_infinities = u16(0)
  for slot in first..end {
    invariant sum == model.sum_of_units(@bases[@starts[first]..@starts[slot]])
    invariant numbers == @bases[@starts[first]..@starts[slot]].count(halves.is_number)
    invariant infinities == @bases[@starts[first]..@starts[slot]].count(halves.is_plus_infinity)
    invariant minus_infinities
      == @bases[@starts[first]..@starts[slot]].count(halves.is_minus_infinity)

    proof model.totals_of_run(@bases, @starts[slot], @starts[slot + 1], @values[slot])
    proof model.totals_split(@bases, @starts[first], @starts[slot], @starts[slot + 1])
    (value, length) = (@values[slot], @starts[slot + 1] - @starts[slot])
    sum += halves.units_of_short_run(value, length)
    numbers += if halves.is_number(value) { length } else { 0 }
    infinities += if halves.is_plus_infinity(value) { length } else { 0 }
    minus_infinities += if halves.is_minus_infinity(value) { length } else { 0 }
  }

  Totals { sum, numbers, infinities, minus_infinities }
}
