// The terms in which claims describe a plain list that has a value for each base. None of this
// runs.
import half { F16 }
import ./halves
import ./ranks { Rank, rank_of }
import ./totals { Totals }

// A list of `count` bases that all have one value.
pub spec fn repeated(value: F16, count: Int) -> [F16] {
  require count >= 0
  claim result.size == count
  claim every base in 0..count { result[base] == value }

  if count == 0 { [] } else { repeated(value, count - 1) + [value] }
}

// The highest rank among some bases, or 0 if there are none.
pub spec fn highest_rank(bases: [F16]) -> Rank {
  claim every value in bases { rank_of(value) <= result }
  claim bases.size == 0 or any value in bases { rank_of(value) == result }

  last = bases.last() else return 0
  max(highest_rank(bases[..bases.size - 1]), rank_of(last))
}

pub proof fn highest_rank_splits(bases: [F16], from: Int, middle: Int, to: Int) {
  require 0 <= from <= middle <= to <= bases.size
  claim highest_rank(bases[from..to])
    == max(highest_rank(bases[from..middle]), highest_rank(bases[middle..to]))
  decreases to - middle

  if middle < to { highest_rank_splits(bases, from, middle, to - 1) }
}

pub proof fn highest_rank_of_run(bases: [F16], from: Int, to: Int, value: F16) {
  require 0 <= from < to <= bases.size, every base in from..to { bases[base] == value }
  claim highest_rank(bases[from..to]) == rank_of(value)
  decreases to - from

  if from + 1 < to { highest_rank_of_run(bases, from, to - 1, value) }
}

// How many of some bases have a rank that's over `bar`.
pub spec fn count_over(bases: [F16], bar: Rank) -> Int {
  bases.count(value => rank_of(value) > bar)
}

pub proof fn count_over_splits(bases: [F16], from: Int, middle: Int, to: Int, bar: Rank) {
  require 0 <= from <= middle <= to <= bases.size
  claim count_over(bases[from..to], bar)
    == count_over(bases[from..middle], bar) + count_over(bases[middle..to], bar)
}

pub proof fn count_over_run(bases: [F16], from: Int, to: Int, bar: Rank, is_over: Bool) {
  require 0 <= from <= to <= bases.size,
    every base in from..to { (rank_of(bases[base]) > bar) == is_over }
  claim count_over(bases[from..to], bar) == if is_over { to - from } else { 0 }
  decreases to - from

  if from < to { count_over_run(bases, from, to - 1, bar, is_over) }
}

// Whether these are the totals of some bases.
pub spec fn are_totals(these: Totals, bases: [F16]) -> Bool {
  these.sum == sum_of_units(bases)
    and these.numbers == bases.count(halves.is_number)
    and these.infinities == bases.count(halves.is_plus_infinity)
    and these.minus_infinities == bases.count(halves.is_minus_infinity)
}

pub spec fn sum_of_units(bases: [F16]) -> Int {
  claim -(1 << 40) * bases.size <= result <= (1 << 40) * bases.size
  claim -(bases.count(halves.is_number) << 40) <= result <= bases.count(halves.is_number) << 40

  bases.sum(halves.units_of)
}

pub proof fn totals_split(bases: [F16], from: Int, middle: Int, to: Int) {
  spec (whole, first, second) = (bases[from..to], bases[from..middle], bases[middle..to])

  require 0 <= from <= middle <= to <= bases.size

  claim sum_of_units(whole) == sum_of_units(first) + sum_of_units(second)
  claim whole.count(halves.is_number)
    == first.count(halves.is_number) + second.count(halves.is_number)
  claim whole.count(halves.is_plus_infinity)
    == first.count(halves.is_plus_infinity) + second.count(halves.is_plus_infinity)
  claim whole.count(halves.is_minus_infinity)
    == first.count(halves.is_minus_infinity) + second.count(halves.is_minus_infinity)
}

pub proof fn totals_of_run(bases: [F16], from: Int, to: Int, value: F16) {
  spec run = bases[from..to]

  require 0 <= from <= to <= bases.size, every base in from..to { bases[base] == value }

  claim sum_of_units(run) == halves.units_of(value) * (to - from)
  claim run.count(halves.is_number) == if halves.is_number(value) { to - from } else { 0 }
  claim run.count(halves.is_plus_infinity)
    == if halves.is_plus_infinity(value) { to - from } else { 0 }
  claim run.count(halves.is_minus_infinity)
    == if halves.is_minus_infinity(value) { to - from } else { 0 }

  decreases to - from

  if from < to { totals_of_run(bases, from, to - 1, value) }
}
