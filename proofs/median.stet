// Lemmas that say that counting ranks finds the same middle numbers as sorting does.
part of chromosome

// This is `is_nth_highest` for ranks, which put -0 before 0.
spec fn is_nth_by_rank(number: F16, n: Int, bases: [F16]) -> Bool {
  rank = rank_of(number)
  rank >= ranks.lowest_number
    and model.count_over(bases, rank) <= n < model.count_over(bases, rank - 1)
}

proof fn numbers_are_over_nans(bases: [F16]) {
  claim model.count_over(bases, ranks.lowest_number - 1) == bases.count(value => not is_nan(value))
}

proof fn ranks_give_the_place(bases: [F16], n: Int, number: F16) {
  require is_nth_by_rank(number, n, bases)
  claim is_nth_highest(number, n, bases)
}

proof fn sorting_gives_the_place(bases: [F16], in_order: [F16], at: Int) {
  require is_permutation(in_order, bases.filter(value => not is_nan(value)))
  require in_order.sorted((a, b) => signed_magnitude(a) < signed_magnitude(b))
  require 0 <= at < in_order.size
  claim is_nth_highest(in_order[at], in_order.size - 1 - at, bases)

  number = in_order[at]
  permutation_all(in_order, bases.filter(value => not is_nan(value)), value => not is_nan(value))
  numbers_have_the_count(
    bases,
    in_order,
    value => not is_nan(value) and not is_greater(number, value),
  )

  // None is greater up to `at`, and none is less from there on.
  prove in_order[..at + 1].count(value => is_greater(value, number)) == 0
  prove in_order[at..].count(value => not is_nan(value) and not is_greater(number, value))
    == in_order.size - at
}

proof fn numbers_have_the_count(bases: [F16], numbers: [F16], is_counted: fn(F16) -> Bool) {
  require is_permutation(numbers, bases.filter(value => not is_nan(value)))
  require every value: F16 { not (is_nan(value) and is_counted(value)) }
  claim numbers.count(is_counted) == bases.count(is_counted)
}

proof fn median_is_unique(bases: [F16]) {
  claim every a: F64 {
    every b: F64 {
      if is_median(a, bases) and is_median(b, bases) { identical(a, b) }
    }
  }

  numbers = bases.count(value => not is_nan(value))
  place_has_one_size(bases, numbers / 2)
  place_has_one_size(bases, (numbers - 1) / 2)
  prove every units: Int {
    every a: F64 {
      every b: F64 {
        if rounding.is_exact(a, units, 2) and rounding.is_exact(b, units, 2) { identical(a, b) }
      }
    }
  } by {
    rounding.exact_half_is_unique(a, b, units)
  }
}

// Only 0 and -0 can have the same place.
proof fn place_has_one_size(bases: [F16], n: Int) {
  claim every a: F16 {
    every b: F16 {
      if is_nth_highest(a, n, bases) and is_nth_highest(b, n, bases) { not is_greater(a, b) }
    }
  }
}
