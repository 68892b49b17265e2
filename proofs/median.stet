// Lemmas that say that counts of ranks find a number's place in order of size.
part of chromosome

// This is `is_nth_highest` for ranks, which put -0 before 0.
spec fn is_nth_by_rank(number: F16, n: Int, bases: [F16]) -> Bool {
  rank = rank_of(number)
  rank >= ranks.lowest_number
    and model.count_over(bases, rank) <= n < model.count_over(bases, rank - 1)
}

proof fn numbers_are_over_nans(bases: [F16]) {
  claim model.count_over(bases, ranks.lowest_number - 1) == bases.count(value => not is_nan(value))
}

proof fn ranks_give_the_place(bases: [F16], n: Int, number: F16) {
  require is_nth_by_rank(number, n, bases)
  claim is_nth_highest(number, n, bases)
}
