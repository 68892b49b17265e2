// Each query as a scan over every base. The real queries are proved to give the same answers, so
// these say what they mean. They use no ranks, runs or pages.
part of chromosome

fn Chromosome.plain_maximum(self, from: Int, to: Int) -> F16? fails BadRange {
  claim never panics

  @check_range(from, to)
  var best: F16? = none
  for base in from..to {
    value = @value_at(base)
    if is_number(value) { best = larger(best else value, value) }
  }

  best
}

// The totals are exact, so the order in which bases are added doesn't matter.
fn Chromosome.plain_mean(self, from: Int, to: Int) -> F64? fails BadRange {
  claim never panics

  @check_range(from, to)
  var so_far = Totals {}
  for base in from..to {
    invariant are_totals(so_far, @bases[from..base])

    so_far = so_far.plus(Totals.of_run(@value_at(base), 1))
  }

  so_far.mean()
}

fn Chromosome.plain_count_above(self, from: Int, to: Int, threshold: F16) -> Int fails BadRange {
  claim never panics

  @check_range(from, to)
  var count = 0
  for base in from..to {
    if is_greater(@value_at(base), threshold) { count += 1 }
  }

  count
}

fn Chromosome.value_at(self, base: Int) -> F16 { @get(base) else panic("the range was checked") }

// Returns the larger of two numbers, where 0 is larger than -0.
fn larger(a: F16, b: F16) -> F16 {
  if is_greater(b, a) or (b.bits() == 0 and a.bits() == 0x8000) { b } else { a }
}

// This is `a > b` on floats. The prover can't see into `to_f32`, so it's spelled out in bits.
internal fn is_greater(a: F16, b: F16) -> Bool {
  is_number(a) and is_number(b) and signed_magnitude(a) > signed_magnitude(b)
}

fn signed_magnitude(value: F16) -> Int {
  bits = Int(value.bits())
  if bits >= 0x8000 { 0x8000 - bits } else { bits }
}
