import ./samples { Values, chromosome_of, depth, sample }

test "an empty chromosome has no bases" {
  chromosome = Chromosome.new()
  expect chromosome.length == 0 and chromosome.get(0) is none
}

test "every base reads back with the bits that were appended" (seed: Int, values: Values) {
  made = sample(seed, values)
  expect made.chromosome.length == made.bases.size
  for base in -1..=made.bases.size { expect made.chromosome.get(base) == made.bases.get(base) }
}

test "appending base by base gives the same chromosome as appending runs" (
  seed: Int,
  values: Values,
) {
  made = sample(seed, values)
  var chromosome = Chromosome.new()
  for value in made.bases { chromosome.append(value) }
  expect chromosome == made.chromosome
}

test "a run may start on either side of the largest offset that a page can store" {
  length = each(65_534, 65_535, 65_536, 65_537, 1 << 40)
  chromosome = chromosome_of([(depth(1.0), length), (depth(2.0), 1), (depth(3.0), length)])
  expect chromosome.get(length - 1) == depth(1.0)
  expect chromosome.get(length) == depth(2.0)
  expect chromosome.get(length + 1) == depth(3.0)
  expect chromosome.get(2 * length) == depth(3.0)
  expect chromosome.get(2 * length + 1) is none
}

test "a length that an Int can't hold is refused, and changes nothing" {
  var chromosome = chromosome_of([(depth(1.0), Int.max_value() - 1)])
  before = chromosome
  expect chromosome.append_run(depth(2.0), 2) fails TooLong {}
  expect chromosome == before
  chromosome.append(depth(2.0))
  expect chromosome.get(Int.max_value() - 1) == depth(2.0)
  expect chromosome.append(depth(2.0)) fails TooLong {}
}
