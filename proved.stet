// Laws about several calls. This file is only here for its proofs, and users can't import it.
import ./chromosome { Chromosome }

// Each run starts where the one before it ended, and their lengths add up to the chromosome's.
pub fn runs_cover_every_base(chromosome: Chromosome) -> Bool {
  claim result
  claim terminates

  var runs = chromosome.all_runs(), total = 0
  while runs.next() is some(run) {
    invariant total == runs.at and runs.to == chromosome.length
    decreases runs.to - runs.at

    if run.from != total or run.to <= run.from { return false }
    total += run.to - run.from
  }

  total == chromosome.length
}
