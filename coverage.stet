// Stores per-base genome coverage as runs of half-precision floats, and answers range queries.

pub module

import ./chromosome
import ./page

pub type Bases = page.Bases
pub type Chromosome = chromosome.Chromosome
pub type TooLong = chromosome.TooLong
