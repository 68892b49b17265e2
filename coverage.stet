// Stores per-base genome coverage as runs of half-precision floats, and answers range queries.

pub module

import ./chromosome
import ./page
import ./track

pub type BadFile = track.BadFile
pub type BadRange = chromosome.BadRange
pub type Bases = page.Bases
pub type Chromosome = chromosome.Chromosome
pub type Run = chromosome.Run
pub type Runs = chromosome.Runs
pub type Span = chromosome.Span
pub type Spans = chromosome.Spans
pub type TooLong = chromosome.TooLong
pub type Track = track.Track
