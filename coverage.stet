// Stores per-base genome coverage as runs of half-precision floats, and answers range queries.

pub module

// Every index and sum has to be proved safe, so that a bad range or file can't crash a caller.
must only panic explicitly

import ./chromosome
import ./lines
import ./page
import ./track

pub type BadFile = track.BadFile
pub type BadLine = track.BadLine
pub type BadName = track.BadName
pub type BadRange = chromosome.BadRange
pub type BadSizes = track.BadSizes
pub type Bases = page.Bases
pub type Chromosome = chromosome.Chromosome
pub type LineFault = lines.LineFault
pub type Run = chromosome.Run
pub type Runs = chromosome.Runs
pub type Span = chromosome.Span
pub type Spans = chromosome.Spans
pub type TooLong = chromosome.TooLong
pub type Track = track.Track
