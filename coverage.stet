// Stores per-base genome coverage as runs of half-precision floats, and answers range queries.

pub module
