# coverage

A Stet package that stores per-base genome coverage as runs of half-precision floats, and answers
range queries on it.
