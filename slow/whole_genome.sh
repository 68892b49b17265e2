#!/bin/sh
# Runs the benchmark on 3.1 billion bases, as in a human genome. It needs 11 GB of memory, since it
# holds the track twice, and 3 GB of disk. Run it from the package's folder.
set -e
folder=$(mktemp -d)
trap 'rm -r "$folder"' EXIT
stet build bench/main.stet -o "$folder/bench"
"$folder/bench" 24 130 "$folder/track.cov"
