#!/bin/sh
# Writes 3.1 billion bases as bedGraph, and reads them back. It needs 10 GB of memory, since the
# writer and the reader each hold the track. Run it from the package's folder.
set -e
folder=$(mktemp -d)
trap 'rm -r "$folder"' EXIT
stet build bench/bedgraph.stet -o "$folder/bedgraph"
"$folder/bedgraph" write 24 130 | "$folder/bedgraph" read 24 130
