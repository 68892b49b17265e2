#!/bin/sh
# Writes one chromosome as long as the longest human one as bedGraph, and reads it back.
set -e
folder=$(mktemp -d)
trap 'rm -r "$folder"' EXIT
stet build bench/bedgraph.stet -o "$folder/bedgraph"
"$folder/bedgraph" write 1 249 | "$folder/bedgraph" read 1 249
