#!/bin/sh
# Builds, queries, saves and loads one chromosome as long as the longest human one.
set -e
folder=$(mktemp -d)
trap 'rm -r "$folder"' EXIT
stet build bench/main.stet -o "$folder/bench"
"$folder/bench" 1 249 "$folder/track.cov"
