#!/bin/sh
# Runs the README's way to get a track's own sizes, in a program that imports the package.
set -e
mkdir -p tmp
folder=$(mktemp -d tmp/readme_XXXXXX)
trap 'rm -r "$folder"' EXIT

own_sizes=$(sed -n 's/.*sizes are `\([^`]*\)`.*/\1/p' README.md)
cat > "$folder/sizes.stet" <<END
import coverage { Track }
import half { F16 }

fn main() {
  gap = F16.from_f32(0.0)
  var track = Track {}
  track.get_or_add("chr1").append_run(F16.from_f32(10.0), 4)
  track.get_or_add("chr1").append_run(gap, 6)
  track.get_or_add("chrY").append_run(gap, 10)

  sizes = $own_sizes
  text = track.to_bedgraph(gap)
  if text != "chr1\t0\t4\t10\n" { panic("the text is wrong") }
  if Track.from_bedgraph(text, gap, sizes) != track { panic("kept sizes give another track") }
  if Track.from_bedgraph(text, gap, $own_sizes) != track { panic("the sizes give another track") }
}
END
stet run "$folder/sizes.stet"
