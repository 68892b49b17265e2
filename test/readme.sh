#!/bin/sh
# Runs the README's code on the README's input, in programs that import the package.
set -e
mkdir -p tmp
readme=$(pwd)/README.md
folder=$(mktemp -d "$(pwd)/tmp/readme_XXXXXX")
trap 'rm -r "$folder"' EXIT
cd "$folder"

# Each block is a whole program, and has to print what the comments on its `Console.print` lines say.
awk '
  /^```$/ { file = "" }
  file { print > file }
  /^```bedgraph$/ { file = "in.bedgraph" }
  /^```stet$/ { file = "block" ++count }
' "$readme"
for block in block*; do
  sed 's|genomics/coverage|coverage|' "$block" > example.stet
  stet run example.stet > printed
  sed -n 's|.*Console.print(.*  // ||p' "$block" | diff - printed
done

# A track's own sizes work whether they're kept or passed straight in.
own_sizes=$(sed -n 's/^  sizes = //p' "$readme")
cat > sizes.stet <<END
import coverage { Track }
import half { F16 }

fn main() {
  gap = F16.from_f32(0.0)
  var track = Track {}
  track.get_or_add("chr1").append_run(F16.from_f32(10.0), 4)
  track.get_or_add("chr1").append_run(gap, 6)
  track.get_or_add("chrY").append_run(gap, 10)

  sizes = $own_sizes
  text = track.to_bedgraph(gap)
  if text != "chr1\t0\t4\t10\n" { panic("the text is wrong") }
  if Track.from_bedgraph(text, gap, sizes) != track { panic("kept sizes give another track") }
  if Track.from_bedgraph(text, gap, $own_sizes) != track { panic("the sizes give another track") }
}
END
stet run sizes.stet
