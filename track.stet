// A track is the coverage of a whole genome.
part layout
part layout_reader
part layout_writer
part plain_layout
part bedgraph
part bedgraph_reader
part bedgraph_writer
part plain_bedgraph
part proofs/layout
part proofs/damage
part proofs/bedgraph
part proofs/round_trip

import crc
import half { F16 }
import leb128
import ./chromosome { Chromosome }
import ./halves { is_number }
import ./lines { Entry, Line, LineFault }
import ./model { repeated }
import ./page { Bases }

// The chromosomes stay in the order in which they were added. Names are compared exactly.
pub data Track { chromosomes: Map<Text, Chromosome> = Map() }

// Returns the chromosome itself and not a copy, or none if the track doesn't have it.
pub fn Track.get(self, name: Str) -> edit Chromosome? { @chromosomes.get(name) }

// Returns a chromosome to append to, first adding an empty one if the name is new.
pub fn Track.get_or_add(edit self, name: Str) -> edit Chromosome {
  @chromosomes.get_or_insert_by(name, () => Chromosome.new())
}

// One chromosome as a plain list of bases. The claims about both formats are stated in these terms.
internal spec data Stored { name: List<u8>, bases: List<F16> }

// A track's names and bases, in order.
internal spec fn Track.contents(self) -> List<Stored> {
  @chromosomes.entry_list().map(entry => Stored { name: entry.key.bytes, bases: entry.value.bases })
}
