// The positions at which a chromosome's pages start, with a search for the page that covers a base.
import ./page { Bases }

const group_size = 64

pub type Starts {
  pub readonly all: List<Bases>,

  // The first of each group. A binary search of `all` would wait for memory at most of its steps,
  // but this list is small enough to stay in the cache.
  of_groups: List<Bases>,
}
  claim every later in 0..@all.size {
    every index in 0..later { @all[index] < @all[later] }
  }
  claim @of_groups.size == (@all.size + group_size - 1) / group_size
  claim every group in 0..@of_groups.size { @of_groups[group] == @all[group * group_size] }

pub fn Starts.new() -> Starts { Starts { all: [], of_groups: [] } }

pub fn Starts.push(edit self, start: Bases) {
  proved require @all.size == 0 or @all[@all.size - 1] < start
  claim @all == old @all + [start]

  if @all.size % group_size == 0 { @of_groups.push(start) }
  @all.push(start)
}

// Returns the index of the last start that's at or before a base.
pub simd fn Starts.index_at(self, base: Bases) -> Size {
  proved require @all.size > 0 and @all[0] <= base
  claim result < @all.size and @all[result] <= base
  claim result + 1 == @all.size or base < @all[result + 1]

  first = (@of_groups.partition_point(start => start <= base) - 1) * group_size
  first + @all[first..min(first + group_size, @all.size)].count(start => start <= base) - 1
}
