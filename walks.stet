// Iterators over a range of a chromosome.
part of chromosome

// The bases `from..to`, which all have one value.
pub data Run { from: Bases, to: Bases, value: F16 }

// While there are bases left, `index` and `slot` are the page and the run that cover `at`.
pub type Runs { chromosome: read Chromosome, at: Bases, to: Bases, index: Size, slot: Slot }

// Returns the runs in a range, in order. The first and the last are cut to fit the range.
pub fn Chromosome.runs(self, from: Int, to: Int) -> Runs fails BadRange {
  @check_range(from, to)
  if from == to {
    return Runs { chromosome: self, at: from, to, index: 0, slot: 0 }
  }

  index = @page_at(from)
  slot = @pages[index].slot_at(from - @page_starts[index])
  Runs { chromosome: self, at: from, to, index, slot }
}

pub Runs is Iterator {
  inline fn next(edit self) -> Run? {
    if @at == @to { return none }
    page = @chromosome.pages[@index]
    end = @chromosome.page_starts[@index] + page.run_end(@slot)
    run = Run { from: @at, to: min(end, @to), value: page.values[@slot] }
    @at = run.to
    if @slot < page.last_slot {
      @slot += 1
    } else {
      @index += 1
      @slot = 0
    }

    run
  }
}
