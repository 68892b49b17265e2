// Lemmas that say that a page's bases decide what it stores.
part of page

// A page that starts with another's bases starts with its runs too.
proof fn same_bases_have_same_runs(short: Page, long: Page) {
  require short.bases.is_prefix_of(long.bases)
  claim short.last_slot <= long.last_slot
  claim every slot in 0..short.last_slot + 1 {
    short.starts[slot] == long.starts[slot] and short.values[slot] == long.values[slot]
  }

  prove every slot in 0..short.last_slot + 1 {
    slot <= long.last_slot
      and short.starts[slot] == long.starts[slot]
      and short.values[slot] == long.values[slot]
  } by {
    same_run(short, long, slot)
  }
}

proof fn same_run(short: Page, long: Page, slot: Slot) {
  require short.bases.is_prefix_of(long.bases), slot <= short.last_slot
  claim slot <= long.last_slot
    and short.starts[slot] == long.starts[slot]
    and short.values[slot] == long.values[slot]
  decreases slot

  if slot > 0 {
    same_run(short, long, slot - 1)
    start = short.starts[slot]
    prove short.bases[start] == short.values[slot] and long.bases[start] == short.bases[start]
  }
}

proof fn same_runs_have_same_bases(a: Page, b: Page) {
  require a.length == b.length, a.starts == b.starts, a.values == b.values
  claim a.bases == b.bases

  prove every slot in 0..a.last_slot + 1 {
    every base in 0..a.run_end(slot) { a.bases[base] == b.bases[base] }
  }
}

// No page has all of a full page's bases, and then another run.
pub proof fn full_page_is_longest(full: Page, long: Page) {
  require full.is_full(), full.bases.is_prefix_of(long.bases), full.length < long.length
  claim long.bases[full.length] == long.bases[full.length - 1]

  same_bases_have_same_runs(full, long)
}
