// Lemmas that say that two chromosomes have the same pages exactly when they have the same bases.
part of chromosome

// Where the first `count` pages end.
spec fn Chromosome.end_of_pages(self, count: Int) -> Int {
  require 0 <= count <= @pages.size

  if count < @pages.size { @starts.all[count] } else { @length }
}

proof fn same_bases_have_same_pages(a: Chromosome, b: Chromosome, count: Int) {
  require a.bases == b.bases, 0 <= count <= min(a.pages.size, b.pages.size)
  claim a.end_of_pages(count) == b.end_of_pages(count)
  claim every index in 0..count { a.pages[index].bases == b.pages[index].bases }
  decreases count

  if count > 0 {
    same_bases_have_same_pages(a, b, count - 1)
    page_is_no_shorter(a, b, count - 1)
    page_is_no_shorter(b, a, count - 1)
  }
}

proof fn page_is_no_shorter(a: Chromosome, b: Chromosome, index: Int) {
  require a.bases == b.bases, 0 <= index < min(a.pages.size, b.pages.size)
  require a.starts.all[index] == b.starts.all[index]
  claim a.pages[index].length >= b.pages[index].length

  if a.pages[index].length < b.pages[index].length {
    page.full_page_is_longest(a.pages[index], b.pages[index])
  }
}

proof fn same_pages_have_same_bases(a: Chromosome, b: Chromosome, count: Int) {
  require a.pages == b.pages, 0 <= count <= a.pages.size
  claim a.bases[..a.end_of_pages(count)] == b.bases[..b.end_of_pages(count)]
  decreases count

  if count > 0 { same_pages_have_same_bases(a, b, count - 1) }
}
