test "each base is found in its page, on both sides of a group's edge" {
  count = each(1, 63, 64, 65, 128, 129, 300)
  var starts = Starts.new()
  for index in 0..count { starts.push(3 * index) }
  for base in 0..3 * count + 10 { expect starts.index_at(base) == min(base / 3, count - 1) }
}
