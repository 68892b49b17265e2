// The terms in which claims describe a plain list that has a value for each base. None of this
// runs.
import half { F16 }

// A list of `count` bases that all have one value.
pub spec fn repeated(value: F16, count: Int) -> [F16] {
  require count >= 0
  claim result.size == count
  claim every base in 0..count { result[base] == value }

  if count == 0 { [] } else { repeated(value, count - 1) + [value] }
}
