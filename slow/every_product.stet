// Tries the vector arithmetic on every lane that it allows, times every element: 2^40 products.
// It takes about a minute on four cores, in an optimized build.
import parallel
import ../coding/lanes { Factor }

const prime: i32 = 65_537
const batch = 16

// Returns whether a float is a whole number in range, which is congruent to `expected`.
inline fn is_right(result: F32, expected: i32) -> Bool {
  (result.abs() <= F32(lanes.max_reduced))
    & ((result == F32(expected)) | (result == F32(expected -% prime)))
}

// The expected products are kept by integer additions alone.
simd fn is_exact_for(element: u32) -> Bool {
  factor = Factor(element)
  step = i32(Int(element) * batch % prime)
  var inputs = [F32(0); batch], expected = [i32(0); batch], mistakes = [u32(0); batch]
  for k in 0..batch {
    inputs[k] = F32(k - lanes.max_lane)
    expected[k] = i32(((k - lanes.max_lane) * element).floor_mod(prime))
  }

  for _ in 0..2 * lanes.max_lane / batch {
    for k in 0..batch {
      mistakes[k] |= u32(not is_right(lanes.times(inputs[k], factor), expected[k]))
      inputs[k] += F32(batch)
      next = expected[k] +% step
      expected[k] = if next >= prime { next -% prime } else { next }
    }
  }

  mistakes.all(mistake => mistake == 0)
}

fn main() {
  for lane in -lanes.max_lane..lanes.max_lane {
    reduced = lanes.reduce(F32(lane))
    expected = lane.floor_mod(prime)
    if not is_right(reduced, i32(expected)) { panic("{lane} is reduced wrongly") }
    if lane.abs() <= lanes.max_reduced and lanes.element_of(F32(lane)) != expected {
      panic("{lane} gives the wrong element")
    }
  }

  verdicts = parallel.filled_by(prime, element => is_exact_for(u32(element)))
  if verdicts.find(false) is some(element) { panic("a product by {element} is wrong") }
  Console.print("every product is exact")
}
