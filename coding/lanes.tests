type Lane = Int where -max_lane < it < max_lane

fn is_exact(result: F32, expected: Int) -> Bool {
  whole = result.to_int() else return false
  F32(whole) == result
    and whole.abs() <= max_reduced
    and element_of(result) == expected.floor_mod(65_537)
}

test "a product is exact and small" (lane: Lane, element: Element) {
  expect is_exact(times(F32(lane), Factor(element)), lane * element)
}

test "a reduction is exact and small" (lane: Lane) { expect is_exact(reduce(F32(lane)), lane) }

test "the largest lanes can be multiplied by every element" {
  lane = each(max_lane - 1, 1 - max_lane, 65_536, -1)
  for element in 0..65_537 {
    expect is_exact(times(F32(lane), Factor(u32(element))), lane * element)
  }
}
