import random

fn random_elements(count: Int, seed: u64) -> List<Element> {
  var rng = random.new(seed)
  List.filled_by(count, _ => u32(rng.below(65_537)))
}

fn value_at(coefficients: [Element], x: Int) -> Int {
  var value = 0
  for coefficient in reverse coefficients { value = (value * x + coefficient) % 65_537 }
  value
}

test "a transform gives the value at each point, and can be undone" (seed: u64) {
  for size in [1, 2, 4, 8, 64] {
    coefficients = random_elements(size, seed)
    var items = copy coefficients
    evaluate(edit items)
    for position, item in items { expect item == value_at(coefficients, field.point(position)) }
    interpolate(edit items)
    expect items == coefficients
  }
}

test "a product matches the sum of its terms, for short and long factors" {
  (split, rest) = (each(1, 32, 33, 64, 95), each(1, 32, 33, 64))
  factors = random_elements(split + rest, u64(split))
  var expected = List.filled(factors.size + 1, 0)
  for i, a in factors[..split].list() + [1] {
    for j, b in factors[split..].list() + [1] {
      expected[i + j] = (expected[i + j] + Int(a) * b) % 65_537
    }
  }

  var both = copy factors, left = random_elements(256, 1), right = random_elements(256, 2)
  multiply_monic(edit both, split, edit left, edit right)
  expect both.map(item => Int(item)) + [1] == expected
}

test "a polynomial of any lower degree is evaluated at every point" {
  coefficients = random_elements(each(0..=64), 3)
  var items = coefficients + List<Element>.filled(64 - coefficients.size, 0)
  evaluate(edit items)
  for position, item in items { expect item == value_at(coefficients, field.point(position)) }
}
