import random
import ./positions { Positions }

// At a root, x * L'(x) is the same product with x in place of the factor that's zero.
fn plain_value(roots: [u32], position: Int) -> Int {
  x = Int(field.point(position))
  var product = 1
  for root in roots {
    factor = if root == position { x } else { x - field.point(root) + 65_537 }
    product = product * factor % 65_537
  }

  product
}

// It finds another locator first, which mustn't leave anything behind.
fn values(roots: Positions) -> List<Element> {
  var locator = Locator(roots.domain(), roots.domain() - 1)
  locator.find(position => position % 3 == 1)
  locator.find(position => roots.has(position))
  locator.values
}

fn agrees_with_plain_products(roots: Positions) -> Bool {
  expected = List.filled_by(roots.domain(), position => plain_value(roots.members, position))
  values(roots).map(value => Int(value)) == expected
}

test "every set of up to seven of eight points" {
  for mask in 0..255 {
    expect agrees_with_plain_products(Positions.new(8, position => (mask >> position) & 1 == 1))
  }
}

test "scattered roots, mixed with a run of them" (seed: u64, density: u8, run_start: u8) {
  var rng = random.new(seed)
  is_scattered = List.filled_by(256, _ => rng.below(256) < density)
  roots = Positions.new(256, at => at != 7 and (is_scattered[at] or at >= run_start))
  expect agrees_with_plain_products(roots)
}

test "a domain of one point has no roots" { expect values(Positions.new(1, _ => false)) == [1] }
