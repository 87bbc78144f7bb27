import random
import /tests/groups { pick_losses }

type Count = Int where 0 <= it <= 30

// Term j is the sum of c * x^j over these positions' points, with a c for each that isn't zero.
fn power_sums(positions: [Int], count: Int, seed: u64) -> List<Element> {
  var rng = random.new(seed), terms = List.filled(count, 0)
  for position in positions {
    var power = if rng.below(2) == 0 { 1 + rng.below(65_536) } else { 65_536 }
    for edit term in terms {
      term = (term + power) % 65_537
      power = power * field.point(position) % 65_537
    }
  }

  terms.map(term => u32(term))
}

fn is_root(coefficients: [Element], position: Int) -> Bool {
  var value = 0
  for coefficient in reverse coefficients {
    value = (value * field.point(position) + coefficient) % 65_537
  }

  value == 0
}

test "the roots are the points behind the terms" (count: Count, extra: Count, seed: u64) {
  positions = pick_losses(32, count, seed)
  terms = power_sums(positions, 2 * count + 1 + extra, seed)
  var recurrence = Recurrence(30)
  _ = recurrence.find(power_sums(pick_losses(32, 30, 1), 61, 1), 30)
  expect recurrence.find(terms, count)
  found = recurrence.coefficients()
  expect found.size == count + 1 and found[0] == 1
  expect positions.all(position => is_root(found, position))
  if count > 0 { expect not recurrence.find(terms, count - 1) }
}

test "terms that are zero up to the last have no short recurrence" {
  var recurrence = Recurrence(2)
  expect not recurrence.find([7, 0, 0, 0, 0], 2)
  expect recurrence.find([0, 0, 0, 0, 0], 0) and recurrence.coefficients() == [1]
}
