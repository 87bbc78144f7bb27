import random
import ./field

fn element_at(rows: [u8], at: Int, lane: Int) -> Int {
  require at + vectors.bytes <= rows.size

  (Int(vectors.load(rows, at)[lane]) - 32_768).floor_mod(65_537)
}

fn power(base: Int, exponent: Int) -> Int {
  var product = 1
  for _ in 0..exponent { product = product * base % 65_537 }
  product
}

// Each row has two vectors, and then a gap of one.
test "a butterfly gives its sums, and leaves the gaps between rows alone" (seed: u64, joins: Bool) {
  var rng = random.new(seed)
  for radix in [2, 4, 8, 16] {
    elements = List.filled_by(radix, _ => rng.below(65_537))
    factors = elements.map(element => Factor(u32(element)))
    before = rng.bytes(radix * 192)
    var rows = copy before
    if joins { join(edit rows, 192, 128, factors) } else { split(edit rows, 192, 128, factors) }

    (at, lane) = (64 * rng.below(2), rng.below(16))
    for output in 0..radix {
      var sum = 0
      for input, element in elements {
        root = if joins {
          power(field.point(input), output)
        } else {
          power(field.inverse(field.point(output)), input)
        }

        sum += element_at(before, input * 192 + at, lane) * element * root
      }

      expect element_at(rows, output * 192 + at, lane) == sum % 65_537
      expect rows.chunk(3 * output + 2, 64) == before.chunk(3 * output + 2, 64)
    }
  }
}
