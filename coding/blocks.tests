import random

const width = 64

fn element_in(row: [u8], lane: Int) -> Int {
  require row.size == width

  (Int(vectors.load(row, 0)[lane]) - 32_768).floor_mod(65_537)
}

// Only the first `count` positions have weights.
fn check_power_sums(start: Int, size: Int, count: Int, edit rng: random.Rng) {
  values = rng.bytes(size * width)
  weights = List.filled_by(count, _ => rng.below(65_537))
  var factors = List.filled(start + size, Factor(0))
  for i, weight in weights { factors[start + i] = Factor(u32(weight)) }

  var rows = rng.bytes(bytes(size, width)), visited = List<Int>()
  sum_powers(
    edit rows,
    width,
    start,
    size,
    (from, _) => from < start + count,
    (first, edit leaf) => {
      leaf.copy_from(values[(first - start) * width..][..leaf.size])
      butterflies.join(edit leaf, width, width, factors[first..first + leaf.size / width])
    },
    (row, _) => visited.push(row),
  )

  part = part_size(size)
  expect visited == List.filled_by(part, row => row)
  for lane in 0..16 {
    degree = rng.below(3 * size)
    var sum = 0
    for i, weight in weights {
      value = element_in(values.chunk(i, width), lane)
      sum = (sum + weight * value * field.point_power(start + i, degree)) % 65_537
    }

    found = element_in(row_of(rows, degree % size, width), lane)
    expect found * field.point_power(start / part, degree / part) % 65_537 == sum
  }
}

// Each lane is checked at one position, and the rest of the block isn't needed.
fn check_values(start: Int, size: Int, edit rng: random.Rng) {
  coefficients = rng.bytes(size * width)
  needed = List.filled_by(16, _ => start + rng.below(size))
  var rows = rng.bytes(bytes(size, width))
  evaluate(
    edit rows,
    width,
    start,
    size,
    (from, to) => needed.any(position => from <= position < to),
    (degree, edit row) => row.copy_from(coefficients.chunk(degree, width)),
  )

  for lane, position in needed {
    var value = 0
    for degree in reverse 0..size {
      term = element_in(coefficients.chunk(degree, width), lane)
      value = (value * field.inverse(field.point(position)) + term) % 65_537
    }

    expect element_in(row_of(rows, position - start, width), lane) == value
  }
}

test "power sums are right in any block, though some of it is skipped" (seed: u64, anywhere: u16) {
  var rng = random.new(seed)
  for size in [2, 4, 8, 16, 32, 64, 128, 256, 512] {
    check_power_sums(Int(anywhere).round_down(size), size, 1 + rng.below(size), edit rng)
  }
}

test "the values that are needed are right in any block" (seed: u64, anywhere: u16) {
  var rng = random.new(seed)
  for size in [2, 4, 8, 16, 32, 64, 128, 256, 512] {
    check_values(Int(anywhere).round_down(size), size, edit rng)
  }
}

test "the largest transforms are right" {
  set_time_limit(120s)
  size = each(4096, 8192, 65_536)
  var rng = random.new(7)
  check_power_sums(65_536 - size, size, size, edit rng)
  check_values(65_536 - size, size, edit rng)
}
