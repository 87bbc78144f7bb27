import random
import ./polynomial

// The lanes are as large as a caller may pass.
fn random_rows(size: Int, seed: u64) -> List<Vector> {
  var rng = random.new(seed), rows = List<Vector>.filled(size, [F32(0); 16])
  for edit row in rows {
    for edit lane in row {
      lane = F32(rng.below(4 * lanes.max_reduced + 1) - 2 * lanes.max_reduced)
    }
  }

  rows
}

fn column(rows: [Vector], lane: Int) -> List<field.Element> {
  rows.map(row => u32((row[lane].to_int() else panic("a lane is whole")).floor_mod(65_537)))
}

fn value_at(coefficients: [field.Element], position: Int) -> Int {
  var value = 0
  for term in reverse coefficients { value = (value * field.point(position) + term) % 65_537 }
  value
}

test "each lane gets its polynomial's values, in any block" (seed: u64, anywhere: u16) {
  for size in [1, 2, 4, 8, 16, 32] {
    start = Int(anywhere).round_down(size)
    coefficients = random_rows(size, seed)
    var rows = copy coefficients
    evaluate(edit rows, start, size, (_, _) => true)
    for lane in 0..16 {
      expected = List.filled_by(size, i => value_at(column(coefficients, lane), start + i))
      expect column(rows, lane).map(value => Int(value)) == expected
    }
  }
}

test "a value that's needed is right, though the rest are skipped" (seed: u64, needed: u8) {
  coefficients = random_rows(256, seed)
  var rows = copy coefficients
  evaluate(edit rows, 512, 256, (start, end) => start <= 512 + Int(needed) < end)
  expect column(rows, 3)[needed] == value_at(column(coefficients, 3), 512 + Int(needed))
}

test "an interpolation passes through its values, and through zero elsewhere" (
  seed: u64,
  anywhere: u16,
  given: u8,
) {
  for size in [1, 2, 4, 8, 16, 32] {
    start = Int(anywhere).round_down(size)
    count = Int(given) % size + 1
    values = random_rows(size, seed)
    var rows = random_rows(size, 0)
    interpolate(
      edit rows,
      start,
      size,
      (from, _) => from < start + count,
      (position, edit row) => { row[0] = values[position - start] },
    )

    for i, value in column(values, 5) {
      expected = if i < count { Int(value) * size % 65_537 } else { 0 }
      expect value_at(column(rows, 5), start + i) == expected
    }
  }
}

test "lanes stay exact through the largest transforms" {
  set_time_limit(120s)
  var values = random_rows(65_536, 7)

  // A lane of equal values has the largest sums.
  for edit row in values { row[0] = F32(2 * lanes.max_reduced - 1) }
  var rows = copy values
  interpolate(
    edit rows,
    0,
    65_536,
    (_, _) => true,
    (position, edit row) => { row[0] = values[position] },
  )
  expect rows.all(row => row.all(lane => lane.abs() <= F32(2 * lanes.max_reduced)))

  evaluate(edit values, 0, 65_536, (_, _) => true)
  for lane in [0, 1] {
    var expected = column(rows, lane).map(item => field.multiply(item, 65_536))
    polynomial.evaluate(edit expected)
    polynomial.evaluate(edit expected)
    expect column(values, lane) == expected
  }
}
