// Number-theoretic transforms on rows of lanes. Each lane is a polynomial of its own.
//
// A transform works on the block of `size` positions from `start`, with a row for each. It splits
// the block in four, or once in two, and goes depth first, so that most passes stay in the cache.

import ./field
import ./lanes { Factor, Vector, reduce, times }

// Block b is split into halves by the square root of its point.
const roots: List<Factor> = List.filled_by(field.point_count / 2, block => Factor(root_of(block)))

const inverse_roots: List<Factor> =
  List.filled_by(field.point_count / 2, block => Factor(field.inverse(root_of(block))))

fn root_of(block: Int) -> field.Element { field.point(2 * block) }

// Turns rows of coefficients into the values at a block's points. It skips each range of positions
// that `is_needed` turns down, and leaves junk there. A lane can grow by `max_reduced` each time
// that the size doubles.
pub simd fn evaluate(
  edit rows: [Vector],
  start: Int,
  size: Int,
  is_needed: pure fn(Int, Int) -> Bool,
) {
  require size.is_power_of_two()
  decreases size

  if size == 1 or not is_needed(start, start + size) { return }
  block = start >> size.trailing_zeros()
  part_bits = bits_per_pass(size)
  if part_bits == 1 { split_in_two(edit rows, block) } else { split_in_four(edit rows, block) }

  part_size = size >> part_bits
  if part_size == 1 { return }
  for part in 0..1 << part_bits {
    evaluate(
      edit rows.chunk(part, rows.size >> part_bits),
      start + part * part_size,
      part_size,
      is_needed,
    )
  }
}

// Leaves `size` times the coefficients of the polynomial that has given values at a block's points.
// `fill` writes each position's row just before it's used, except in a range that `has_values` says
// is all zeros. The lanes that it writes, and those of the result, are at most 2 * `max_reduced`.
pub simd fn interpolate(
  edit rows: [Vector],
  start: Int,
  size: Int,
  has_values: pure fn(Int, Int) -> Bool,
  fill: fn(Int, edit [Vector]),
) {
  require size.is_power_of_two()
  decreases size

  part_bits = bits_per_pass(size)
  part_size = size >> part_bits
  for part in 0..1 << part_bits {
    edit part_rows = rows.chunk(part, rows.size >> part_bits)
    part_start = start + part * part_size
    if not has_values(part_start, part_start + part_size) {
      lanes.clear(edit part_rows)
    } else if part_size == 1 {
      fill(part_start, edit part_rows)
    } else {
      interpolate(edit part_rows, part_start, part_size, has_values, fill)
    }
  }

  block = start >> size.trailing_zeros()
  if part_bits == 1 { join_two(edit rows, block) }
  if part_bits == 2 { join_four(edit rows, block) }
}

// An odd level is done at the top, where it's one long pass and not many short ones.
inline fn bits_per_pass(size: Int) -> Int {
  if size == 1 { 0 } else { 2 - size.trailing_zeros() % 2 }
}

inline fn split_in_two(edit rows: [Vector], block: Int) {
  root = roots[block]
  half = rows.size / 2
  for i in 0..half {
    var a = rows[i], b = rows[i + half]
    for k in 0..lanes.count {
      product = times(b[k], root)
      (a[k], b[k]) = (a[k] + product, a[k] - product)
    }

    (rows[i], rows[i + half]) = (a, b)
  }
}

inline fn split_in_four(edit rows: [Vector], block: Int) {
  (root, low_root, high_root) = (roots[block], roots[2 * block], roots[2 * block + 1])
  quarter = rows.size / 4
  for i in 0..quarter {
    var a = rows[i], b = rows[i + quarter], c = rows[i + 2 * quarter], d = rows[i + 3 * quarter]
    for k in 0..lanes.count {
      (c_product, d_product) = (times(c[k], root), times(d[k], root))
      (low, high) = (a[k] + c_product, a[k] - c_product)
      low_product = times(b[k] + d_product, low_root)
      high_product = times(b[k] - d_product, high_root)
      (a[k], b[k]) = (low + low_product, low - low_product)
      (c[k], d[k]) = (high + high_product, high - high_product)
    }

    (rows[i], rows[i + quarter], rows[i + 2 * quarter], rows[i + 3 * quarter]) = (a, b, c, d)
  }
}

inline fn join_two(edit rows: [Vector], block: Int) {
  root = inverse_roots[block]
  half = rows.size / 2
  for i in 0..half {
    var a = rows[i], b = rows[i + half]
    for k in 0..lanes.count {
      (a[k], b[k]) = (reduce(a[k] + b[k]), times(a[k] - b[k], root))
    }

    (rows[i], rows[i + half]) = (a, b)
  }
}

inline fn join_four(edit rows: [Vector], block: Int) {
  root = inverse_roots[block]
  (low_root, high_root) = (inverse_roots[2 * block], inverse_roots[2 * block + 1])
  quarter = rows.size / 4
  for i in 0..quarter {
    var a = rows[i], b = rows[i + quarter], c = rows[i + 2 * quarter], d = rows[i + 3 * quarter]
    for k in 0..lanes.count {
      (low_sum, high_sum) = (a[k] + b[k], c[k] + d[k])
      (low_gap, high_gap) = (times(a[k] - b[k], low_root), times(c[k] - d[k], high_root))
      (a[k], c[k]) = (reduce(low_sum + high_sum), times(low_sum - high_sum, root))
      (b[k], d[k]) = (low_gap + high_gap, times(low_gap - high_gap, root))
    }

    (rows[i], rows[i + quarter], rows[i + 2 * quarter], rows[i + 3 * quarter]) = (a, b, c, d)
  }
}
