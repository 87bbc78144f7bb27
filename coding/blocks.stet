// Number-theoretic transforms on a block of positions, with a row of lanes for each. Each lane is a
// problem of its own.
//
// A transform cuts its block into 16 parts, and goes depth first, so that most of its passes stay
// in the cache. If the size isn't a power of 16, the whole block is cut into 2, 4 or 8.

import ./butterflies
import ./field
import ./vectors { Factor }

pub type BlockSize = Int where 2 <= it <= field.point_count

// A butterfly's rows would compete for the same few lines of the cache if they were a power of two
// apart. So there's a gap of this many bytes after every 16 rows, another after every 256, and so
// on.
pub const gap = 256

// Where a row starts among the bytes of its block, if each row has `width` bytes.
pub inline fn place(row: Size, width: Size) -> Size {
  row * width + gap * ((row >> 4) + (row >> 8) + (row >> 12))
}

// How many bytes a block of this many rows takes.
pub fn bytes(rows: Size, width: Size) -> Size { place(rows, width) }

pub inline fn row_of(rows: [u8], row: Size, width: Size) -> edit [u8] {
  rows[place(row, width)..][..width]
}

// The size of the parts that a block is cut into, which is a power of 16.
pub inline fn part_size(size: BlockSize) -> Size { 1 << ((size.trailing_zeros() - 1) / 4 * 4) }

// A part leaves its kth sixteenth still to be multiplied by point(16 * part)^k. These are those
// factors, for each 16 parts, for each k, for each of the parts.
const join_factors: List<Factor> = List.filled_by(field.point_count, index => {
  Factor(field.point_power(index / 256 * 256 + index % 16 * 16, index / 16 % 16))
})

// For each block, these are the first 16 powers of 1 / point(16 * block).
const split_factors: List<Factor> = List.filled_by(field.point_count, index => {
  Factor(field.point_power(index / 16 * 16, -(index % 16)))
})

// Leaves in row j the sum of weight * value * x^j, over the points x of the block from `start`.
// Row j is still to be multiplied by point(start / part)^(j / part), where `part` is the part size,
// and with that rule the rows repeat for higher powers. For the first block it's always 1.
//
// `join_leaf` is given the first position of up to 16 rows, and leaves the `join` of their values
// and weights there. A range of positions is skipped if `has_weights` turns it down. `visit` is
// told each j below `part`, once the rows j, j + part and so on are finished.
pub fn sum_powers(
  edit rows: [u8],
  width: Size,
  start: Size,
  size: BlockSize,
  has_weights: pure fn(Int, Int) -> Bool,
  join_leaf: fn(Int, edit [u8]),
  visit: fn(Int, [u8]),
) {
  if size <= 16 {
    join_leaf(start, edit rows[..size * width])
    visit(0, rows)
  } else {
    sum_parts(edit rows, width, start, size, has_weights, join_leaf)
    join_parts(edit rows, width, start, size, visit)
  }
}

fn sum_parts(
  edit rows: [u8],
  width: Size,
  start: Size,
  size: BlockSize,
  has_weights: pure fn(Int, Int) -> Bool,
  join_leaf: fn(Int, edit [u8]),
) {
  decreases size

  part = part_size(size)
  for first in start..start + size by part {
    edit part_rows = rows[place(first - start, width)..]
    if not has_weights(first, first + part) {
      vectors.clear(edit part_rows[..bytes(part, width)])
    } else if part == 16 {
      join_leaf(first, edit part_rows[..16 * width])
    } else {
      sum_parts(edit part_rows, width, first, part, has_weights, join_leaf)
      join_parts(edit part_rows, width, first, part, (_, _) => {})
    }
  }
}

fn join_parts(edit rows: [u8], width: Size, start: Size, size: BlockSize, visit: fn(Int, [u8])) {
  part = part_size(size)
  (first_part, radix, stride) = (start / part, size / part, place(part, width))
  for k in 0..16 {
    factors = join_factors[first_part / 16 * 256 + k * 16 + first_part % 16..][..radix]
    for row in k * part / 16..(k + 1) * part / 16 {
      butterflies.join(edit rows[place(row, width)..], stride, width, factors)
      visit(row, rows)
    }
  }
}

// Leaves in each position's row the sum of coefficient j / x^j, where x is its point. `fill` writes
// the row for each j just before it's used. A range of positions is skipped if `is_needed` turns it
// down, and is left with junk.
pub fn evaluate(
  edit rows: [u8],
  width: Size,
  start: Size,
  size: BlockSize,
  is_needed: pure fn(Int, Int) -> Bool,
  fill: fn(Int, edit [u8]),
) {
  split_block(edit rows, width, start, size, fill)
  evaluate_parts(edit rows, width, start, size, is_needed)
}

fn evaluate_parts(
  edit rows: [u8],
  width: Size,
  start: Size,
  size: BlockSize,
  is_needed: pure fn(Int, Int) -> Bool,
) {
  decreases size

  part = part_size(size)
  if part == 1 { return }
  for first in start..start + size by part {
    if not is_needed(first, first + part) { continue }
    edit part_rows = rows[place(first - start, width)..]
    if part == 16 {
      split_factors.prefetch(first + 32)
      split_factors.prefetch(first + 40)
      butterflies.split(edit part_rows, width, width, split_factors[first..first + 16])
    } else {
      split_block(edit part_rows, width, first, part, (_, edit _) => {})
      evaluate_parts(edit part_rows, width, first, part, is_needed)
    }
  }
}

simd fn split_block(
  edit rows: [u8],
  width: Size,
  start: Size,
  size: BlockSize,
  fill: fn(Int, edit [u8]),
) {
  part = part_size(size)
  (radix, stride) = (size / part, place(part, width))
  var factors = [Factor(1); 16]
  for k in 1..radix { factors[k] = Factor(field.point_power(start / part, -k)) }
  for row in 0..part {
    edit column = rows[place(row, width)..]
    for k in 0..radix { fill(row + k * part, edit column[k * stride..][..width]) }
    butterflies.split(edit column, stride, width, factors[..radix])
  }
}
