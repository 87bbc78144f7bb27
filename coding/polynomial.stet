// Transforms and products of single polynomials, whose coefficients are listed from the lowest up.
//
// These set a job up. The shards' own bytes go through the vector code in blocks.stet.

import ./field { Element }

// With this few coefficients on one side, long multiplication beats three transforms.
const short_factor = 32

// Replaces the coefficients with the polynomial's values at the first `items.size` points.
pub simd fn evaluate(edit items: [Element]) {
  require items.size.is_power_of_two()

  // Until the blocks are shorter than the polynomial, each is just a copy of it.
  size = field.block_size_for((items.find_last_where(item => item != 0) else 0) + 1)
  for start in size..items.size by size { items.copy_items(0, start, size) }

  var half = size / 2
  while half >= 8 {
    split_blocks(edit items, half)
    half /= 2
  }

  // The compiler does far better with short blocks if it knows their size.
  if half >= 4 { split_blocks(edit items, 4) }
  if half >= 2 { split_blocks(edit items, 2) }
  if half >= 1 { split_blocks(edit items, 1) }
}

inline fn split_blocks(edit items: [Element], half: Size) {
  for block in 0..items.size / (2 * half) {
    edit both = items.chunk(block, 2 * half)
    split(edit both[..half], edit both[half..], field.point(2 * block))
  }
}

inline fn split(edit low: [Element], edit high: [Element], root: Element) {
  require low.size == high.size

  for i in 0..low.size {
    product = field.multiply(high[i], root)
    (low[i], high[i]) = (field.add(low[i], product), field.subtract(low[i], product))
  }
}

// Undoes `evaluate`.
pub fn interpolate(edit items: [Element]) {
  require items.size.is_power_of_two()

  var half = 1
  while half < items.size {
    for block in 0..items.size / (2 * half) {
      inverse_root = field.inverse(field.point(2 * block))
      for low in 2 * block * half..(2 * block + 1) * half {
        difference = field.subtract(items[low], items[low + half])
        items[low] = field.add(items[low], items[low + half])
        items[low + half] = field.multiply(difference, inverse_root)
      }
    }

    half *= 2
  }

  scale = field.inverse(u32(items.size))
  for edit item in items { item = field.multiply(item, scale) }
}

// Multiplies two polynomials that lie side by side, and leaves the product in their place. The
// highest coefficient of all three is 1, and isn't stored. `left` and `right` are scratch space,
// with room for the next power of two.
pub fn multiply_monic(
  edit both: [Element],
  split: Int,
  edit left: [Element],
  edit right: [Element],
) {
  require 0 < split < both.size

  if min(split, both.size - split) <= short_factor {
    long_multiply(both[..split], both[split..], edit left[..both.size])
  } else {
    size = field.block_size_for(both.size)
    expand_monic(both[..split], edit left[..size])
    expand_monic(both[split..], edit right[..size])
    evaluate(edit left[..size])
    evaluate(edit right[..size])
    for i in 0..size { left[i] = field.multiply(left[i], right[i]) }
    interpolate(edit left[..size])

    // x^size is 1 at these points, so a leading term of that degree has joined the constant.
    if both.size == size { left[0] = field.subtract(left[0], 1) }
  }

  both.copy_from(left[..both.size])
}

// Writes out all the coefficients of a polynomial whose leading 1 isn't stored.
pub fn expand_monic(lower: [Element], edit all: [Element]) {
  require lower.size < all.size

  all[..lower.size].copy_from(lower)
  all[lower.size] = 1
  all[lower.size + 1..].fill(0)
}

fn long_multiply(a: [Element], b: [Element], edit product: [Element]) {
  require product.size == a.size + b.size

  for degree in 0..product.size {
    var sum: u64 = 0
    for i in max(0, degree - b.size + 1)..min(a.size, degree + 1) {
      sum += u64(a[i]) * b[degree - i]
    }

    // These are the terms from each side's leading 1.
    if degree >= a.size { sum += b[degree - a.size] }
    if degree >= b.size { sum += a[degree - b.size] }
    product[degree] = u32(sum % field.prime)
  }
}
