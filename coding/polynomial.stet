// Transforms and products of single polynomials, whose coefficients are listed from the lowest up.
//
// These set a job up. The shards' own bytes go through the vector code in transform.stet.

import ./field { Element }

// With this few coefficients on one side, long multiplication beats three transforms.
const short_factor = 32

// Replaces the coefficients with the polynomial's values at the first `items.size` points.
pub fn evaluate(edit items: [Element]) {
  require items.size.is_power_of_two()

  var half = items.size / 2
  while half >= 1 {
    for block in 0..items.size / (2 * half) {
      root = field.point(2 * block)
      for low in 2 * block * half..(2 * block + 1) * half {
        product = field.multiply(items[low + half], root)
        items[low + half] = field.subtract(items[low], product)
        items[low] = field.add(items[low], product)
      }
    }

    half /= 2
  }
}

// Undoes `evaluate`.
pub fn interpolate(edit items: [Element]) {
  require items.size.is_power_of_two()

  var half = 1
  while half < items.size {
    for block in 0..items.size / (2 * half) {
      inverse_root = field.inverse(field.point(2 * block))
      for low in 2 * block * half..(2 * block + 1) * half {
        difference = field.subtract(items[low], items[low + half])
        items[low] = field.add(items[low], items[low + half])
        items[low + half] = field.multiply(difference, inverse_root)
      }
    }

    half *= 2
  }

  scale = field.inverse(u32(items.size))
  for edit item in items { item = field.multiply(item, scale) }
}

// Multiplies two polynomials that lie side by side, and leaves the product in their place. The
// highest coefficient of all three is 1, and isn't stored. `left` and `right` are scratch space,
// with room for the next power of two.
pub fn multiply_monic(
  edit both: [Element],
  split: Int,
  edit left: [Element],
  edit right: [Element],
) {
  require 0 < split < both.size

  if min(split, both.size - split) <= short_factor {
    long_multiply(both[..split], both[split..], edit left[..both.size])
  } else {
    size = field.block_size_for(both.size)
    expand_monic(both[..split], edit left[..size])
    expand_monic(both[split..], edit right[..size])
    evaluate(edit left[..size])
    evaluate(edit right[..size])
    for i in 0..size { left[i] = field.multiply(left[i], right[i]) }
    interpolate(edit left[..size])

    // x^size is 1 at these points, so a leading term of that degree has joined the constant.
    if both.size == size { left[0] = field.subtract(left[0], 1) }
  }

  both.copy_from(left[..both.size])
}

// Writes out all the coefficients of a polynomial whose leading 1 isn't stored.
pub fn expand_monic(lower: [Element], edit all: [Element]) {
  require lower.size < all.size

  all[..lower.size].copy_from(lower)
  all[lower.size] = 1
  all[lower.size + 1..].fill(0)
}

fn long_multiply(a: [Element], b: [Element], edit product: [Element]) {
  require product.size == a.size + b.size

  for degree in 0..product.size {
    var sum: u64 = 0
    for i in max(0, degree - b.size + 1)..min(a.size, degree + 1) {
      sum += u64(a[i]) * b[degree - i]
    }

    // These are the terms from each side's leading 1.
    if degree >= a.size { sum += b[degree - a.size] }
    if degree >= b.size { sum += a[degree - b.size] }
    product[degree] = u32(sum % field.prime)
  }
}
