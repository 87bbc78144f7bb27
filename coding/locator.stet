// The locator of a set of positions is the polynomial whose roots are their points.

import ./field { Element }
import ./polynomial

// `values` has the locator L's value at each position of the domain. At a root, where that would be
// zero, it has x * L'(x) instead, so none of them is zero. The other lists are scratch space.
pub type Locator { pub readonly values: List<Element>, slopes: List<Element>, lower: List<Element> }

// Makes room for `find`, which can then be called many times and allocates nothing.
pub fn Locator.new(domain: Int, most_roots: Int) -> Locator {
  Locator {
    values: List<Element>.filled(domain, 0),
    slopes: List<Element>.filled(domain, 0),
    lower: List<Element>.filled(most_roots, 0),
  }
}

pub fn Locator.find(edit self, is_root: pure fn(Int) -> Bool) {
  count = multiply_factors(0, @values.size, is_root, edit @lower, edit @values, edit @slopes)
  polynomial.expand_monic(@lower[..count], edit @values)
  for degree, coefficient in @values { @slopes[degree] = field.multiply(coefficient, u32(degree)) }
  polynomial.evaluate(edit @values)
  polynomial.evaluate(edit @slopes)
  for position, slope in @slopes {
    if is_root(position) { @values[position] = slope }
  }
}

// Multiplies the factors for a block's roots together in a tree, which takes n log² n steps. It
// leaves their product, without the leading 1, at the start of `lower`, and returns its degree.
fn multiply_factors(
  block: Size,
  size: Size,
  is_root: pure fn(Int) -> Bool,
  edit lower: [Element],
  edit left: [Element],
  edit right: [Element],
) -> Size {
  decreases size

  // Most short blocks are all roots or have none, and counting is quicker than going further down.
  if size <= 16 {
    var count = 0
    for position in block * size..(block + 1) * size { count += Int(is_root(position)) }
    if count == 0 { return 0 }
    if count == size {
      lower[..size].fill(0)
      lower[0] = field.subtract(0, field.point(block))
      return size
    }
  }

  middle = multiply_factors(2 * block, size / 2, is_root, edit lower, edit left, edit right)
  end = middle + multiply_factors(
    2 * block + 1,
    size / 2,
    is_root,
    edit lower[middle..],
    edit left,
    edit right,
  )
  if end == size {
    // A whole block's locator is x^size - point(block), and its halves' had that form too.
    lower[0] = field.subtract(0, field.point(block))
    lower[middle] = 0
  } else if 0 < middle < end {
    polynomial.multiply_monic(edit lower[..end], middle, edit left, edit right)
  }

  end
}
