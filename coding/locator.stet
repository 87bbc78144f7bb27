// The locator of a set of positions is the polynomial whose roots are their points.

import ./field { Element }
import ./polynomial
import ./positions { Positions }

// Returns the locator L's value at each position of the domain. At a root, where that would be
// zero, it gives x * L'(x) instead, so none of the results is zero.
pub fn values(roots: Positions) -> List<Element> {
  require roots.size() < roots.domain()

  var plain = List<Element>.filled(roots.domain(), 0)
  var slopes = List<Element>.filled(roots.domain(), 0)
  lower = lower_coefficients(roots, edit plain, edit slopes)
  polynomial.expand_monic(lower, edit plain)
  for degree, coefficient in plain { slopes[degree] = field.multiply(coefficient, u32(degree)) }
  polynomial.evaluate(edit plain)
  polynomial.evaluate(edit slopes)
  for root in roots.members { plain[root] = slopes[root] }
  plain
}

// Multiplies the roots' factors together in a tree, which takes n log² n steps. Each block of
// positions keeps its product, without the leading 1, at the ranks of its own roots.
fn lower_coefficients(
  roots: Positions,
  edit left: [Element],
  edit right: [Element],
) -> List<Element> {
  var lower = roots.members.map(root => field.subtract(0, field.point(root)))
  var size = 2
  while size <= roots.domain() {
    for block in 0..roots.domain() / size {
      start = roots.rank(block * size)
      middle = roots.rank(block * size + size / 2)
      end = roots.rank((block + 1) * size)
      if end - start == size {
        // A whole block's locator is x^size - point(block), and its halves' had that form too.
        lower[start] = field.subtract(0, field.point(block))
        lower[middle] = 0
      } else if start < middle < end {
        polynomial.multiply_monic(edit lower[start..end], middle - start, edit left, edit right)
      }
    }

    size *= 2
  }

  lower
}
