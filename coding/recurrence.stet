// Finds the shortest recurrence that a series of elements follows, by Berlekamp and Massey's
// method.
//
// If term j is a sum of c * x^j over fewer than half as many points x as there are terms, then the
// recurrence's coefficients are those of a polynomial whose roots are just those points.

import ./field { Element }

// `current` fits the terms so far. `earlier` is what it was before it last grew, and `saved` holds
// it while it grows again.
pub type Recurrence {
  current: List<Element>,
  earlier: List<Element>,
  saved: List<Element>,
  degree: Size = 0,
}

// Makes room for `find`, which allocates nothing.
pub fn Recurrence.new(highest_degree: Size) -> Recurrence {
  Recurrence {
    current: List<Element>.filled(highest_degree + 1, 0),
    earlier: List<Element>.filled(highest_degree + 1, 0),
    saved: List<Element>.filled(highest_degree + 1, 0),
  }
}

// Finds the fewest coefficients, starting with 1, that give zero when they're laid along the terms
// anywhere. Returns false if their degree would be above `most`.
pub simd fn Recurrence.find(edit self, terms: [Element], most: Size) -> Bool {
  @current[..most + 1].fill(0)
  (@current[0], @earlier[0]) = (1, 1)
  var degree = 0, earlier_size = 1, earlier_miss: Element = 1, gap = 0

  // Going backward makes the roots the points themselves, and not their inverses.
  for seen in 0..terms.size {
    gap += 1
    miss = dot(@current[..degree + 1], terms[terms.size - 1 - seen..][..degree + 1])
    if miss == 0 { continue }

    needed = max(degree, seen + 1 - degree)
    if needed > most { return false }
    if needed > degree { @saved[..degree + 1].copy_from(@current[..degree + 1]) }
    factor = field.divide(miss, earlier_miss)
    subtract_multiple(edit @current[gap..][..earlier_size], @earlier[..earlier_size], factor)
    if needed > degree {
      swap(edit @earlier, edit @saved)
      (earlier_size, earlier_miss, degree, gap) = (degree + 1, miss, needed, 0)
    }
  }

  @degree = degree
  true
}

pub fn Recurrence.coefficients(self) -> [Element] { @current[..@degree + 1] }

inline fn dot(a: [Element], b: [Element]) -> Element {
  require a.size == b.size, a.size <= field.point_count

  var sum: u64 = 0
  for i in 0..a.size { sum += u64(a[i]) * b[i] }
  u32(sum % field.prime)
}

inline fn subtract_multiple(edit items: [Element], others: [Element], factor: Element) {
  require items.size == others.size

  for i in 0..items.size {
    items[i] = field.subtract(items[i], field.multiply(others[i], factor))
  }
}
