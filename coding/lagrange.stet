// Lagrange's formula, and the proof that any n values of a polynomial with n coefficients give all
// the others. None of this is compiled.

import ./field { congruent, congruent_products, reciprocal }

// A polynomial's coefficients are listed from the lowest up.
pub spec fn value(polynomial: [Int], x: Int) -> Int {
  if polynomial.size == 0 { 0 } else { polynomial[0] + x * value(polynomial[1..], x) }
}

pub spec fn are_distinct(xs: [Int]) -> Bool {
  every j in 0..xs.size {
    every i in 0..j { not congruent(xs[i], xs[j]) }
  }
}

// How much of the value at xs[own] goes into the value at x.
pub spec fn basis(xs: [Int], own: Int, x: Int) -> Int {
  scale(xs, own) * distances(xs, own, xs.size, x)
}

spec fn scale(xs: [Int], own: Int) -> Int {
  if 0 <= own < xs.size { reciprocal(distances(xs, own, xs.size, xs[own])) } else { 0 }
}

// The product of x's distances from the first `end` points, apart from xs[own].
spec fn distances(xs: [Int], own: Int, end: Int, x: Int) -> Int {
  if not 1 <= end <= xs.size { return 1 }
  earlier = distances(xs, own, end - 1, x)
  if end - 1 == own { earlier } else { (x - xs[end - 1]) * earlier }
}

// The first `end` terms of the formula.
pub spec fn interpolated(xs: [Int], ys: [Int], end: Int, x: Int) -> Int {
  if not 1 <= end <= ys.size { return 0 }
  interpolated(xs, ys, end - 1, x) + ys[end - 1] * basis(xs, end - 1, x)
}

// The polynomial that has these values at these points.
pub spec fn through(xs: [Int], ys: [Int]) -> [Int] { interpolant(xs, ys, ys.size) }

pub proof fn passes_through(xs: [Int], ys: [Int]) {
  require are_distinct(xs), ys.size == xs.size
  claim through(xs, ys).size <= xs.size
  claim every i in 0..xs.size { congruent(value(through(xs, ys), xs[i]), ys[i]) } by {
    interpolant_value(xs, ys, ys.size, xs[i])
    interpolated_at_point(xs, ys, ys.size, i)
  }
}

// The formula gives every value of a polynomial, from as many as it has coefficients.
pub proof fn recovers(polynomial: [Int], xs: [Int], ys: [Int], x: Int) {
  require are_distinct(xs), polynomial.size <= xs.size, ys.size == xs.size
  require every i in 0..xs.size { congruent(ys[i], value(polynomial, xs[i])) }
  claim congruent(interpolated(xs, ys, ys.size, x), value(polynomial, x))

  // The two polynomials agree at every point, so their difference has too many roots.
  passes_through(xs, ys)
  gap = plus_multiple(polynomial, through(xs, ys), -1)
  prove every i in 0..xs.size { congruent(value(gap, xs[i]), 0) } by {
    sum_value(polynomial, through(xs, ys), -1, xs[i])
  }

  is_zero_everywhere(gap, xs, xs.size, x)
  interpolant_value(xs, ys, ys.size, x)
}

// The polynomial a + factor * b.
pub spec fn plus_multiple(a: [Int], b: [Int], factor: Int) -> [Int] {
  claim result.size == max(a.size, b.size)

  if b.size == 0 { return a }
  if a.size == 0 { return [factor * b[0]] + plus_multiple(a, b[1..], factor) }
  [a[0] + factor * b[0]] + plus_multiple(a[1..], b[1..], factor)
}

pub proof fn sum_value(a: [Int], b: [Int], factor: Int, x: Int) {
  decreases b.size
  claim value(plus_multiple(a, b, factor), x) == value(a, x) + factor * value(b, x)

  if b.size > 0 {
    rest = if a.size == 0 { a } else { a[1..] }
    sum_value(rest, b[1..], factor, x)
  }
}

// The polynomial whose values are `distances`.
spec fn vanishing(xs: [Int], own: Int, end: Int) -> [Int] {
  claim if 0 <= end <= xs.size {
    result.size == if 0 <= own < end { end } else { end + 1 }
  }

  if not 1 <= end <= xs.size { return [1] }
  earlier = vanishing(xs, own, end - 1)
  if end - 1 == own { earlier } else { plus_multiple([0] + earlier, earlier, -xs[end - 1]) }
}

proof fn vanishing_value(xs: [Int], own: Int, end: Int, x: Int) {
  claim value(vanishing(xs, own, end), x) == distances(xs, own, end, x)

  if 1 <= end <= xs.size {
    earlier = vanishing(xs, own, end - 1)
    vanishing_value(xs, own, end - 1, x)
    sum_value([0] + earlier, earlier, -xs[end - 1], x)
  }
}

// The polynomial whose values are `interpolated`.
spec fn interpolant(xs: [Int], ys: [Int], end: Int) -> [Int] {
  claim if end <= xs.size { result.size <= xs.size }

  if not 1 <= end <= ys.size { return [] }
  factor = ys[end - 1] * scale(xs, end - 1)
  plus_multiple(interpolant(xs, ys, end - 1), vanishing(xs, end - 1, xs.size), factor)
}

proof fn interpolant_value(xs: [Int], ys: [Int], end: Int, x: Int) {
  claim value(interpolant(xs, ys, end), x) == interpolated(xs, ys, end, x)

  if 1 <= end <= ys.size {
    interpolant_value(xs, ys, end - 1, x)
    vanishing_value(xs, end - 1, xs.size, x)
    factor = ys[end - 1] * scale(xs, end - 1)
    sum_value(interpolant(xs, ys, end - 1), vanishing(xs, end - 1, xs.size), factor, x)
  }
}

proof fn zero_product(a: Int, b: Int) {
  claim congruent(a * b, 0) == (congruent(a, 0) or congruent(b, 0))

  if congruent(a, 0) { congruent_products(a, 0, b, b) }
  if congruent(b, 0) { congruent_products(a, a, b, 0) }
  if congruent(a * b, 0) and not congruent(a, 0) {
    congruent_products(a * b, 0, reciprocal(a), reciprocal(a))
    congruent_products(a * reciprocal(a), 1, b, b)
  }
}

proof fn distances_at_point(xs: [Int], own: Int, end: Int, i: Int) {
  require are_distinct(xs), 0 <= i < xs.size, end <= xs.size
  claim congruent(distances(xs, own, end, xs[i]), 0) == (i != own and i < end)

  if end >= 1 {
    distances_at_point(xs, own, end - 1, i)
    zero_product(xs[i] - xs[end - 1], distances(xs, own, end - 1, xs[i]))
  }
}

proof fn interpolated_at_point(xs: [Int], ys: [Int], end: Int, i: Int) {
  require are_distinct(xs), ys.size == xs.size, 0 <= i < xs.size, end <= xs.size
  claim congruent(interpolated(xs, ys, end, xs[i]), if i < end { ys[i] } else { 0 })

  if end >= 1 {
    own = end - 1
    interpolated_at_point(xs, ys, own, i)
    distances_at_point(xs, own, xs.size, i)
    zero_product(scale(xs, own), distances(xs, own, xs.size, xs[i]))
  }
}

// What's left of a polynomial after dividing it by x - root.
spec fn quotient(polynomial: [Int], root: Int) -> [Int] {
  claim result.size == max(polynomial.size - 1, 0)

  if polynomial.size <= 1 { return [] }
  [value(polynomial[1..], root)] + quotient(polynomial[1..], root)
}

proof fn quotient_value(polynomial: [Int], root: Int, x: Int) {
  claim value(polynomial, x) - value(polynomial, root)
    == (x - root) * value(quotient(polynomial, root), x)

  if polynomial.size > 1 { quotient_value(polynomial[1..], root, x) }
}

// A polynomial is zero if it has as many roots as coefficients.
proof fn is_zero_everywhere(polynomial: [Int], xs: [Int], end: Int, x: Int) {
  require are_distinct(xs), polynomial.size <= end <= xs.size
  require every i in 0..end { congruent(value(polynomial, xs[i]), 0) }
  decreases end
  claim congruent(value(polynomial, x), 0)

  if end >= 1 {
    root = xs[end - 1]
    rest = quotient(polynomial, root)
    prove every i in 0..end - 1 { congruent(value(rest, xs[i]), 0) } by {
      quotient_value(polynomial, root, xs[i])
      zero_product(xs[i] - root, value(rest, xs[i]))
    }

    is_zero_everywhere(rest, xs, end - 1, x)

    // The polynomial is x - root times the rest, which is zero.
    quotient_value(polynomial, root, x)
  }
}
