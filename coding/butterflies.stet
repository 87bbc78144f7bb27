// Transforms of 2, 4, 8 or 16 rows, each of which is done in registers.
//
// The first 16 points are powers of two or their negatives, which are cheap to multiply by. So a
// row takes one full multiplication, for as many as four levels of a transform.

import ./field { congruent }
import ./vectors { Factor, Lanes, LongMultiplier, Multiplier, Terms, bias, count, scaled, unbiased }

// The powers of point(8), which are the first 16 points in another order.
const roots: [Int; 16] = [
  1, 64, 4096, -4, -256, -16_384, 16, 1024, -1, -64, -4096, 4, 256, 16_384, -16, -1024,
]

// A small number that's congruent to point(c)^k.
fn small_power(c: Int, k: Int) -> Int {
  require 0 <= c < 16, 0 <= k < 16

  roots[reversed(16, c) * k % 16]
}

const has_right_powers: Bool = every c in 0..16 {
  every k in 0..16 {
    small_power(c, k).floor_mod(65_537) == field.point_power(c, k)
  }
}

claim has_right_powers

// The sum of input c * point(c)^k in one lane, over the first `end` inputs.
spec fn power_sum(inputs: [Terms], lane: Int, k: Int, end: Int) -> Int {
  require 0 <= lane < count, 0 <= k < 16, end <= inputs.size <= 16

  if end <= 0 { return 0 }
  power_sum(inputs, lane, k, end - 1) + inputs[end - 1][lane] * small_power(end - 1, k)
}

spec fn is_output(inputs: [Terms], k: Int, output: Lanes) -> Bool {
  require 0 <= k < inputs.size <= 16

  every lane in 0..count {
    congruent(unbiased(output[lane]), power_sum(inputs, lane, k, inputs.size))
  }
}

// Row k becomes the sum of row c * factors[c] * point(c)^k. There's a row for each factor. Each has
// `size` bytes, and they start `stride` bytes apart.
pub simd fn join(edit rows: [u8], stride: Size, size: Size, factors: [Factor]) {
  transform(edit rows, stride, size, factors, (_, c) => c, (_, k) => k)
}

// Row c becomes the sum of row k * factors[k] / point(c)^k. That's a `join` in another order.
pub simd fn split(edit rows: [u8], stride: Size, size: Size, factors: [Factor]) {
  transform(
    edit rows,
    stride,
    size,
    factors,
    reversed,
    (radix, k) => reversed(radix, (radix - k) % radix),
  )
}

// A `join` whose 16 inputs are the words of whole frames of data. It asks the cache for as much of
// each of `later` as it goes, since a burst of such requests would hold up the arithmetic.
pub simd fn join_words(
  words: [[u8]; 16],
  later: [[u8]; 16],
  factors: [Factor],
  edit rows: [u8],
  size: Size,
) {
  require factors.size == 16, rows.size == 16 * size
  require every c in 0..16 { 2 * words[c].size >= size }

  // Each of these is in another page. Asking for them together lets their lookups overlap.
  for c in 0..16 { later[c].prefetch(0) }
  for line in 0..size / (2 * vectors.bytes) {
    at = line * vectors.bytes
    join_half(words, later, factors, edit rows, size, at, 0)
    join_half(words, later, factors, edit rows, size, at, 1)
  }
}

// Half 0 is the even words of the vector at `at`, and half 1 the odd ones.
inline fn join_half(
  words: [[u8]; 16],
  later: [[u8]; 16],
  factors: [Factor],
  edit rows: [u8],
  size: Size,
  at: Size,
  half: Int,
) {
  var inputs: [Terms; 16] = [[0; count]; 16]
  for c in 0..16 {
    if c % 2 == half { later[c].prefetch(at) }
    var lanes = vectors.load(words[c], at)
    for k in 0..count { lanes[k] = vectors.word_of(lanes[k], half) }
    inputs[c] = vectors.times(lanes, factors[c])
  }

  outputs = sixteen(inputs)
  for k in 0..16 {
    vectors.store(edit rows, k * size + 2 * at + half * vectors.bytes, outputs[k])
  }
}

inline fn reversed(radix: Int, index: Int) -> Int {
  (index % 2 * 8 + index / 2 % 2 * 4 + index / 4 % 2 * 2 + index / 8) * radix / 16
}

// `source` and `target` are given the radix, and say which row an input or an output is.
inline fn transform(
  edit rows: [u8],
  stride: Size,
  size: Size,
  factors: [Factor],
  source: pure fn(Int, Int) -> Int,
  target: pure fn(Int, Int) -> Int,
) {
  match factors.size {
    2 => pass<2>(edit rows, stride, size, factors, source, target, two)
    4 => pass<4>(edit rows, stride, size, factors, source, target, four)
    8 => pass<8>(edit rows, stride, size, factors, source, target, eight)
    16 => pass<16>(edit rows, stride, size, factors, source, target, sixteen)
    else => panic("a butterfly has 2, 4, 8 or 16 rows")
  }
}

inline fn pass<radix>(
  edit rows: [u8],
  stride: Size,
  size: Size,
  factors: [Factor],
  source: pure fn(Int, Int) -> Int,
  target: pure fn(Int, Int) -> Int,
  butterfly: pure fn([Terms; radix]) -> [Lanes; radix],
) {
  require factors.size == radix, (radix - 1) * stride + size <= rows.size

  for vector in 0..size / vectors.bytes {
    at = vector * vectors.bytes
    var inputs: [Terms; radix] = [[0; count]; radix]
    for c in 0..radix {
      row = source(radix, c)
      rows.prefetch(row * stride + at + vectors.lookahead)
      inputs[c] = vectors.times(vectors.load(rows, row * stride + at), factors[row])
    }

    outputs = butterfly(inputs)
    for k in 0..radix {
      vectors.store(edit rows, target(radix, k) * stride + at, outputs[k])
    }
  }
}

inline fn two(inputs: [Terms; 2]) -> [Lanes; 2] {
  claim every k in 0..2 { is_output(inputs, k, result[k]) } by { cases k }

  var sum = [i32(0); count], gap = [i32(0); count]
  for k in 0..count {
    lane = inputs[0][k] + bias
    (sum[k], gap[k]) = (lane + inputs[1][k], lane - inputs[1][k])
  }

  [sum, gap]
}

inline fn four(inputs: [Terms; 4]) -> [Lanes; 4] {
  claim every k in 0..4 { is_output(inputs, k, result[k]) }

  a = quartet(inputs[0], inputs[1], inputs[2], inputs[3])
  var outputs = [[i32(0); count]; 4]
  for k in 0..count {
    (outputs[0][k], outputs[1][k], outputs[2][k], outputs[3][k]) = (a.0[k], a.1[k], a.2[k], a.3[k])
  }

  outputs
}

// point(4) is 4,096.
inline fn eight(inputs: [Terms; 8]) -> [Lanes; 8] {
  claim every k in 0..8 { is_output(inputs, k, result[k]) } by { cases k }

  a = quartet(inputs[0], inputs[1], inputs[2], inputs[3])
  b = quartet(inputs[4], inputs[5], inputs[6], inputs[7])
  var sum = [i32(0); count], gap = [i32(0); count]
  for k in 0..count {
    term = b.0[k] - bias
    (sum[k], gap[k]) = (a.0[k] + term, a.0[k] - term)
  }

  (p, q, r) = (pair(a.1, b.1, 4096), pair(a.2, b.2, -256), pair(a.3, b.3, 16))
  [sum, p.0, q.0, r.0, gap, p.1, q.1, r.1]
}

// point(4), point(8) and point(12) are 4,096, 64 and -4.
inline fn sixteen(inputs: [Terms; 16]) -> [Lanes; 16] {
  claim every k in 0..16 { is_output(inputs, k, result[k]) }

  a = quartet(inputs[0], inputs[1], inputs[2], inputs[3])
  b = quartet(inputs[4], inputs[5], inputs[6], inputs[7])
  c = quartet(inputs[8], inputs[9], inputs[10], inputs[11])
  d = quartet(inputs[12], inputs[13], inputs[14], inputs[15])
  p = first_column(a.0, b.0, c.0, d.0)
  q = column(a.1, b.1, d.1, c.1, 4096, (-4, 64), (-1024, -16_384))
  r = column(a.2, b.2, c.2, d.2, -256, (4096, 16), (16, 4096))
  s = column(a.3, b.3, c.3, d.3, 16, (-4, -64), (1024, -16_384))
  [p[0], q[0], r[0], s[0], p[1], q[1], r[1], s[1], p[2], q[2], r[2], s[2], p[3], q[3], r[3], s[3]]
}

// These are lanes whose size is known.
type Narrow = i32 where -(1 << 20) <= it <= 1 << 20
type Wide = i32 where -(1 << 27) <= it <= 1 << 27
type Narrows = [Narrow; count]
type Wides = [Wide; count]

// A transform of four. point(2) is -256.
inline fn quartet(a: Terms, b: Terms, c: Terms, d: Terms) -> (Narrows, Wides, Wides, Wides) {
  claim every k in 0..count {
    result.0[k] == bias + a[k] + b[k] + c[k] + d[k]
      and result.1[k] == bias + a[k] - b[k] - 256 * c[k] + 256 * d[k]
      and result.2[k] == bias + a[k] + b[k] - c[k] - d[k]
      and result.3[k] == bias + a[k] - b[k] + 256 * c[k] - 256 * d[k]
  }

  var first: Narrows = [0; count], second: Wides = [0; count], third = second, fourth = second
  for k in 0..count {
    lane = a[k] + bias
    (sum, gap) = (lane + b[k], lane - b[k])
    (later_sum, later_gap) = (c[k] + d[k], (d[k] - c[k]) * 256)
    (first[k], third[k]) = (sum + later_sum, sum - later_sum)
    (second[k], fourth[k]) = (gap + later_gap, gap - later_gap)
  }

  (first, second, third, fourth)
}

inline fn as_lanes(wides: Wides) -> Lanes {
  claim every k in 0..count { result[k] == wides[k] }

  var lanes = [i32(0); count]
  for k in 0..count { lanes[k] = wides[k] }
  lanes
}

inline fn pair(a: Wides, b: Wides, root: Multiplier) -> (Lanes, Lanes) {
  claim every k in 0..count {
    term = unbiased(b[k]) * root
    congruent(result.0[k], a[k] + term) and congruent(result.1[k], a[k] - term)
  }

  (plus, minus) = (scaled(as_lanes(b), root), scaled(as_lanes(b), -root))
  var sum = [i32(0); count], gap = [i32(0); count]
  for k in 0..count { (sum[k], gap[k]) = (a[k] + plus[k], a[k] + minus[k]) }
  (sum, gap)
}

// A transform of four lanes, each of which has a bias to take off.
inline fn first_column(a: Narrows, b: Narrows, c: Narrows, d: Narrows) -> [Lanes; 4] {
  claim every k in 0..count {
    result[0][k] == a[k] + b[k] + c[k] + d[k] - 3 * bias
      and result[1][k] == a[k] - b[k] - 256 * c[k] + 256 * d[k] + bias
      and result[2][k] == a[k] + b[k] - c[k] - d[k] + bias
      and result[3][k] == a[k] - b[k] + 256 * c[k] - 256 * d[k] + bias
  }

  var first = [i32(0); count], second = first, third = first, fourth = first
  for k in 0..count {
    term = b[k] - bias
    (sum, gap) = (a[k] + term, a[k] - term)
    (later_sum, later_gap) = (c[k] + d[k] - 2 * bias, (d[k] - c[k]) * 256)
    (first[k], third[k]) = (sum + later_sum, sum - later_sum)
    (second[k], fourth[k]) = (gap + later_gap, gap - later_gap)
  }

  [first, second, third, fourth]
}

// A transform of four, with a multiplier for each lane but `a`. `root` is for `b`. `sums` are for
// `c` and `d` in the even outputs, and `gaps` in the odd ones, where they include point(2).
inline fn column(
  a: Wides,
  b: Wides,
  c: Wides,
  d: Wides,
  root: Multiplier,
  sums: (Multiplier, Multiplier),
  gaps: (Multiplier, LongMultiplier),
) -> [Lanes; 4] {
  claim every k in 0..count {
    term = unbiased(b[k]) * root
    even = unbiased(c[k]) * sums.0 + unbiased(d[k]) * sums.1
    odd = unbiased(c[k]) * gaps.0 + unbiased(d[k]) * gaps.1
    congruent(result[0][k], a[k] + term + even)
      and congruent(result[1][k], a[k] - term + odd)
      and congruent(result[2][k], a[k] + term - even)
      and congruent(result[3][k], a[k] - term - odd)
  }

  (plus, minus) = (scaled(as_lanes(b), root), scaled(as_lanes(b), -root))
  (c_sum, d_sum) = (scaled(as_lanes(c), sums.0), scaled(as_lanes(d), sums.1))
  (c_gap, d_gap) = (scaled(as_lanes(c), gaps.0), vectors.scaled_long(as_lanes(d), gaps.1))
  var first = [i32(0); count], second = first, third = first, fourth = first
  for k in 0..count {
    (sum, gap) = (a[k] + plus[k], a[k] + minus[k])
    (later_sum, later_gap) = (c_sum[k] + d_sum[k], c_gap[k] + d_gap[k])
    (first[k], third[k]) = (sum + later_sum, sum - later_sum)
    (second[k], fourth[k]) = (gap + later_gap, gap - later_gap)
  }

  [first, second, third, fourth]
}
