// Field arithmetic on vectors of 32-bit integers.
//
// 65,536 is -1 in this field, so a number is congruent to its low half minus its high half. One
// instruction multiplies both halves by 16-bit numbers and adds the results, which multiplies the
// number and shortens it at once. That instruction reads the halves as signed, which takes 32,768
// off the low one. So a *lane* holds any number that's congruent to its element plus 32,768, and
// every i32 is a valid lane. A *term* is a small number with no such bias, to be added to a lane.
//
// The ranges on these types are what lets the compiler drop its overflow checks. A check that stays
// makes the code several times slower, so look at `stet check -v` after an edit.

import ./field { Element, congruent }

pub const count = 16

pub type Lanes = [i32; count]
pub type Term = i32 where -(1 << 17) <= it <= 1 << 17
pub type Terms = [Term; count]

// The lane for zero. It's congruent to 32,768, and is also the mask that `split` needs.
pub const bias: i32 = -32_769

// A number that's congruent to the lane's element.
pub spec fn unbiased(lane: Int) -> Int { lane - 32_768 }

// A row is a series of vectors. It's stored as bytes, so that a stream can use the same memory for
// rows and for pieces of shards.
pub const bytes = 4 * count

// A pass asks the cache for each row this many bytes early, which runs on into the next row.
pub const lookahead = 256

// The lane that's stored at this byte of a row.
pub spec fn lane_at(row: [u8], at: Int) -> Int {
  if 0 <= at <= row.size - 4 { i32.wrap(row.load_le32(at)) } else { 0 }
}

// A number that's congruent to the element in this lane of a row.
pub spec fn value_in(row: [u8], lane: Int) -> Int { unbiased(lane_at(row, 4 * lane)) }

pub inline fn load(row: [u8], at: Int) -> Lanes {
  claim every k in 0..count { result[k] == lane_at(row, at + 4 * k) }

  stored = row[at..at + bytes]
  var lanes = [i32(0); count]
  for k in 0..count { lanes[k] = i32.wrap(stored.load_le32(4 * k)) }
  lanes
}

pub inline fn store(edit row: [u8], at: Int, lanes: Lanes) {
  claim every k in 0..count { lane_at(row, at + 4 * k) == lanes[k] }
  claim every other in 0..row.size { at <= other < at + bytes or row[other] == (old row)[other] }

  edit stored = row[at..at + bytes]
  for k in 0..count { stored.store_le32(4 * k, u32.wrap(lanes[k])) }
}

// The first of two words that were loaded together if `half` is 0, and otherwise the second.
pub inline fn word_of(pair: i32, half: Int) -> i32 {
  claim 0 <= result <= 0xffff
  claim result == if half == 0 { u32.wrap(pair) % 65_536 } else { u32.wrap(pair) / 65_536 }

  i32(if half == 0 { u32.wrap(pair) & 0xffff } else { u32.wrap(pair) >> 16 })
}

pub inline fn lanes_of(terms: Terms) -> Lanes {
  claim every k in 0..count { congruent(unbiased(result[k]), terms[k]) }

  var lanes = [i32(0); count]
  for k in 0..count { lanes[k] = terms[k] + bias }
  lanes
}

pub simd fn clear(edit row: [u8]) {
  claim every lane in 0..row.size / bytes * count { congruent(value_in(row, lane), 0) }

  for vector in 0..row.size / bytes { store(edit row, vector * bytes, [bias; count]) }
}

type Large = i16 where it >= -32_767
type Small = i16 where -2 <= it <= 2

// An element that's ready to multiply by, as the product of two numbers. Each is stored after its
// negative. The small one is 1, unless the element is 32,768 or -32,768, which need 17 bits.
pub type Factor { large: [Large; 2], small: [Small; 2] }
  claim @large[0] == -@large[1] and @small[0] == -@small[1]

pub spec fn Factor.value(self) -> Int { @large[1] * @small[1] }

pub fn Factor.new(element: Element) -> Factor {
  claim congruent(result.value(), element)

  value = if element > field.prime / 2 { Int(element) - field.prime } else { Int(element) }
  if -32_768 < value < 32_768 {
    Factor { large: [i16(-value), i16(value)], small: [-1, 1] }
  } else {
    Factor { large: [i16(-value / 2), i16(value / 2)], small: [-2, 2] }
  }
}

pub inline fn times(lanes: Lanes, factor: Factor) -> Terms {
  claim every k in 0..count { congruent(result[k], unbiased(lanes[k]) * factor.value()) }

  (halves, large) = (split(lanes), repeated(factor.large))
  var products = [i32(0); count]
  for k in 0..count {
    products[k] = dot(halves, k, large[2 * k], large[2 * k + 1]) + bias
  }

  times_small(products, factor.small)
}

pub inline fn multiply(edit row: [u8], factor: Factor) {
  claim every lane in 0..row.size / bytes * count {
    congruent(value_in(row, lane), value_in(old row, lane) * factor.value())
  }

  for vector in 0..row.size / bytes {
    invariant every at in vector * bytes..row.size { row[at] == (old row)[at] }
    invariant every lane in 0..vector * count {
      congruent(value_in(row, lane), value_in(old row, lane) * factor.value())
    }

    store(edit row, vector * bytes, lanes_of(times(load(row, vector * bytes), factor)))
  }
}

// Sets `sum` to low + high * factor.
pub inline fn combine(low: [u8], high: [u8], factor: Factor, edit sum: [u8]) {
  require low.size == sum.size, high.size == sum.size
  claim every lane in 0..sum.size / bytes * count {
    congruent(value_in(sum, lane), value_in(low, lane) + value_in(high, lane) * factor.value())
  }

  for vector in 0..sum.size / bytes {
    invariant every lane in 0..vector * count {
      congruent(value_in(sum, lane), value_in(low, lane) + value_in(high, lane) * factor.value())
    }

    at = vector * bytes
    low.prefetch(at + lookahead)
    high.prefetch(at + lookahead)
    (terms, products) = (shortened(load(low, at)), times(load(high, at), factor))
    var lanes = [i32(0); count]
    for k in 0..count { lanes[k] = terms[k] + bias + products[k] }
    store(edit sum, at, lanes)
  }
}

// The result is as small as any other term, so a sum can go on without limit.
pub inline fn total(a: Terms, b: Terms, c: Terms) -> Terms {
  claim every k in 0..count { congruent(result[k], a[k] + b[k] + c[k]) }

  var lanes = [i32(0); count]
  for k in 0..count { lanes[k] = b[k] + bias + c[k] + a[k] }
  shortened(lanes)
}

// A term for each lane's element. It's within 32,768 of zero, give or take the lane's high half.
pub inline fn shortened(lanes: Lanes) -> Terms {
  claim every k in 0..count { congruent(result[k], unbiased(lanes[k])) }

  times_small(lanes, [-1, 1])
}

inline fn times_small(lanes: Lanes, pair: [Small; 2]) -> Terms {
  proved require pair[0] == -pair[1]
  claim every k in 0..count { congruent(result[k], unbiased(lanes[k]) * pair[1]) }

  (halves, pairs) = (split(lanes), repeated(pair))
  var terms: Terms = [0; count]
  for k in 0..count { terms[k] = dot(halves, k, pairs[2 * k], pairs[2 * k + 1]) }
  terms
}

pub type Multiplier = i16 where -(1 << 12) <= it <= 1 << 12
pub type Product = i32 where -(1 << 28) <= it <= 1 << 28

// Multiplies in half the time that `times` takes, but leaves a larger number, which has no bias.
pub inline fn scaled(lanes: Lanes, multiplier: Multiplier) -> [Product; count] {
  claim every k in 0..count { congruent(result[k], unbiased(lanes[k]) * multiplier) }

  (halves, pairs) = (split(lanes), repeated<Multiplier>([-multiplier, multiplier]))
  var products: [Product; count] = [0; count]
  for k in 0..count { products[k] = dot(halves, k, pairs[2 * k], pairs[2 * k + 1]) }
  products
}

pub type LongMultiplier = i16 where -(1 << 14) <= it <= 1 << 14
pub type LongProduct = i32 where -(1 << 30) <= it <= 1 << 30

// The same, for a product so large that a sum has room for only one of them.
pub inline fn scaled_long(lanes: Lanes, multiplier: LongMultiplier) -> [LongProduct; count] {
  claim every k in 0..count { congruent(result[k], unbiased(lanes[k]) * multiplier) }

  (halves, pairs) = (split(lanes), repeated<LongMultiplier>([-multiplier, multiplier]))
  var products: [LongProduct; count] = [0; count]
  for k in 0..count { products[k] = dot(halves, k, pairs[2 * k], pairs[2 * k + 1]) }
  products
}

// Two halves for each lane, such that the second minus the first is congruent to its element.
type Halves = [i16; 2 * count]

inline fn split(lanes: Lanes) -> Halves {
  claim every k in 0..count {
    congruent(result[2 * k + 1] - result[2 * k], unbiased(lanes[k]))
  }

  var flipped = lanes, halves = [i16(0); 2 * count]
  for k in 0..count { flipped[k] = lanes[k] ^ bias }
  for k in 0..count {
    halves[2 * k] = i16.wrap(flipped[k])
    halves[2 * k + 1] = i16.wrap(flipped[k] >> 16)
  }

  halves
}

inline fn repeated<T: Plain>(pair: [T; 2]) -> [T; 2 * count] {
  claim every k in 0..count {
    identical(result[2 * k], pair[0]) and identical(result[2 * k + 1], pair[1])
  }

  var pairs = [pair[0]; 2 * count]
  for k in 0..count {
    pairs[2 * k] = pair[0]
    pairs[2 * k + 1] = pair[1]
  }

  pairs
}

inline fn dot(halves: Halves, k: Int, first: i16, second: i16) -> i32 {
  i32(halves[2 * k]) * i32(first) + i32(halves[2 * k + 1]) * i32(second)
}
