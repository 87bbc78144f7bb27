// Arithmetic modulo the prime 65,537, and the point at which each shard sits.
//
// Every 16-bit word is an element of this field, so data needs no recoding. The one element that
// isn't a word, 65,536, can only turn up in parity.

pub const prime = 65_537

// Each element but zero is a point, and each point can hold a shard.
pub const point_count = 65_536

pub type Element = u32 where it < prime

// Whether two numbers stand for the same element.
pub spec fn congruent(a: Int, b: Int) -> Bool { (a - b).floor_mod(65_537) == 0 }

pub proof fn congruent_products(a: Int, b: Int, c: Int, d: Int) {
  require congruent(a, b), congruent(c, d)
  claim congruent(a * c, b * d)
}

// These two are `inverse` and `point` for claims, which need a value for every number.
pub spec fn reciprocal(a: Int) -> Int {
  opaque

  claim congruent(a, 0) or congruent(a * result, 1)

  element = a.floor_mod(prime)
  if element != 0 { inverse_is_listed(element) }
  congruent_products(a, element, inverses[element], inverses[element])
  inverses[element]
}

pub spec fn point_at(position: Int) -> Int {
  opaque

  points.get(position) else 0
}

pub proof fn points_differ(a: Int, b: Int) {
  require 0 <= a < b < point_count
  claim not congruent(point_at(a), point_at(b))

  position_is_listed(a)
  position_is_listed(b)
}

pub fn add(a: Element, b: Element) -> Element {
  claim Int(result) == (Int(a) + b) % prime

  if a + b >= prime { a + b - prime } else { a + b }
}

pub fn subtract(a: Element, b: Element) -> Element {
  claim (Int(result) + b) % prime == a

  if a >= b { a - b } else { a + prime - b }
}

pub fn multiply(a: Element, b: Element) -> Element {
  claim Int(result) == Int(a) * b % prime

  // 65,536 is -1 here. Unlike a remainder, this works in vectors.
  product = u64(a) * b
  subtract(u32(product % 65_536), u32(product / 65_536))
}

pub fn inverse(a: Element) -> Element {
  require a != 0
  claim result == reciprocal(a)

  inverses[a]
}

pub fn divide(a: Element, b: Element) -> Element { multiply(a, inverse(b)) }

// The points are the powers of 3, in bit-reversed order. So the `size` points that start at
// `block * size` are the roots of x^size - point(block), for any power of two `size`. That's what
// lets a transform work on any such block. Stored parity depends on this order.
pub fn point(position: Int) -> Element {
  require 0 <= position < point_count
  claim result == point_at(position)

  points[position]
}

// A point raised to a power, which may be negative.
pub fn point_power(position: Int, exponent: Int) -> Element {
  logarithm = Int(u16(position).reverse_bits()) * exponent
  points[u16(logarithm.floor_mod(point_count)).reverse_bits()]
}

// The smallest power of two that's at least `count`.
pub fn block_size_for(count: Int) -> Int {
  require 1 <= count <= point_count
  claim count <= result < 2 * count and result <= point_count
  claim result == block_for(count)

  1 << (count - 1).bit_width()
}

// The same, for claims.
pub spec fn block_for(count: Int) -> Int {
  var size = 1
  for _ in 0..16 {
    if size < count { size *= 2 }
  }

  size
}

const points: List<Element> = list_points()
const inverses: List<Element> = list_inverses()

const has_every_inverse: Bool = every a in 1..prime { a * inverses[a] % prime == 1 }

proof fn inverse_is_listed(a: Int) {
  require 1 <= a < prime
  claim a * inverses[a] % prime == 1

  prove has_every_inverse
}

// Only the proof that no two shards share a point uses these.
const positions: List<Int> = list_positions()
const has_distinct_points: Bool = every at in 0..point_count { positions[points[at]] == at }

proof fn position_is_listed(at: Int) {
  require 0 <= at < point_count
  claim 0 <= point_at(at) < prime and positions[point_at(at)] == at

  prove has_distinct_points
  prove positions[points[at]] == at
}

fn list_positions() -> List<Int> {
  var list = List.filled(prime, 0)
  for position, element in points { list[element] = position }
  list
}

fn list_points() -> List<Element> {
  var list = List<Element>.filled(point_count, 0), power: Element = 1
  for exponent in 0..point_count {
    list[u16(exponent).reverse_bits()] = power
    power = multiply(power, 3)
  }

  list
}

// Since prime = quotient * a + remainder, 1 / a is -quotient / remainder.
fn list_inverses() -> List<Element> {
  var list = List<Element>.filled(prime, 0)
  list[1] = 1
  for a in 2..prime { list[a] = multiply(u32(prime - prime / a), list[prime % a]) }
  list
}
