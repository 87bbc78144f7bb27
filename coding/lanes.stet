// Field arithmetic on vectors of floats.
//
// A lane holds a whole number that's congruent to its element. It may be negative or well above the
// prime, so sums need no reduction, and with fused multiply-adds a product takes four instructions.
// Nothing is ever approximate, provided that every lane stays below `max_lane` in size.

import ./field { Element }

pub const count = 16

pub type Vector = [F32; count]

// `times` and `reduce` take any whole number that's smaller than this in size.
pub const max_lane = 1 << 23

// What they return is at most this in size: half the prime, and a little for a rounded quotient.
pub const max_reduced = 41_100

// Floats near this number are 65,536 apart, so adding it rounds to a multiple of 65,536.
const rounder: F32 = 824_633_720_832.0  // 1.5 * 2^39

const word_over_prime: F32 = 0.999_984_741_210_937_5  // 65,536 / 65,537, as near as an F32 gets
const prime_over_word: F32 = 1.000_015_258_789_062_5  // 65,537 / 65,536, exactly
const one_over_word: F32 = 0.000_015_258_789_062_5

// An element that's ready to multiply by. Its value is between -32,768 and 32,768.
pub type Factor { value: F32, value_over_prime: F32 }

pub fn Factor.new(element: Element) -> Factor {
  value = F32(if element > field.prime / 2 { Int(element) - field.prime } else { Int(element) })
  Factor { value, value_over_prime: value * word_over_prime }
}

pub fn Factor.negated(self) -> Factor {
  Factor { value: -@value, value_over_prime: -@value_over_prime }
}

// Returns lane * factor - q * 65,537, where q is close to their quotient. The product is too long
// for a float, but it only exists inside a multiply-add that takes q * 65,536 off it.
pub inline fn times(lane: F32, factor: Factor) -> F32 {
  q_words = lane.mul_add(factor.value_over_prime, rounder) - rounder
  q_words.mul_add(-one_over_word, lane.mul_add(factor.value, -q_words))
}

pub inline fn reduce(lane: F32) -> F32 {
  q_words = lane.mul_add(word_over_prime, rounder) - rounder
  q_words.mul_add(-prime_over_word, lane)
}

// The element that a result of `times` or `reduce` stands for.
pub inline fn element_of(reduced: F32) -> u32 {
  positive = if reduced < 0.0 { reduced + F32(field.prime) } else { reduced }

  // Floats from 2^23 up are one apart, so the number appears in the low bits.
  (positive + 8_388_608.0).bits() & 0x7f_ffff
}

pub fn zeros(vectors: Int) -> List<Vector> { List<Vector>.filled(vectors, [F32(0); count]) }

pub inline fn clear(edit row: [Vector]) { row.fill([F32(0); count]) }

// Each call can make a lane of the sum larger by `max_reduced`.
pub simd fn add_multiple(edit sum: [Vector], row: [Vector], factor: Factor) {
  require sum.size == row.size

  for i in 0..sum.size {
    var total = sum[i]
    term = row[i]
    for k in 0..count { total[k] += times(term[k], factor) }
    sum[i] = total
  }
}

pub simd fn add_and_reduce(edit sum: [Vector], row: [Vector]) {
  require sum.size == row.size

  for i in 0..sum.size {
    var total = sum[i]
    term = row[i]
    for k in 0..count { total[k] = reduce(total[k] + term[k]) }
    sum[i] = total
  }
}

pub simd fn scale(edit row: [Vector], factor: Factor) {
  for i in 0..row.size {
    var vector = row[i]
    for k in 0..count { vector[k] = times(vector[k], factor) }
    row[i] = vector
  }
}
