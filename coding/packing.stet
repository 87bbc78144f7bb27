// Moves between shards' frames and rows of lanes.
//
// A word is used as a lane just as it is, so it stands for the element that's `word_bias` less.
// That takes the same constant off the whole polynomial, so a target's lanes come out as its words.
//
// Running sums are kept as frames of parity. That's half the size of their lanes, and a finished
// sum is then a piece of its shard.

import masks
import ./field { Element, congruent }
import ./frames { Kind, data_at, has_least_shift, holds, largest_frame, parity_at, words }
import ./vectors { Factor, Terms, count, lane_at, unbiased }

// The word that stands for zero, so a sum that's clear holds this throughout. It's congruent to
// `vectors.bias`, and vectors.stet says why a lane has that.
pub const word_bias = 32_768

// A frame's lanes are four vectors: the even words of its first half, the odd ones, and then the
// same for its second half.
pub const row_bytes = 4 * words

spec fn vector_of(word: Int) -> Int { word / 32 * 2 + word % 2 }

spec fn slot_of(word: Int) -> Int { word % 32 / 2 }

// The lane that a row has for a word of a frame.
pub spec fn lane_for(row: [u8], frame: Int, word: Int) -> Int {
  lane_at(row, frame * row_bytes + vector_of(word) * vectors.bytes + 4 * slot_of(word))
}

// A number that's congruent to the element which that lane stands for.
pub spec fn value_for(row: [u8], frame: Int, word: Int) -> Int {
  unbiased(lane_for(row, frame, word))
}

// The row's first frames have a lane that's congruent to each element of `bytes`.
pub spec fn is_unpacked(row: [u8], bytes: [u8], kind: Kind, frame_count: Int) -> Bool {
  every frame in 0..frame_count {
    every word in 0..words {
      congruent(lane_for(row, frame, word), kind.element_at(bytes, frame, word))
    }
  }
}

// Fills a row from whole frames of sums.
pub inline fn unpack_sums(sums: [u8], edit row: [u8]) {
  claim is_unpacked(row, sums, :parity, row.size / row_bytes)

  for frame in 0..row.size / row_bytes {
    invariant is_unpacked(row, sums, :parity, frame)

    sum = sums.chunk(frame, largest_frame)
    unpack_frame(sum[1..], sum[0], edit row.chunk(frame, row_bytes))
  }
}

// Fills a row from the first frames of `bytes`, which is padded with zeros. Data may end anywhere,
// but parity has to reach the last frame.
pub inline fn unpack(bytes: [u8], kind: Kind, edit row: [u8]) {
  require kind is :data or bytes.size > (row.size / row_bytes - 1) * kind.frame_size()
  claim is_unpacked(row, bytes, kind, row.size / row_bytes)

  frame_count = row.size / row_bytes
  if bytes.size < frame_count * kind.frame_size() {
    unpack_short(bytes, kind, edit row)
  } else if kind is :parity {
    unpack_sums(bytes, edit row)
  } else {
    for frame in 0..frame_count {
      unpack_frame(bytes.chunk(frame, 2 * words), 0, edit row.chunk(frame, row_bytes))
    }
  }
}

simd fn unpack_short(bytes: [u8], kind: Kind, edit row: [u8]) {
  claim is_unpacked(row, bytes, kind, row.size / row_bytes)

  for frame in 0..row.size / row_bytes {
    invariant is_unpacked(row, bytes, kind, frame)

    rest = frames.skip(bytes, kind, frame)
    shift = if kind is :parity { rest[0] } else { 0 }
    body = rest[kind.header_size..]
    if body.size >= 2 * words {
      unpack_frame(body[..2 * words], shift, edit row.chunk(frame, row_bytes))
    } else {
      var padded = [u8(0); 2 * words]
      for k in 0..words { padded.store_le16(2 * k, shift) }
      padded[..body.size].copy_from(body)
      unpack_frame(padded, shift, edit row.chunk(frame, row_bytes))
    }
  }
}

inline fn unpack_frame(body: [u8], shift: u8, edit row: [u8]) {
  require body.size == 2 * words, row.size == row_bytes
  claim every word in 0..words { lane_for(row, 0, word) == data_at(body, 0, word) - shift }

  for half in 0..2 {
    pairs = vectors.load(body, half * vectors.bytes)
    var even = [i32(0); count], odd = [i32(0); count]
    for k in 0..count {
      (even[k], odd[k]) =
        (vectors.word_of(pairs[k], 0) - shift, vectors.word_of(pairs[k], 1) - shift)
    }

    vectors.store(edit row, 2 * half * vectors.bytes, even)
    vectors.store(edit row, (2 * half + 1) * vectors.bytes, odd)
  }
}

// Sets sums to the element zero.
pub simd fn clear(edit sums: [u8]) {
  claim holds(sums, sums.size / largest_frame, (_, _) => word_bias)

  for frame in 0..sums.size / largest_frame {
    invariant every done in 0..frame {
      frames.shift_at(sums, done) == 0
        and every word in 0..words { parity_at(sums, done, word) == word_bias }
    }

    edit sum = sums.chunk(frame, largest_frame)
    sum[0] = 0
    for k in 0..words { sum.store_le16(1 + 2 * k, word_bias) }
  }
}

// Adds a row, multiplied by the factor, to the sums for the same number of frames.
pub simd fn add_multiple(edit sums: [u8], row: [u8], factor: Factor) {
  require sums.size == row.size / row_bytes * largest_frame
  claim holds(sums, row.size / row_bytes, (frame, word) => {
    parity_at(old sums, frame, word) + value_for(row, frame, word) * factor.value()
  })

  for frame in 0..row.size / row_bytes {
    invariant every at in frame * largest_frame..sums.size { sums[at] == (old sums)[at] }
    invariant holds(sums, frame, (done, word) => {
      parity_at(old sums, done, word) + value_for(row, done, word) * factor.value()
    })

    lanes = row.chunk(frame, row_bytes)
    spec before = sums
    prove every word in 0..words { value_for(lanes, 0, word) == value_for(row, frame, word) }
    proof frames.same_frame(old sums, frame, sums.chunk(frame, largest_frame), 0)
    add(edit sums.chunk(frame, largest_frame), index => product(lanes, index, factor))
    proof frames.holds_more(before, sums, frame, 1, (done, word) => {
      parity_at(old sums, done, word) + value_for(row, done, word) * factor.value()
    })
  }
}

// The same, for sums that are taken to be zero, whatever they hold.
pub simd fn set_multiple(edit sums: [u8], row: [u8], factor: Factor) {
  require sums.size == row.size / row_bytes * largest_frame
  claim holds(sums, row.size / row_bytes, (frame, word) => {
    word_bias + value_for(row, frame, word) * factor.value()
  })

  for frame in 0..row.size / row_bytes {
    invariant holds(
      sums,
      frame,
      (done, word) => word_bias + value_for(row, done, word) * factor.value(),
    )

    lanes = row.chunk(frame, row_bytes)
    spec before = sums
    prove every word in 0..words { value_for(lanes, 0, word) == value_for(row, frame, word) }
    pack(
      edit sums.chunk(frame, largest_frame),
      0,
      (_, index) => vectors.lanes_of(product(lanes, index, factor)),
    )
    proof frames.holds_more(before, sums, frame, 1, (done, word) => {
      word_bias + value_for(row, done, word) * factor.value()
    })
  }
}

// The sum of the first `end` rows' values at a word, each times its factor.
pub spec fn combination(
  rows: [u8],
  frame_count: Int,
  factors: [Factor],
  frame: Int,
  word: Int,
  end: Int,
) -> Int {
  require end <= factors.size

  if end <= 0 { return 0 }
  combination(rows, frame_count, factors, frame, word, end - 1)
    + value_for(rows, (end - 1) * frame_count + frame, word) * factors[end - 1].value()
}

// The same for several rows that lie side by side, with a factor for each.
pub simd fn add_multiples(edit sums: [u8], rows: [u8], factors: [Factor]) {
  claim holds(sums, sums.size / largest_frame, (frame, word) => {
    parity_at(old sums, frame, word)
      + combination(rows, sums.size / largest_frame, factors, frame, word, factors.size)
  })

  frame_count = sums.size / largest_frame
  for frame in 0..frame_count {
    invariant every at in frame * largest_frame..sums.size { sums[at] == (old sums)[at] }
    invariant holds(sums, frame, (done, word) => {
      parity_at(old sums, done, word)
        + combination(rows, frame_count, factors, done, word, factors.size)
    })

    totals = combine(rows, frame_count, factors, frame)
    add(edit sums.chunk(frame, largest_frame), index => totals[index])
  }
}

inline fn combine(rows: [u8], frame_count: Size, factors: [Factor], frame: Size) -> [Terms; 4] {
  claim every word in 0..words {
    congruent(
      term_for(result, word),
      combination(rows, frame_count, factors, frame, word, factors.size),
    )
  }

  var totals: [Terms; 4] = [[0; count]; 4]
  if factors.size % 2 == 1 {
    lanes = rows.chunk(frame, row_bytes)
    for index in 0..4 { totals[index] = product(lanes, index, factors[0]) }
  }

  for i in factors.size % 2..factors.size by 2 {
    invariant every word in 0..words {
      congruent(term_for(totals, word), combination(rows, frame_count, factors, frame, word, i))
    }

    first = rows.chunk(i * frame_count + frame, row_bytes)
    second = rows.chunk((i + 1) * frame_count + frame, row_bytes)
    spec before = totals
    prove every word in 0..words {
      value_for(first, 0, word) == value_for(rows, i * frame_count + frame, word)
        and value_for(second, 0, word) == value_for(rows, (i + 1) * frame_count + frame, word)
    }

    for index in 0..4 {
      invariant every word in 0..words {
        if vector_of(word) < index {
          congruent(
            term_for(totals, word),
            term_for(before, word)
              + value_for(first, 0, word) * factors[i].value()
              + value_for(second, 0, word) * factors[i + 1].value(),
          )
        }
      }

      totals[index] = vectors.total(
        totals[index],
        product(first, index, factors[i]),
        product(second, index, factors[i + 1]),
      )
    }
  }

  totals
}

inline fn product(lanes: [u8], index: Int, factor: Factor) -> Terms {
  require lanes.size == row_bytes, 0 <= index < 4
  claim never panics
  claim every word in 0..words {
    if vector_of(word) == index {
      congruent(result[slot_of(word)], value_for(lanes, 0, word) * factor.value())
    }
  }

  vectors.times(vectors.load(lanes, index * vectors.bytes), factor)
}

// Adds to one frame of sums. `terms_at` gives what's to be added to each of its four vectors.
inline fn add(edit sum: [u8], terms_at: pure fn(Int) -> Terms) {
  require sum.size == largest_frame
  claim has_least_shift(sum, 0)
  claim every word in 0..words {
    term = terms_at(vector_of(word))[slot_of(word)]
    congruent(parity_at(sum, 0, word), parity_at(old sum, 0, word) + term)
  }

  pack(edit sum, sum[0], (before, index) => plus_words(terms_at(index), before, index))
}

// Adds the words that a frame has for one of its four vectors. They still have its shift.
inline fn plus_words(terms: Terms, sum: [u8], index: Int) -> vectors.Lanes {
  require sum.size == largest_frame, 0 <= index < 4
  claim every word in 0..words {
    if vector_of(word) == index {
      congruent(result[slot_of(word)] - sum[0], parity_at(sum, 0, word) + terms[slot_of(word)])
    }
  }

  proof words_are_halves_of_lanes(sum)
  pairs = vectors.load(sum, 1 + index / 2 * vectors.bytes)
  var lanes = [i32(0); count]
  for k in 0..count { lanes[k] = terms[k] + vectors.word_of(pairs[k], index % 2) }
  lanes
}

// Replaces one frame of sums. `lanes_at` is given the frame as it was, and returns each of the four
// vectors, with `shift` added to it.
inline fn pack(edit sum: [u8], shift: u8, lanes_at: pure fn([u8], Int) -> vectors.Lanes) {
  require sum.size == largest_frame
  claim has_least_shift(sum, 0)
  claim every word in 0..words {
    congruent(parity_at(sum, 0, word), lanes_at(old sum, vector_of(word))[slot_of(word)] - shift)
  }

  var results: [Terms; 4] = [[0; count]; 4]
  for index in 0..4 {
    invariant every done in 0..index {
      every k in 0..count {
        congruent(results[done][k] + word_bias, lanes_at(sum, done)[k])
      }
    }

    results[index] = vectors.shortened(lanes_at(sum, index))
  }

  pack_terms(results, shift, edit sum)
}

spec fn term_for(terms: [Terms; 4], word: Int) -> Int {
  require 0 <= word < words

  terms[vector_of(word)][slot_of(word)]
}

inline fn pack_terms(terms: [Terms; 4], shift: u8, edit sum: [u8]) {
  require sum.size == largest_frame
  claim has_least_shift(sum, 0)
  claim every word in 0..words {
    congruent(parity_at(sum, 0, word), term_for(terms, word) + word_bias - shift)
  }

  if shift == 0 and fit_in_words(terms) {
    pack_unshifted(terms, edit sum)
  } else {
    var row = [u8(0); row_bytes]
    for index in 0..4 {
      invariant every done in 0..index {
        every k in 0..count {
          lane_at(row, done * vectors.bytes + 4 * k) == terms[done][k] + word_bias - shift
        }
      }

      var lanes = [i32(0); count]
      for k in 0..count { lanes[k] = terms[index][k] + word_bias - shift }
      vectors.store(edit row, index * vectors.bytes, lanes)
    }

    pack_exactly(row, edit sum)
  }
}

inline fn fit_in_words(terms: [Terms; 4]) -> Bool {
  claim if result {
    every index in 0..4 {
      every k in 0..count { 0 <= terms[index][k] + word_bias <= 0xffff }
    }
  }

  var all_bits = [u32(0); count]
  for index in 0..4 {
    invariant every done in 0..index {
      every k in 0..count {
        all_bits[k] > 0xffff or 0 <= terms[done][k] + word_bias <= 0xffff
      }
    }

    for k in 0..count { all_bits[k] |= u32.wrap(terms[index][k] + word_bias) }
  }

  masks.bitmask_x16(k => all_bits[k] > 0xffff) == 0
}

// Writes a frame whose elements all fit in words. Each is `word_bias` more than its term.
inline fn pack_unshifted(terms: [Terms; 4], edit sum: [u8]) {
  require sum.size == largest_frame
  proved require every index in 0..4 {
    every k in 0..count { 0 <= terms[index][k] + word_bias <= 0xffff }
  }

  claim sum[0] == 0
  claim every word in 0..words { parity_at(sum, 0, word) == term_for(terms, word) + word_bias }

  sum[0] = 0
  for half in 0..2 {
    var pairs = [i32(0); count]
    for k in 0..count {
      pairs[k] = paired(terms[2 * half][k] + word_bias, terms[2 * half + 1][k] + word_bias)
    }

    vectors.store(edit sum, 1 + half * vectors.bytes, pairs)
  }
}

inline fn paired(even: i32, odd: i32) -> i32 {
  claim if 0 <= even <= 0xffff and 0 <= odd <= 0xffff {
    vectors.word_of(result, 0) == even and vectors.word_of(result, 1) == odd
  }

  i32.wrap(u32.wrap(even) | u32.wrap(odd).rotate_left(16))
}

proof fn words_are_halves_of_lanes(sum: [u8]) {
  require sum.size == largest_frame
  claim every word in 0..words {
    pair = lane_at(sum, 1 + word / 32 * vectors.bytes + 4 * slot_of(word))
    parity_at(sum, 0, word) == (vectors.word_of(i32(pair), word % 2) - sum[0]).floor_mod(65_537)
  }
}

// A few frames in a thousand come here: those that had a shift, or that may need one now.
simd fn pack_exactly(row: [u8; row_bytes], edit sum: [u8]) {
  claim has_least_shift(sum, 0)
  claim every word in 0..words { congruent(parity_at(sum, 0, word), lane_for(row, 0, word)) }

  var elements = [u32(0); words]
  for half in 0..2 {
    even = vectors.load(row, 2 * half * vectors.bytes)
    odd = vectors.load(row, (2 * half + 1) * vectors.bytes)
    for k in 0..count {
      elements[2 * (half * count + k)] = u32(even[k].floor_mod(field.prime))
      elements[2 * (half * count + k) + 1] = u32(odd[k].floor_mod(field.prime))
    }
  }

  frames.store_shifted(elements, edit sum)
}

// Returns whether data that ends after `size` bytes could have held these sums' elements.
pub inline fn can_be_data(sums: [u8], size: Size) -> Bool {
  // Nothing is lost by leaving off the shifts, or the bytes past the end. Those include the upper
  // half of a word that only has an odd last byte.
  claim if result {
    every frame in 0..sums.size / largest_frame { frames.shift_at(sums, frame) == 0 }
  }

  claim if result {
    every at in size..sums.size / largest_frame * 128 { sums[at + at / 128 + 1] == 0 }
  }

  // Real data is never refused.
  claim every data: List<u8> {
    if data.size == size
        and holds(sums, sums.size / largest_frame, (frame, word) => data_at(data, frame, word)) {
      result
    }
  }

  frame_count = sums.size / largest_frame
  for frame in 0..frame_count {
    if sums[frame * largest_frame] != 0 { return false }
  }

  for frame in size / (2 * words)..frame_count {
    body = sums.chunk(frame, largest_frame)[1..]
    if not is_blank(body[max(0, size - frame * 2 * words)..]) { return false }
  }

  true
}

// This doesn't stop early, so it can test a vector at a time.
inline fn is_blank(bytes: [u8]) -> Bool {
  claim result == every byte in bytes { byte == 0 }

  var bits = u8(0)
  for byte in bytes { bits |= byte }
  bits == 0
}

// Takes the first frames of some parity off finished sums, and returns whether that left zero.
pub simd fn take_off(edit sums: [u8], parity: [u8]) -> Bool {
  claim result
    == every frame in 0..sums.size / largest_frame { has_same_elements(old sums, parity, frame) }

  var is_zero = true
  for frame in 0..sums.size / largest_frame {
    invariant every at in frame * largest_frame..sums.size { sums[at] == (old sums)[at] }

    stored = parity[frame * largest_frame..]
    if not take_frame_off(edit sums.chunk(frame, largest_frame), stored) { is_zero = false }
  }

  is_zero
}

spec fn has_same_elements(a: [u8], b: [u8], frame: Int) -> Bool {
  every word in 0..words { parity_at(a, frame, word) == parity_at(b, frame, word) }
}

inline fn take_frame_off(edit sum: [u8], parity: [u8]) -> Bool {
  require sum.size == largest_frame
  claim result == has_same_elements(old sum, parity, 0)

  var row = [u8(0); row_bytes]
  unpack(parity, :parity, edit row)
  add_multiple(edit sum, row, Factor(field.prime - 1))
  prove every word in 0..words {
    congruent(
      parity_at(sum, 0, word),
      parity_at(old sum, 0, word) - parity_at(parity, 0, word) + word_bias,
    )
  }

  is_clear(sum)
}

inline fn is_clear(sum: [u8]) -> Bool {
  require sum.size == largest_frame

  claim if has_least_shift(sum, 0) {
    result == every word in 0..words { parity_at(sum, 0, word) == word_bias }
  }

  var bits = u16(sum[0])
  for word in 0..words {
    invariant (bits == 0)
      == (sum[0] == 0 and every done in 0..word { parity_at(sum, 0, done) == word_bias })

    bits |= sum.load_le16(1 + 2 * word) ^ word_bias
  }

  bits == 0
}

// What `take_off` left at a word of the first frame.
pub inline fn difference_at(sums: [u8], word: Int) -> Element {
  field.subtract(sums.load_le16(1 + 2 * word), word_bias + u32(sums[0]))
}

// Sets some bits for each word at which `difference_at` isn't zero, and leaves the rest alone.
pub inline fn mark_differences(sums: [u8], edit bits: [u16; words]) {
  sum = sums[..largest_frame]
  zero = word_bias + u16(sum[0])
  for word in 0..words { bits[word] |= sum.load_le16(1 + 2 * word) ^ zero }
}

// Writes finished sums to the first frames of `bytes`, as far as it goes.
pub inline fn write(sums: [u8], kind: Kind, edit bytes: [u8]) {
  spec end = if kind is :parity { sums.size } else { sums.size / largest_frame * 2 * words }

  // Parity is copied whole, and data without each frame's shift. Nothing after that is changed.
  claim every at, byte in bytes {
    byte
      == if at >= end {
        (old bytes)[at]
      } else {
        sums[if kind is :parity { at } else { at + at / 128 + 1 }]
      }
  }

  if kind is :parity {
    size = min(sums.size, bytes.size)
    bytes[..size].copy_from(sums[..size])
    return
  }

  for frame in 0..sums.size / largest_frame {
    body = sums.chunk(frame, largest_frame)[1..]
    edit rest = frames.skip(edit bytes, :data, frame)
    if rest.size >= body.size {
      rest[..2 * words].copy_from(body)
    } else {
      rest.copy_from(body[..rest.size])
    }
  }
}
