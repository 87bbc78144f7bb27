// How shards' bytes stand for field elements.
//
// A shard is a series of frames of 64 little-endian words, and the last may be short. A data frame
// is just its words, and an odd last byte is a word by itself.
//
// An element of parity may be 65,536, which overflows a word. So a parity frame begins with one
// byte, its shift, and each word is an element plus that shift, modulo the prime. Each element
// rules out at most one shift, so one of the first 65 always works, and the smallest is used. A
// frame needs nothing from its neighbors, so a strip can start at any frame.

import ./field { Element, congruent }

pub const words = 64

pub const largest_frame = 1 + 2 * words

pub table Kind | header_size: Int {
  data         | 0
  parity       | 1
}

pub fn Kind.frame_size(self) -> Int { @header_size + 2 * words }

// The size of a shard of this kind, in a group whose data shards have `data_size` bytes.
pub fn Kind.shard_size(self, data_size: Size) -> Int {
  match self {
    :data => data_size
    :parity => data_size.round_up(2) + count_in(data_size)
  }
}

// The sizes of a group's data shards, of which there are `count`. The last may be short, and stands
// for a full one that ends in zeros.
pub data Sizes { count: Size, full: Size, last: Size } where last <= full

// The size of any shard of the group, data or parity.
pub fn Sizes.at(self, position: Int) -> Int {
  if position == @count - 1 { return @last }
  if position < @count { @full } else { Kind.parity.shard_size(@full) }
}

pub fn count_in(data_size: Size) -> Size { data_size.ceil_div(2 * words) }

// What's left of a shard after this many frames. The last data shard may be short, and have ended.
pub inline fn skip(bytes: [u8], kind: Kind, frame_count: Size) -> edit [u8] {
  bytes[min(frame_count * kind.frame_size(), bytes.size)..]
}

// Asks the cache for the frames that start at `at`, which may be past the end.
pub inline fn prefetch(bytes: [u8], at: Int, frame_count: Int) {
  for line in 0..=frame_count * largest_frame / 64 { bytes.prefetch(at + 64 * line) }
}

spec fn byte_at(bytes: [u8], at: Int) -> Int {
  if 0 <= at < bytes.size { bytes[at] } else { 0 }
}

// The element that a word of a frame of data stands for.
pub spec fn data_at(bytes: [u8], frame: Int, word: Int) -> Int {
  byte_at(bytes, 128 * frame + 2 * word) + 256 * byte_at(bytes, 128 * frame + 2 * word + 1)
}

pub spec fn shift_at(bytes: [u8], frame: Int) -> Int { byte_at(bytes, 129 * frame) }

// The same for parity. Both are zero past the end of a short frame.
pub spec fn parity_at(bytes: [u8], frame: Int, word: Int) -> Int {
  at = 129 * frame + 1 + 2 * word
  if at >= bytes.size { return 0 }
  (byte_at(bytes, at) + 256 * byte_at(bytes, at + 1) - shift_at(bytes, frame)).floor_mod(65_537)
}

pub spec fn Kind.element_at(self, bytes: [u8], frame: Int, word: Int) -> Int {
  if self is :data { data_at(bytes, frame, word) } else { parity_at(bytes, frame, word) }
}

// Whether this shift would make a word of the frame overflow.
pub spec fn rules_out(bytes: [u8], frame: Int, shift: Int) -> Bool {
  any word in 0..64 { parity_at(bytes, frame, word) + shift == 65_536 }
}

pub spec fn has_least_shift(bytes: [u8], frame: Int) -> Bool {
  every smaller in 0..shift_at(bytes, frame) { rules_out(bytes, frame, smaller) }
}

// Whether each frame of some parity has the shift that encoding would give its elements. An element
// that rules out a smaller shift is stored as a word below the frame's own, so it needs all of
// those.
pub fn has_least_shifts(parity: [u8]) -> Bool {
  require parity.size % largest_frame % 2 == 1 or parity.size % largest_frame == 0
  claim result
    == every frame in 0..parity.size.ceil_div(largest_frame) { has_least_shift(parity, frame) }

  for frame in 0..parity.size.ceil_div(largest_frame) {
    shift = Int(parity[frame * largest_frame])

    // Few frames have a shift. Without this line, the optimizer may load every frame's words
    // anyway.
    if shift == 0 { continue }
    for smaller in 0..shift {
      invariant every done in 0..smaller { rules_out(parity, frame, done) }

      if not has_word(parity, frame, shift - smaller - 1) {
        prove not rules_out(parity, frame, smaller)
        return false
      }
    }
  }

  true
}

fn has_word(parity: [u8], frame: Size, wanted: Int) -> Bool {
  body = parity[frame * largest_frame + 1..].first_items(2 * words)
  any word in 0..body.size / 2 { body.load_le16(2 * word) == wanted }
}

// The first frames are in the format of parity, with an element that's congruent to each value.
pub spec fn holds(bytes: [u8], frame_count: Int, value_at: fn(Int, Int) -> Int) -> Bool {
  every frame in 0..frame_count {
    has_least_shift(bytes, frame) and every word in 0..64 {
      congruent(parity_at(bytes, frame, word), value_at(frame, word))
    }
  }
}

// A whole frame means the same, wherever it is.
pub proof fn same_frame(a: [u8], i: Int, b: [u8], j: Int) {
  require 0 <= i < a.size / largest_frame, 0 <= j < b.size / largest_frame
  require every at in 0..largest_frame { a[i * largest_frame + at] == b[j * largest_frame + at] }
  claim every word in 0..words { parity_at(a, i, word) == parity_at(b, j, word) }
  claim if has_least_shift(a, i) { has_least_shift(b, j) }
}

// This is one pass of a loop that writes the frames in turn.
pub proof fn holds_more(
  before: [u8],
  after: [u8],
  done: Int,
  more: Int,
  value_at: fn(Int, Int) -> Int,
) {
  spec written = after[done * largest_frame..(done + more) * largest_frame]

  require done >= 0,
    more >= 0,
    (done + more) * largest_frame <= after.size,
    before.size == after.size
  require holds(before, done, value_at)
  require every at in 0..done * largest_frame { after[at] == before[at] }
  require holds(written, more, (frame, word) => value_at(done + frame, word))

  claim holds(after, done + more, value_at)

  prove every frame in 0..done + more {
    has_least_shift(after, frame) and every word in 0..words {
      congruent(parity_at(after, frame, word), value_at(frame, word))
    }
  } by {
    if frame < done {
      same_frame(before, frame, after, frame)
    } else {
      same_frame(written, frame - done, after, frame)
    }
  }
}

// Writes one whole frame of parity.
pub fn store_shifted(elements: [u32; words], edit bytes: [u8]) {
  claim every word in 0..words { parity_at(bytes, 0, word) == elements[word] }
  claim has_least_shift(bytes, 0)

  shift = free_shift(elements)
  bytes[0] = shift
  for k in 0..words {
    invariant bytes[0] == shift
    invariant every word in 0..k { parity_at(bytes, 0, word) == elements[word] }

    bytes.store_le16(1 + 2 * k, shifted_word(elements[k], shift))
  }
}

fn shifted_word(element: Element, shift: u8) -> u16 {
  require element + shift != 65_536
  claim never panics
  claim (Int(result) - shift).floor_mod(65_537) == element

  u16((element + shift) % field.prime)
}

fn free_shift(elements: [u32; words]) -> u8 {
  claim never panics
  claim every element in elements { Int(element) + result != 65_536 }
  claim every smaller in 0..Int(result) { elements.has(u32(65_536 - smaller)) }

  for shift in 0..words {
    if not elements.has(u32(65_536 - shift)) { return u8(shift) }
  }

  // Each of the elements ruled out one of the smaller shifts, so none is left to rule out this one.
  proof pigeonhole(range_list(0, words), shift => u32(65_536 - shift), elements)
  words
}
