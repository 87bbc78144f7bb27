// How shards' bytes stand for field elements.
//
// A shard is a series of frames of 64 little-endian words, and the last may be short. A data frame
// is just its words, and an odd last byte is a word by itself.
//
// An element of parity may be 65,536, which overflows a word. So a parity frame begins with one
// byte, its shift, and each word is an element plus that shift, modulo the prime. Each element
// rules out at most one shift, so one of the first 65 always works, and the smallest is used. A
// frame needs nothing from its neighbors, so a strip can start at any frame.

import ./field { Element }

pub const words = 64

pub const largest_frame = 1 + 2 * words

pub table Kind | header_size: Int {
  data         | 0
  parity       | 1
}

pub fn Kind.frame_size(self) -> Int { @header_size + 2 * words }

// The size of a shard of this kind, in a group whose data shards have `data_size` bytes.
pub fn Kind.shard_size(self, data_size: Size) -> Int {
  match self {
    :data => data_size
    :parity => data_size.round_up(2) + count_in(data_size)
  }
}

pub fn count_in(data_size: Size) -> Size { data_size.ceil_div(2 * words) }

// Asks the cache for the frames that start at `at`, which may be past the end.
pub inline fn prefetch(bytes: [u8], at: Int, frame_count: Int) {
  for line in 0..=frame_count * largest_frame / 64 { bytes.prefetch(at + 64 * line) }
}

// Writes one whole frame of parity.
pub fn store_shifted(elements: [u32; words], edit bytes: [u8]) {
  shift = free_shift(elements)
  bytes[0] = shift
  for k in 0..words {
    bytes.store_le16(1 + 2 * k, shifted_word(elements[k], shift))
  }
}

fn shifted_word(element: Element, shift: u8) -> u16 {
  require element + shift != 65_536
  claim never panics
  claim (Int(result) - shift).floor_mod(65_537) == element

  u16((element + shift) % field.prime)
}

fn free_shift(elements: [u32; words]) -> u8 {
  claim never panics
  claim every element in elements { Int(element) + result != 65_536 }
  claim every smaller in 0..Int(result) { elements.has(u32(65_536 - smaller)) }

  for shift in 0..words {
    if not elements.has(u32(65_536 - shift)) { return u8(shift) }
  }

  // Each of the elements ruled out one of the smaller shifts, so none is left to rule out this one.
  proof pigeonhole(range_list(0, words), shift => u32(65_536 - shift), elements)
  words
}
