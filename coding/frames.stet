// How shards' bytes stand for field elements.
//
// A shard is a series of frames of 64 little-endian words, and the last may be short. A data frame
// is just its words, and an odd last byte is a word by itself.
//
// An element of parity may be 65,536, which overflows a word. So a parity frame begins with one
// byte, its shift, and each word is an element plus that shift, modulo the prime. Each element
// rules out at most one shift, so one of the first 65 always works, and the smallest is used. A
// frame needs nothing from its neighbors, so a strip can start at any frame.

import ./field { Element }
import ./lanes { Factor, Vector }

pub const words = 64

// A row is a strip of one shard, as lanes. It has this many vectors for each frame.
pub const vectors = words / lanes.count

pub const largest_frame = 1 + 2 * words

pub table Kind | header_size: Int {
  data         | 0
  parity       | 1
}

pub fn Kind.frame_size(self) -> Int { @header_size + 2 * words }

// The size of a shard of this kind, in a group whose data shards have `data_size` bytes.
pub fn Kind.shard_size(self, data_size: Size) -> Int {
  match self {
    :data => data_size
    :parity => data_size.round_up(2) + count_in(data_size)
  }
}

pub fn count_in(data_size: Size) -> Size { data_size.ceil_div(2 * words) }

// Asks the cache for the first frames of `bytes`.
pub inline fn prefetch(bytes: [u8], frame_count: Int) {
  for line in 0..=frame_count * largest_frame / 64 { bytes.prefetch(64 * line) }
}

// Fills a row from the first frames of `bytes`, and multiplies it by the factor. If the last frame
// is short, the lanes after its end mean nothing, and `store` ignores them.
pub simd fn load(bytes: [u8], kind: Kind, factor: Factor, edit row: [Vector]) {
  size = kind.frame_size()
  for frame in 0..row.size / vectors {
    rest = bytes[frame * size..]
    if rest.size >= size {
      load_frame(rest, kind, factor, edit row.chunk(frame, vectors))
    } else {
      var padded = [u8(0); largest_frame]
      padded[..rest.size].copy_from(rest)
      load_frame(padded, kind, factor, edit row.chunk(frame, vectors))
    }
  }
}

inline fn load_frame(bytes: [u8], kind: Kind, factor: Factor, edit frame: [Vector]) {
  require frame.size == vectors

  shift = if kind is :parity { F32(bytes[0]) } else { 0.0 }
  body = bytes[kind.header_size..][..2 * words]
  for i in 0..vectors {
    var vector = [F32(0); lanes.count]
    for k in 0..lanes.count {
      vector[k] = lanes.times(F32(body.load_le16(2 * (i * lanes.count + k))) - shift, factor)
    }

    frame[i] = vector
  }
}

// Writes a row, multiplied by the factor, to the first frames of `bytes`. Returns false if it's
// meant to be data, and has an element that no data could have held.
pub simd fn store(row: [Vector], factor: Factor, kind: Kind, edit bytes: [u8]) -> Bool {
  size = kind.frame_size()
  for frame in 0..row.size / vectors {
    elements = elements_of(row.chunk(frame, vectors), factor)
    edit rest = bytes[frame * size..]
    fits = if rest.size >= size {
      store_frame(elements, kind, edit rest)
    } else {
      store_short_frame(elements, kind, edit rest)
    }

    if not fits { return false }
  }

  true
}

inline fn elements_of(frame: [Vector], factor: Factor) -> [u32; words] {
  require frame.size == vectors

  var elements = [u32(0); words]
  for i in 0..vectors {
    vector = frame[i]
    for k in 0..lanes.count {
      elements[i * lanes.count + k] = lanes.element_of(lanes.times(vector[k], factor))
    }
  }

  elements
}

inline fn store_frame(elements: [u32; words], kind: Kind, edit bytes: [u8]) -> Bool {
  var all_bits: u32 = 0
  for k in 0..words { all_bits |= elements[k] }
  if all_bits > 0xffff {
    if kind is :data { return false }
    store_shifted(elements, edit bytes)
    return true
  }

  if kind is :parity { bytes[0] = 0 }
  edit body = bytes[kind.header_size..][..2 * words]
  for k in 0..words { body.store_le16(2 * k, u16.wrap(elements[k])) }
  true
}

fn store_short_frame(take elements: [u32; words], kind: Kind, edit bytes: [u8]) -> Bool {
  elements[(bytes.size - kind.header_size).ceil_div(2)..].fill(0)
  var padded = [u8(0); largest_frame]
  if not store_frame(elements, kind, edit padded) { return false }
  bytes.copy_from(padded[..bytes.size])

  // An odd last byte of data has no upper half.
  kind is :parity or padded[bytes.size] == 0
}

// About one frame of parity in a thousand comes here.
pub fn store_shifted(elements: [u32; words], edit bytes: [u8]) {
  shift = free_shift(elements)
  bytes[0] = shift
  for k in 0..words {
    bytes.store_le16(1 + 2 * k, shifted_word(elements[k], shift))
  }
}

fn shifted_word(element: Element, shift: u8) -> u16 {
  require element + shift != 65_536
  claim never panics
  claim (Int(result) - shift).floor_mod(65_537) == element

  u16((element + shift) % field.prime)
}

fn free_shift(elements: [u32; words]) -> u8 {
  claim never panics
  claim every element in elements { Int(element) + result != 65_536 }
  claim every smaller in 0..Int(result) { elements.has(u32(65_536 - smaller)) }

  for shift in 0..words {
    if not elements.has(u32(65_536 - shift)) { return u8(shift) }
  }

  // Each of the elements ruled out one of the smaller shifts, so none is left to rule out this one.
  proof pigeonhole(range_list(0, words), shift => u32(65_536 - shift), elements)
  words
}
