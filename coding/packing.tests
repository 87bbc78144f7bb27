import random
import ./field { Element }

// Small offsets from the top of the field are the values that rule shifts out.
type Sample = near_top(u8) | anywhere(Element)

fn values_of(samples: [Sample], repeats: u8) -> List<u32> {
  samples.repeat(repeats % 16 + 1).map(sample => match sample {
    :near_top(offset) => 65_536 - u32(offset % 8)
    :anywhere(element) => u32(element)
  })
}

fn place_of(word: Int) -> Int { word / 32 * 128 + word % 2 * 64 + word % 32 / 2 * 4 }

fn row_of(values: [u32]) -> List<u8> {
  var row = List<u8>.filled(values.size.ceil_div(64) * 256, 0)
  for i, value in values { row.store_le32(place_of(i), value) }
  row
}

fn sums_of(values: [u32]) -> List<u8> {
  var sums = List<u8>.filled(values.size.ceil_div(64) * 129, 0xee)
  clear(edit sums)
  add_multiple(edit sums, row_of(values), Factor(1))
  sums
}

fn stored(values: [u32], kind: Kind, data_size: Size) -> List<u8>? {
  var bytes = List<u8>.filled(kind.shard_size(data_size), 0xee)
  write(sums_of(values), kind, edit bytes)
  if kind is :parity or can_be_data(sums_of(values), data_size) { bytes } else { none }
}

fn loaded(bytes: [u8], kind: Kind, size: Size) -> List<u32> {
  var row = row_of(List<u32>.filled(size, 0))
  unpack(bytes, kind, edit row)
  List.filled_by(size, i => u32(i32.wrap(row.load_le32(place_of(i))).floor_mod(65_537)))
}

fn packed(values: [u32]) -> List<u8> {
  stored(values, :parity, 2 * values.size) else panic("parity always fits")
}

test "a frame takes the smallest shift that fits its elements in words" {
  expect packed([0x1234, 65_535]) == [0, 0x34, 0x12, 0xff, 0xff]
  expect packed([65_536, 7]) == [1, 0, 0, 8, 0]
  expect packed([65_536, 65_535, 65_533]) == [2, 1, 0, 0, 0, 0xff, 0xff]
}

test "a frame that rules out 64 shifts takes the 65th" {
  values = List.filled_by(64, i => u32(65_536 - i))
  expect packed(values)[0] == 64
  expect loaded(packed(values), :parity, 64) == values
}

test "parity reads back exactly" (samples: List<Sample>, repeats: u8) {
  values = values_of(samples, repeats)
  expect loaded(packed(values), :parity, values.size) == values
}

test "a sum is right, whatever shift it had and needs" (samples: List<Sample>, repeats: u8) {
  before = values_of(samples, repeats)
  after = before.reversed()
  change = List.filled_by(before.size, i => (65_537 + 32_768 + after[i] - before[i]) % 65_537)
  var sums = sums_of(before)
  add_multiple(edit sums, row_of(change), Factor(1))
  expect sums.starts_with(packed(after))
}

test "data reads back exactly" (sample: List<u8>, repeats: u8) {
  bytes = sample.repeat(repeats % 16 + 1)
  expect stored(loaded(bytes, :data, bytes.size.ceil_div(2)), :data, bytes.size) == bytes
}

test "an element that data couldn't have held is refused" {
  expect stored([1, 65_536], :data, 4) is none
  expect stored(List<u32>.filled(63, 1) + [65_536], :data, 128) is none
  expect stored([1, 256], :data, 3) is none
  expect stored([1, 255], :data, 3) == [1, 0, 255]
}

test "data may end anywhere in a strip, and is followed by zeros" {
  size = each(0..=384)
  bytes = List<u8>.filled(size, 0xff)
  values = loaded(bytes, :data, 192)
  expect values == loaded(bytes + List<u8>.filled(384 - size, 0), :data, 192)
  expect stored(values, :data, size) == bytes
}

test "any byte past the end of the data is refused, however far past it is" {
  at = each(0..384)
  var bytes = List<u8>.filled(384, 0)
  bytes[at] = 1
  sums = sums_of(loaded(bytes, :data, 192))
  for size in 0..=400 { expect can_be_data(sums, size) == (at < size) }
}

test "adding several rows at once is the same as adding each" (elements: List<Element>, seed: u64) {
  var rng = random.new(seed)
  var together = sums_of(List<u32>.filled(128, 65_536))
  var apart = copy together
  rows = rng.bytes(elements.size * 512)
  factors = elements.map(element => Factor(element))
  add_multiples(edit together, rows, factors)
  for i, factor in factors { add_multiple(edit apart, rows.chunk(i, 512), factor) }
  expect together == apart
}
