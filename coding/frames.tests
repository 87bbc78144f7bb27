// Small offsets from the top of the field are the elements that rule shifts out.
type Sample = near_top(u8) | anywhere(Element)

const one = Factor(1)

fn row_of(elements: [u32]) -> List<Vector> {
  var row = List<Vector>.filled(elements.size.ceil_div(64) * 4, [F32(65_536); 16])
  for i, element in elements { row[i / 16][i % 16] = F32(element) }
  row
}

fn stored(elements: [u32], kind: Kind, data_size: Size) -> List<u8>? {
  var bytes = List<u8>.filled(kind.shard_size(data_size), 0xee)
  if store(row_of(elements), one, kind, edit bytes) { bytes } else { none }
}

fn loaded(bytes: [u8], kind: Kind, count: Size) -> List<u32> {
  var row = row_of(List<u32>.filled(count, 0))
  load(bytes, kind, one, edit row)
  List.filled_by(count, i => lanes.element_of(row[i / 16][i % 16]))
}

fn packed(elements: [u32]) -> List<u8> {
  stored(elements, :parity, 2 * elements.size) else panic("parity always fits")
}

test "parity takes one more byte for each 128, and whole words" {
  expect [0, 1, 2, 128, 129, 256].map(size => Kind.parity.shard_size(size))
    == [0, 3, 3, 129, 132, 258]
}

test "a frame takes the smallest shift that fits its elements in words" {
  expect packed([0x1234, 65_535]) == [0, 0x34, 0x12, 0xff, 0xff]
  expect packed([65_536, 7]) == [1, 0, 0, 8, 0]
  expect packed([65_536, 65_535, 65_533]) == [2, 1, 0, 0, 0, 0xff, 0xff]
}

test "a frame that rules out 64 shifts takes the 65th" {
  elements = List.filled_by(64, i => u32(65_536 - i))
  expect packed(elements)[0] == 64
  expect loaded(packed(elements), :parity, 64) == elements
}

test "parity reads back exactly" (samples: List<Sample>, repeats: u8) {
  elements = samples.repeat(repeats % 16 + 1).map(sample => match sample {
    :near_top(offset) => 65_536 - u32(offset % 8)
    :anywhere(element) => u32(element)
  })

  expect loaded(packed(elements), :parity, elements.size) == elements
}

test "data reads back exactly" (sample: List<u8>, repeats: u8) {
  bytes = sample.repeat(repeats % 16 + 1)
  expect stored(loaded(bytes, :data, bytes.size.ceil_div(2)), :data, bytes.size) == bytes
}

test "an element that data couldn't have held is refused" {
  expect stored([1, 65_536], :data, 4) is none
  expect stored(List<u32>.filled(63, 1) + [65_536], :data, 128) is none
  expect stored([1, 256], :data, 3) is none
  expect stored([1, 255], :data, 3) == [1, 0, 255]
}
