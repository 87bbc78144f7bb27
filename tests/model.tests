// A slow, plain encoder, written from the description of the format. It shares no code with the
// package.

fn power(base: Int, exponent: Int) -> Int {
  var product = 1
  for bit in reverse 0..16 {
    product = product * product % 65_537
    if (exponent >> bit) & 1 == 1 { product = product * base % 65_537 }
  }

  product
}

fn point(number: Int) -> Int {
  var exponent = 0
  for bit in 0..16 { exponent = 2 * exponent + ((number >> bit) & 1) }
  power(3, exponent)
}

// How much of each data shard goes into this shard, by Lagrange's formula.
pub fn shares(data_shards: Int, number: Int) -> List<Int> {
  shares_among(List.filled_by(data_shards, i => i), number)
}

// The same for any shards that are as many.
pub fn shares_among(sources: [Int], number: Int) -> List<Int> {
  points = sources.map(source => point(source))
  x = point(number)
  points.map(own => {
    var above = 1, below = 1
    for other in points.filter(each => each != own) {
      above = (above * (x - other)).floor_mod(65_537)
      below = (below * (own - other)).floor_mod(65_537)
    }

    above * power(below, 65_535) % 65_537
  })
}

fn word(shard: [u8], index: Int) -> Int {
  Int(shard[2 * index])
    + if 2 * index + 1 < shard.size { 256 * Int(shard[2 * index + 1]) } else { 0 }
}

fn pack(values: [Int]) -> List<u8> {
  var bytes = List<u8>()
  for frame in values.chunks(64) {
    var shift = 0
    while frame.any(value => (value + shift) % 65_537 == 65_536) { shift += 1 }
    bytes.push(u8(shift))
    for value in frame { bytes.put_le16(u16((value + shift) % 65_537)) }
  }

  bytes
}

pub fn parity(data: [List<u8>], parity_shards: Int) -> List<List<u8>> {
  List.filled_by(parity_shards, index => {
    weights = shares(data.size, data.size + index)
    pack(List.filled_by(data[0].size.ceil_div(2), at => {
      var sum = 0
      for number, shard in data { sum += weights[number] * word(shard, at) }
      sum % 65_537
    }))
  })
}
