// A slow, plain encoder and checker, written from the description of the format and the rule for a
// check. They share no code with the package.

fn power(base: Int, exponent: Int) -> Int {
  var product = 1
  for bit in reverse 0..16 {
    product = product * product % 65_537
    if (exponent >> bit) & 1 == 1 { product = product * base % 65_537 }
  }

  product
}

fn point(number: Int) -> Int {
  var exponent = 0
  for bit in 0..16 { exponent = 2 * exponent + ((number >> bit) & 1) }
  power(3, exponent)
}

// How much of each data shard goes into this shard, by Lagrange's formula.
pub fn shares(data_shards: Int, number: Int) -> List<Int> {
  shares_among(List.filled_by(data_shards, i => i), number)
}

// The same for any shards that are as many.
pub fn shares_among(sources: [Int], number: Int) -> List<Int> {
  points = sources.map(source => point(source))
  x = point(number)
  points.map(own => {
    var above = 1, below = 1
    for other in points.filter(each => each != own) {
      above = (above * (x - other)).floor_mod(65_537)
      below = (below * (own - other)).floor_mod(65_537)
    }

    above * power(below, 65_535) % 65_537
  })
}

// Data has zeros past its end.
fn word(shard: [u8], index: Int) -> Int {
  Int(shard.get(2 * index) else 0) + 256 * Int(shard.get(2 * index + 1) else 0)
}

fn pack(values: [Int]) -> List<u8> {
  var bytes = List<u8>()
  for frame in values.chunks(64) {
    var shift = 0
    while frame.any(value => (value + shift) % 65_537 == 65_536) { shift += 1 }
    bytes.push(u8(shift))
    for value in frame { bytes.put_le16(u16((value + shift) % 65_537)) }
  }

  bytes
}

pub fn parity(data: [List<u8>], parity_shards: Int) -> List<List<u8>> {
  List.filled_by(parity_shards, index => {
    weights = shares(data.size, data.size + index)
    pack(List.filled_by(data[0].size.ceil_div(2), at => {
      var sum = 0
      for number, shard in data { sum += weights[number] * word(shard, at) }
      sum % 65_537
    }))
  })
}

// A short last shard has the parity of one that's filled out with zeros.
pub fn filled_out(data: [List<u8>], size: Int) -> List<List<u8>> {
  data.map(shard => shard + List<u8>.filled(size - shard.size, 0))
}

fn value(shard: [u8], is_parity: Bool, at: Int) -> Int {
  if not is_parity { return word(shard, at) }
  frame = shard[at / 64 * 129..]
  (word(frame[1..], at % 64) - frame[0]).floor_mod(65_537)
}

// The only data that could agree with these shards. If no data does, this is some that doesn't.
fn data_from(shards: [List<u8>?], sources: [Int], size: Int, last: Int) -> List<List<u8>> {
  List.filled_by(sources.size, number => {
    weights = shares_among(sources, number)
    var bytes = List<u8>()
    for at in 0..size.ceil_div(2) {
      var sum = 0
      for i, source in sources {
        shard = shards[source] else panic("a source is lost")
        sum += weights[i] * value(shard, source >= sources.size, at)
      }

      bytes.put_le16(u16.wrap(sum % 65_537))
    }

    bytes.truncate(if number == sources.size - 1 { last } else { size })
    bytes
  })
}

// Returns the sound group that's near enough to the shards that aren't none, if there is one. It
// has to agree with as many of them as there are data shards, so this tries every such set.
pub fn nearest_group(
  shards: [List<u8>?],
  data_shards: Int,
  size: Int,
  last: Int,
) -> List<List<u8>>? {
  (numbers, lost) = (List.filled_by(shards.size, i => i), shards.count(shard => shard is none))
  for mask in 0..1 << shards.size {
    sources = numbers.filter(number => (mask >> number) & 1 == 1)
    if sources.size != data_shards or sources.any(source => shards[source] is none) { continue }
    data = data_from(shards, sources, size, last)
    group = data + parity(filled_out(data, size), shards.size - data_shards)
    damaged = numbers.count(number => shards[number] is some(shard) and shard != group[number])
    if lost + 2 * damaged < shards.size - data_shards { return group }
  }

  none
}
