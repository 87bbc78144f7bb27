// Makes whole groups, data and parity, by evaluating polynomials. That's quick at any width.
// It's written from the description of the format, and shares no code with the package.
import random { Rng }

pub const prime = 65_537

// Each word of the group is one of a few random polynomials.
pub fn make(
  data_shards: Int,
  parity_shards: Int,
  shard_size: Int,
  last_size: Int,
  edit rng: Rng,
) -> List<List<u8>> {
  require parity_shards >= 1

  // A column has each shard's value at one word. The first suits an odd last byte.
  total = data_shards + parity_shards
  var columns = [rng.below(256), 0, 32_768, 65_535].map(value => List.filled(total, value))
    + List.filled_by(7, _ => random_column(data_shards, total, edit rng))
  var picks = List.filled_by(shard_size.ceil_div(2), word => {
    if 2 * word + 1 == shard_size { 0 } else { rng.below(columns.size) }
  })

  // Past its end, a short last shard has to be zero. Only the first two columns suit an odd byte.
  if last_size < shard_size {
    for _ in 0..3 { columns.push(zeroed_column(data_shards, total, edit rng)) }
    for word in last_size / 2..picks.size {
      picks[word] = columns.size - 1 - rng.below(3)
      if 2 * word + 1 == shard_size { picks[word] = 1 }
      if 2 * word + 1 == last_size { picks[word] = 0 }
    }
  }

  List.filled_by(total, number => {
    values = picks.map(pick => columns[pick][number])
    size = if number == data_shards - 1 { last_size } else { shard_size }
    if number < data_shards { as_data(values, size) } else { as_parity(values) }
  })
}

// Its constant term leaves a word in every data shard, and overflows a parity shard if it can.
fn random_column(data_shards: Int, total: Int, edit rng: Rng) -> List<Int> {
  var values = List.filled(1 << (total - 1).bit_width(), 0)
  for degree in 0..data_shards { values[degree] = rng.below(prime) }
  evaluate(edit values)

  var is_taken = List.filled(prime, false)
  for value in values[..data_shards] { is_taken[65_536 - value] = true }
  var constant = 65_536 - values[data_shards + rng.below(total - data_shards)]
  while is_taken[constant] { constant = (constant + 1) % prime }
  values[..total].map(value => (value + constant) % prime)
}

// This one is zero in the last data shard. At least a third of the tries leave a word in each
// other.
fn zeroed_column(data_shards: Int, total: Int, edit rng: Rng) -> List<Int> {
  loop {
    drawn = random_column(data_shards, total, edit rng)
    values = drawn.map(value => (value - drawn[data_shards - 1]).floor_mod(prime))
    if not values[..data_shards].has(65_536) { return values }
  }
}

// The textbook transform, which leaves its values in bit-reversed order, as the shards are.
fn evaluate(edit items: [Int]) {
  var half = items.size / 2
  while half >= 1 {
    var root = 3
    for _ in half.bit_width()..16 { root = root * root % prime }
    for start in 0..items.size by 2 * half {
      var factor = 1
      for at in start..start + half {
        (low, high) = (items[at], items[at + half])
        items[at] = (low + high) % prime
        items[at + half] = (low - high + prime) * factor % prime
        factor = factor * root % prime
      }
    }

    half /= 2
  }
}

fn as_data(values: [Int], size: Int) -> List<u8> {
  var bytes = List<u8>()
  for value in values { bytes.put_le16(u16(value)) }
  bytes.truncate(size)
  bytes
}

fn as_parity(values: [Int]) -> List<u8> {
  var bytes = List<u8>()
  for frame in values.chunks(64) {
    var shift = 0
    while frame.has(65_536 - shift) { shift += 1 }
    bytes.push(u8(shift))
    for value in frame { bytes.put_le16(u16((value + shift) % prime)) }
  }

  bytes
}

fn power(base: Int, exponent: Int) -> Int {
  var product = 1
  for bit in reverse 0..16 {
    product = product * product % prime
    if (exponent >> bit) & 1 == 1 { product = product * base % prime }
  }

  product
}

fn point(number: Int) -> Int { power(3, u16(number).reverse_bits()) }

// A polynomial of the highest degree that a group allows, and simple enough to evaluate anywhere.
pub fn known_value(data_shards: Int, constant: Int, number: Int) -> Int {
  x = point(number)
  (12_345 * power(x, data_shards - 1) + 77 * power(x, data_shards / 3) + constant) % prime
}

// Picks a constant term that leaves a word in every data shard.
pub fn fitting_constant(data_shards: Int) -> Int {
  var is_taken = List.filled(prime, false)
  for number in 0..data_shards {
    is_taken[65_536 - known_value(data_shards, 0, number)] = true
  }

  is_taken.find(false) else panic("there are more constants than shards")
}

// Makes a group in which every frame of every parity shard overflows, with shifts from 1 to 64.
// `size` is a power of two, so x^size has one value in each block of that many shards, and the last
// block is the parity. Each word is the value that's wanted there, plus a multiple of how far
// x^size is from its own value there.
pub fn overflowing_group(size: Int, edit rng: Rng) -> List<List<u8>> {
  levels = List.filled_by(65_536 / size, block => power(point(block * size), size))
  gaps = levels[..levels.size - 1].map(level => prime + level - levels[levels.size - 1])
  var data = List.filled(gaps.size, List<u8>()), parity = List<u8>()
  for shift in [1, 64, 2, 63, 1, 17, 64] {
    parity.push(u8(shift))
    for word in 0..64 {
      wanted = 65_536 - word % shift
      parity.put_le16(u16((wanted + shift) % prime))
      var multiple = 1 + rng.below(60_000)
      while gaps.any(gap => (wanted + multiple * gap) % prime == 65_536) { multiple += 1 }
      for block, gap in gaps { data[block].put_le16(u16((wanted + multiple * gap) % prime)) }
    }
  }

  List.filled_by(65_536, number => data.get(number / size) else parity)
}
