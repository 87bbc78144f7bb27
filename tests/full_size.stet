// Encodes and repairs the widest groups. test/full_size.sh builds this, so that it runs on real
// vector instructions and threads.
import erasure { Coder, Method, Options }
import random
import ./known_groups

const prime = 65_537

fn power(base: Int, exponent: Int) -> Int {
  var product = 1
  for bit in reverse 0..16 {
    product = product * product % prime
    if (exponent >> bit) & 1 == 1 { product = product * base % prime }
  }

  product
}

fn point(number: Int) -> Int { power(3, u16(number).reverse_bits()) }

// A polynomial of the highest degree that a group allows, and simple enough to evaluate anywhere.
fn known_value(data_shards: Int, constant: Int, number: Int) -> Int {
  x = point(number)
  (12_345 * power(x, data_shards - 1) + 77 * power(x, data_shards / 3) + constant) % prime
}

// Picks a constant term that leaves a word in every data shard.
fn fitting_constant(data_shards: Int) -> Int {
  var is_taken = List.filled(prime, false)
  for number in 0..data_shards {
    is_taken[65_536 - known_value(data_shards, 0, number)] = true
  }

  is_taken.find(false) else panic("there are more constants than shards")
}

// Each shard starts with a word of the known polynomial, and the rest is noise.
fn make_data(coder: Coder, constant: Int, edit rng: random.Rng) -> List<List<u8>> {
  List.filled_by(coder.data_shards, number => {
    var shard = List.filled_by(coder.shard_size, _ => u8(rng.below(256)))
    shard.store_le16(0, u16(known_value(coder.data_shards, constant, number)))
    shard
  })
}

pub fn check(holds: Bool, coder: Coder, what: Str) {
  if not holds {
    panic("with {coder.data_shards} + {coder.parity_shards} shards, {what}")
  }
}

fn check_repair(coder: Coder, group: [List<u8>], lost: [Int]) {
  var shards = group.map(shard => some(shard))
  for number in lost { shards[number] = none }
  coder.repair(edit shards)
  for number, shard in shards { check(shard == group[number], coder, "a repair is wrong") }
}

// Follows a stream, which has to go through each shard once, in order.
type Progress { done: List<Int> }

fn Progress.fetch(edit self, group: [List<u8>], number: Int, offset: Int, edit piece: [u8]) {
  @advance(number, offset, piece.size)
  piece.copy_from(group[number][offset..offset + piece.size])
}

fn Progress.deliver(edit self, group: [List<u8>], number: Int, offset: Int, piece: [u8]) {
  @advance(number, offset, piece.size)
  if piece != group[number][offset..offset + piece.size] {
    panic("shard {number} of {group.size} is wrong, in the piece at {offset}")
  }
}

fn Progress.advance(edit self, number: Int, offset: Int, size: Int) {
  if offset != @done[number] { panic("shard {number}'s piece at {offset} is out of order") }
  if size == 0 { panic("shard {number}'s piece at {offset} is empty") }
  @done[number] += size

  // This is a megabyte of data, as parity.
  if size > 8192 * 129 { panic("a piece has {size} bytes") }
}

// With none for `lost`, this encodes.
fn check_stream(coder: Coder, group: [List<u8>], lost: [Int]?) {
  var reads = Progress { done: List.filled(group.size, 0) }, writes = copy reads
  var is_made = List.filled_by(group.size, number => lost is none and number >= coder.data_shards)
  if lost is some(numbers) {
    for number in numbers { is_made[number] = true }
    coder.repair_streamed(
      numbers,
      (number, offset, edit piece) => reads.fetch(group, number, offset, edit piece),
      (number, offset, piece) => writes.deliver(group, number, offset, piece),
    )
  } else {
    coder.encode_streamed(
      (number, offset, edit piece) => reads.fetch(group, number, offset, edit piece),
      (number, offset, piece) => writes.deliver(group, number, offset, piece),
    )
  }

  var survivors = 0
  for number, shard in group {
    fetched = if not is_made[number] and survivors < coder.data_shards { shard.size } else { 0 }
    delivered = if is_made[number] { shard.size } else { 0 }
    check(reads.done[number] == fetched, coder, "a stream fetched too much or too little")
    check(writes.done[number] == delivered, coder, "a stream delivered too much or too little")
    survivors += Int(not is_made[number])
  }
}

fn shuffled(count: Int, edit rng: random.Rng) -> List<Int> {
  var numbers = List.filled_by(count, number => number)
  rng.shuffle(edit numbers)
  numbers
}

fn check_calls(coder: Coder, group: [List<u8>], edit rng: random.Rng) {
  parity = coder.encode(group[..coder.data_shards])
  check(parity == group[coder.data_shards..], coder, "an encoding is wrong")
  check_stream(coder, group, none)

  check_repair(coder, group, List.filled_by(coder.parity_shards, number => number))
  numbers = shuffled(group.size, edit rng)
  for count in [coder.parity_shards, min(3, coder.parity_shards)] {
    check_repair(coder, group, numbers.first_items(count))
    check_stream(coder, group, numbers.last_items(count))
  }
}

pub fn least_memory(data_shards: Int, parity_shards: Int, method: Method?) -> Int {
  options = Options { memory_limit: 0, method }
  _ = Coder(data_shards, parity_shards, 1, options) catch :memory_too_small(least) { return least }
  panic("no work fits in no memory")
}

// Encodes and repairs, both ways, under the least limit, a middling one and the default.
fn check_limits(data_shards: Int, group: [List<u8>], method: Method?, edit rng: random.Rng) {
  (parity_shards, shard_size) = (group.size - data_shards, group[0].size)
  least = least_memory(data_shards, parity_shards, method)
  for options in [
    Options { method, memory_limit: least },
    Options { method, memory_limit: 3 * least, threads: 3 },
    Options { method },
  ] {
    check_calls(Coder(data_shards, parity_shards, shard_size, options), group, edit rng)
  }

  Console.print("{data_shards} + {parity_shards} shards of {shard_size} bytes are restored")
}

fn check_group(data_shards: Int, parity_shards: Int, shard_size: Int, method: Method? = none) {
  coder = Coder(data_shards, parity_shards, shard_size, Options { method })
  constant = fitting_constant(data_shards)
  var rng = random.new(u64(data_shards))
  data = make_data(coder, constant, edit rng)
  group = data + coder.encode(data)
  for number in data_shards..group.size {
    first = (Int(group[number].load_le16(1)) - group[number][0]).floor_mod(prime)
    check(
      first == known_value(data_shards, constant, number),
      coder,
      "parity is off the polynomial",
    )
  }

  // Solving for every shard directly would take too long, so this compares some of them.
  direct = Coder(data_shards, parity_shards, shard_size, Options { method: :direct })
  check_repair(direct, group, List.filled_by(8, _ => data_shards + rng.below(parity_shards)))
  if shard_size <= 512 {
    check_limits(data_shards, group, method, edit rng)
  } else {
    // The least limit is slow, so only shorter shards are tried under it.
    check_calls(coder, group, edit rng)
    tight =
      Coder(data_shards, parity_shards, shard_size, Options { method, memory_limit: 64 << 20 })
    check_stream(tight, group, shuffled(group.size, edit rng).last_items(parity_shards))
  }
}

// Makes a group in which every frame of every parity shard overflows, with shifts from 1 to 64.
// `size` is a power of two, so x^size has one value in each block of that many shards, and the last
// block is the parity. Each word is the value that's wanted there, plus a multiple of how far
// x^size is from its own value there.
pub fn overflowing_group(size: Int, edit rng: random.Rng) -> List<List<u8>> {
  levels = List.filled_by(65_536 / size, block => power(point(block * size), size))
  gaps = levels[..levels.size - 1].map(level => prime + level - levels[levels.size - 1])
  var data = List.filled(gaps.size, List<u8>()), parity = List<u8>()
  for shift in [1, 64, 2, 63, 1, 17, 64] {
    parity.push(u8(shift))
    for word in 0..64 {
      wanted = 65_536 - word % shift
      parity.put_le16(u16((wanted + shift) % prime))
      var multiple = 1 + rng.below(60_000)
      while gaps.any(gap => (wanted + multiple * gap) % prime == 65_536) { multiple += 1 }
      for block, gap in gaps { data[block].put_le16(u16((wanted + multiple * gap) % prime)) }
    }
  }

  List.filled_by(65_536, number => data.get(number / size) else parity)
}

fn check_overflows(parity_shards: Int, method: Method) {
  var rng = random.new(u64(parity_shards))
  group = overflowing_group(parity_shards, edit rng)
  check_limits(65_536 - parity_shards, group, method, edit rng)
}

// A frame of parity depends only on that frame of the data, so this encodes them one at a time.
fn check_long_shards(data_shards: Int, parity_shards: Int, shard_size: Int) {
  var rng = random.new(u64(shard_size)), parity = List.filled(parity_shards, List<u8>())
  data = List.filled_by(data_shards, _ => rng.bytes(shard_size))
  for start in 0..shard_size by 128 {
    frames = data.map(shard => copy shard[start..].first_items(128))
    for index, frame in Coder(data_shards, parity_shards, frames[0].size).encode(frames) {
      parity[index].extend(frame)
    }
  }

  group = data + parity
  for method in Method.all { check_limits(data_shards, group, method, edit rng) }
}

// A number from 1 to about 2^bits. Small ones are as likely as large, and half are near a power of
// two.
pub fn draw(bits: Int, edit rng: random.Rng) -> Int {
  top = 1 << rng.below(bits + 1)
  if rng.below(2) == 0 { max(1, top + rng.below(5) - 2) } else { 1 + rng.below(top) }
}

// Transforms skip the blocks that they don't need, so this loses whole blocks, a run or a comb.
pub fn draw_losses(coder: Coder, edit rng: random.Rng) -> List<Int> {
  total = coder.total_shards()
  (pattern, step, order) =
    (rng.below(3), draw(total.bit_width(), edit rng), shuffled(total, edit rng))
  var numbers = List.filled_by(total, number => number)
  numbers.sort_by_int(number => match pattern {
    0 => order[number / step]
    1 => (number + order[0]) % total
    else => number % step
  })

  numbers.truncate(coder.parity_shards)
  if rng.below(2) == 0 { numbers.truncate(draw(numbers.size.bit_width(), edit rng)) }
  numbers
}

// Puts the last data shard among these, if it isn't already.
pub fn with_last_shard(coder: Coder, take numbers: List<Int>, edit rng: random.Rng) -> List<Int> {
  last = coder.data_shards - 1
  if not numbers.has(last) { numbers[rng.below(numbers.size)] = last }
  numbers
}

// Half are near the start of the shard, which leaves whole pieces of it empty.
pub fn draw_last_size(shard_size: Int, edit rng: random.Rng) -> Int {
  if rng.below(2) == 0 { rng.below(shard_size) } else { (draw(9, edit rng) - 1) % shard_size }
}

// Compares every byte that the four calls make with a known group's, under drawn options.
fn check_known_group(
  data_shards: Int,
  parity_shards: Int,
  shard_size: Int,
  edit rng: random.Rng,
  last_size: Int? = none,
) {
  group =
    known_groups.make(data_shards, parity_shards, shard_size, last_size else shard_size, edit rng)
  for method in Method.all {
    // Direct solving would take too long.
    if method is :direct and data_shards * parity_shards > 1 << 20 { continue }
    memory_limit = least_memory(data_shards, parity_shards, method) + draw(28, edit rng) - 1
    options = Options { memory_limit, threads: draw(6, edit rng), method }
    coder = Coder(data_shards, parity_shards, shard_size, options, last_size)
    check(coder.encode(group[..data_shards]) == group[data_shards..], coder, "an encoding is wrong")
    check_stream(coder, group, none)
    check_repair(coder, group, draw_losses(coder, edit rng))
    check_stream(coder, group, draw_losses(coder, edit rng))
    if last_size is not none {
      lost = with_last_shard(coder, draw_losses(coder, edit rng), edit rng)
      check_repair(coder, group, lost)
      check_stream(coder, group, lost)
    }
  }
}

fn check_known_groups() {
  var rng = random.new(1)
  for data_shards in [1, 20_000, 32_768, 32_769, 60_000, 65_535] {
    check_known_group(data_shards, 65_536 - data_shards, 385, edit rng)
  }

  for _ in 0..200 {
    data_shards = min(draw(16, edit rng), 65_535)
    parity_shards = min(draw(16, edit rng), 65_536 - data_shards)
    shard_size = 1 + rng.below((1 << 23) / (data_shards + parity_shards + 64))
    check_known_group(data_shards, parity_shards, shard_size, edit rng)
  }
}

fn check_short_last_shards() {
  var rng = random.new(2)
  for data_shards in [1, 32_768, 32_769, 65_535] {
    check_known_group(data_shards, 65_536 - data_shards, 385, edit rng, last_size: 129)
  }

  for last_size in [0, 1 << 20, (1 << 20) + 1] {
    check_known_group(16, 5, (5 << 19) + 77, edit rng, last_size)
  }

  for _ in 0..50 {
    data_shards = min(draw(16, edit rng), 65_535)
    parity_shards = min(draw(16, edit rng), 65_536 - data_shards)
    shard_size = 1 + rng.below((1 << 23) / (data_shards + parity_shards + 64))
    last_size = draw_last_size(shard_size, edit rng)
    check_known_group(data_shards, parity_shards, shard_size, edit rng, last_size)
  }
}

fn main() {
  check_group(32_768, 32_768, 1001)
  check_group(50_000, 5000, 4096)
  check_group(32_768, 32_768, 257)
  check_group(50_000, 5000, 257)
  check_group(32_769, 32_767, 130)
  check_group(20_000, 45_536, 130)
  check_group(1, 65_535, 130, :transforms)
  check_group(65_535, 1, 130, :transforms)
  check_group(65_500, 36, 257, :direct)
  check_group(65_500, 36, 257, :transforms)
  check_group(65_500, 36, 2051, :direct)
  check_group(65_500, 36, 2051, :transforms)

  // Each size of home, both full and just over half full.
  for bits in 1..15 {
    check_group(3 << bits, 1 << bits, 258, :transforms)
    check_group((2 << bits) + 17, (1 << bits) + 1, 129, :transforms)
  }

  check_overflows(16_384, :transforms)
  check_overflows(16, :transforms)
  check_overflows(16, :direct)

  // A stream's longest piece is 1 MiB.
  for size in [1 << 20, (1 << 20) + 1, (5 << 19) + 77] { check_long_shards(18, 5, size) }

  check_known_groups()
  check_short_last_shards()
}
