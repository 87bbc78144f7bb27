// Encodes and repairs the widest groups. test/full_size.sh builds this, so that it runs on real
// vector instructions and threads.
import erasure { Coder, Method, Options }
import random

const prime = 65_537

fn power(base: Int, exponent: Int) -> Int {
  var product = 1
  for bit in reverse 0..16 {
    product = product * product % prime
    if (exponent >> bit) & 1 == 1 { product = product * base % prime }
  }

  product
}

// A polynomial of the highest degree that a group allows, and simple enough to evaluate anywhere.
fn known_value(data_shards: Int, constant: Int, number: Int) -> Int {
  point = power(3, u16(number).reverse_bits())
  (12_345 * power(point, data_shards - 1) + 77 * power(point, data_shards / 3) + constant) % prime
}

// Picks a constant term that leaves a word in every data shard.
fn fitting_constant(data_shards: Int) -> Int {
  var is_taken = List.filled(prime, false)
  for number in 0..data_shards {
    is_taken[65_536 - known_value(data_shards, 0, number)] = true
  }

  is_taken.find(false) else panic("there are more constants than shards")
}

// Each shard starts with a word of the known polynomial, and the rest is noise.
fn make_data(coder: Coder, constant: Int, edit rng: random.Rng) -> List<List<u8>> {
  List.filled_by(coder.data_shards, number => {
    var shard = List.filled_by(coder.shard_size, _ => u8(rng.below(256)))
    shard.store_le16(0, u16(known_value(coder.data_shards, constant, number)))
    shard
  })
}

fn check(holds: Bool, coder: Coder, what: Str) {
  if not holds {
    panic("with {coder.data_shards} + {coder.parity_shards} shards, {what}")
  }
}

fn check_repair(coder: Coder, group: [List<u8>], lost: [Int]) {
  var shards = group.map(shard => some(shard))
  for number in lost { shards[number] = none }
  coder.repair(edit shards)
  for number, shard in shards { check(shard == group[number], coder, "a repair is wrong") }
}

fn check_streamed_repair(coder: Coder, group: [List<u8>], lost: [Int]) {
  var delivered = 0
  coder.repair_streamed(
    lost,
    (number, offset, edit piece) => piece.copy_from(group[number][offset..offset + piece.size]),
    (number, offset, piece) => {
      check(piece == group[number][offset..offset + piece.size], coder, "a stream is wrong")
      delivered += piece.size
    },
  )

  check(delivered == lost.sum(number => group[number].size), coder, "a stream is cut short")
}

fn check_group(data_shards: Int, parity_shards: Int, shard_size: Int, method: Method? = none) {
  coder = Coder(data_shards, parity_shards, shard_size, Options { method })
  constant = fitting_constant(data_shards)
  var rng = random.new(u64(data_shards))
  data = make_data(coder, constant, edit rng)
  group = data + coder.encode(data)
  for number in data_shards..group.size {
    first = (Int(group[number].load_le16(1)) - group[number][0]).floor_mod(prime)
    check(
      first == known_value(data_shards, constant, number),
      coder,
      "parity is off the polynomial",
    )
  }

  var numbers = List.filled_by(group.size, number => number)
  check_repair(coder, group, numbers.first_items(parity_shards))
  rng.shuffle(edit numbers)
  check_repair(coder, group, numbers.first_items(parity_shards))
  check_repair(coder, group, numbers.first_items(min(3, parity_shards)))

  tight = Coder(data_shards, parity_shards, shard_size, Options { method, memory_limit: 64 << 20 })
  check_streamed_repair(tight, group, numbers.last_items(parity_shards))
  Console.print("{data_shards} + {parity_shards} shards of {shard_size} bytes are restored")
}

fn main() {
  check_group(32_768, 32_768, 1001)
  check_group(50_000, 5000, 4096)
  check_group(32_769, 32_767, 130)
  check_group(20_000, 45_536, 130)
  check_group(1, 65_535, 130, :transforms)
  check_group(65_535, 1, 130, :transforms)
  check_group(65_500, 36, 2051, :direct)
  check_group(65_500, 36, 2051, :transforms)
}
