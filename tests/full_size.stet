// Encodes and repairs the widest groups. test/full_size.sh builds this, so that it runs on real
// vector instructions and threads.
import erasure { Coder, Method, Options }
import random
import ./drawn_groups { Shape, draw_losses, draw_shape, draw_short_shape, with_last_shard }
import ./groups { insist, least_memory, shuffled, without }
import ./known_groups { fitting_constant, known_value, overflowing_group, prime }
import ./watcher

// A drawn group holds up to about this much.
const group_bytes = 1 << 23

// Each shard starts with a word of the known polynomial, and the rest is noise.
fn data_on_polynomial(coder: Coder, constant: Int, edit rng: random.Rng) -> List<List<u8>> {
  List.filled_by(coder.data_shards, number => {
    var shard = List.filled_by(coder.shard_size, _ => u8(rng.below(256)))
    shard.store_le16(0, u16(known_value(coder.data_shards, constant, number)))
    shard
  })
}

fn try_repair(coder: Coder, group: [List<u8>], lost: [Int]) {
  var shards = without(group, lost)
  coder.repair(edit shards)
  for number, shard in shards { insist(shard == group[number], coder, "a repair is wrong") }
}

fn try_streamed_repair(coder: Coder, group: [List<u8>], lost: [Int]) {
  made = watcher.repair(coder, group, lost).delivered
  insist(lost.all(number => made[number] == group[number]), coder, "a streamed repair is wrong")
}

fn try_encodings(coder: Coder, group: [List<u8>]) {
  (data, parity) = (group[..coder.data_shards], group[coder.data_shards..])
  insist(coder.encode(data) == parity, coder, "an encoding is wrong")
  made = watcher.encode(coder, data).delivered
  insist(made[data.size..] == parity, coder, "a streamed encoding is wrong")
}

fn try_calls(coder: Coder, group: [List<u8>], edit rng: random.Rng) {
  try_encodings(coder, group)

  try_repair(coder, group, List.filled_by(coder.parity_shards, number => number))
  numbers = shuffled(group.size, edit rng)
  for count in [coder.parity_shards, min(3, coder.parity_shards)] {
    try_repair(coder, group, numbers.first_items(count))
    try_streamed_repair(coder, group, numbers.last_items(count))
  }
}

// Encodes and repairs, both ways, under the least limit, a middling one and the default.
fn try_limits(data_shards: Int, group: [List<u8>], method: Method?, edit rng: random.Rng) {
  (parity_shards, shard_size) = (group.size - data_shards, group[0].size)
  least = least_memory(data_shards, parity_shards, method)
  for options in [
    Options { method, memory_limit: least },
    Options { method, memory_limit: 3 * least, threads: 3 },
    Options { method },
  ] {
    try_calls(Coder(data_shards, parity_shards, shard_size, options), group, edit rng)
  }

  Console.print("{data_shards} + {parity_shards} shards of {shard_size} bytes are restored")
}

fn try_noise(data_shards: Int, parity_shards: Int, shard_size: Int, method: Method? = none) {
  coder = Coder(data_shards, parity_shards, shard_size, Options { method })
  constant = fitting_constant(data_shards)
  var rng = random.new(u64(data_shards))
  data = data_on_polynomial(coder, constant, edit rng)
  group = data + coder.encode(data)
  for number in data_shards..group.size {
    first = (Int(group[number].load_le16(1)) - group[number][0]).floor_mod(prime)
    insist(
      first == known_value(data_shards, constant, number),
      coder,
      "parity is off the polynomial",
    )
  }

  // Solving for every shard directly would take too long, so this compares some of them.
  direct = Coder(data_shards, parity_shards, shard_size, Options { method: :direct })
  try_repair(direct, group, List.filled_by(8, _ => data_shards + rng.below(parity_shards)))
  if shard_size <= 512 {
    try_limits(data_shards, group, method, edit rng)
  } else {
    // The least limit is slow, so only shorter shards are tried under it.
    try_calls(coder, group, edit rng)
    tight =
      Coder(data_shards, parity_shards, shard_size, Options { method, memory_limit: 64 << 20 })
    try_streamed_repair(tight, group, shuffled(group.size, edit rng).last_items(parity_shards))
  }
}

fn try_overflows(parity_shards: Int, method: Method) {
  var rng = random.new(u64(parity_shards))
  group = overflowing_group(parity_shards, edit rng)
  try_limits(65_536 - parity_shards, group, method, edit rng)
}

// A frame of parity depends only on that frame of the data, so this encodes them one at a time.
fn try_long_shards(data_shards: Int, parity_shards: Int, shard_size: Int) {
  var rng = random.new(u64(shard_size)), parity = List.filled(parity_shards, List<u8>())
  data = List.filled_by(data_shards, _ => rng.bytes(shard_size))
  for start in 0..shard_size by 128 {
    frames = data.map(shard => copy shard[start..].first_items(128))
    for index, frame in Coder(data_shards, parity_shards, frames[0].size).encode(frames) {
      parity[index].extend(frame)
    }
  }

  group = data + parity
  for method in Method.all { try_limits(data_shards, group, method, edit rng) }
}

// Compares every byte that both encodings and both repairs make with a known group's, under drawn
// options.
fn try_drawn_losses(shape: Shape, edit rng: random.Rng) {
  group = shape.draw_group(edit rng)
  for method in Method.all {
    coder = shape.draw_coder(method, 1 << 20, edit rng) else continue
    try_encodings(coder, group)
    try_repair(coder, group, draw_losses(coder, edit rng))
    try_streamed_repair(coder, group, draw_losses(coder, edit rng))
    if shape.last_size < shape.shard_size {
      lost = with_last_shard(coder, draw_losses(coder, edit rng), edit rng)
      try_repair(coder, group, lost)
      try_streamed_repair(coder, group, lost)
    }
  }
}

fn main() {
  try_noise(32_768, 32_768, 1001)
  try_noise(50_000, 5000, 4096)
  try_noise(32_768, 32_768, 257)
  try_noise(50_000, 5000, 257)
  try_noise(32_769, 32_767, 130)
  try_noise(20_000, 45_536, 130)
  try_noise(1, 65_535, 130, :transforms)
  try_noise(65_535, 1, 130, :transforms)
  try_noise(65_500, 36, 257, :direct)
  try_noise(65_500, 36, 257, :transforms)
  try_noise(65_500, 36, 2051, :direct)
  try_noise(65_500, 36, 2051, :transforms)

  // Each size of home, both full and just over half full.
  for bits in 1..15 {
    try_noise(3 << bits, 1 << bits, 258, :transforms)
    try_noise((2 << bits) + 17, (1 << bits) + 1, 129, :transforms)
  }

  try_overflows(16_384, :transforms)
  try_overflows(16, :transforms)
  try_overflows(16, :direct)

  // A stream's longest piece is 1 MiB.
  for size in [1 << 20, (1 << 20) + 1, (5 << 19) + 77] { try_long_shards(18, 5, size) }

  var rng = random.new(1)
  for data_shards in [1, 20_000, 32_768, 32_769, 60_000, 65_535] {
    try_drawn_losses(Shape(data_shards, 65_536 - data_shards, 385), edit rng)
  }

  for _ in 0..200 {
    try_drawn_losses(draw_shape(group_bytes, edit rng), edit rng)
  }

  // The rest have a short last shard.
  rng = random.new(2)
  for data_shards in [1, 32_768, 32_769, 65_535] {
    try_drawn_losses(Shape(data_shards, 65_536 - data_shards, 385, last_size: 129), edit rng)
  }

  for last_size in [0, 1 << 20, (1 << 20) + 1] {
    try_drawn_losses(Shape(16, 5, (5 << 19) + 77, last_size), edit rng)
  }

  for _ in 0..50 {
    try_drawn_losses(draw_short_shape(group_bytes, edit rng), edit rng)
  }
}
