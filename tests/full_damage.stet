// Checks and heals the widest groups. test/full_damage.sh builds this, so that it runs on real
// vector instructions and threads.
import erasure { Coder, Method, Options }
import random
import ./drawn_groups { Shape, draw_losses, draw_shape, draw_short_shape, with_last_shard }
import ./groups { insist, least_memory, without }
import ./known_groups { overflowing_group }
import ./watcher { Answer }

// A drawn group holds up to about this much.
const group_bytes = 1 << 22

// Both checks and a heal have to give this answer. The shards that aren't lost all have the right
// size.
fn try_answers(coder: Coder, group: [List<u8>], take shards: List<List<u8>?>, answer: Answer) {
  checked = Answer.found(coder.check(shards)) catch problem { :refused(problem) }
  insist(checked == answer, coder, "a check is wrong")
  insist(watcher.check(coder, shards).0 == answer, coder, "a streamed check is wrong")

  expected = if answer is :found(_) { without(group, []) } else { copy shards }
  healed = Answer.found(coder.heal(edit shards)) catch problem { :refused(problem) }
  insist(healed == answer and shards == expected, coder, "a heal is wrong")
}

// Changes a bit, or a frame's first byte, or the end of the shard from some byte on.
fn damage(edit shard: [u8], edit rng: random.Rng) {
  at = rng.below(shard.size)
  match rng.below(3) {
    0 => shard[at] ^= u8(1 << rng.below(8))
    1 => shard[at / 129 * 129] ^= 1
    else => for edit byte in shard[at..] { byte ^= u8(1 + rng.below(255)) }
  }
}

// Loses some of these shards, and damages as many more of them as can be found.
fn try_damage(coder: Coder, group: [List<u8>], numbers: [Int], edit rng: random.Rng) {
  lost = rng.below(numbers.size) * rng.below(2)
  damageable = numbers[lost..].filter(number => not group[number].is_empty())
  damaged = damageable.first_items((coder.parity_shards - lost - 1) / 2)
  var shards = without(group, numbers[..lost])
  for number in damaged {
    if edit shards[number] is some(shard) { damage(edit shard, edit rng) }
  }

  try_answers(coder, group, shards, :found(damaged.sorted()))
}

// Draws the options and the damage.
fn try_drawn_damage(shape: Shape, group: [List<u8>], edit rng: random.Rng) {
  for method in Method.all {
    coder = shape.draw_coder(method, 1 << 17, edit rng) else continue
    try_damage(coder, group, draw_losses(coder, edit rng), edit rng)
    if shape.last_size < shape.shard_size {
      numbers = with_last_shard(coder, draw_losses(coder, edit rng), edit rng)
      try_damage(coder, group, numbers, edit rng)
    }
  }
}

fn try_shape(shape: Shape, edit rng: random.Rng) {
  try_drawn_damage(shape, shape.draw_group(edit rng), edit rng)
}

// With 1,000 shards lost, 1,999 can be damaged but not 2,000, each in a byte of its own.
fn try_scattered_damage() {
  var rng = random.new(8)
  coder = Coder(50_000, 5000, 2000, Options { memory_limit: least_memory(50_000, 5000, none) })
  data = List.filled_by(50_000, _ => rng.bytes(2000))
  group = data + coder.encode(data)
  for count in [0, 1999, 2000] {
    var shards = group.map(shard => some(shard))
    for number in 0..1000 { shards[number] = none }
    damaged = List.filled_by(count, i => 1000 + 27 * i)
    for i, number in damaged {
      if edit shards[number] is some(shard) { shard[i] ^= 1 }
    }

    try_answers(
      coder,
      group,
      shards,
      if count < 2000 { :found(damaged) } else { :refused(:too_much_damage) },
    )
  }
}

fn main() {
  try_scattered_damage()

  var rng = random.new(1)
  for data_shards in [1, 20_000, 32_768, 32_769, 60_000, 65_533] {
    try_shape(Shape(data_shards, 65_536 - data_shards, 131), edit rng)
  }

  for parity_shards in [16, 16_384] {
    group = overflowing_group(parity_shards, edit rng)
    try_drawn_damage(Shape(65_536 - parity_shards, parity_shards, group[0].size), group, edit rng)
  }

  // A stream's longest piece is 1 MiB.
  try_shape(Shape(18, 5, (5 << 19) + 77), edit rng)
  for _ in 0..200 { try_shape(draw_shape(group_bytes, edit rng), edit rng) }

  // The rest have a short last shard.
  rng = random.new(2)
  try_shape(Shape(60_000, 5536, 385, last_size: 129), edit rng)
  try_shape(Shape(16, 5, (5 << 19) + 77, last_size: (1 << 20) + 1), edit rng)
  for _ in 0..50 { try_shape(draw_short_shape(group_bytes, edit rng), edit rng) }
}
