// Draws the shapes, options and losses that full_size.stet and full_damage.stet try.
import erasure { Coder, Method, Options }
import random { Rng }
import ./groups { least_memory, shuffled }
import ./known_groups

pub data Shape { data_shards: Int, parity_shards: Int, shard_size: Int, last_size: Int }

pub fn Shape.new(
  data_shards: Int,
  parity_shards: Int,
  shard_size: Int,
  last_size: Int? = none,
) -> Shape {
  Shape { data_shards, parity_shards, shard_size, last_size: last_size else shard_size }
}

// A number from 1 to about 2^bits. Small ones are as likely as large, and half are near a power of
// two.
fn draw(bits: Int, edit rng: Rng) -> Int {
  top = 1 << rng.below(bits + 1)
  if rng.below(2) == 0 { max(1, top + rng.below(5) - 2) } else { 1 + rng.below(top) }
}

// Its shards hold no more than about `bytes` in all.
pub fn draw_shape(bytes: Int, edit rng: Rng) -> Shape {
  data_shards = min(draw(16, edit rng), 65_535)
  parity_shards = min(draw(16, edit rng), 65_536 - data_shards)
  shard_size = 1 + rng.below(bytes / (data_shards + parity_shards + 64))
  Shape(data_shards, parity_shards, shard_size)
}

// The same, with a short last shard. Half end near their start, which leaves whole pieces empty.
pub fn draw_short_shape(bytes: Int, edit rng: Rng) -> Shape {
  shape = draw_shape(bytes, edit rng)
  size = shape.shard_size
  last_size = if rng.below(2) == 0 { rng.below(size) } else { (draw(9, edit rng) - 1) % size }
  Shape { ..shape, last_size }
}

pub fn Shape.draw_group(self, edit rng: Rng) -> List<List<u8>> {
  known_groups.make(@data_shards, @parity_shards, @shard_size, @last_size, edit rng)
}

// Direct solving takes a step for each data shard and parity shard together. This returns none if
// those are over `direct_steps`, which would take too long.
pub fn Shape.draw_coder(self, method: Method, direct_steps: Int, edit rng: Rng) -> Coder? {
  if method is :direct and @data_shards * @parity_shards > direct_steps { return none }
  memory_limit = least_memory(@data_shards, @parity_shards, method) + draw(28, edit rng) - 1
  options = Options { memory_limit, threads: draw(6, edit rng), method }
  Coder(@data_shards, @parity_shards, @shard_size, options, @last_size)
}

// Transforms skip the blocks that they don't need, so this loses whole blocks, a run or a comb.
pub fn draw_losses(coder: Coder, edit rng: Rng) -> List<Int> {
  total = coder.total_shards()
  (pattern, step, order) =
    (rng.below(3), draw(total.bit_width(), edit rng), shuffled(total, edit rng))
  var numbers = List.filled_by(total, number => number)
  numbers.sort_by_int(number => match pattern {
    0 => order[number / step]
    1 => (number + order[0]) % total
    else => number % step
  })

  numbers.truncate(coder.parity_shards)
  if rng.below(2) == 0 { numbers.truncate(draw(numbers.size.bit_width(), edit rng)) }
  numbers
}

// Puts the last data shard among these, if it isn't already.
pub fn with_last_shard(coder: Coder, take numbers: List<Int>, edit rng: Rng) -> List<Int> {
  last = coder.data_shards - 1
  if not numbers.has(last) { numbers[rng.below(numbers.size)] = last }
  numbers
}
