// Helpers that make groups of shards and lose some of them. The tests share these with the programs
// that the scripts in test/ build.
import erasure { Coder, Method, Options }
import random

// Data near the ends of a word's range is the likeliest to overflow one.
pub type Filling = noise | zeros | ones | extremes

pub fn make_data(
  count: Int,
  size: Int,
  filling: Filling = :noise,
  seed: u64 = 1,
) -> List<List<u8>> {
  var rng = random.new(seed)
  List.filled_by(count, _ => List.filled_by(size, _ => match filling {
    :noise => u8(rng.below(256))
    :zeros => 0
    :ones => 255
    :extremes => u8((rng.below(3) + 255) % 256)
  }))
}

pub fn right_size(coder: Coder, number: Int) -> Int {
  if number >= coder.data_shards { return coder.parity_size() }
  if number == coder.data_shards - 1 { coder.last_shard_size } else { coder.shard_size }
}

// Any size that a last shard can have, with those at the edges of frames and shards the likeliest.
pub fn pick_last_size(size: Int, edit rng: random.Rng) -> Int {
  at = rng.below(size + 1)
  [0, size, max(0, size - 1), at / 128 * 128, at, at][rng.below(6)]
}

pub fn shuffled(total: Int, edit rng: random.Rng) -> List<Int> {
  var numbers = List.filled_by(total, number => number)
  rng.shuffle(edit numbers)
  numbers
}

pub fn pick_losses(total: Int, count: Int, seed: u64) -> List<Int> {
  var rng = random.new(seed), numbers = shuffled(total, edit rng)
  numbers.truncate(count)
  numbers
}

pub fn without(group: [List<u8>], lost: [Int]) -> List<List<u8>?> {
  var shards = group.map(shard => some(shard))
  for number in lost { shards[number] = none }
  shards
}

// The least limit that's accepted, which is what a refusal reports.
pub fn least_memory(count: Int, spare: Int, method: Method?) -> Int {
  _ = Coder(count, spare, 1, Options { memory_limit: 0, method }) catch :memory_too_small(least) {
    return least
  }

  panic("no work fits in no memory")
}

// Takes the place of `expect` in code that's also built into a program.
pub fn insist(holds: Bool, coder: Coder, otherwise: Str) {
  if not holds {
    panic("with {coder.data_shards} + {coder.parity_shards} shards, {otherwise}")
  }
}
