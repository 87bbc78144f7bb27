import erasure { Coder, Method, Options }
import sim
import ./groups { least_memory, make_data, pick_losses, without }
import ./model

type DataShards = Int where 1 <= it <= 40
type ParityShards = Int where 1 <= it <= 40
type ShardSize = Int where 0 <= it <= 1500
type Threads = Int where 1 <= it <= 5

test "a limit is refused only below the least that it reports" (
  count: DataShards,
  spare: ParityShards,
  method: Method?,
) {
  least = least_memory(count, spare, method)
  expect Coder(count, spare, 1 << 40, Options { memory_limit: least, method }) succeeds
  expect Coder(count, spare, 1, Options {
    memory_limit: least - 1,
    method,
  }) fails :memory_too_small(_)
}

test "the default limit is enough for every shape of group" {
  for (count, spare) in [(1, 65_535), (32_768, 32_768), (65_536, 0)] {
    expect least_memory(count, spare, none) <= Options {}.memory_limit
  }
}

test "the defaults are the README's" {
  expect Options {} == Options { memory_limit: 256 * 1024 * 1024, threads: 4, method: none }
}

test "a call needs a thread" {
  expect Coder(1, 1, 1, Options { threads: 0 }) fails :no_threads
}

test "neither the limit nor the threads change a byte" (
  count: DataShards,
  spare: ParityShards,
  size: ShardSize,
  method: Method?,
  threads: Threads,
  extra: u16,
  seed: u64,
) {
  memory_limit = least_memory(count, spare, method) + 4 * Int(extra)
  coder = Coder(count, spare, size, Options { memory_limit, threads, method })
  data = make_data(count, size, seed: seed)
  parity = coder.encode(data)
  expect parity == model.parity(data, spare)

  var shards = without(data + parity, pick_losses(count + spare, spare, seed))
  coder.repair(edit shards)
  expect shards == without(data + parity, [])
}

// This counts every allocation, even those that are freed, so it's at least the peak.
test "all that a call allocates, but for the shards that it makes, fits in the limit" {
  (count, spare, size) = each((1, 1, 9000), (64, 64, 3000), (500, 12, 1000), (3, 509, 1000))
  method = each(Method.all)
  memory_limit = least_memory(count, spare, method) * each(2, 3, 9) / 2
  coder = Coder(count, spare, size, Options { memory_limit, method })
  data = make_data(count, size, :ones)
  var parity = List<List<u8>>()
  encoding = sim.bytes_allocated(() => { parity = coder.encode(data) })
  expect encoding - spare * coder.parity_size() <= memory_limit

  lost = pick_losses(count + spare, spare, 3)
  var shards = without(data + parity, lost)
  repairing = sim.bytes_allocated(() => coder.repair(edit shards))
  expect repairing - lost.sum(number => if number < count { size } else { coder.parity_size() })
    <= memory_limit
}

// This is the least limit that the first version asked for.
fn first_least_memory(count: Int, spare: Int, method: Method?) -> Int {
  total = count + spare
  scratch_rows = if spare == 0 or method is some(:direct) {
    1
  } else {
    2 << (spare - 1).bit_width()
  }

  4224 + (80 << (total - 1).bit_width()) + 256 * (scratch_rows + spare) + 129 * total
}

test "a limit that the first version accepted is still accepted" {
  methods: List<Method?> = [none, :direct, :transforms]
  method = each(methods)
  for bits in 0..=15 {
    for spare in [(1 << bits) - 1, 1 << bits, (1 << bits) + 1] {
      for count in [1, 2, 3, 1000, 65_536 - spare] {
        expect least_memory(count, spare, method) <= first_least_memory(count, spare, method)
      }
    }
  }
}

test "the largest limit and number of threads are no trouble" {
  options = Options {
    memory_limit: Int.max_value(),
    threads: Int.max_value(),
    method: each(Method.all),
  }

  data = make_data(20, 1000)
  expect Coder(20, 5, 1000, options).encode(data) == model.parity(data, 5)
}

test "the README's limits are enough" {
  methods: List<Method?> = [none, :direct, :transforms]
  method = each(methods)
  expect least_memory(50_000, 5000, method) <= 10_000_000
  expect least_memory(1, 65_535, method) <= 41_000_000
}

// The tables are largest when a domain is full or nearly empty, or nearly all of it is targets.
test "encodings and repairs fit in the least limit, with tens of thousands of shards" {
  set_time_limit(120s)
  (count, spare, method) = each(
    (50_000, 5000, Method.transforms),
    (32_768, 32_768, Method.transforms),
    (32_769, 32_767, Method.transforms),
    (32_768, 1, Method.transforms),
    (1, 65_535, Method.transforms),
    (1, 65_535, Method.direct),
    (65_535, 1, Method.direct),
  )

  memory_limit = least_memory(count, spare, method)
  coder = Coder(count, spare, 2, Options { memory_limit, method })
  data = make_data(count, 2)
  var parity = List<List<u8>>()
  encoding = sim.bytes_allocated(() => { parity = coder.encode(data) })
  expect encoding - spare * coder.parity_size() <= memory_limit

  (group, lost) = (data + parity, pick_losses(count + spare, spare, 3))
  var shards = without(group, lost)
  repairing = sim.bytes_allocated(() => coder.repair(edit shards))
  expect repairing - lost.sum(number => group[number].size) <= memory_limit
  expect shards == without(group, [])
  expect most_for_streams(coder, lost) <= memory_limit
}

// What a streamed encoding or a streamed repair allocates, whichever is more.
fn most_for_streams(coder: Coder, lost: [Int]) -> Int {
  encoding = sim.bytes_allocated(() => {
    coder.encode_streamed((_, _, edit piece) => piece.fill(0), (_, _, _) => {})
  })

  repairing = sim.bytes_allocated(() => {
    coder.repair_streamed(lost, (_, _, edit piece) => piece.fill(0), (_, _, _) => {})
  })

  max(encoding, repairing)
}

// A small group's tables leave little slack, so anything that each thread or piece took would show.
test "calls fit in the limit on any number of threads" {
  set_time_limit(120s)
  (threads, method) = (each(1, 7, 64, 1000), each(Method.all))
  memory_limit = least_memory(2, 2, method) * each(1, 20, 200)
  coder = Coder(2, 2, 64_000, Options { memory_limit, threads, method })
  data = make_data(2, 64_000, :ones)
  encoding = sim.bytes_allocated(() => { _ = coder.encode(data) })
  expect encoding - 2 * coder.parity_size() <= memory_limit
  expect most_for_streams(coder, [0, 2]) <= memory_limit
}

// What a check, a streamed check or a heal allocates, whichever is most. The group has `lost`
// losses and `damaged` shards with a flipped bit, and some of those are only found by a second
// pass.
fn most_for_checks(coder: Coder, lost: Int, damaged: Int) -> Int {
  data = make_data(coder.data_shards, coder.shard_size)
  var group = data + coder.encode(data)
  numbers = pick_losses(group.size, lost + damaged, 3)
  for index, number in numbers[lost..] {
    edit shard = group[number]
    header = Int(number >= coder.data_shards)
    for word in 0..=index % 3 { shard[header + 2 * word] ^= 1 }
  }

  var shards = without(group, numbers[..lost]), answers = List.filled(3, List<Int>())
  checking = sim.bytes_allocated(() => { answers[0] = coder.check(shards) })
  streaming = sim.bytes_allocated(() => {
    answers[1] = coder.check_streamed(numbers[..lost], (number, offset, edit piece) => {
      piece.copy_from(group[number][offset..offset + piece.size])
    })
  })

  healing = sim.bytes_allocated(() => { answers[2] = coder.heal(edit shards) })
  expect answers == List.filled(3, numbers[lost..].sorted())
  max(max(checking, streaming), healing - numbers[..lost].sum(number => group[number].size))
}

// The tables are largest when parity fills the domain, or half of it with stand-ins.
test "checks and heals fit in the limit, with as much damage as they can find" {
  set_time_limit(120s)
  (count, spare) = each((1, 1), (1, 3), (1, 511), (129, 256), (256, 256), (257, 255), (500, 12))
  method = each(Method.all)
  memory_limit = least_memory(count, spare, method) * each(1, 2)
  coder = Coder(count, spare, 300, Options { memory_limit, method })
  lost = each(0, spare / 2, spare - 1)
  expect most_for_checks(coder, lost, (spare - lost - 1) / 2) <= memory_limit
}

test "checks and heals fit in the least limit, with tens of thousands of shards" {
  set_time_limit(120s)
  (count, spare, method) = each(
    (50_000, 5000, Method.transforms),
    (32_768, 32_768, Method.transforms),
    (16_386, 32_768, Method.transforms),
    (1, 65_535, Method.direct),
    (65_529, 7, Method.direct),
  )

  memory_limit = least_memory(count, spare, method)
  coder = Coder(count, spare, 6, Options { memory_limit, method })

  // This leaves room for the longest answer.
  expect most_for_checks(coder, 0, 3) + 8 * (spare / 2) <= memory_limit
}

test "checks and heals fit in the limit on any number of threads" {
  set_time_limit(120s)
  (threads, method) = (each(1, 7, 1000), each(Method.all))
  memory_limit = least_memory(2, 4, method) * each(1, 20, 200)
  coder = Coder(2, 4, 64_000, Options { memory_limit, threads, method })
  expect most_for_checks(coder, 1, 1) <= memory_limit
}

// A copy of the last shard that was filled out would be far over the limit.
test "a short last shard takes no more memory, whether it's read or made" {
  (last, method) = (each(0, 20_001), each(Method.all))
  memory_limit = least_memory(2, 3, method)
  coder = Coder(2, 3, 40_000, Options { memory_limit, method }, last)
  var group = make_data(2, 40_000, :ones), parity = List<List<u8>>()
  group[1].truncate(last)
  encoding = sim.bytes_allocated(() => { parity = coder.encode(group) })
  expect encoding - 3 * coder.parity_size() <= memory_limit
  expect most_for_streams(coder, [1]) <= memory_limit

  group += parity
  var shards = without(group, [1])
  expect sim.bytes_allocated(() => coder.repair(edit shards)) - last <= memory_limit
  expect sim.bytes_allocated(() => { _ = coder.check(shards) }) <= memory_limit
  expect sim.bytes_allocated(() => {
    _ = coder.check_streamed([], (_, _, edit piece) => piece.fill(0))
  }) <= memory_limit

  shards[1] = none
  expect sim.bytes_allocated(() => { _ = coder.heal(edit shards) }) - last <= memory_limit
  expect shards == without(group, [])
}
