import erasure { Coder, Method, Options, Problem }
import ./groups { Filling, least_memory, make_data, pick_losses, without }
import ./model
import ./small_groups { bytes }

type DataShards = Int where 1 <= it <= 24
type ParityShards = Int where 0 <= it <= 24
type ShardSize = Int where 0 <= it <= 300

fn restores(coder: Coder, group: [List<u8>], lost: [Int]) -> Bool {
  var shards = without(group, lost)
  coder.repair(edit shards)
  shards == without(group, [])
}

test "parity matches the plain encoder's" (
  count: DataShards,
  spare: ParityShards,
  size: ShardSize,
  filling: Filling,
  seed: u64,
) {
  data = make_data(count, size, filling, seed)
  expected = model.parity(data, spare)
  for method in Method.all {
    expect Coder(count, spare, size, Options { method }).encode(data) == expected
  }
}

test "as many losses as there are parity shards are restored" (
  count: DataShards,
  spare: ParityShards,
  size: ShardSize,
  filling: Filling,
  seed: u64,
  method: Method?,
) {
  coder = Coder(count, spare, size, Options { method })
  data = make_data(count, size, filling, seed)
  expect restores(coder, data + coder.encode(data), pick_losses(count + spare, spare, seed))
}

test "in a small group, each set of losses is restored, or refused if it's too large" {
  (count, spare) = each((1, 3), (3, 5), (5, 4), (7, 1), (2, 0))
  coder = Coder(count, spare, 5, Options { method: each(Method.all) })
  data = make_data(count, 5)
  group = data + coder.encode(data)
  for mask in 0..1 << group.size {
    lost = List.filled_by(group.size, number => number).filter(number => (mask >> number) & 1 == 1)
    if lost.size <= spare {
      expect restores(coder, group, lost)
    } else {
      var shards = without(group, lost)
      expect coder.repair(edit shards) fails :too_many_lost(_)
      expect shards == without(group, lost)
    }
  }
}

test "in a wide group, each method restores the parity that the other made" {
  (count, spare, lost) = each((1000, 24, 24), (700, 300, 3), (300, 260, 260), (5, 900, 900))
  (first, second) = each((Method.direct, Method.transforms), (Method.transforms, Method.direct))
  data = make_data(count, 6, each(Filling.noise, Filling.ones))
  group = data + Coder(count, spare, 6, Options { method: first }).encode(data)
  coder = Coder(count, spare, 6, Options { method: second })
  expect restores(coder, group, pick_losses(count + spare, lost, 1))
}

test "a run of losses is restored, wherever it starts" {
  coder = Coder(40, 16, 2, Options { method: :transforms })
  data = make_data(40, 2)
  group = data + coder.encode(data)
  length = each(1, 7, 16)
  for start in 0..=group.size - length {
    expect restores(coder, group, List.filled_by(length, i => start + i))
  }
}

test "data whose parity overflows in every frame is restored" {
  // Shard 2 is u * shard 0 + v * shard 1, so pairs of words can be found that give it any value.
  [u, v] = model.shares(2, 2) else panic("there are two data shards")
  var data: List<List<u8>> = [[], []]
  for at in 0..200 {
    wanted = if at < 64 { 65_536 } else { 65_536 - at % 64 }
    var second = 0
    while (u * at + v * second) % 65_537 != wanted { second += 1 }
    data[0].put_le16(u16(at))
    data[1].put_le16(u16(second))
  }

  coder = Coder(2, 1, 400, Options { method: each(Method.all) })
  parity = coder.encode(data)
  expect [0, 129, 258, 387].map(at => parity[0][at]) == [1, 64, 64, 8]
  expect restores(coder, data + parity, [each(0..3)])
}

test "a group's shape is checked" {
  expect Coder(0, 1, 1) fails :invalid_group
  expect Coder(1, -1, 1) fails :invalid_group
  expect Coder(1, 1, -1) fails :invalid_group
  expect Coder(60_000, 5537, 1) fails :invalid_group
  expect Coder(Int.max_value(), Int.max_value(), 1) fails :invalid_group
  expect Coder(60_000, 5536, 1).total_shards() == 65_536
}

test "shards of the wrong number or size are refused" {
  coder = Coder(2, 1, 2)
  expect coder.encode([[1, 2]]) fails :wrong_count(2)
  expect coder.encode([[1, 2], [3]]) fails :wrong_size(1)

  var too_few = without([[1, 2], [3, 4]], [0])
  expect coder.repair(edit too_few) fails :wrong_count(3)
  var short_parity = without([[1, 2], [3, 4], [5, 6]], [0])
  expect coder.repair(edit short_parity) fails :wrong_size(2)
}

test "so are shards that are too many or too long" {
  coder = Coder(2, 1, 2)
  expect coder.encode([[1, 2], [3, 4], [5, 6]]) fails :wrong_count(2)
  expect coder.encode([[1, 2, 3], [4, 5]]) fails :wrong_size(0)

  var too_many = without([[1, 2], [3, 4], [0, 5, 6], [0, 7, 8]], [0])
  expect coder.repair(edit too_many) fails :wrong_count(3)
  var long_data = without([[1, 2], [3, 4, 5], [0, 6, 7]], [0])
  expect coder.repair(edit long_data) fails :wrong_size(1)
}

fn message_of<T>(call: fn() -> T fails Problem) -> Text {
  _ = call() catch problem { return "{problem}" }
  panic("the call should fail")
}

test "a refusal says what's wrong" {
  coder = Coder(3, 3, 4, last_shard_size: 2)
  expect message_of(() => coder.encode([bytes("Moby"), bytes("Emma")]))
    == "there should be 3 shards"
  expect message_of(() => coder.encode([bytes("Moby"), bytes("Emm"), bytes("Oz")]))
    == "shard 1 has the wrong size"
  expect message_of(() => coder.check_streamed([6], (_, _, edit piece) => piece.fill(0)))
    == "the group has no shard 6"
  expect message_of(() => Coder(3, 3, 4, Options { threads: 0 }, 2))
    == "the option threads has to be at least 1"
}

test "a limit that's too small is refused with the least that would do" {
  cases: List<(Int, Int, Method?, Int)> = [
    (50_000, 5000, none, 9_657_089),
    (50_000, 5000, :direct, 5_890_377),
    (3, 2, none, 4741),
    (3, 2, :direct, 3395),
  ]

  for (count, spare, method, least) in cases {
    expect message_of(() => Coder(count, spare, 4, Options { memory_limit: 0, method }))
      == "this group needs a memory_limit of at least {least} bytes"
  }
}

test "parity that stands for impossible data is reported, and nothing changes" {
  // With one data shard, parity is a copy of it. This copy holds 65,536.
  group: List<List<u8>> = [[0, 0], [1, 0, 0], [0, 0, 0]]
  var shards = without(group, [0, 2])
  expect Coder(1, 2, 2).repair(edit shards) fails :damaged
  expect shards == without(group, [0, 2])
}

// These bytes were worked out by another program. If this fails, parity that's already stored is
// worthless.
test "the format of parity doesn't change" {
  data: List<List<u8>> = [copy "Moby!".bytes, copy "Emma?".bytes, [255, 255, 0, 0, 255]]
  expect Coder(3, 3, 5, Options { method: each(Method.all) }).encode(data) == [
    [0, 252, 7, 233, 244, 0, 227],
    [0, 72, 83, 168, 161, 160, 112],
    [0, 105, 211, 39, 83, 158, 80],
  ]
}

// Six frames make several pieces under the least limit, and go to several workers under a large
// one.
test "impossible data is reported from any frame of any lost shard" {
  (lost, frame, method) = (each(0..2), each(0..6), each(Method.all))
  memory_limit = each(least_memory(2, 2, method), 1 << 20)
  coder = Coder(2, 2, 700, Options { memory_limit, method })

  // This is the parity of data that's zero, but for one word of 65,536, which is -1.
  var group = make_data(2, 700, :zeros) + make_data(2, coder.parity_size(), :zeros)
  for number in 2..4 {
    group[number].store_le16(129 * frame + 11, u16(65_537 - model.shares(2, number)[lost]))
  }

  var shards = without(group, [0, 1])
  expect coder.repair(edit shards) fails :damaged
  expect coder.repair_streamed(
    [0, 1],
    (number, offset, edit piece) => piece.copy_from(group[number][offset..offset + piece.size]),
    (_, offset, piece) => { expect offset + piece.size <= 128 * frame },
  ) fails :damaged
}

test "so is an odd last byte that comes out too large, in whichever strip it is" {
  method = each(Method.all)
  memory_limit = each(least_memory(1, 1, method), 1 << 20)
  coder = Coder(1, 1, each(1, 641, 767), Options { memory_limit, method })
  var group = make_data(1, coder.shard_size, :zeros) + make_data(1, coder.parity_size(), :zeros)
  group[1][coder.parity_size() - 1] = 1
  expect repaired(coder, group, [0]) is none
}

fn repaired(coder: Coder, group: [List<u8>], lost: [Int]) -> List<List<u8>?>? {
  var shards = without(group, lost)
  coder.repair(edit shards) catch :damaged { return none }
  shards
}

test "both methods make the same of parity that holds any bytes at all" (
  count: DataShards,
  spare: ParityShards,
  size: ShardSize,
  filling: Filling,
  seed: u64,
) {
  direct = Coder(count, spare, size, Options { method: :direct })
  transforms = Coder(count, spare, size, Options { method: :transforms })
  group = make_data(count, size, filling) + make_data(spare, direct.parity_size(), filling, seed)
  lost = pick_losses(count + spare, spare, seed)
  expect repaired(direct, group, lost) == repaired(transforms, group, lost)
}

test "more parity can be added to a group later" {
  data = make_data(100, 131)
  all = Coder(100, 500, 131).encode(data)
  spare = each(1, 28, 29, 157)
  expect Coder(100, spare, 131, Options { method: each(Method.all) }).encode(data) == all[..spare]
}
