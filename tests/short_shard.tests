// Encodes and repairs groups whose last data shard is short. damage.tests checks and heals them.
import erasure { Coder, Method, Options }
import random
import ./groups { Filling, least_memory, make_data, pick_last_size, pick_losses, without }
import ./model
import ./small_groups { bytes, coder_for, group_b }
import ./watcher

// Both encodings give the group's parity.
fn expect_parity(coder: Coder, group: [List<u8>]) {
  (data, parity) = (group[..coder.data_shards], group[coder.data_shards..])
  expect coder.encode(data) == parity
  expect watcher.encode(coder, data).delivered == List.filled(data.size, List<u8>()) + parity
}

// Both repairs give back just the lost shards.
fn expect_restored(coder: Coder, group: [List<u8>], lost: [Int]) {
  var shards = without(group, lost)
  coder.repair(edit shards)
  expect shards == without(group, [])
  for number, shard in watcher.repair(coder, group, lost).delivered {
    expect shard == if lost.has(number) { group[number] } else { [] }
  }
}

fn filled_b() -> List<List<u8>> {
  var group = group_b()
  group[2] = [0x4f, 0x7a, 0x00, 0x00]
  group
}

test "a short last shard has the parity of one that's filled out with zeros" {
  coder = coder_for(3, 3, 4, last: 2)
  expect_parity(coder, group_b())
  expect_parity(Coder(3, 3, 4), filled_b())
  expect watcher.encode(coder, group_b()[..3]).reads.fetched.sum() == 10
}

test "it's repaired at its own size" {
  expect_restored(coder_for(3, 3, 4, last: 2), group_b(), [0, 2, 4])
}

test "a repair trusts a damaged survivor, where a heal refuses it" {
  coder = coder_for(3, 3, 4, last: 2)
  var shards = without(group_b(), [0])
  shards[1] = bytes("Emmb")
  expect coder.heal(edit shards) fails :too_much_damage
  coder.repair(edit shards)
  expect shards[0] == bytes("Mobz")
}

test "a coder that isn't given the last size rebuilds that shard filled out with zeros" {
  var shards = without(group_b(), [2])
  coder_for(3, 3, 4).repair(edit shards)
  expect shards[2] == [0x4f, 0x7a, 0x00, 0x00]
}

test "any other size is wrong for it, even the full size" {
  var group = filled_b()
  group[2].truncate(each(0, 1, 3, 4))
  var shards = without(group, [0])
  coder = Coder(3, 3, 4, last_shard_size: 2)
  expect coder.encode(group[..3]) fails :wrong_size(2)
  expect coder.repair(edit shards) fails :wrong_size(2)
  expect shards == without(group, [0])
}

test "its size is wrong for any other shard" {
  data = [bytes("Moby"), bytes("Oz"), bytes("Oz")]
  expect Coder(3, 3, 4, last_shard_size: 2).encode(data) fails :wrong_size(1)
}

test "zeros at its end are kept, though the parity doesn't show them" {
  last = each(bytes("O") + [0, 0], bytes("O"))
  group: List<List<u8>> = [
    bytes("Moby"),
    bytes("Emma"),
    last,
    [0x00, 0x4d, 0x08, 0xe9, 0xf4],
    [0x00, 0xf1, 0xfb, 0xa8, 0xa1],
    [0x00, 0x11, 0x7c, 0x27, 0x53],
  ]

  coder = coder_for(3, 3, 4, last.size)
  expect_parity(coder, group)
  expect_restored(coder, group, [2])
}

test "an empty one is never fetched or delivered, but counts as lost" {
  group: List<List<u8>> = [
    bytes("Moby"),
    bytes("Emma"),
    [],
    [0x00, 0xfe, 0x07, 0xe9, 0xf4],
    [0x00, 0x49, 0x54, 0xa8, 0xa1],
    [0x00, 0x6a, 0xd4, 0x27, 0x53],
  ]

  coder = coder_for(3, 3, 4, last: 0)
  expect_parity(coder, group)
  expect_restored(coder, group, [0, 1, 2])
  expect watcher.repair(coder, group, [0]).reads.fetched == [0, 4, 0, 5, 0, 0]

  var shards = without(group, [0, 1, 2, 3])
  expect coder.repair(edit shards) fails :too_many_lost(4)
  expect watcher.repair(coder, group, [0, 1, 2, 3]) fails :too_many_lost(4)
}

test "its size has to be from 0 up to the others', which is the default" {
  for last in [5, -1, Int.max_value(), Int.min_value()] {
    expect Coder(3, 3, 4, last_shard_size: last) fails :invalid_group
  }

  expect Coder(3, 3, 4).last_shard_size == 4
  expect_parity(Coder(3, 3, 4, last_shard_size: 4), filled_b())
  expect Coder(3, 3, 0, last_shard_size: 0) succeeds
}

test "a wide group streams only the bytes that it has" {
  set_time_limit(120s)
  coder = Coder(20_000, 2000, 1000, last_shard_size: 129)
  var group = make_data(20_000, 1000)
  group[19_999].truncate(129)
  encoding = watcher.encode(coder, group)
  expect encoding.reads.fetched.sum() == 19_999_129

  group.extend(encoding.delivered[20_000..])
  rebuilt = watcher.repair(coder, group, List.filled_by(2000, i => 18_000 + i)).delivered
  expect rebuilt.sum(shard => shard.size) == 1_999_129
  expect rebuilt[18_000..20_000] == group[18_000..20_000]
}

test "a repair that comes to a byte past its end fails, and changes nothing" {
  (last, at) = each((0, 0), (0, 699), (1, 1), (128, 128), (130, 131), (130, 512), (699, 699))
  coder = coder_for(2, 2, 700, last)
  var group = make_data(2, 700)
  group[1][last..].fill(0)
  group[1][at] = 1
  group += model.parity(group, 2)
  for lost in [[1, 3], [0, 1]] {
    var shards = without(group, lost)
    expect coder.repair(edit shards) fails :damaged
    expect shards == without(group, lost)
    expect watcher.repair(coder, group, lost) fails :damaged
  }
}

type Count = Int where 1 <= it <= 36
type ShardSize = Int where 0 <= it <= 900
type Threads = Int where 1 <= it <= 5

test "any last size gives the plain encoder's parity and is restored, under any options" (
  count: Count,
  spare: Count,
  size: ShardSize,
  filling: Filling,
  method: Method?,
  threads: Threads,
  extra: u16,
  seed: u64,
) {
  var rng = random.new(seed), data = make_data(count, size, filling, seed)
  last = pick_last_size(size, edit rng)
  data[count - 1].truncate(last)
  memory_limit = least_memory(count, spare, method) + 4 * Int(extra)
  coder = Coder(count, spare, size, Options { memory_limit, threads, method }, last)
  group = data + model.parity(model.filled_out(data, size), spare)
  expect_parity(coder, group)

  var lost = pick_losses(group.size, spare, seed)
  expect_restored(coder, group, lost)
  lost[0] = count - 1
  expect_restored(coder, group, lost)
}
