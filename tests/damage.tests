import erasure { Coder, Method, Options }
import random { Rng }
import ./groups {
  Filling, least_memory, make_data, pick_last_size, pick_losses, right_size, without,
}
import ./model
import ./small_groups { bytes, coder_for, group_b }
import ./watcher { Answer }

// The answer that every call gives. A heal has to leave a sound group that differs from the
// survivors in just the shards that it reports, or else change nothing.
fn answer(coder: Coder, shards: [List<u8>?]) -> Answer {
  checked = Answer.found(coder.check(shards)) catch problem { :refused(problem) }
  var healed = copy shards
  expect checked == (Answer.found(coder.heal(edit healed)) catch problem { :refused(problem) })
  if checked is :found(damaged) {
    group = healed.map(shard => shard else panic("a heal fills in every shard"))
    expect group[coder.data_shards..] == coder.encode(group[..coder.data_shards])
    for number, slot in shards {
      expect damaged.has(number) == (slot is some(shard) and shard != group[number])
    }
  } else {
    expect healed == shards
  }

  // A stream has no wrong sizes, so it's told that those shards are lost.
  usable = without_wrong_sizes(coder, shards)
  if usable.size == coder.total_shards() {
    expect watcher.check(coder, usable).0 == match checked {
      :found(damaged) => :found(damaged.filter(number => usable[number] is not none))
      :refused(_) => checked
    }
  }

  checked
}

fn without_wrong_sizes(coder: Coder, shards: [List<u8>?]) -> List<List<u8>?> {
  List.filled_by(shards.size, number => {
    if shards[number]?.size == right_size(coder, number) { shards[number] } else { none }
  })
}

// Whether the calls report these shards, and a heal gives back the original group.
fn restores(coder: Coder, group: [List<u8>], shards: [List<u8>?], damaged: [Int]) -> Bool {
  expect answer(coder, shards) == :found(copy damaged)
  var healed = copy shards
  _ = coder.heal(edit healed)
  healed == without(group, [])
}

fn group_a() -> List<List<u8>> {
  [
    bytes("Moby"),
    bytes("Emma"),
    bytes("Ruth"),
    bytes("Iago"),
    [0x00, 0x51, 0x63, 0xcf, 0x4a],
    [0x00, 0xc9, 0xfa, 0x87, 0x14],
    [0x00, 0x75, 0x46, 0x6e, 0xf5],
    [0x00, 0x9e, 0x0e, 0xe6, 0x5d],
    [0x00, 0xd7, 0xbe, 0x6e, 0x01],
  ]
}

fn changed(group: [List<u8>], lost: [Int], changes: [(Int, List<u8>)]) -> List<List<u8>?> {
  var shards = without(group, lost)
  for (number, shard) in changes { shards[number] = shard }
  shards
}

test "an untouched group has no damage, even with shards lost" {
  coder = coder_for(4, 5, 4)
  expect restores(coder, group_a(), without(group_a(), []), [])
  expect restores(coder, group_a(), without(group_a(), [0, 1, 6, 8]), [])
}

test "damage is found in data and in parity, which a plain repair still trusts" {
  coder = coder_for(4, 5, 4)
  var shards = changed(group_a(), [], [(1, bytes("Emmy")), (8, [0x00, 0xd7, 0xbe, 0x6e, 0x00])])
  expect restores(coder, group_a(), shards, [1, 8])
  coder.repair(edit shards)
  expect shards[1] == bytes("Emmy")
}

test "swapped shards are found, but not with the last spare shard" {
  (coder, swapped) = (coder_for(4, 5, 4), [(0, bytes("Ruth")), (2, bytes("Moby"))])
  expect restores(coder, group_a(), changed(group_a(), [], swapped), [0, 2])
  expect answer(coder, changed(group_a(), [5], swapped)) == :refused(:too_much_damage)

  three = [(0, bytes("Toby")), (1, bytes("Emmy")), (2, bytes("Ruts"))]
  expect answer(coder, changed(group_a(), [], three)) == :refused(:too_much_damage)
}

test "a shard of the wrong size counts as lost, and is reported" {
  coder = coder_for(4, 5, 4)
  var shards = changed(group_a(), [4], [(0, bytes("Toby")), (3, bytes("Iag"))])
  expect restores(coder, group_a(), shards, [0, 3])
  expect coder.repair(edit shards) fails :wrong_size(3)
}

test "a check needs spare parity" {
  (coder, parity) = (coder_for(4, 5, 4), [4, 5, 6, 7, 8])
  expect answer(coder, without(group_a(), parity)) == :refused(:no_spare_parity)
  expect answer(coder, without(group_a(), [0, 1, 2, 3, 4, 5])) == :refused(:too_many_lost(6))
  expect answer(coder, changed(group_a(), parity, [(3, bytes("Iag"))]))
    == :refused(:too_many_lost(6))
  expect answer(Coder(4, 0, 4), without(group_a()[..4], [])) == :refused(:no_spare_parity)
}

test "a list of the wrong length is refused" {
  expect answer(Coder(4, each(4, 6), 4), without(group_a(), [])) is :refused(:wrong_count(8 | 10))
}

test "the same value under another shift is damage, and so is parity that no data gives" {
  coder = coder_for(1, 3, 2)
  group: List<List<u8>> = [bytes("AB"), [0, 0x41, 0x42], [0, 0x41, 0x42], [0, 0x41, 0x42]]
  for number in 1..4 {
    expect restores(coder, group, changed(group, [], [(number, [0x01, 0x42, 0x42])]), [number])
    expect restores(coder, group, changed(group, [], [(number, [0xff, 0x41, 0x42])]), [number])
  }

  impossible: List<List<u8>?> = [none, [1, 0, 0], [1, 0, 0], [1, 0, 0]]
  expect answer(coder, impossible) == :refused(:too_much_damage)
  expect answer(coder, [some(bytes("AB"))] + impossible[1..]) == :refused(:too_much_damage)
}

test "a value that overflows a word isn't damage, and an odd last byte can be" {
  coder = coder_for(2, 3, 3)
  group: List<List<u8>> = [
    [0x00, 0xfe, 0x07],
    [0x01, 0x00, 0xff],
    [0x01, 0x00, 0x00, 0x84, 0x7c],
    [0x00, 0x02, 0xfe, 0x84, 0x84],
    [0x00, 0x11, 0xef, 0x8b, 0x40],
  ]

  expect restores(coder, group, without(group, []), [])
  expect restores(coder, group, changed(group, [], [(2, [0x00, 0x00, 0x00, 0x84, 0x7c])]), [2])
  expect restores(coder, group, changed(group, [], [(1, [0x01, 0x00, 0xfe])]), [1])
}

test "empty shards can only be lost or of the wrong size" {
  expect answer(Coder(2, 3, 0), changed(make_data(5, 0), [1], [(3, [0])])) == :found([3])
}

test "damage is found in a short last shard, and beside one" {
  coder = coder_for(3, 3, 4, last: 2)
  expect restores(coder, group_b(), without(group_b(), []), [])
  expect restores(coder, group_b(), changed(group_b(), [], [(2, bytes("Ox"))]), [2])
  expect restores(coder, group_b(), changed(group_b(), [], [(0, bytes("Toby"))]), [0])
}

test "a short last shard that's been filled out has the wrong size, and is cut back" {
  (coder, filled) = (coder_for(3, 3, 4, last: 2), [(2, bytes("Oz") + [0, 0])])
  expect restores(coder, group_b(), changed(group_b(), [], filled), [2])
  expect answer(coder, changed(group_b(), [0, 1], filled)) == :refused(:no_spare_parity)
}

test "an empty last shard still counts as one, if it's lost or of the wrong size" {
  coder = coder_for(3, 3, 4, last: 0)
  data = group_b()[..2] + [bytes("")]
  group = data + coder.encode(data)
  expect restores(coder, group, changed(group, [], [(0, bytes("Toby"))]), [0])
  expect restores(coder, group, without(group, [2, 3]), [])
  expect restores(coder, group, changed(group, [], [(2, [0])]), [2])
  expect answer(coder, changed(group, [2], [(0, bytes("Toby"))])) == :refused(:too_much_damage)
  expect answer(coder, without(group, [0, 1, 2])) == :refused(:no_spare_parity)
  expect answer(coder, without(group, [0, 1, 2, 3])) == :refused(:too_many_lost(4))
}

// Filled out with zeros, the last shard would be the only damaged one. But mending it would take a
// byte that it doesn't have.
test "parity of a longer last shard is too much damage, whether that shard is lost or not" {
  (last, at) = each((0, 0), (0, 299), (1, 1), (128, 128), (130, 131), (130, 256), (299, 299))
  coder = coder_for(2, 3, 300, last)
  var group = make_data(2, 300)
  group[1][last..].fill(0)
  group[1][at] = 1
  group += model.parity(group, 3)
  group[1].truncate(last)
  for lost in [List<Int>(), [1], [0, 1]] {
    expect answer(coder, without(group, lost)) == :refused(:too_much_damage)
  }
}

// `other` takes a shard from another sound group, and `shift` keeps the values of a frame of
// parity.
type Harm = lose | resize | bit | byte | noise | zeros | other | shift

fn harmed(take shard: List<u8>, other: [u8], harm: Harm, edit rng: Rng) -> List<u8>? {
  if shard.is_empty() {
    return if harm is :resize { [0] } else if harm is :lose { none } else { shard }
  }

  at = rng.below(shard.size)
  match harm {
    :lose => return none
    :resize => if rng.below(2) == 0 { shard.truncate(at) } else { shard.push(0) }
    :bit => shard[at] ^= u8(1 << rng.below(8))
    :byte => shard[at] = u8((rng.below(3) + 255) % 256)
    :noise => shard = rng.bytes(shard.size)
    :zeros => shard.fill(0)
    :other => shard = copy other
    :shift => {
      start = at / 129 * 129
      shard[start] +%= 1
      for word in start + 1..min(start + 129, shard.size - 1) by 2 {
        shard.store_le16(word, shard.load_le16(word) +% 1)
      }
    }
  }

  shard
}

fn modeled_answer(coder: Coder, shards: [List<u8>?]) -> Answer {
  usable = without_wrong_sizes(coder, shards)
  lost = usable.count(shard => shard is none)
  if lost > coder.parity_shards { return :refused(:too_many_lost(lost)) }
  if lost == coder.parity_shards { return :refused(:no_spare_parity) }
  group = model.nearest_group(usable, coder.data_shards, coder.shard_size, coder.last_shard_size)
    else return :refused(:too_much_damage)
  numbers = List.filled_by(shards.size, number => number)
  :found(numbers.filter(number => shards[number] is some(shard) and shard != group[number]))
}

// Harms this many shards. The kind of harm changes after one in `streak` of them.
fn harm_some(
  group: [List<u8>],
  other: [List<u8>],
  count: Int,
  streak: Int,
  edit rng: Rng,
) -> List<List<u8>?> {
  var shards = without(group, []), harm = Harm.other
  for number in pick_losses(group.size, count, rng.next()) {
    if rng.below(streak) == 0 { harm = Harm.all[rng.below(Harm.all.size)] }
    shards[number] = harmed(group[number], other[number], harm, edit rng)
  }

  shards
}

// Small shards of extreme bytes make it likely that heavy damage is near another sound group. If
// the last shard is short, the other group has all of it and gives more of its shards, so that they
// may agree on data that goes past the end.
test "any harm to a small group gets the plain checker's answer" (seed: u64) {
  set_time_limit(120s)
  var rng = random.new(seed)
  for round in 0..26 {
    is_short = round % 2 == 1
    (count, spare, size) = (1 + rng.below(3), rng.below(6), [1, 2, 3, 4, 131][rng.below(5)])
    last = if is_short { pick_last_size(size, edit rng) } else { size }
    coder = Coder(count, spare, size, Options { method: Method.all[rng.below(2)] }, last)
    var data = make_data(count, size, Filling.all[rng.below(4)], seed)
    others = if is_short { copy data } else { make_data(count, size, :extremes) }
    data[count - 1].truncate(last)
    group = data + model.parity(model.filled_out(data, size), spare)
    other = others + model.parity(others, spare)

    (most, streak) = if is_short { (group.size, 3) } else { (spare + 1, 2) }
    shards = harm_some(group, other, rng.below(most + 1), streak, edit rng)
    expect answer(coder, shards) == modeled_answer(coder, shards)
  }
}

type Count = Int where 1 <= it <= 40
type ShardSize = Int where 1 <= it <= 700
type Threads = Int where 1 <= it <= 5

test "as much harm as the rule allows is found, under any options" (
  count: Count,
  spare: Count,
  size: ShardSize,
  filling: Filling,
  method: Method?,
  threads: Threads,
  extra: u16,
  seed: u64,
) {
  memory_limit = least_memory(count, spare, method) + 4 * Int(extra)
  var rng = random.new(seed), data = make_data(count, size, filling, seed)
  last = each(size, pick_last_size(size, edit rng))
  coder = Coder(count, spare, size, Options { memory_limit, threads, method }, last)
  data[count - 1].truncate(last)
  group = data + coder.encode(data)
  var shards = without(group, []), room = spare - 1, damaged = List<Int>()
  for number in pick_losses(group.size, group.size, seed) {
    (shard, harm) = (group[number], Harm.all[rng.below(Harm.all.size)])
    slot = harmed(shard, shard, harm, edit rng)
    cost = if slot == shard { 0 } else if harm is :lose | :resize { 1 } else { 2 }
    if cost == 0 or cost > room { continue }
    room -= cost
    shards[number] = slot
    if harm is not :lose { damaged.push(number) }
  }

  expect restores(coder, group, shards, damaged.sorted())
}

// The first pass leaves a frame at a word that shows nothing new, so it only finds shard 0.
test "damage that's hidden behind other damage in the same frame is found" {
  coder = coder_for(6, each(6, 7), 300)
  data = make_data(6, 300)
  var group = data + coder.encode(data)
  for edit byte in group[0] { byte ^= 1 }
  (found, traffic) = watcher.check(coder, without(group, []))
  expect found == :found([0]) and traffic.most_passes() == 2

  group[4][200] ^= 1
  group[8][100] ^= 1
  if coder.parity_shards == 7 {
    expect answer(coder, without(group, [])) == :found([0, 4, 8])
    expect watcher.check(coder, without(group, [])).1.most_passes() == 3
  } else {
    expect answer(coder, without(group, [])) == :refused(:too_much_damage)
  }
}

// The shards agree, but on data with a word of 65,536, which is -1, or with too large a last byte.
test "data that can't exist is too much damage, in any frame, whether its shard is lost or not" {
  coder = coder_for(2, 3, 301)
  (at, value) = each((11, -1), (140, -1), (269, -1), (303, 256))
  var group = make_data(2, 301, :zeros) + make_data(3, coder.parity_size(), :zeros)
  for number in 2..5 {
    group[number].store_le16(at, u16((value * model.shares(2, number)[1]).floor_mod(65_537)))
  }

  for lost in [List<Int>(), [1], [0, 1]] {
    expect answer(coder, without(group, lost)) == :refused(:too_much_damage)
  }
}

fn check_zeros(lost: [Int]) -> List<Int> {
  Coder(3, 3, 4).check_streamed(lost, (_, _, edit piece) => piece.fill(0))
}

test "a stream's losses may be in any order and repeated, but have to be in the group" {
  expect check_zeros([4, 1, 4, 1]) == []
  expect check_zeros([6]) fails :no_such_shard(6)
  expect check_zeros([0, 1, 2, 3, -1]) fails :no_such_shard(-1)
}

data ReadFailed {}

// With a damaged source, the first pass makes 9 fetches and the second 8.
test "a failed fetch stops a check in any pass, and reaches its caller" {
  (shards, failing) = (changed(group_a(), [], [(1, bytes("Emmy"))]), each(1..=17))
  var fetches = 0
  expect Coder(4, 5, 4).check_streamed([], (number, _, edit piece) => {
    fetches += 1
    if fetches == failing { fail ReadFailed {} }
    piece.copy_from(shards[number] else panic("nothing is lost"))
  }) fails ReadFailed {}

  expect fetches == failing
}

test "a stream gives up on shards that show new damage each time that they're read" {
  var passes = 0
  expect Coder(4, 20, 2).check_streamed([], (number, _, edit piece) => {
    piece.fill(0)
    if number == 0 { passes += 1 }
    if number == 10 + passes { piece[1] = 1 }
  }) fails :too_much_damage

  expect passes == 3
}
