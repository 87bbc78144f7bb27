import erasure { Coder, Method, Options, Problem }
import ./groups { least_memory, make_data, without }

type Answer = found(List<Int>) | refused(Problem)

// The answer that every call gives.
fn answer(coder: Coder, shards: [List<u8>?]) -> Answer {
  Answer.found(coder.check(shards)) catch problem { :refused(problem) }
}

fn coder_for(count: Int, spare: Int, size: Int) -> Coder {
  method = each(Method.all)
  memory_limit = each(least_memory(count, spare, method), 1 << 20)
  Coder(count, spare, size, Options { memory_limit, method })
}

fn bytes(text: Str) -> List<u8> { copy text.bytes }

fn group_a() -> List<List<u8>> {
  [
    bytes("Moby"),
    bytes("Emma"),
    bytes("Ruth"),
    bytes("Iago"),
    [0x00, 0x51, 0x63, 0xcf, 0x4a],
    [0x00, 0xc9, 0xfa, 0x87, 0x14],
    [0x00, 0x75, 0x46, 0x6e, 0xf5],
    [0x00, 0x9e, 0x0e, 0xe6, 0x5d],
    [0x00, 0xd7, 0xbe, 0x6e, 0x01],
  ]
}

fn changed(group: [List<u8>], lost: [Int], changes: [(Int, List<u8>)]) -> List<List<u8>?> {
  var shards = without(group, lost)
  for (number, shard) in changes { shards[number] = shard }
  shards
}

test "an untouched group has no damage, even with shards lost" {
  coder = coder_for(4, 5, 4)
  expect answer(coder, without(group_a(), [])) == :found([])
  expect answer(coder, without(group_a(), [0, 1, 6, 8])) == :found([])
}

test "damage is found in data and in parity, which a plain repair still trusts" {
  coder = coder_for(4, 5, 4)
  var shards = changed(group_a(), [], [(1, bytes("Emmy")), (8, [0x00, 0xd7, 0xbe, 0x6e, 0x00])])
  expect answer(coder, shards) == :found([1, 8])
  coder.repair(edit shards)
  expect shards[1] == bytes("Emmy")
}

test "swapped shards are found, but not with the last spare shard" {
  (coder, swapped) = (coder_for(4, 5, 4), [(0, bytes("Ruth")), (2, bytes("Moby"))])
  expect answer(coder, changed(group_a(), [], swapped)) == :found([0, 2])
  expect answer(coder, changed(group_a(), [5], swapped)) == :refused(:too_much_damage)

  three = [(0, bytes("Toby")), (1, bytes("Emmy")), (2, bytes("Ruts"))]
  expect answer(coder, changed(group_a(), [], three)) == :refused(:too_much_damage)
}

test "a shard of the wrong size counts as lost, and is reported" {
  coder = coder_for(4, 5, 4)
  var shards = changed(group_a(), [4], [(0, bytes("Toby")), (3, bytes("Iag"))])
  expect answer(coder, shards) == :found([0, 3])
  expect coder.repair(edit shards) fails :wrong_size(3)
}

test "a check needs spare parity" {
  (coder, parity) = (coder_for(4, 5, 4), [4, 5, 6, 7, 8])
  expect answer(coder, without(group_a(), parity)) == :refused(:no_spare_parity)
  expect answer(coder, without(group_a(), [0, 1, 2, 3, 4, 5])) == :refused(:too_many_lost(6))
  expect answer(coder, changed(group_a(), parity, [(3, bytes("Iag"))]))
    == :refused(:too_many_lost(6))
  expect answer(Coder(4, 0, 4), without(group_a()[..4], [])) == :refused(:no_spare_parity)
}

test "a list of the wrong length is refused" {
  expect answer(Coder(4, each(4, 6), 4), without(group_a(), [])) is :refused(:wrong_count(8 | 10))
}

test "the same value under another shift is damage, and so is parity that no data gives" {
  coder = coder_for(1, 3, 2)
  group: List<List<u8>> = [bytes("AB"), [0, 0x41, 0x42], [0, 0x41, 0x42], [0, 0x41, 0x42]]
  for number in 1..4 {
    expect answer(coder, changed(group, [], [(number, [0x01, 0x42, 0x42])])) == :found([number])
    expect answer(coder, changed(group, [], [(number, [0xff, 0x41, 0x42])])) == :found([number])
  }

  impossible: List<List<u8>?> = [none, [1, 0, 0], [1, 0, 0], [1, 0, 0]]
  expect answer(coder, impossible) == :refused(:too_much_damage)
  expect answer(coder, [some(bytes("AB"))] + impossible[1..]) == :refused(:too_much_damage)
}

test "a value that overflows a word isn't damage, and an odd last byte can be" {
  coder = coder_for(2, 3, 3)
  group: List<List<u8>> = [
    [0x00, 0xfe, 0x07],
    [0x01, 0x00, 0xff],
    [0x01, 0x00, 0x00, 0x84, 0x7c],
    [0x00, 0x02, 0xfe, 0x84, 0x84],
    [0x00, 0x11, 0xef, 0x8b, 0x40],
  ]

  expect answer(coder, without(group, [])) == :found([])
  expect answer(coder, changed(group, [], [(2, [0x00, 0x00, 0x00, 0x84, 0x7c])])) == :found([2])
  expect answer(coder, changed(group, [], [(1, [0x01, 0x00, 0xfe])])) == :found([1])
}

test "empty shards can only be lost or of the wrong size" {
  expect answer(Coder(2, 3, 0), changed(make_data(5, 0), [1], [(3, [0])])) == :found([3])
}
