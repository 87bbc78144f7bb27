import erasure { Coder, Method, Options }
import sim
import ./groups { least_memory, make_data, pick_losses }
import ./model
import ./watcher

type DataShards = Int where 1 <= it <= 20
type ParityShards = Int where 0 <= it <= 20
type ShardSize = Int where 0 <= it <= 1500

data DiskFull {}

test "streams give the same bytes, and go through each shard once, in order" (
  count: DataShards,
  spare: ParityShards,
  size: ShardSize,
  method: Method?,
  extra: u16,
  seed: u64,
) {
  memory_limit = least_memory(count, spare, method) + Int(extra)
  coder = Coder(count, spare, size, Options { memory_limit, method })
  data = make_data(count, size, seed: seed)
  parity = model.parity(data, spare)
  expect watcher.encode(coder, data).delivered == List.filled(count, List<u8>()) + parity

  group = data + parity
  lost = pick_losses(count + spare, spare, seed)
  for number, shard in watcher.repair(coder, group, lost).delivered {
    expect shard == if lost.has(number) { group[number] } else { [] }
  }
}

test "all that a stream allocates fits in the limit, though its shards are far larger" {
  (count, spare, size) = each((1, 1, 200_000), (32, 32, 20_000), (500, 12, 2000), (3, 509, 2000))
  method = each(Method.all)
  memory_limit = least_memory(count, spare, method) * each(2, 3, 9) / 2
  coder = Coder(count, spare, size, Options { memory_limit, method })
  lost = pick_losses(count + spare, spare, 3)
  var delivered = 0
  encoding = sim.bytes_allocated(() => {
    coder.encode_streamed(
      (_, _, edit piece) => piece.fill(0),
      (_, _, piece) => { delivered += piece.size },
    )
  })

  repairing = sim.bytes_allocated(() => {
    coder.repair_streamed(lost, (_, _, edit piece) => piece.fill(0), (_, _, _) => {})
  })

  expect delivered == spare * coder.parity_size()
  expect encoding <= memory_limit and repairing <= memory_limit
}

fn repair_zeros(lost: [Int]) -> List<Int> {
  var delivered = List<Int>()
  Coder(3, 2, 4).repair_streamed(
    lost,
    (_, _, edit piece) => piece.fill(0),
    (number, _, _) => delivered.push(number),
  )
  delivered
}

test "losses may be listed in any order and more than once, but have to be in the group" {
  expect repair_zeros([]) == []
  expect repair_zeros([4, 1, 4]) == [1, 4]
  expect repair_zeros([5]) fails :no_such_shard(5)
  expect repair_zeros([0, -1]) fails :no_such_shard(-1)
  expect repair_zeros([0, 1, 2]) fails :too_many_lost(3)
}

test "a closure's failure stops the call and reaches its caller" {
  var deliveries = 0
  expect Coder(3, 2, 4).encode_streamed(
    (_, _, edit piece) => piece.fill(0),
    (_, _, _) => {
      deliveries += 1
      fail DiskFull {}
    },
  ) fails DiskFull {}

  expect deliveries == 1
}

test "nothing is delivered once a fetch has failed" {
  failing = each(0..3)
  expect Coder(3, 2, 4).repair_streamed(
    [3],
    (number, _, edit piece) => {
      expect number <= failing
      if number == failing { fail DiskFull {} }
      piece.fill(0)
    },
    (_, _, _) => panic("this piece is made up"),
  ) fails DiskFull {}
}

test "a piece that stands for impossible data isn't delivered" {
  var deliveries = 0
  expect Coder(1, 1, 2).repair_streamed(
    [0],
    (_, _, edit piece) => piece.copy_from([1, 0, 0]),
    (_, _, _) => { deliveries += 1 },
  ) fails :damaged
  expect deliveries == 0
}

type WideCount = Int where 1 <= it <= 300

test "the least limit is enough for a stream, whatever is lost" (
  count: WideCount,
  spare: WideCount,
  losses: WideCount,
  method: Method?,
  seed: u64,
) {
  memory_limit = least_memory(count, spare, method)
  coder = Coder(count, spare, 130, Options { memory_limit, method })
  lost = pick_losses(count + spare, min(losses, spare), seed)
  allocated = sim.bytes_allocated(() => {
    coder.repair_streamed(lost, (_, _, edit piece) => piece.fill(0), (_, _, _) => {})
  })

  expect allocated <= memory_limit
}

// Each limit leads to other sizes of batch, strip and piece.
test "a stream of many batches matches the plain encoder, under any limit" {
  (count, spare) = each((300, 3), (290, 70), (40, 150))
  data = make_data(count, 1101)
  group = data + model.parity(data, spare)
  losses = [
    List.filled_by(spare, index => count + index),
    List.filled_by(spare, index => index),
    pick_losses(count + spare, spare, 5),
  ]

  for extra in [0, 30_000, 100_000, 400_000, 10_000_000] {
    memory_limit = least_memory(count, spare, :transforms) + extra
    coder = Coder(count, spare, 1101, Options { memory_limit, threads: 2, method: :transforms })
    for lost in losses {
      rebuilt = watcher.repair(coder, group, lost).delivered
      for number in lost { expect rebuilt[number] == group[number] }
    }
  }
}
