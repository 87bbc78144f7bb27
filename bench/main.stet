// Times encoding and repairing in memory, and checks what's rebuilt.
//
// Usage: bench DATA_SHARDS PARITY_SHARDS SHARD_SIZE THREADS [direct | transforms]
import erasure { Coder, Method, Options }
import random

const runs = 3

data Usage {}
data WrongRepair {}

Usage is Shown {
  fn text(self) -> LogLine {
    "usage: bench DATA_SHARDS PARITY_SHARDS SHARD_SIZE THREADS [METHOD]"
  }
}

fn coder_from_arguments() -> Coder {
  args = Env.args()
  [data_shards, parity_shards, shard_size, threads] = args.first_items(4)
      .map(arg => arg.to_int() else fail Usage {})
    else fail Usage {}
  method: Method? = match args[4..] {
    [] => none
    [name] => Method.from_name(name.text()) else fail Usage {}
    else => fail Usage {}
  }

  Coder(data_shards, parity_shards, shard_size, Options { threads, method })
}

fn random_shard(edit rng: random.Rng, size: Size) -> List<u8> {
  var shard = List<u8>.filled(size.round_up(4), 0)
  for at in 0..shard.size by 4 { shard.store_le32(at, u32(rng.below(1 << 32))) }
  shard.truncate(size)
  shard
}

fn report(name: Str, coder: Coder, best: Duration) {
  gigabytes = F64(coder.data_shards * coder.shard_size) / 1e9
  Console.print("{name} {best}, {(gigabytes / best.float_seconds()).to_fixed(2)} GB/s of data")
}

fn main() {
  coder = coder_from_arguments()
  var rng = random.new(1)
  data = List.filled_by(coder.data_shards, _ => random_shard(edit rng, coder.shard_size))

  var parity = List<List<u8>>(), encoding: Duration = forever
  for _ in 0..runs {
    parity.clear()
    start = Clock.monotonic()
    parity = coder.encode(data)
    encoding = min(encoding, Clock.monotonic() - start)
  }

  report("encode", coder, encoding)

  // Each run loses as many shards as can be restored, from all over the group.
  var shards = data.map(shard => some(shard)) + parity.map(shard => some(shard))
  var numbers = List.filled_by(shards.size, number => number), repairing: Duration = forever
  for _ in 0..runs {
    rng.shuffle(edit numbers)
    for number in numbers[..coder.parity_shards] { shards[number] = none }
    start = Clock.monotonic()
    coder.repair(edit shards)
    repairing = min(repairing, Clock.monotonic() - start)
  }

  for number, shard in shards {
    original = if number < data.size { data[number] } else { parity[number - data.size] }
    if shard != original { fail WrongRepair {} }
  }

  report("repair", coder, repairing)
}
