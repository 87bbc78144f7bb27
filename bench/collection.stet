// Times a collection of 3.3 GB: one encoding, three repairs and four checks, which are all
// verified.
//
// Usage: collection memory
//        collection files
//
// The second streams under a limit of 64 MiB. It keeps 4 GB of files in tmp/collection-files.
import erasure { Coder, Options }
import io
import random

const data_shards = 50_000
const parity_shards = 5000
const shard_size = 65_536

data Usage {}
data WrongRepair {}
data WrongAnswer {}
data Truncated {}

Usage is Shown {
  fn text(self) -> LogLine { "usage: collection memory | files" }
}

data Loss { name: Text, shards: List<Int> }

fn losses() -> List<Loss> {
  var rng = random.new(2), numbers = List.filled_by(data_shards + parity_shards, number => number)
  rng.shuffle(edit numbers)
  [
    Loss { name: "5,000 scattered", shards: numbers[..5000].sorted() },
    Loss { name: "2,000 neighbors", shards: List.filled_by(2000, i => 21_000 + i) },
    Loss { name: "3 scattered", shards: numbers.last_items(3).sorted() },
  ]
}

// Either each shard has one bit flipped, at a place of its own, or all its bytes are changed.
data Damage { name: Text, shards: List<Int>, is_total: Bool }

fn damages() -> List<Damage> {
  var rng = random.new(3), numbers = List.filled_by(data_shards + parity_shards, number => number)
  rng.shuffle(edit numbers)
  [
    Damage { name: "no damage", shards: [], is_total: false },
    Damage { name: "1 overwritten", shards: [21_000], is_total: true },
    Damage { name: "2,499 overwritten", shards: numbers[..2499].sorted(), is_total: true },
    Damage { name: "2,499 flipped bits", shards: numbers[..2499].sorted(), is_total: false },
  ]
}

// Damages a piece of the shard that has this index among the damaged ones.
fn Damage.apply(self, index: Int, offset: Int, edit piece: [u8]) {
  if @is_total {
    for at, edit byte in piece { byte ^= u8.wrap((offset + at + 77) * (index + 99) / 61) | 1 }
  } else if offset <= 26 * index < offset + piece.size {
    piece[26 * index - offset] ^= 1
  }
}

fn data_shard(number: Int) -> List<u8> {
  var rng = random.stream(1, number), shard = List<u8>.filled(shard_size, 0)
  for at in 0..shard_size by 8 { shard.store_le64(at, rng.next()) }
  shard
}

fn timed<E>(name: Str, work: fn() fails E) fails E {
  start = Clock.monotonic()
  work()
  Console.print("{name.pad_end(28)}{(Clock.monotonic() - start).ms()} ms")
}

fn run_in_memory() {
  coder = Coder(data_shards, parity_shards, shard_size)
  data = List.filled_by(data_shards, number => data_shard(number))
  var parity = List<List<u8>>()
  timed("encode", () => { parity = coder.encode(data) })

  var shards = List<List<u8>?>()
  for shard in take data { shards.push(shard) }
  for shard in take parity { shards.push(shard) }
  for loss in losses() {
    originals = loss.shards.map(number => shards[number].take())
    timed("repair {loss.name}", () => coder.repair(edit shards))
    for index, number in loss.shards {
      if shards[number] != originals[index] { fail WrongRepair {} }
    }
  }

  for damage in damages() {
    originals = damage.shards.map(number => shards[number])
    for index, number in damage.shards {
      if edit shards[number] is some(shard) { damage.apply(index, 0, edit shard) }
    }

    timed("check {damage.name}", () => {
      if coder.check(shards) != damage.shards { fail WrongAnswer {} }
    })

    timed("heal {damage.name}", () => { _ = coder.heal(edit shards) })
    if damage.shards.map(number => shards[number]) != originals { fail WrongRepair {} }
  }
}

// One file holds all the data shards, and another all the parity.
type Group { coder: Coder, data: io.File, parity: io.File }

fn Group.fetch(self, number: Int, offset: Int, edit piece: [u8]) {
  size = if number < data_shards {
    @data.read_at(number * shard_size + offset, edit piece)
  } else {
    @parity.read_at((number - data_shards) * @coder.parity_size() + offset, edit piece)
  }

  if size < piece.size { fail Truncated {} }
}

fn Group.repair(self, loss: Loss) {
  slot = @coder.parity_size()
  var starts = List.filled(@coder.total_shards(), 0)
  for index, number in loss.shards { starts[number] = index * slot }

  rebuilt = io.open_to_write("tmp/collection-files/rebuilt")
  rebuilt.resize(0)
  timed("repair {loss.name}", () => {
    @coder.repair_streamed(
      loss.shards,
      (number, offset, edit piece) => @fetch(number, offset, edit piece),
      (number, offset, piece) => rebuilt.write_at(starts[number] + offset, piece),
    )
  })

  timed("  and sync", () => rebuilt.sync())

  for number in loss.shards {
    var original = List<u8>.filled(if number < data_shards { shard_size } else { slot }, 0)
    @fetch(number, 0, edit original)
    if rebuilt.read_exact(starts[number], original.size) != original { fail WrongRepair {} }
  }
}

// The damage is done to each piece as it's read, so the files stay sound.
fn Group.check(self, damage: Damage) {
  var indexes = List<Int?>.filled(@coder.total_shards(), none)
  for index, number in damage.shards { indexes[number] = index }
  timed("check {damage.name}", () => {
    found = @coder.check_streamed([], (number, offset, edit piece) => {
      @fetch(number, offset, edit piece)
      if indexes[number] is some(index) { damage.apply(index, offset, edit piece) }
    })

    if found != damage.shards { fail WrongAnswer {} }
  })
}

fn run_on_files() {
  io.make_folders("tmp/collection-files")
  if not io.exists("tmp/collection-files/data") {
    io.save_with("tmp/collection-files/data", fill: add => {
      for number in 0..data_shards { add(data_shard(number)) }
    })
  }

  group = Group {
    coder: Coder(data_shards, parity_shards, shard_size, Options { memory_limit: 64 << 20 }),
    data: io.open("tmp/collection-files/data"),
    parity: io.open_to_write("tmp/collection-files/parity"),
  }

  group.parity.resize(0)
  timed("encode", () => {
    group.coder.encode_streamed(
      (number, offset, edit piece) => group.fetch(number, offset, edit piece),
      (number, offset, piece) => {
        group.parity.write_at((number - data_shards) * group.coder.parity_size() + offset, piece)
      },
    )
  })

  timed("  and sync", () => group.parity.sync())

  for loss in losses() { group.repair(loss) }
  for damage in damages() { group.check(damage) }
}

fn main() {
  [mode] = Env.args() else fail Usage {}
  match mode.text() {
    "memory" => run_in_memory()
    "files" => run_on_files()
    else => fail Usage {}
  }
}
