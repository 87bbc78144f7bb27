// Checks the files that protect.stet leaves, or restores them. README.md shows this.
import erasure { Coder, Options }
import file_changes
import io
import ./safeguards

data TooLong { name: Text }
data CutShort { name: Text }
data Usage { expected: Text = "check or restore" }

// A file that should hold the shards from `first` up to `end`, with `size` bytes in each but the
// last, which has `last_size`.
type Stored { file: io.File, name: Path, first: Int, end: Int, size: Int, last_size: Int }

fn Stored.new(name: Path, first: Int, end: Int, size: Int, last_size: Int) -> Stored {
  Stored { file: io.open(name), name, first, end, size, last_size }
}

// The shards that the file is too short for. One that's too long is refused, since restoring it
// would drop the extra bytes.
fn Stored.lost(self) -> List<Int> {
  (found, expected) = (@file.size(), (@end - @first - 1) * @size + @last_size)
  if found > expected { fail TooLong { name: @file.name } }
  present = if found == expected { @end } else { @first + found / @size }
  List.filled_by(@end - present, index => present + index)
}

fn Stored.has(self, number: Int) -> Bool { @first <= number < @end }

fn fetch(files: [Stored], number: Int, offset: Int, edit piece: [u8]) {
  stored = files.first_where(each => each.has(number)) else panic("every shard has a file")
  at = (number - stored.first) * stored.size + offset
  if stored.file.read_at(at, edit piece) < piece.size { fail CutShort { name: stored.file.name } }
}

// This mends a copy, so the file is kept as it is until the new one is complete.
fn Stored.restore(self, coder: Coder, files: [Stored], bad: [Int]) {
  file_changes.save_by_writer(@name, f: (edit mended) => {
    var shard = List<u8>.filled(@size, 0)
    for number in @first..@end {
      if number == @end - 1 { shard.truncate(@last_size) }
      if not bad.has(number) { fetch(files, number, 0, edit shard) }
      mended.add(shard)
    }

    coder.repair_streamed(
      bad,
      (number, offset, edit piece) => fetch(files, number, offset, edit piece),
      (number, offset, piece) => {
        if @has(number) { mended.rewrite((number - @first) * @size + offset, piece) }
      },
    )
  })
}

// Returns 0 if the files are sound when it ends.
pub fn run(coder: Coder) -> u8 {
  [command] = Env.args() else fail Usage {}
  if command.text() is not "check" | "restore" { fail Usage {} }

  safeguards.refuse_shared_files()
  (count, total) = (coder.data_shards, coder.total_shards())
  files = [
    Stored("collection", 0, count, coder.shard_size, coder.last_shard_size),
    Stored("parity", count, total, coder.parity_size(), coder.parity_size()),
  ]

  lost = files[0].lost() + files[1].lost()
  damaged = coder.check_streamed(lost, (number, offset, edit piece) => {
    fetch(files, number, offset, edit piece)
  })

  Console.print("Lost: {lost}. Damaged: {damaged}.")
  bad = lost + damaged
  if command.text() == "check" { return u8(not bad.is_empty()) }
  for stored in files {
    if bad.any(number => stored.has(number)) { stored.restore(coder, files, bad) }
  }

  // An earlier run may have replaced a file, and failed before that was safely on the disk.
  io.sync(".")
  0
}

fn main() -> u8 {
  run(Coder(50_000, 5000, 65_536, Options { memory_limit: 64 << 20 }, last_shard_size: 15_536))
}
