// Checks the files that protect.stet leaves, or restores them. README.md shows this.
import erasure { Coder, Options, Problem }
import file_changes
import io
import sha256 { Sha256 }
import ./safeguards { Digest }

data TooLong { name: Text }
data CutShort { name: Text }
data Usage { expected: Text = "check or restore, and then perhaps --without-checksum" }
type Refusal = no_checksum | wrong_checksum | intact

Refusal is Shown {
  fn text(self) -> LogLine {
    match self {
      :no_checksum =>
        "the checksum is missing or has rotted; to trust the shards alone, add --without-checksum"
      :wrong_checksum => "the collection isn't what was protected, and the parity can't restore it"
      :intact =>
        "the parity is past mending, but the collection is intact and needs protecting again"
    }
  }
}

// A file that should hold the shards from `first` up to `end`, with `size` bytes in each but the
// last, which has `last_size`.
type Stored { file: io.File, name: Path, first: Int, end: Int, size: Int, last_size: Int }

fn Stored.new(name: Path, first: Int, end: Int, size: Int, last_size: Int) -> Stored {
  Stored { file: io.open(name), name, first, end, size, last_size }
}

// The shards that the file is too short for. One that's too long is refused, since restoring it
// would drop the extra bytes.
fn Stored.lost(self) -> List<Int> {
  (found, expected) = (@file.size(), (@end - @first - 1) * @size + @last_size)
  if found > expected { fail TooLong { name: @file.name } }
  present = if found == expected { @end } else { @first + found / @size }
  List.filled_by(@end - present, index => present + index)
}

fn Stored.has(self, number: Int) -> Bool { @first <= number < @end }

fn fetch(files: [Stored], number: Int, offset: Int, edit piece: [u8]) {
  stored = files.first_where(each => each.has(number)) else panic("every shard has a file")
  at = (number - stored.first) * stored.size + offset
  if stored.file.read_at(at, edit piece) < piece.size { fail CutShort { name: stored.file.name } }
}

// Returns none if a shard is lost.
fn Stored.checksum(self, files: [Stored], lost: [Int]) -> Digest? {
  if lost.any(number => @has(number)) { return none }
  safeguards.combine(@digests((number, edit shard) => fetch(files, number, 0, edit shard)))
}

fn Stored.digests<E>(self, fill: fn(Int, edit [u8]) fails E) -> List<Digest> fails E {
  safeguards.digest_shards(@end - @first, @size, @last_size, (index, edit shard) => {
    fill(@first + index, edit shard)
  })
}

// This mends a copy, which only replaces the file if `approve` accepts the copy's checksum.
fn Stored.restore<E>(self, coder: Coder, files: [Stored], bad: [Int], approve: fn(Digest) fails E) {
  file_changes.save_by_writer(@name, f: (edit mended) => {
    var digests = @digests((number, edit shard) => {
      if not bad.has(number) { fetch(files, number, 0, edit shard) }
      mended.add(shard)
    })

    var rebuilt = Map.of(bad.filter(number => @has(number)), number => (number, Sha256()))
    coder.repair_streamed(
      bad,
      (number, offset, edit piece) => fetch(files, number, offset, edit piece),
      (number, offset, piece) => {
        edit hash = rebuilt.get(number) else return
        hash.add(piece)
        mended.rewrite((number - @first) * @size + offset, piece)
      },
    )

    for number, hash in rebuilt { digests[number - @first] = hash.digest() }
    mended.sync()
    approve(safeguards.combine(digests))
  })
}

data Request { restores: Bool, needs_checksum: Bool }

// Fails unless the collection may be left with this checksum.
fn Request.approve(self, checksums: [Digest], checksum: Digest) {
  if checksums.has(checksum) { return }
  if not checksums.has(safeguards.unknown) { fail Refusal.wrong_checksum }
  if @needs_checksum { fail Refusal.no_checksum }
}

// Returns 0 if the files are sound when it ends.
fn check_or_restore(coder: Coder, request: Request) -> u8 {
  var before = io.stat("collection")
  (count, total) = (coder.data_shards, coder.total_shards())
  files = [
    Stored("collection", 0, count, coder.shard_size, coder.last_shard_size),
    Stored("parity", count, total, coder.parity_size(), coder.parity_size()),
  ]

  checksums = safeguards.read_checksums()
  if checksums == [safeguards.unknown] and request.needs_checksum { fail Refusal.no_checksum }

  lost = files[0].lost() + files[1].lost()
  found = files[0].checksum(files, lost)
  is_intact = found is some(checksum) and checksums.has(checksum)
  damaged = coder.check_streamed(lost, (number, offset, edit piece) => {
    fetch(files, number, offset, edit piece)
  }) catch Problem(problem) {
    safeguards.fail_if_changed(before)
    if is_intact { fail Refusal.intact }
    fail problem
  }

  // The shards may have come near some other sound group, and only the checksum can show that.
  safeguards.fail_if_changed(before)
  bad = lost + damaged
  is_data_bad = bad.any(number => files[0].has(number))
  if is_data_bad and is_intact { fail Refusal.intact }
  if not is_data_bad {
    request.approve(checksums, found else panic("no data is lost"))
  }

  Console.print("Lost: {lost}. Damaged: {damaged}.")
  if not request.restores { return u8(not bad.is_empty()) }
  if is_data_bad {
    files[0].restore(coder, files, bad, checksum => request.approve(checksums, checksum))
    before = io.stat("collection")
  }

  if bad.any(number => files[1].has(number)) {
    files[1].restore(coder, files, bad, _ => safeguards.fail_if_changed(before))
  }

  // An earlier run may have replaced a file, and failed before that was safely on the disk.
  io.sync(".")
  0
}

pub fn run(coder: Coder) -> u8 {
  (command, needs_checksum) = match Env.args().map(word => word.text()) {
    [command] => (command, true)
    [command, "--without-checksum"] => (command, false)
    else => fail Usage {}
  }

  if command is not "check" | "restore" { fail Usage {} }
  safeguards.refuse_shared_files()
  check_or_restore(coder, Request { restores: command == "restore", needs_checksum })
}

fn main() -> u8 {
  run(Coder(50_000, 5000, 65_536, Options { memory_limit: 64 << 20 }, last_shard_size: 15_536))
}
