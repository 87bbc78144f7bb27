// Checks the files that protect.stet leaves, or restores them.
import erasure { Coder, Problem }
import file_changes
import io
import sha256 { Sha256 }
import ./checksums { Digest, Judge, Refusal }
import ./group { Shards }
import ./safeguards

data TooLong { name: Text }
data CutShort { name: Text }
data Unreadable { number: Int }
data Usage { expected: Text = "check or restore, and then perhaps --without-checksum" }

type Stored { file: io.File, name: Path, shards: Shards }

fn Stored.new(name: Path, shards: Shards) -> Stored { Stored { file: io.open(name), name, shards } }

// The shards that the file is too short for. One that's too long is refused, since restoring it
// would drop the extra bytes.
fn Stored.lost(self) -> List<Int> {
  (found, expected) = (@file.size(), @shards.file_size())
  if found > expected { fail TooLong { name: @file.name } }
  present = if found == expected { @shards.end } else { @shards.first + found / @shards.size }
  List.filled_by(@shards.end - present, index => present + index)
}

fn Stored.has(self, number: Int) -> Bool { @shards.has(number) }

fn fetch(files: [Stored], number: Int, offset: Int, edit piece: [u8]) {
  stored = files.first_where(each => each.has(number)) else panic("every shard has a file")
  at = stored.shards.start_of(number) + offset
  size = stored.file.read_at(at, edit piece) catch io.Error { reason: :other, .. } {
    fail Unreadable { number }
  }

  if size < piece.size { fail CutShort { name: stored.file.name } }
}

// Reads the file once, and adds every shard that can't be read to those that are lost. Returns its
// checksum, or none if any of it is lost.
fn Stored.survey(self, files: [Stored], edit lost: Set<Int>) -> Digest? {
  digests = checksums.digest_shards(@shards, (number, edit shard) => {
    if lost.has(number) { return }
    fetch(files, number, 0, edit shard) catch Unreadable(_) { _ = lost.add(number) }
  })

  if lost.any(number => @has(number)) { none } else { checksums.combine(digests) }
}

// This mends a copy, which only replaces the file if `approve` accepts the copy's checksum.
fn Stored.restore<E>(self, coder: Coder, files: [Stored], bad: [Int], approve: fn(Digest) fails E) {
  file_changes.save_by_writer(@name, f: (edit mended) => {
    var digests = checksums.digest_shards(@shards, (number, edit shard) => {
      if not bad.has(number) { fetch(files, number, 0, edit shard) }
      mended.add(shard)
    })

    var rebuilt = Map.of(bad.filter(number => @has(number)), number => (number, Sha256()))
    coder.repair_streamed(
      bad,
      (number, offset, edit piece) => fetch(files, number, offset, edit piece),
      (number, offset, piece) => {
        edit hash = rebuilt.get(number) else return
        hash.add(piece)
        mended.rewrite(@shards.start_of(number) + offset, piece)
      },
    )

    for number, hash in rebuilt { digests[number - @shards.first] = hash.digest() }
    mended.sync()
    approve(checksums.combine(digests))
  })
}

// `found` is the collection's checksum, unless some of it is lost.
fn find_damage(
  coder: Coder,
  files: [Stored],
  lost: [Int],
  found: Digest?,
  judge: Judge,
) -> List<Int> {
  damaged = coder.check_streamed(lost, (number, offset, edit piece) => {
    fetch(files, number, offset, edit piece)
  }) catch Problem(problem) {
    if found is some(checksum) { judge.approve(:doubt(checksum)) }
    fail problem
  }

  if found is some(checksum) {
    is_blamed = damaged.any(number => files[0].has(number))
    judge.approve(if is_blamed { :doubt(checksum) } else { :accept(checksum) })
  }

  damaged
}

// Returns 0 if the files are sound when it ends.
fn check_or_restore(coder: Coder, restores: Bool, judge: Judge, unreadable: [Int]) -> u8 {
  var before = io.stat("collection")
  files = [
    Stored("collection", group.collection_shards(coder)),
    Stored("parity", group.parity_shards(coder)),
  ]

  var missing = Set.of(files[0].lost() + files[1].lost() + unreadable)
  found = files[0].survey(files, edit missing)
  _ = files[1].survey(files, edit missing)
  lost = missing.keys().sorted()
  damaged = find_damage(coder, files, lost, found, judge) catch failure {
    safeguards.fail_if_changed(before)
    if failure is Problem(_) | Refusal(_) and not lost.is_empty() { Console.print("Lost: {lost}.") }
    fail failure
  }

  safeguards.fail_if_changed(before)
  Console.print("Lost: {lost}. Damaged: {damaged}.")
  if not restores { return u8(lost.size + damaged.size > 0) }

  bad = lost + damaged
  if bad.any(number => files[0].has(number)) {
    files[0].restore(coder, files, bad, checksum => judge.approve(:accept(checksum)))
    before = io.stat("collection")
  }

  if bad.any(number => files[1].has(number)) {
    files[1].restore(coder, files, bad, _ => safeguards.fail_if_changed(before))
  }

  // An earlier run may have replaced a file, and failed before that was safely on the disk.
  io.sync(".")
  0
}

pub fn run(coder: Coder) -> u8 {
  (command, needs_checksum) = match Env.args().map(word => word.text()) {
    [command] => (command, true)
    [command, "--without-checksum"] => (command, false)
    else => fail Usage {}
  }

  if command is not "check" | "restore" { fail Usage {} }
  safeguards.refuse_shared_files()
  judge = Judge { saved: checksums.read_saved(), needs_checksum }
  judge.approve(:start)

  // If a shard only becomes unreadable after the survey, this starts again without it.
  var unreadable = List<Int>()
  loop {
    return check_or_restore(
      coder,
      command == "restore",
      judge,
      unreadable,
    ) catch Unreadable { number } {
      unreadable.push(number)
      continue
    }
  }
}

fn main() -> u8 { run(group.new_coder()) }
