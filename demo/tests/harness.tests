// Helpers that run both file examples on one simulated disk.
import erasure { Coder, Options }
import io
import sha256
import sim
import server/scenarios { CommandResult, main_host, read_file_bytes, run_command, write_file }
import /demo/protect { protect }
import /demo/restore
import ./bad_disk { BadDisk, BadSpot }
import /tests/groups { least_memory, make_data }

// Under the least limit, this streams in several pieces.
pub fn small_coder(count: Int, spare: Int, size: Int, last: Int? = none) -> Coder {
  options = Options { memory_limit: least_memory(count, spare, none) }
  Coder(count, spare, size, options, last) catch _ { panic("the group is valid") }
}

pub fn noise(size: Int, seed: u64 = 1) -> List<u8> { make_data(1, size, seed: seed)[0] }

// Both examples are one program here, whose commands are `protect`, `check` and `restore`. Only a
// check or a restore meets the bad spots.
fn run_example(coder: Coder, spots: [BadSpot]) -> u8 {
  if Env.args().map(word => word.text()) is ["protect"] {
    protect(coder)
    return 0
  }

  // A BadDisk makes calls of its own, which a simulation would inject faults into.
  if spots.is_empty() { return restore.run(coder) }
  var disk = BadDisk(spots) catch _ { panic("the disk works") }
  with Disk = edit disk { restore.run(coder) }
}

// Starts with an empty folder. A failure exits with 2 here, so that a test can tell it from a check
// that found damage.
pub fn with_examples(coder: Coder, scene: fn(), spots: [BadSpot] = []) {
  scenarios.run(
    () => run_example(coder, spots) catch e { io.report(2, "{e}") },
    autostart: false,
    scene: scene,
  )
}

// Starts with a collection that has just been protected.
pub fn with_protected(coder: Coder, collection: [u8], scene: fn(), spots: [BadSpot] = []) {
  with_examples(coder, spots: spots, scene: () => {
    write_file("collection", collection)
    expect run_protect().exit_code == 0
    expect_protection(coder, collection)
    scene()
  })
}

// This works out both files without the examples' code, so that they can't agree on a mistake.
pub fn expect_protection(coder: Coder, collection: [u8]) {
  var shards = collection.chunks(coder.shard_size).map(shard => copy shard)
  if coder.last_shard_size == 0 { shards.push([]) }
  parity = coder.encode(shards) catch _ { panic("the collection has the group's size") }
  expect contents("parity") == parity.flatten()

  checksum = checksum_of(shards)
  expect contents("collection.checksum") == concat([checksum, sha256.sha256(checksum)])
}

pub fn checksum_of(shards: [List<u8>]) -> [u8; 32] {
  sha256.sha256(shards.flat_map(shard => copy sha256.sha256(shard)[..]))
}

pub fn run_protect() -> CommandResult { run_command("protect") }

// More file operations than a run makes on the groups that `interrupt_each_step` is used with.
const most_steps = 70

// Has a test run once for each of a command's file operations, with `interrupt` just before it.
// Returns the command's outcome, and what `interrupt` returned, or none if the command ended first.
pub fn interrupt_each_step<T>(
  command: concurrent fn() -> CommandResult,
  interrupt: concurrent fn(Int) -> T,
) -> (CommandResult, T?) {
  step = each(1..=most_steps)
  (outcome, interruption) = sim.pause_at_file_operation(step, 1m, command, interrupt)
  if step == most_steps { expect interruption is none }  // So no step was left out.
  (outcome, interruption)
}

pub fn contents(name: Str) -> List<u8> { read_file_bytes(name) else panic("the file is gone") }

// Every file in the folder, with what it holds.
pub fn all_files() -> List<(Text, List<u8>)> {
  names = main_host().run_function(() => io.list_names(".") catch _ { panic("it can be listed") })
  names.filter_map(name => (name, try read_file_bytes(name)))
}

pub fn overwrite(name: Str, at: Int, bytes: [u8]) {
  was = contents(name)
  write_file(name, concat([was[..at], bytes, was[at + bytes.size..]]))
}

pub fn flip_bit(name: Str, at: Int) { overwrite(name, at, [contents(name)[at] ^ 1]) }

// Cuts the file short, or fills it out with zeros.
pub fn resize(name: Str, size: Int) {
  var bytes = contents(name)
  bytes.truncate(size)
  bytes.grow_to(size, 0)
  write_file(name, bytes)
}
