// Helpers that run both file examples on one simulated disk.
import erasure { Coder, Options }
import io
import sim
import server/scenarios { CommandResult, main_host, read_file_bytes, run_command, write_file }
import /demo/protect as protecting
import /demo/restore as restoring
import ./bad_disk { BadDisk, BadSpot }
import /tests/groups { least_memory, make_data }

// Under the least limit, this streams in several pieces.
pub fn small_coder(count: Int, spare: Int, size: Int, last: Int? = none) -> Coder {
  options = Options { memory_limit: least_memory(count, spare, none) }
  Coder(count, spare, size, options, last) catch _ { panic("the group is valid") }
}

pub fn noise(size: Int, seed: u64 = 1) -> List<u8> { make_data(1, size, seed: seed)[0] }

// A failure exits with 2 here, so that a test can tell it from a check that found damage. Only a
// check or a restore meets the bad spots.
pub fn with_examples(coder: Coder, scene: fn(), spots: [BadSpot] = []) {
  scenarios.run(
    () => {
      var disk = BadDisk(spots) catch _ { panic("the disk works") }
      with Disk = edit disk {
        restoring.run(coder) catch e { io.report(2, "{e}") }
      }
    },
    autostart: false,
    other_programs: _ => {
      protecting.protect(coder) catch e { return io.report(2, "{e}") }
      0
    },
    scene: scene,
  )
}

pub fn with_protected(coder: Coder, collection: [u8], scene: fn(), spots: [BadSpot] = []) {
  with_examples(coder, spots: spots, scene: () => {
    write_file("collection", collection)
    expect run_protect().exit_code == 0
    scene()
  })
}

pub fn run_protect() -> CommandResult { run_command("", program: "protect") }

// More file operations than a run makes on the groups that `interrupt_each_step` is used with.
const most_steps = 70

// Has a test run once for each of a command's file operations, with `interrupt` just before it.
// Returns the command's outcome, and what `interrupt` returned, or none if the command ended first.
pub fn interrupt_each_step<T>(
  command: concurrent fn() -> CommandResult,
  interrupt: concurrent fn(Int) -> T,
) -> (CommandResult, T?) {
  step = each(1..=most_steps)
  (outcome, interruption) = sim.pause_at_file_operation(step, 1m, command, interrupt)
  if step == most_steps { expect interruption is none }  // So no step was left out.
  (outcome, interruption)
}

pub fn contents(name: Str) -> List<u8> { read_file_bytes(name) else panic("the file is gone") }

// Every file in the folder, with what it holds.
pub fn all_files() -> List<(Text, List<u8>)> {
  names = main_host().run_function(() => io.list_names(".") catch _ { panic("it can be listed") })
  names.filter_map(name => (name, try read_file_bytes(name)))
}

pub fn overwrite(name: Str, at: Int, bytes: [u8]) {
  was = contents(name)
  write_file(name, concat([was[..at], bytes, was[at + bytes.size..]]))
}

test "what one example protects, the other checks and restores" with scenarios {
  with_protected(small_coder(3, 5, 300, 137), noise(737), () => {
    protected = all_files()
    expect run_command("check") == CommandResult { stdout: "Lost: []. Damaged: [].\n" }
    overwrite("collection", 450, "rot")
    expect run_command("restore") == CommandResult { stdout: "Lost: []. Damaged: [1].\n" }
    expect all_files() == protected
  })
}
