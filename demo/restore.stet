// Checks the files that protect.stet leaves, or restores them.
import erasure { Coder, Problem }
import io
import ./checksums { Judge, Refusal }
import ./group
import ./safeguards
import ./stored { Files, Survey, Unreadable }

type Command = check | restore
data Usage { expected: Text = "check or restore, and then perhaps --without-checksum" }

fn main() -> u8 { run(group.new_coder()) }

// Returns 0 if the files are sound when it ends.
pub fn run(coder: Coder) -> u8 {
  (name, needs_checksum) = match Env.args().map(word => word.text()) {
    [name] => (name, true)
    [name, "--without-checksum"] => (name, false)
    else => fail Usage {}
  }

  command = Command.from_name(name) else fail Usage {}
  safeguards.refuse_shared_files()
  judge = Judge { saved: checksums.read_saved(), needs_checksum }
  judge.approve(:start)

  // If a shard only becomes unreadable after the survey, this starts again without it.
  var unreadable = List<Int>()
  loop {
    return attempt(command, coder, judge, unreadable) catch Unreadable { number } {
      unreadable.push(number)
      continue
    }
  }
}

fn attempt(command: Command, coder: Coder, judge: Judge, unreadable: [Int]) -> u8 {
  before = io.stat("collection")
  files = Files.open(coder)
  survey = files.survey(unreadable)
  bad = report(files, survey, judge, before)
  match command {
    :check => if bad.is_empty() { 0 } else { 1 }
    :restore => {
      restore(files, bad, judge, before)
      0
    }
  }
}

// Prints the lost and damaged shards, and returns them all. A write to the collection can look like
// any damage, so it's reported in place of whatever was found.
fn report(files: Files, survey: Survey, judge: Judge, before: io.Stat?) -> List<Int> {
  lost = survey.lost
  damaged = find_damage(files, survey, judge) catch failure {
    safeguards.fail_if_changed(before)
    if failure is Problem(_) | Refusal(_) and not lost.is_empty() { Console.print("Lost: {lost}.") }
    fail failure
  }

  safeguards.fail_if_changed(before)
  Console.print("Lost: {lost}. Damaged: {damaged}.")
  lost + damaged
}

// Fails if the checksum contradicts what the shards say about the collection.
fn find_damage(files: Files, survey: Survey, judge: Judge) -> List<Int> {
  damaged = files.coder.check_streamed(survey.lost, (number, offset, edit piece) => {
    files.fetch(number, offset, edit piece)
  }) catch Problem(problem) {
    if survey.checksum is some(checksum) { judge.approve(:doubt(checksum)) }
    fail problem
  }

  if survey.checksum is some(checksum) {
    is_blamed = files.has_any(:collection, damaged)
    judge.approve(if is_blamed { :doubt(checksum) } else { :accept(checksum) })
  }

  damaged
}

fn restore(files: Files, bad: [Int], judge: Judge, before: io.Stat?) {
  var approved = before
  if files.has_any(:collection, bad) {
    files.mend(:collection, bad, checksum => judge.approve(:accept(checksum)))
    approved = io.stat("collection")
  }

  // The parity has no checksum, so it relies on the collection's staying as it was approved.
  if files.has_any(:parity, bad) {
    files.mend(:parity, bad, _ => safeguards.fail_if_changed(approved))
  }

  // An earlier run may have replaced a file, and failed before that was safely on the disk.
  io.sync(".")
}
