// The file examples, with damage that the shards alone can't settle.
import erasure { Coder }
import io
import sha256
import sim
import server/scenarios {
  CommandResult, main_host, power_loss, remove_file, run_command, write_file,
}
import ./harness {
  all_files, checksum_of, contents, interrupt_each_step, noise, overwrite, run_protect, small_coder,
  with_protected,
}
import /tests/groups { Filling, make_data }
import /tests/small_groups { bytes }

fn zeros(size: Int) -> List<u8> { List<u8>.filled(size, 0) }

const intact = "the collection is intact and needs protecting again"

test "zeroed parity doesn't get a collection that's mostly zeros wiped" with scenarios {
  with_protected(small_coder(3, 3, 4), concat(["Moby", zeros(8)]), () => {
    overwrite("parity", 0, zeros(15))
    before = all_files()
    outcome = run_command(each("restore", "check"))
    expect all_files() == before
    expect outcome.exit_code == 2 and outcome.stdout == "" and outcome.stderr.contains(intact)

    expect run_protect().exit_code == 0
    expect run_command("check").exit_code == 0
  })
}

fn flash_image() -> List<u8> { concat([List<u8>.filled(36, 0xff), "MobyEmmaRuth"]) }

test "damage to a run of identical shards isn't called sound" with scenarios {
  coder = small_coder(12, 4, 4)
  with_protected(coder, flash_image(), () => {
    size = each(32, 36)
    overwrite("collection", 0, zeros(size))
    shards = contents("collection").chunks(4).map(shard => some(copy shard))
      + contents("parity").chunks(5).map(shard => some(copy shard))

    expect coder.check(shards) == if size == 32 { [] } else { [8] }

    before = all_files()
    expect run_command("check").exit_code != 0
    expect run_command("restore").exit_code == 2
    expect all_files() == before
  })
}

test "damage to one shard of such a run is restored" with scenarios {
  with_protected(small_coder(12, 4, 4), flash_image(), () => {
    overwrite("collection", 32, zeros(4))
    expect run_command("restore") == CommandResult { stdout: "Lost: []. Damaged: [8].\n" }
    expect contents("collection") == flash_image()
  })
}

type Count = Int where 1 <= it <= 6

fn group_of(coder: Coder, fillings: [Filling]) -> List<List<u8>> {
  data = List.filled_by(coder.data_shards, number => {
    make_data(1, 4, fillings.get(number) else :zeros, u64(number))[0]
  })

  data + (coder.encode(data) catch _ { panic("the data has the right shape") })
}

// Some of the shards are replaced by those of another sound group, which is the damage that's
// likeliest to fool the package.
test "whatever the damage, only the protected bytes pass a check or are restored" (
  count: Count,
  spare: Count,
  fillings: List<Filling>,
  others: List<Filling>,
  kept: u16,
) with scenarios {
  coder = small_coder(count, spare, 4)
  (sound, other) = (group_of(coder, fillings), group_of(coder, others))
  shards =
    List.filled_by(sound.size, at => if (kept >> at) & 1 == 1 { sound[at] } else { other[at] })
  damaged = List.filled_by(sound.size, at => at).filter(at => shards[at] != sound[at])
  report = "Lost: []. Damaged: {damaged}.\n"

  with_protected(coder, sound[..count].flatten(), () => {
    protected = all_files()
    write_file("collection", shards[..count].flatten())
    write_file("parity", shards[count..].flatten())
    harmed = all_files()

    checked = run_command("check")
    expect (checked.exit_code == 0) == damaged.is_empty()
    expect all_files() == harmed

    restored = run_command("restore")
    expect all_files() == if restored.exit_code == 0 { protected } else { harmed }
    for outcome in [checked, restored] {
      if 2 * damaged.size < spare {
        expect outcome.stdout == report and restored.exit_code == 0
      } else if damaged[0] >= count {
        expect outcome.stdout == "" and outcome.stderr.contains(intact)
      } else {
        expect not outcome.stderr.contains(intact) and restored.exit_code != 0
      }
    }
  })
}

// Parity from before there were checksums has the same bytes, so it's the first of these cases.
test "with a checksum that's missing or has rotted, both go on only when told to" with scenarios {
  with_protected(small_coder(12, 4, 4), noise(48), () => {
    match each(0..3) {
      0 => remove_file("collection.checksum")
      1 => overwrite("collection.checksum", 0, zeros(64))
      else => overwrite("collection.checksum", 0, noise(64))
    }

    sound = all_files()
    expect run_command("check").stderr.contains("--without-checksum")
    overwrite("collection", 44, "rot!")
    harmed = all_files()
    for command in ["check", "restore"] {
      refused = run_command(command)
      expect refused.exit_code == 2 and refused.stderr.contains("--without-checksum")
    }

    stdout = "Lost: []. Damaged: [11].\n"
    expect run_command("check --without-checksum") == CommandResult { exit_code: 1, stdout }
    expect all_files() == harmed
    expect run_command("restore --without-checksum") == CommandResult { stdout }
    expect all_files() == sound
    expect run_command("check --without-checksum").exit_code == 0
  })
}

test "a sound checksum is used even if it isn't needed" with scenarios {
  with_protected(small_coder(3, 3, 4), concat(["Moby", zeros(8)]), () => {
    overwrite("parity", 0, zeros(15))
    if each(true, false) { overwrite("collection", 0, "Dick") }
    before = all_files()
    expect run_command("restore --without-checksum").exit_code == 2
    expect all_files() == before
  })
}

test "any other words are refused" with scenarios {
  with_protected(small_coder(3, 3, 4), "MobyEmmaRuth", () => {
    words = each("", "mend", "--without-checksum", "restore --force", "check --without-checksum x")
    expect run_command(words).stderr.contains("Usage")
  })
}

// Returns whether this version of the collection is the one that's protected, which it then has to
// restore too.
fn is_protected(version: [u8], flag: Str) -> Bool {
  write_file("collection", version)
  if run_command("check {flag}").exit_code != 0 { return false }

  overwrite("collection", 5, "rot")
  expect run_command("restore {flag}").exit_code == 0
  expect contents("collection") == version
  true
}

test "whatever stops protecting, the earlier protection or the new one works" with scenarios {
  with_protected(small_coder(3, 3, 4), "MobyEmmaRuth", () => {
    had_checksum = each(true, false)
    if not had_checksum { remove_file("collection.checksum") }
    write_file("collection", "DickJaneKing")
    outcome = simulate(() => run_protect())

    // A run that was cut short may have left a rename that isn't on the disk yet.
    if each(true, false) {
      power_loss()
    } else {
      main_host().run_function(() => io.sync(".") catch _ {})
    }

    if is_protected("DickJaneKing", "") { return }
    expect outcome.exit_code != 0
    expect is_protected("MobyEmmaRuth", if had_checksum { "" } else { "--without-checksum" })
    if not had_checksum {
      expect run_command("check").stderr.contains("--without-checksum")
    }
  })
}

fn kill_protecting_at_each_step(version: [u8]) {
  write_file("collection", version)
  _ = interrupt_each_step(() => run_protect(), caller => { sim.kill(caller) })
}

test "a protection works if a second run is killed, after one that left two checksums"
    with scenarios {
  set_time_limit(120s)
  versions: [Str] = ["MobyEmmaRuth", "DickJaneKing", "LearKimSilas"]
  with_protected(small_coder(3, 3, 4), versions[0], () => {
    kill_protecting_at_each_step(versions[1])
    if contents("collection.checksum").size == 64 { return }
    kill_protecting_at_each_step(versions[2])
    expect versions.count(version => is_protected(version, "")) == 1
  })
}

test "while two checksums count, the edit is intact, and rot is restored to the earlier version"
    with scenarios {
  with_protected(small_coder(3, 3, 4), "MobyEmmaRuth", () => {
    parity = contents("parity")
    kill_protecting_at_each_step("MobyEmmyRuth")
    if contents("collection.checksum").size == 64 or contents("parity") != parity { return }

    before = all_files()
    for command in ["check", "restore"] {
      outcome = run_command(command)
      expect outcome.exit_code == 2 and outcome.stderr.contains(intact)
      expect all_files() == before
    }

    write_file("collection", "MobyEmmaRutt")
    expect run_command("restore") == CommandResult { stdout: "Lost: []. Damaged: [2].\n" }
    expect contents("collection") == "MobyEmmaRuth".bytes
  })
}

// A killed run leaves this file, if there was no checksum before it.
test "a saved checksum of zeros stands for a missing one" with scenarios {
  with_protected(small_coder(3, 3, 4), "MobyEmmaRuth", () => {
    both = concat([zeros(32), checksum_of([bytes("Dick"), bytes("Jane"), bytes("King")])])
    write_file("collection.checksum", concat([both, sha256.sha256(both)]))
    write_file("collection", "MobyEmmyRuth")
    (before, stdout) = (all_files(), "Lost: []. Damaged: [1].\n")
    refused = run_command("restore")
    expect refused.exit_code == 2 and refused.stdout == stdout
    expect refused.stderr.contains("add --without-checksum")
    expect all_files() == before

    expect run_command("restore --without-checksum") == CommandResult { stdout }
    expect contents("collection") == "MobyEmmaRuth".bytes
  })
}
