// Checking and restoring, with ordinary losses and damage.
import server/scenarios { CommandResult, check_all_or_nothing, run_command }
import ./harness { all_files, flip_bit, noise, overwrite, resize, small_coder, with_protected }

test "sound files pass a check" with scenarios {
  with_protected(small_coder(3, 5, 300), noise(900), () => {
    expect run_command("check").exit_code == 0
  })
}

test "what one example protects, the other checks and restores" with scenarios {
  with_protected(small_coder(3, 5, 300, 137), noise(737), () => {
    protected = all_files()
    expect run_command("check") == CommandResult { stdout: "Lost: []. Damaged: [].\n" }
    overwrite("collection", 450, "rot")
    expect run_command("restore") == CommandResult { stdout: "Lost: []. Damaged: [1].\n" }
    expect all_files() == protected
  })
}

test "a check reports what's wrong and changes nothing, and a restore mends it" with scenarios {
  with_protected(small_coder(3, 5, 300), noise(900), () => {
    protected = all_files()
    flip_bit("collection", 450)
    resize("parity", 4 * 303 - 1)
    harmed = all_files()
    checked = run_command("check")
    expect checked.exit_code == 1 and checked.stdout == "Lost: [6, 7]. Damaged: [1].\n"
    expect all_files() == harmed
    expect run_command("restore").exit_code == 0
    expect all_files() == protected
  })
}

test "a collection that has lost its end is restored, along with damaged parity" with scenarios {
  with_protected(small_coder(3, 5, 300), noise(900), () => {
    protected = all_files()
    resize("collection", each(300, 599, 600, 899))
    flip_bit("parity", 5)
    expect run_command("restore").exit_code == 0
    expect all_files() == protected
  })
}

test "files that are too damaged or too long are left alone" with scenarios {
  with_protected(small_coder(3, 5, 300), noise(900), () => {
    match each(0..3) {
      0 => for at in [0, 301, 602] { flip_bit("collection", at) }
      1 => resize("collection", 901)
      else => resize("parity", 5 * 303 + 1)
    }

    harmed = all_files()
    expect run_command("restore").exit_code == 2
    expect all_files() == harmed
  })
}

// Mending in place could turn these lost shards into damaged ones, which would be too many.
test "whatever fails, a file is the old one or the restored one" with scenarios {
  with_protected(small_coder(3, 5, 300), noise(900), () => {
    resize("collection", 100)
    check_all_or_nothing("restore")
  })
}

test "a file with a short last shard is checked, and restored to just its length" with scenarios {
  last_size = each(0, 1, 137)
  length = 600 + last_size
  with_protected(small_coder(3, 5, 300, last_size), noise(length), () => {
    protected = all_files()
    match each(0..4) {
      0 => flip_bit("collection", 0)
      1 => flip_bit("collection", length - 1)
      2 => resize("collection", length - 1)
      else => resize("collection", 100)
    }

    expect run_command("check").exit_code == 1
    expect run_command("restore").exit_code == 0
    expect all_files() == protected
    expect run_command("check").stdout == "Lost: []. Damaged: [].\n"
  })
}

test "a file that goes on past its short last shard is left alone" with scenarios {
  with_protected(small_coder(3, 5, 300, 137), noise(737), () => {
    resize("collection", each(738, 900))
    harmed = all_files()
    expect run_command("restore").exit_code == 2
    expect all_files() == harmed
  })
}

test "as many lost shards as there are parity shards are left alone" with scenarios {
  with_protected(small_coder(3, 3, 4), "MobyEmmaRuth", () => {
    resize("collection", 0)
    harmed = all_files()
    outcome = run_command(each("check", "restore"))
    expect outcome.exit_code == 2 and outcome.stdout == "Lost: [0, 1, 2].\n"
    expect outcome.stderr.contains("there's no spare parity to check the shards against")
    expect all_files() == harmed
  })
}
