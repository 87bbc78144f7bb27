// The file examples, when another program writes the collection while they run.
import io
import sim
import server/scenarios { CommandResult, main_host, run_command, write_file }
import ./harness {
  all_files, contents, interrupt_each_step, noise, overwrite, run_protect, small_coder,
  with_protected,
}

test "a write halfway through protecting is noticed, and can be undone" with scenarios {
  with_protected(small_coder(12, 4, 300), noise(3600), () => {
    (outcome, _) = sim.pause_at_file_operation(
      30,
      1m,
      () => run_protect(),
      _ => { overwrite("collection", 9 * 300, noise(300, 2)) },
    )

    expect outcome.exit_code == 2 and outcome.stderr.contains("the collection changed")
    expect run_command("restore") == CommandResult { stdout: "Lost: []. Damaged: [9].\n" }
    expect contents("collection") == noise(3600)
  })
}

type Write = in_place | longer | shorter | by_rename

fn write_collection(kind: Write) {
  match kind {
    :in_place => write_file("collection", noise(600, 3))
    :longer => write_file("collection", noise(601, 3))
    :shorter => write_file("collection", noise(10, 3))
    :by_rename => main_host().run_function(() => {
      io.save("collection", noise(600, 3)) catch _ { panic("the disk works") }
    })
  }
}

fn protection() -> List<(Text, List<u8>)> {
  all_files().filter(((name, _)) => name != "collection")
}

test "a write at any step of protecting is noticed, unless it comes too early or late to matter"
    with scenarios {
  coder = small_coder(2, 3, 300)
  parity = coder.encode(noise(600, 2).chunks(300).map(shard => copy shard)).flatten()
  with_protected(coder, noise(600), () => {
    earlier = protection()
    write_file("collection", noise(600, 2))
    kind = each(Write.all)
    (outcome, was_complete) = interrupt_each_step(
      () => run_protect(),
      _ => {
        write_collection(kind)
        all_files().any(((_, bytes)) => bytes == parity)
      },
    )

    if outcome.exit_code != 0 {
      is_refused_at_start = kind is :longer | :shorter and outcome.stderr.contains("WrongSize")
      expect is_refused_at_start or outcome.stderr.contains("the collection changed")
      expect protection() == earlier
      return
    }

    // The run has protected all of what was written, or else none of it.
    if was_complete != false { write_file("collection", noise(600, 2)) }
    expect run_command("check").exit_code == 0
  })
}

test "whenever a write comes, a restore that succeeds leaves the protected bytes" with scenarios {
  with_protected(small_coder(2, 3, 4), "MobyEmma", () => {
    protected = all_files()
    overwrite(each("collection", "parity"), 1, "x")
    (outcome, was_complete) = interrupt_each_step(
      () => run_command("restore"),
      _ => {
        was_complete =
          protected.all(((_, sound)) => all_files().any(((_, bytes)) => bytes == sound))
        overwrite("collection", 6, "y")
        was_complete
      },
    )

    if outcome.exit_code == 0 and was_complete != true { expect all_files() == protected }
    expect not outcome.stderr.contains("intact")
  })
}

test "if two runs protect different versions at once, the later one is protected" with scenarios {
  with_protected(small_coder(2, 3, 4), "MobyEmma", () => {
    write_file("collection", "DickJane")
    (_, second) = interrupt_each_step(
      () => run_protect(),
      _ => {
        write_file("collection", "LearRuth")
        run_protect()
      },
    )

    expect run_command("check").exit_code == 0
  })
}
