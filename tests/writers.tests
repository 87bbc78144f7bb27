// The file examples, when another program writes the collection while they run.
import sim
import server/scenarios { CommandResult, run_command }
import ./examples { contents, noise, overwrite, run_protect, small_coder, with_protected }

test "a write halfway through protecting is noticed, and can be undone" with scenarios {
  with_protected(small_coder(12, 4, 300), noise(3600), () => {
    (outcome, _) = sim.pause_at_file_operation(
      30,
      1m,
      () => run_protect(),
      _ => { overwrite("collection", 9 * 300, noise(300, 2)) },
    )

    expect outcome.exit_code == 2 and outcome.stderr.contains("the collection changed")
    expect run_command("restore") == CommandResult { stdout: "Lost: []. Damaged: [9].\n" }
    expect contents("collection") == noise(3600)
  })
}
