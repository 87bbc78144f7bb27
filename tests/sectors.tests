// The file examples, on a disk with bad sectors.
import server/scenarios { CommandResult, run_command }
import ./bad_disk { BadSpot }
import ./examples { all_files, noise, overwrite, small_coder, with_protected }

test "a shard of either file with a bad sector is lost, and is restored" with scenarios {
  (spot, stdout) = each(
    (BadSpot { name: "collection", start: 1400, end: 1416 }, "Lost: [4]. Damaged: [].\n"),
    (BadSpot { name: "parity", start: 400, end: 416 }, "Lost: [13]. Damaged: [].\n"),
  )

  with_protected(small_coder(12, 4, 300), noise(3600), spots: [spot], scene: () => {
    protected = all_files()
    overwrite(spot.name.display(), spot.start, noise(16, 2))
    expect run_command("check") == CommandResult { exit_code: 1, stdout }
    expect run_command("restore") == CommandResult { stdout }
    expect all_files() == protected
  })
}

test "unreadable and damaged shards are restored up to the usual limit" with scenarios {
  spot = BadSpot { name: "collection", start: 2 * 4, end: 4 * 4 }
  with_protected(small_coder(12, 10, 4), noise(48), spots: [spot], scene: () => {
    protected = all_files()
    count = each(3, 4)
    overwrite("collection", 6 * 4, noise(count * 4, 2))
    harmed = all_files()
    outcome = run_command("restore")
    if count == 3 {
      expect outcome == CommandResult { stdout: "Lost: [2, 3]. Damaged: [6, 7, 8].\n" }
      expect all_files() == protected
    } else {
      expect outcome.exit_code == 2 and outcome.stdout == "Lost: [2, 3].\n"
      expect all_files() == harmed
    }
  })
}
