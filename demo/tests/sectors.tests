// The file examples, on a disk with bad sectors.
import server/scenarios { CommandResult, remove_file, run_command }
import ./bad_disk { BadSpot }
import ./harness { all_files, contents, noise, overwrite, small_coder, with_protected }

test "a shard of either file with a bad sector is lost, and is restored" with scenarios {
  (spot, stdout) = each(
    (BadSpot { name: "collection", start: 1400, end: 1416 }, "Lost: [4]. Damaged: [].\n"),
    (BadSpot { name: "parity", start: 400, end: 416 }, "Lost: [13]. Damaged: [].\n"),
  )

  with_protected(small_coder(12, 4, 300), noise(3600), spots: [spot], scene: () => {
    protected = all_files()
    overwrite(spot.name.display(), spot.start, noise(16, 2))
    expect run_command("check") == CommandResult { exit_code: 1, stdout }
    expect run_command("restore") == CommandResult { stdout }
    expect all_files() == protected
  })
}

test "unreadable and damaged shards are restored up to the usual limit" with scenarios {
  spot = BadSpot { name: "collection", start: 2 * 4, end: 4 * 4 }
  with_protected(small_coder(12, 10, 4), noise(48), spots: [spot], scene: () => {
    protected = all_files()
    count = each(3, 4)
    overwrite("collection", 6 * 4, noise(count * 4, 2))
    harmed = all_files()
    outcome = run_command("restore")
    if count == 3 {
      expect outcome == CommandResult { stdout: "Lost: [2, 3]. Damaged: [6, 7, 8].\n" }
      expect all_files() == protected
    } else {
      expect outcome.exit_code == 2 and outcome.stdout == "Lost: [2, 3].\n"
      expect all_files() == harmed
    }
  })
}

type Shard = Int where 0 <= it < 12
type Reads = Int where 0 <= it <= 8

// This is in a group of 5 + 7 shards, of 300 bytes and 303.
fn middle_of(shard: Shard, good_reads: Int) -> BadSpot {
  name: Path = if shard < 5 { "collection" } else { "parity" }
  start = 150 + if shard < 5 { shard * 300 } else { (shard - 5) * 303 }
  BadSpot { name, start, end: start + 1, good_reads }
}

test "whichever reads fail, and from whenever, a restore keeps to the usual rule" (
  failing: [(Shard, Reads); 4],
  damaged: Shard,
) with scenarios {
  spots = failing.map(((shard, good_reads)) => middle_of(shard, good_reads))
  with_protected(small_coder(5, 7, 300), noise(1500), spots: spots, scene: () => {
    protected = all_files()
    rot = middle_of(damaged, 0)
    overwrite(rot.name.display(), rot.start, [~contents(rot.name.display())[rot.start]])

    expect run_command("check").exit_code == 1
    expect run_command("restore").exit_code == 0
    expect all_files() == protected
  })
}

test "many unreadable shards take no more passes than one" with scenarios {
  (count, good_reads) = (each(1, 25), each(0, 1))
  spots = List.filled_by(count, at => BadSpot {
    name: "collection",
    start: 4 * at,
    end: 4 * at + 4,
    good_reads,
  })

  with_protected(small_coder(40, 30, 4), noise(160), spots: spots, scene: () => {
    before = Disk.read_at_yielding.calls.size
    stdout = "Lost: {List.filled_by(count, at => at)}. Damaged: [].\n"
    expect run_command("check") == CommandResult { exit_code: 1, stdout }
    expect 70 - count <= Disk.read_at_yielding.calls.size - before <= (2 + good_reads) * 70 + 2
  })
}

test "an intact collection is called intact if too much of the parity can't be read"
    with scenarios {
  spot = BadSpot { name: "parity", start: 0, end: 15 }
  with_protected(small_coder(3, 3, 4), "MobyEmmaRuth", spots: [spot], scene: () => {
    outcome = run_command(each("check", "restore"))
    expect outcome.exit_code == 2 and outcome.stdout == "Lost: [3, 4, 5].\n"
    expect outcome.stderr.contains("intact")
  })
}

test "a checksum that can't be read has rotted" with scenarios {
  with_protected(small_coder(3, 3, 4), "MobyEmmaRuth", () => {
    Fs.read.answer_next(:failed(:other))
    expect run_command("check").stderr.contains("--without-checksum")
    Fs.read.answer_next(:failed(:other))
    expect run_command("check --without-checksum").exit_code == 0
  })
}

test "a file that can't be opened is an error, and not a loss" with scenarios {
  with_protected(small_coder(1, 5, 4), "Moby", () => {
    remove_file(each("collection", "parity"))
    before = all_files()
    outcome = run_command(each("check", "restore"))
    expect outcome.exit_code == 2 and outcome.stderr.contains("no such file")
    expect all_files() == before
  })
}
