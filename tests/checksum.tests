// The file examples, with damage that the shards alone can't settle.
import server/scenarios { CommandResult, run_command }
import ./examples { all_files, contents, overwrite, run_protect, small_coder, with_protected }

fn zeros(size: Int) -> List<u8> { List<u8>.filled(size, 0) }

const intact = "the collection is intact and needs protecting again"

test "zeroed parity doesn't get a collection that's mostly zeros wiped" with scenarios {
  with_protected(small_coder(3, 3, 4), concat(["Moby", zeros(8)]), () => {
    overwrite("parity", 0, zeros(15))
    before = all_files()
    outcome = run_command(each("restore", "check"))
    expect all_files() == before
    expect outcome.exit_code == 2 and outcome.stdout == "" and outcome.stderr.contains(intact)

    expect run_protect().exit_code == 0
    expect run_command("check").exit_code == 0
  })
}

fn flash_image() -> List<u8> { concat([List<u8>.filled(36, 0xff), "MobyEmmaRuth"]) }

test "damage to a run of identical shards isn't called sound" with scenarios {
  coder = small_coder(12, 4, 4)
  with_protected(coder, flash_image(), () => {
    size = each(32, 36)
    overwrite("collection", 0, zeros(size))
    shards = contents("collection").chunks(4).map(shard => some(copy shard))
      + contents("parity").chunks(5).map(shard => some(copy shard))

    expect coder.check(shards) == if size == 32 { [] } else { [8] }

    before = all_files()
    expect run_command("check").exit_code != 0
    expect run_command("restore").exit_code == 2
    expect all_files() == before
  })
}

test "damage to one shard of such a run is restored" with scenarios {
  with_protected(small_coder(12, 4, 4), flash_image(), () => {
    overwrite("collection", 32, zeros(4))
    expect run_command("restore") == CommandResult { stdout: "Lost: []. Damaged: [8].\n" }
    expect contents("collection") == flash_image()
  })
}
