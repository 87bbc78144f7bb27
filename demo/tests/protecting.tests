// Protecting, with collections of the right size and of others.
import server/scenarios { CommandResult, check_all_or_nothing, run_command, write_file }
import ./harness { contents, expect_protection, noise, run_protect, small_coder, with_protected }

// Protecting fails on a collection of this size, and keeps the earlier parity.
fn expect_refused(size: Int) {
  earlier = contents("parity")
  write_file("collection", noise(size, 2))
  expect run_protect().exit_code == 2
  expect contents("parity") == earlier
}

test "the parity survives a run on a collection that has lost its end" with scenarios {
  with_protected(small_coder(3, 2, 1000), noise(3000), () => expect_refused(2999))
}

// The checksum has a state in between, which checksum.tests covers.
test "whatever fails, the parity is the old one or the new one" with scenarios {
  with_protected(small_coder(3, 2, 1000), noise(3000), () => {
    write_file("collection", noise(3000, 2))
    check_all_or_nothing("protect", ignored_files: ["collection.checksum"])
  })
}

test "a collection that's longer than the group is refused" with scenarios {
  with_protected(small_coder(3, 2, 1000), noise(3000), () => expect_refused(3001))
}

type FileSize = Int where 0 <= it <= 7000

test "a run succeeds just if its parity covers the whole file" (drawn: FileSize) with scenarios {
  (coder, size) = (small_coder(3, 2, 1000), each(drawn, 3000))
  with_protected(coder, noise(3000), () => {
    if size == 3000 {
      write_file("collection", noise(size, 2))
      expect run_protect().exit_code == 0
      expect_protection(coder, noise(size, 2))
    } else {
      expect_refused(size)
    }
  })
}

test "a file with a short last shard is protected, at just that length" with scenarios {
  filled = noise(2237) + List<u8>.filled(763, 0)
  parity = small_coder(3, 2, 1000).encode(filled.chunks(1000).map(shard => copy shard)).flatten()
  with_protected(small_coder(3, 2, 1000, 237), noise(2237), () => {
    expect contents("parity") == parity
    expect_refused(each(2000, 2236, 2238, 3000))
  })
}

test "protecting again makes rot permanent" with scenarios {
  with_protected(small_coder(3, 3, 4), "MobyEmmaRuth", () => {
    write_file("collection", "MobyEmmyRuth")
    expect run_protect().exit_code == 0
    for command in ["check", "restore"] {
      expect run_command(command) == CommandResult { stdout: "Lost: []. Damaged: [].\n" }
    }

    expect contents("collection") == "MobyEmmyRuth".bytes
  })
}
