import server/scenarios { check_all_or_nothing, read_file_bytes, run_command, write_file }
import /tests/groups { least_memory, make_data }

// Under the least limit, this streams in several pieces.
fn small_coder(last_size: Int = 1000) -> Coder {
  Coder(3, 2, 1000, Options { memory_limit: least_memory(3, 2, none) }, last_size)
}

fn protect_small() -> u8 {
  protect(small_coder()) catch _ { return 1 }
  0
}

fn collection_of(size: Int, seed: u64) -> List<u8> { make_data(1, size, seed: seed)[0] }

// Starts with a collection that's already protected.
fn with_parity(scene: fn()) {
  scenarios.run(protect_small, autostart: false, () => {
    write_file("collection", collection_of(3000, 1))
    expect run_command("").exit_code == 0
    scene()
  })
}

test "the parity survives a run on a collection that has lost its end" with scenarios {
  with_parity(() => {
    parity = read_file_bytes("parity")
    write_file("collection", collection_of(2999, 2))
    expect run_command("").exit_code == 1
    expect read_file_bytes("parity") == parity
  })
}

// The checksum has a state in between, which demo/tests/checksum.tests covers.
test "whatever fails, the parity is the old one or the new one" with scenarios {
  with_parity(() => {
    write_file("collection", collection_of(3000, 2))
    check_all_or_nothing("", ignored_files: ["collection.checksum"])
  })
}

test "a collection that's longer than the group is refused" with scenarios {
  with_parity(() => {
    write_file("collection", collection_of(3001, 2))
    expect run_command("").exit_code == 1
  })
}

type FileSize = Int where 0 <= it <= 7000

test "a run succeeds just if its parity covers the whole file" (drawn: FileSize) with scenarios {
  (coder, collection) = (small_coder(), collection_of(each(drawn, 3000), 2))
  with_parity(() => {
    earlier = read_file_bytes("parity")
    write_file("collection", collection)
    outcome = (run_command("").exit_code, read_file_bytes("parity"))
    parity = coder.encode(collection.chunks(coder.shard_size).map(shard => copy shard)) catch _ {
      expect outcome == (1, earlier)
      return
    }

    expect outcome == (0, some(parity.flatten()))
  })
}

fn protect_short() -> u8 {
  protect(small_coder(last_size: 237)) catch _ { return 1 }
  0
}

test "a file with a short last shard is protected, at just that length" with scenarios {
  collection = collection_of(2237, 1)
  filled = collection + List<u8>.filled(763, 0)
  parity = small_coder().encode(filled.chunks(1000).map(shard => copy shard)).flatten()
  scenarios.run(protect_short, autostart: false, () => {
    write_file("collection", collection)
    expect run_command("").exit_code == 0
    expect read_file_bytes("parity") == parity

    write_file("collection", collection_of(each(2000, 2236, 2238, 3000), 2))
    expect run_command("").exit_code == 1
    expect read_file_bytes("parity") == parity
  })
}
