import sha256
import server/scenarios { check_all_or_nothing, read_file_bytes, run_command, write_file }
import /tests/groups { least_memory, make_data }

// Under the least limit, this streams in several pieces.
fn small_coder(last_size: Int = 300) -> Coder {
  Coder(3, 5, 300, Options { memory_limit: least_memory(3, 5, none) }, last_size)
}

fn run_small(last_size: Int) -> u8 {
  run(small_coder(last_size)) catch _ { 2 }
}

data Files { collection: List<u8>, parity: List<u8> }

fn sound_files(last_size: Int = 300) -> Files {
  var data = make_data(3, 300)
  data[2].truncate(last_size)
  parity = small_coder(last_size).encode(data) catch _ { panic("the data has the right shape") }
  Files { collection: data.flatten(), parity: parity.flatten() }
}

fn sound_checksum(last_size: Int) -> List<u8> {
  var shards = make_data(3, 300)
  shards[2].truncate(last_size)
  checksum = sha256.sha256(shards.flat_map(shard => copy sha256.sha256(shard)[..]))
  concat([checksum, sha256.sha256(checksum)])
}

fn stored_files() -> Files {
  Files {
    collection: read_file_bytes("collection") else panic("the collection is gone"),
    parity: read_file_bytes("parity") else panic("the parity is gone"),
  }
}

fn with_files(files: Files, scene: fn(), last_size: Int = 300) {
  scenarios.run(() => run_small(last_size), autostart: false, () => {
    write_file("collection", files.collection)
    write_file("parity", files.parity)
    write_file("collection.checksum", sound_checksum(last_size))
    scene()
  })
}

test "sound files pass a check" with scenarios {
  with_files(sound_files(), () => { expect run_command("check").exit_code == 0 })
}

test "a check reports what's wrong and changes nothing, and a restore mends it" with scenarios {
  var files = sound_files()
  files.collection[450] ^= 1
  files.parity.truncate(4 * 303 - 1)
  with_files(files, () => {
    checked = run_command("check")
    expect checked.exit_code == 1 and checked.stdout == "Lost: [6, 7]. Damaged: [1].\n"
    expect stored_files() == files
    expect run_command("restore").exit_code == 0
    expect stored_files() == sound_files()
  })
}

test "a collection that has lost its end is restored, along with damaged parity" with scenarios {
  var files = sound_files()
  files.collection.truncate(each(300, 599, 600, 899))
  files.parity[5] ^= 1
  with_files(files, () => {
    expect run_command("restore").exit_code == 0
    expect stored_files() == sound_files()
  })
}

test "files that are too damaged or too long are left alone" with scenarios {
  var files = sound_files()
  match each(0..3) {
    0 => for at in [0, 301, 602] { files.collection[at] ^= 1 }
    1 => files.collection.push(0)
    else => files.parity.push(0)
  }

  with_files(files, () => {
    expect run_command("restore").exit_code == 2
    expect stored_files() == files
  })
}

// Mending in place could turn these lost shards into damaged ones, which would be too many.
test "whatever fails, a file is the old one or the restored one" with scenarios {
  var files = sound_files()
  files.collection.truncate(100)
  with_files(files, () => check_all_or_nothing("restore"))
}

test "a file with a short last shard is checked, and restored to just its length" with scenarios {
  last_size = each(0, 1, 137)
  (sound, length) = (sound_files(last_size), 600 + last_size)
  var files = copy sound
  match each(0..4) {
    0 => files.collection[0] ^= 1
    1 => files.collection[length - 1] ^= 1
    2 => files.collection.truncate(length - 1)
    else => files.collection.truncate(100)
  }

  with_files(files, last_size: last_size, scene: () => {
    expect run_command("check").exit_code == 1
    expect run_command("restore").exit_code == 0
    expect stored_files() == sound
    expect run_command("check").stdout == "Lost: []. Damaged: [].\n"
  })
}

test "a file that goes on past its short last shard is left alone" with scenarios {
  var files = sound_files(137)
  files.collection.grow_to(each(738, 900), 0)
  with_files(files, last_size: 137, scene: () => {
    expect run_command("restore").exit_code == 2
    expect stored_files() == files
  })
}
