import codec
import system { FakeDisk }

fn disk_with_collection() -> FakeDisk {
  var disk = FakeDisk.new()
  disk.write_file("collection", "MobyEmmaOz")
  disk
}

with Fs, Disk, FileInfo, FileControl = disk_with_collection()

// Checksums that have been saved depend on these bytes, which are from Python's hashlib.
test "a checksum is saved in the format that README.md gives" {
  digests = digest_shards(
    Shards { first: 0, end: 3, size: 4, last_size: 2 },
    (number, edit shard) => {
      for at, edit byte in shard { byte = "MobyEmmaOz"[4 * number + at] }
    },
  )

  save([combine(digests)])
  expect codec.hex(io.read("collection.checksum"))
    == "51cfd1a0242514bdaa94106e3e48c1ac215c6013b1c742fb3d133b3f2467fd0c"
      + "8f0d8ff6613a153518b2890fc15c8bbfbfd7aa3e16034693911a818eacc23672"
}

test "checksums are read back, unless any of their file has rotted" {
  checksums: List<Digest?> = [sha256.sha256("earlier"), sha256.sha256("later")]
  save(checksums)
  expect read_saved() == checksums

  var saved = io.read("collection.checksum")
  match each(0..4) {
    0 => saved[each(0..96)] ^= 1
    1 => saved.truncate(each(0..96))
    2 => saved.grow_by(each(1, 32, 1 << 20), 0)
    else => saved = List<u8>.filled(96, 0)
  }

  io.save("collection.checksum", saved)
  expect read_saved() == [none]
}
