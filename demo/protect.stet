// Protects `collection`, by writing `parity` and `collection.checksum`.
import erasure { Coder }
import file_changes
import io
import ./checksums
import ./group { Shards }
import ./safeguards

data WrongSize { expected: Int }

fn fetch(collection: io.File, shards: Shards, number: Int, offset: Int, edit piece: [u8]) {
  at = shards.start_of(number) + offset
  if collection.read_at(at, edit piece) < piece.size { fail safeguards.Changed {} }
}

pub fn protect(coder: Coder) {
  // Otherwise two runs could leave one's parity beside the other's checksum.
  _lock = io.lock("./")
  safeguards.refuse_shared_files()
  before = io.stat("collection")
  collection = io.open("collection")
  (data_shards, parity_shards) = (group.collection_shards(coder), group.parity_shards(coder))
  expected = data_shards.file_size()
  if collection.size() != expected { fail WrongSize { expected } }

  checksum = checksums.combine(checksums.digest_shards(data_shards, (number, edit shard) => {
    fetch(collection, data_shards, number, 0, edit shard)
  }))

  // The old parity is kept until the new one is complete.
  file_changes.save_by_writer("parity", f: (edit parity) => {
    // The pieces of different shards arrive in turn, so this first makes room for them all.
    blank = List<u8>.filled(coder.parity_size(), 0)
    for _ in 0..coder.parity_shards { parity.add(blank) }
    coder.encode_streamed(
      (number, offset, edit piece) => fetch(collection, data_shards, number, offset, edit piece),
      (number, offset, piece) => parity.rewrite(parity_shards.start_of(number) + offset, piece),
    )

    // The sync is slow, so it comes first, to leave little time for a write that isn't noticed.
    parity.sync()
    safeguards.fail_if_changed(before)

    // Two files can't be replaced at once, so both checksums are kept until the parity is in place.
    var saved = checksums.read_saved()
    saved.push_unique(checksum)
    checksums.save(saved)
  })

  checksums.save([checksum])
}

fn main() { protect(group.new_coder()) }
