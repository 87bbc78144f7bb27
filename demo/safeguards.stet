// What protect.stet and restore.stet share.
import file_trees
import io
import sha256
import ./group { Shards }

pub data SameFile { first: Text, second: Text }

SameFile is Shown {
  fn text(self) -> LogLine { "{@first} and {@second} are the same file" }
}

// A save follows links, so saving one of these could destroy another.
pub fn refuse_shared_files() {
  names: [Path] = ["collection", "parity", "collection.checksum"]
  for index, first in names {
    for second in names[index + 1..] {
      if io.is_same_file(first, second) {
        fail SameFile { first: first.display(), second: second.display() }
      }
    }
  }

  // A save also removes the unfinished copy that a killed run may have left.
  path = io.real_path("collection")
  if path.cut_last('/').1 is some(name) and file_trees.is_unfinished(name) {
    fail SameFile { first: "collection", second: name }
  }
}

pub data Changed {}

Changed is Shown {
  fn text(self) -> LogLine { "the collection changed while it was being read" }
}

// This goes by the name, so it also notices another file that has taken the collection's place.
pub fn fail_if_changed(before: io.Stat?) {
  if io.stat("collection") != before { fail Changed {} }
}

pub type Digest = [u8; 32]

// Has `fill` give each of a file's shards in turn, and returns their digests.
pub fn digest_shards<E>(shards: Shards, fill: fn(Int, edit [u8]) fails E) -> List<Digest> fails E {
  var shard = List<u8>.filled(shards.size, 0), digests = List<Digest>()
  digests.reserve_exact(shards.end - shards.first)
  for number in shards.first..shards.end {
    if number == shards.end - 1 { shard.truncate(shards.last_size) }
    fill(number, edit shard)
    digests.push(sha256.sha256(shard))
  }

  digests
}

// A checksum is made from the shards' digests, since a restore rebuilds many shards at once, and so
// never has the file's bytes in order.
pub fn combine(digests: [Digest]) -> Digest {
  var hash = sha256.Sha256()
  for digest in digests { hash.add(digest) }
  hash.digest()
}

// This stands for a checksum that's missing or has rotted. No collection has it.
pub const unknown: Digest = [0; 32]

// There's one checksum, unless protecting was interrupted. The file ends with a digest of the rest.
pub fn read_checksums() -> List<Digest> {
  saved = io.read("collection.checksum", max_bytes: 1 << 20) catch io.Error {
    reason: :missing | :too_large | :other,
    ..,
  } {
    return [unknown]
  }

  if saved.size < 64 or saved.size % 32 != 0 { return [unknown] }
  var checksums = List.filled(saved.size / 32, unknown)
  for at, byte in saved { checksums[at / 32][at % 32] = byte }
  seal = checksums.pop()
  if seal == combine(checksums) { checksums } else { [unknown] }
}

pub fn save_checksums(checksums: [Digest]) {
  // A link may have led nowhere when the run began.
  refuse_shared_files()
  io.save_with("collection.checksum", add => {
    for checksum in checksums { add(checksum) }
    add(combine(checksums))
  })
}
