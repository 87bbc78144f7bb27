// The collection's checksum: how it's made and saved, and when it stops a check or a restore.
// Damaged shards may come near some other sound group, and only the checksum can show that.
import io
import sha256
import ./group { Shards }
import ./safeguards

pub type Digest = [u8; 32]

// Has `fill` give each of a file's shards in turn, and returns their digests.
pub fn digest_shards<E>(shards: Shards, fill: fn(Int, edit [u8]) fails E) -> List<Digest> fails E {
  var shard = List<u8>.filled(shards.size, 0), digests = List<Digest>()
  digests.reserve_exact(shards.end - shards.first)
  for number in shards.first..shards.end {
    if number == shards.end - 1 { shard.truncate(shards.last_size) }
    fill(number, edit shard)
    digests.push(sha256.sha256(shard))
  }

  digests
}

// A checksum is made from the shards' digests, since a restore rebuilds many shards at once, and so
// never has the file's bytes in order.
pub fn combine(digests: [Digest]) -> Digest {
  var hash = sha256.Sha256()
  for digest in digests { hash.add(digest) }
  hash.digest()
}

// The file holds each checksum, with zeros for one that's missing, and then a digest of them all.
const blank: Digest = [0; 32]

// Returns the checksums that count, with none for one that's missing or has rotted. There's just
// one, unless protecting was interrupted.
pub fn read_saved() -> List<Digest?> {
  bytes = io.read("collection.checksum", max_bytes: 1 << 20) catch io.Error {
    reason: :missing | :too_large | :other,
    ..,
  } {
    return [none]
  }

  if bytes.size < 64 or bytes.size % 32 != 0 { return [none] }
  var digests = List.filled(bytes.size / 32, blank)
  for at, byte in bytes { digests[at / 32][at % 32] = byte }
  seal = digests.pop()
  if seal != combine(digests) { return [none] }
  digests.map(digest => if digest == blank { none } else { some(digest) })
}

pub fn save(checksums: [Digest?]) {
  // A link may have led nowhere when the run began.
  safeguards.refuse_shared_files()
  digests = checksums.map(checksum => checksum else blank)
  io.save_with("collection.checksum", add => {
    for digest in digests { add(digest) }
    add(combine(digests))
  })
}

// What a check or a restore is about to do. Each digest is a checksum of the collection.
pub type Step =
  | start
  | doubt(Digest)   // to say that the collection is damaged, or may be
  | accept(Digest)  // to pass the collection, or put a mended copy in its place

pub type Refusal = no_checksum | wrong_checksum | intact

Refusal is Shown {
  fn text(self) -> LogLine {
    match self {
      :no_checksum =>
        "the checksum is missing or has rotted; to trust the shards alone, add --without-checksum"
      :wrong_checksum => "the collection isn't what was protected, and the parity can't restore it"
      :intact =>
        "the parity is past mending, but the collection is intact and needs protecting again"
    }
  }
}

// `needs_checksum` is false if the user has chosen to trust the shards when there's no checksum.
pub data Judge { saved: List<Digest?>, needs_checksum: Bool }

// Fails unless the saved checksums let the run take this step.
pub fn Judge.approve(self, step: Step) fails Refusal {
  match step {
    :start => if @needs_checksum and @saved is [none] { fail :no_checksum }
    :doubt(checksum) => if @saved.has(checksum) { fail :intact }
    :accept(checksum) => {
      if @saved.has(checksum) { return }
      if not @saved.has(none) { fail :wrong_checksum }
      if @needs_checksum { fail :no_checksum }
    }
  }
}
