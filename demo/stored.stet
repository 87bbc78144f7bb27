// Reads the shards in `collection` and `parity`, and replaces either file with a mended copy.
import erasure { Coder }
import file_changes
import io
import sha256 { Sha256 }
import ./checksums { Digest }
import ./group { Shards }

pub data TooLong { name: Text }
pub data CutShort { name: Text }
pub data Unreadable { number: Int }

type ShardFile { file: io.File, name: Path, shards: Shards }

fn ShardFile.open(name: Path, shards: Shards) -> ShardFile {
  ShardFile { file: io.open(name), name, shards }
}

// The shards that the file is too short for. One that's too long is refused, since restoring it
// would drop the extra bytes.
fn ShardFile.cut_off(self) -> List<Int> {
  (found, expected) = (@file.size(), @shards.file_size())
  if found > expected { fail TooLong { name: @file.name } }
  present = if found == expected { @shards.end } else { @shards.first + found / @shards.size }
  List.filled_by(@shards.end - present, index => present + index)
}

fn ShardFile.fetch(self, number: Int, offset: Int, edit piece: [u8]) {
  at = @shards.start_of(number) + offset
  size = @file.read_at(at, edit piece) catch io.Error { reason: :other, .. } {
    fail Unreadable { number }
  }

  if size < piece.size { fail CutShort { name: @file.name } }
}

// Reads the file once, and adds every shard that can't be read to those that are lost. Returns its
// checksum, or none if any of it is lost.
fn ShardFile.survey(self, edit lost: Set<Int>) -> Digest? {
  digests = checksums.digest_shards(@shards, (number, edit shard) => {
    if lost.has(number) { return }
    @fetch(number, 0, edit shard) catch Unreadable(_) { _ = lost.add(number) }
  })

  if lost.any(number => @shards.has(number)) { none } else { checksums.combine(digests) }
}

pub type Files { pub readonly coder: Coder, collection: ShardFile, parity: ShardFile }

pub fn Files.open(coder: Coder) -> Files {
  Files {
    coder,
    collection: ShardFile.open("collection", group.collection_shards(coder)),
    parity: ShardFile.open("parity", group.parity_shards(coder)),
  }
}

pub type Part = collection | parity

fn Files.file_for(self, part: Part) -> read ShardFile {
  match part {
    :collection => @collection
    :parity => @parity
  }
}

// Whether any of these shards is in that file.
pub fn Files.has_any(self, part: Part, numbers: [Int]) -> Bool {
  numbers.any(number => @file_for(part).shards.has(number))
}

pub fn Files.fetch(self, number: Int, offset: Int, edit piece: [u8]) {
  file = if @collection.shards.has(number) { @collection } else { @parity }
  file.fetch(number, offset, edit piece)
}

// `lost` is in rising order. `checksum` is the collection's, or none if some of that is lost.
pub data Survey { lost: List<Int>, checksum: Digest? }

// Reads both files once, apart from the shards that are already known to be unreadable.
pub fn Files.survey(self, unreadable: [Int]) -> Survey {
  var lost = Set.of(@collection.cut_off() + @parity.cut_off() + unreadable)
  checksum = @collection.survey(edit lost)
  _ = @parity.survey(edit lost)
  Survey { lost: lost.keys().sorted(), checksum }
}

// This mends a copy, which only replaces the file if `approve` accepts the copy's checksum. `bad`
// has the lost and damaged shards of both files.
pub fn Files.mend<E>(self, part: Part, bad: [Int], approve: fn(Digest) fails E) {
  file = @file_for(part)
  shards = file.shards
  file_changes.save_by_writer(file.name, f: (edit mended) => {
    // A bad shard only takes up its room for now.
    var digests = checksums.digest_shards(shards, (number, edit shard) => {
      if not bad.has(number) { file.fetch(number, 0, edit shard) }
      mended.add(shard)
    })

    var rebuilt = Map.of(bad.filter(number => shards.has(number)), number => (number, Sha256()))
    @coder.repair_streamed(
      bad,
      (number, offset, edit piece) => @fetch(number, offset, edit piece),
      (number, offset, piece) => {
        edit hash = rebuilt.get(number) else return
        hash.add(piece)
        mended.rewrite(shards.start_of(number) + offset, piece)
      },
    )

    for number, hash in rebuilt { digests[number - shards.first] = hash.digest() }
    mended.sync()
    approve(checksums.combine(digests))
  })
}
