// The group that protect.stet and restore.stet work on, and where its shards lie in their files.
import erasure { Coder, Options }

// Change the sizes here, and then build both programs again. The files don't record them.
pub fn new_coder() -> Coder {
  Coder(
    data_shards: 50_000,
    parity_shards: 5000,
    shard_size: 65_536,
    options: Options { memory_limit: 64 << 20 },
    last_shard_size: 15_536,
  )
}

// A file holds the shards from `first` up to `end`, with `size` bytes in each but the last, which
// has `last_size`.
pub data Shards { first: Int, end: Int, size: Int, last_size: Int }

pub fn collection_shards(coder: Coder) -> Shards {
  Shards {
    first: 0,
    end: coder.data_shards,
    size: coder.shard_size,
    last_size: coder.last_shard_size,
  }
}

pub fn parity_shards(coder: Coder) -> Shards {
  size = coder.parity_size()
  Shards { first: coder.data_shards, end: coder.total_shards(), size, last_size: size }
}

pub fn Shards.has(self, number: Int) -> Bool { @first <= number < @end }

// Where a shard starts in its file.
pub fn Shards.start_of(self, number: Int) -> Int { (number - @first) * @size }

pub fn Shards.file_size(self) -> Int { @start_of(@end - 1) + @last_size }
