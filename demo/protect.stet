// Protects the file `collection`, and writes its parity to the file `parity`. README.md shows this.
import erasure { Coder, Options }
import io

data Truncated {}

fn protect(coder: Coder) {
  collection = io.open("collection")
  parity = io.open_to_write("parity")
  coder.encode_streamed(
    (number, offset, edit piece) => {
      at = number * coder.shard_size + offset
      if collection.read_at(at, edit piece) < piece.size { fail Truncated {} }
    },
    (number, offset, piece) => {
      parity.write_at((number - coder.data_shards) * coder.parity_size() + offset, piece)
    },
  )

  parity.sync()
}

fn main() {
  protect(Coder(50_000, 5000, 65_536, Options { memory_limit: 64 << 20 }))
}
