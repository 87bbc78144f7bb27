// Protects a collection of 20,000 pages with 2,000 shards of parity, and survives a flood.
import erasure { Coder }

const pages = 20_000
const parity_shards = 2000

// All the data shards of a group have the same size, so shorter pages are padded.
const page_size = 64

fn main() {
  coder = Coder(pages, parity_shards, page_size)
  data = List.filled_by(pages, number => "This is page {number}.".pad_end(page_size).into_bytes())
  parity = coder.encode(data)
  Console.print(
    "{pages} pages are protected by {parity.size} shards of {coder.parity_size()} bytes."
  )

  // A lost shard is none. It makes no difference which ones they are.
  var shards = (data + parity).map(shard => some(shard))
  for number in 7000..8500 { shards[number] = none }
  for number in pages..pages + 500 { shards[number] = none }
  Console.print("A flood takes 1500 pages and 500 shards of parity.")

  coder.repair(edit shards)
  page = shards[7777] else panic("a repair fills in every shard")
  Console.print("Restored: {page.utf8_lossy().trim()}")

  for number in 0..=parity_shards { shards[number] = none }
  coder.repair(edit shards) catch problem { Console.print("After a worse flood, {problem}.") }
}
