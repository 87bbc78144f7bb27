// Helpers for tests whose shards are written out.
import erasure { Coder, Method, Options }
import ./groups { least_memory }

pub fn bytes(text: Str) -> List<u8> { copy text.bytes }

// This has 3 + 3 shards of 4 bytes, with 2 in the last data shard.
pub fn group_b() -> List<List<u8>> {
  [
    bytes("Moby"),
    bytes("Emma"),
    bytes("Oz"),
    [0x00, 0x4d, 0x82, 0xe9, 0xf4],
    [0x00, 0xb3, 0x38, 0xa8, 0xa1],
    [0x00, 0xd4, 0xb8, 0x27, 0x53],
  ]
}

// Has a test run with each method, under the least limit and a large one.
pub fn coder_for(count: Int, spare: Int, size: Int, last: Int? = none) -> Coder {
  method = each(Method.all)
  memory_limit = each(least_memory(count, spare, method), 1 << 20)
  Coder(count, spare, size, Options { memory_limit, method }, last)
}
