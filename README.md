# erasure
An erasure coder for groups of up to 65,536 shards. Any parity shard can replace any lost shard, so a group survives as many losses as it has parity shards. It uses number-theoretic transforms, so its time grows about as n log n, where a matrix method's grows as data shards times parity shards.

Add it to a program with `stet add DIR library/erasure`, where DIR is this folder.

```stet
import library/erasure { Coder }

fn main() {
  coder = Coder(3, 2, 4)  // 3 data shards and 2 of parity, with 4 bytes in each data shard
  data = ["Moby", "Emma", "Ruth"].map(title => copy title.bytes)
  parity = coder.encode(data)

  var shards = (data + parity).map(shard => some(shard))
  shards[0] = none
  shards[2] = none
  coder.repair(edit shards)
  if shards[2] is some(shard) { Console.print(shard.utf8_lossy()) }  // Ruth
}
```
demo/main.stet does the same with 22,000 shards.

**It repairs losses, and doesn't look for damage.** Keep a checksum of each shard, and treat one that doesn't match as lost. Keep the group's three numbers and each shard's number too, since the shards don't record them.

## Calls
Shards are numbered from 0, with the data first. Each call fails with a `Problem` if it's given something wrong.

| Call | What it does |
|-|-|
| `Coder(data_shards, parity_shards, shard_size, options)` | Describes a group. All its data shards have the same size, which can be any. |
| `parity_size()` | The size of a parity shard: whole 2-byte words, and one more byte for each 128. |
| `encode(data)` | Returns the parity shards. |
| `repair(edit shards)` | Fills in each shard that's `none`, data or parity. |
| `encode_streamed(fetch, deliver)` | Encodes shards that don't fit in memory, a piece at a time. |
| `repair_streamed(lost, fetch, deliver)` | Rebuilds the shards whose numbers are in `lost`, in the same way. |

| Option | Default | Meaning |
|-|-|-|
| `memory_limit` | 256 MiB | The most that one call allocates, apart from the shards that it hands back. If it's too small, `Coder` fails and says what's needed. That's 18 MB for 50,000 + 5,000 shards, and never over 65 MB. |
| `threads` | 4 | The most threads that one call uses. |
| `method` | none | `:direct` or `:transforms`. With none, each call picks by estimated work. |

This protects a file of 3.3 GB as 50,000 shards, in 64 MiB. Its program has to be allowed to read `collection` and edit `parity`. More memory means longer pieces, and so fewer reads.
```stet
import io
import library/erasure { Coder, Options }

data Truncated {}

fn main() {
  coder = Coder(50_000, 5000, 65_536, Options { memory_limit: 64 << 20 })
  collection = io.open("collection")
  parity = io.open_to_write("parity")
  coder.encode_streamed(
    (number, offset, edit piece) => {
      at = number * coder.shard_size + offset
      if collection.read_at(at, edit piece) < piece.size { fail Truncated {} }
    },
    (number, offset, piece) => {
      parity.write_at((number - coder.data_shards) * coder.parity_size() + offset, piece)
    },
  )

  parity.sync()
}
```

## Speed
These are GB of data a second, for shards of 64 KiB in memory, on a 2.7 GHz Xeon with AVX-512. Each repair loses as many shards as it can restore, at random.

| Data + parity | Encode, 1 thread | Encode, 4 | Repair, 1 thread | Repair, 4 |
|-|-:|-:|-:|-:|
| 60,000 + 256 | 2.6 | 10.0 | 2.1 | 8.1 |
| 50,000 + 5,000 | 1.1 | 2.9 | 0.65 | 1.8 |
| 32,768 + 32,768 | 0.5 | 1.9 | 0.19 | 0.66 |

At 50,000 + 5,000, direct solving is over 100 times slower. To time your own shape, run `stet build bench/main.stet -o tmp/bench`, and then `tmp/bench 50000 5000 65536 4`. The inner loops rely on fused multiply-adds, so expect far less from a target that has none.

## The format
Shards are little-endian 16-bit words, and an odd last byte is a word by itself. At each word, the group is the values of one polynomial modulo 65,537, of degree below the number of data shards. Shard i is at the point 3^r, where r is i's 16 bits in reverse order.

A value of parity can be 65,536, which overflows a word. So parity is stored in frames of up to 64 values. A frame is one byte, its shift, and then each value plus that shift, modulo 65,537. The shift is the smallest that leaves no 65,536.

coding/job.stet and coding/folding.stet explain the algebra, and coding/lanes.stet the arithmetic.

## What's proved and what's tested
Proved:
- `repair` never changes a shard that survived, and changes nothing if it fails.
- `repair` fails if more shards are lost than there are parity shards. Its count of losses never refuses a smaller number.
- Any 64 values have a shift that fits them all in words, the smallest is found, and taking it off a word gives the value back. The vector code that reads and writes frames is only tested.
- The widths that are picked for strips and pieces fit the memory that's left for them, by the package's own formulas. That those formulas cover what's really allocated is only tested, by counting every allocation.
- Adding, subtracting and multiplying single elements are right. The vector versions are only tested.

Only tested:
- That losses are restored byte for byte. The tests try every set of losses in small groups, generated groups, data that overflows in every frame, and groups of 65,536 shards in an optimized build.
- That both methods give the same bytes, under any limit and threads, in memory or streamed. They're compared with a plain encoder that shares no code with the package, and with fixed bytes.
- That the vector arithmetic is exact. slow/every_product.stet tries all 2^40 products that it allows.
- That a limit which `Coder` accepts is enough for any losses. It's also checked on every call.

Most indexes and sums are checked as the code runs.
