# Reviews

## 2027-01-08, at 96fabc4
**No bug found.**

### What I tried
All of it was in optimized builds. The callers were in a separate program that added the package with `stet add`.
- **All seven calls on 3,922 drawn groups,** with and without AVX-512. They had up to 65,536 shards, sizes near powers of two, last shards that were empty, full or ended near a frame's edge, limits from the least up, and up to 16,385 threads. The data was random, sparse, all `ff` or the same in every shard. Below 3,000 data shards, samples of the parity were compared with an encoder that I wrote from README.md.
- **Losses and damage in those groups,** at the edge of each rule, and damage one shard past it. Shards were flipped, zeroed, copied from a neighbor, given another shift or given the wrong size. Every answer was exact, and no piece was empty or went past its shard's end.
- **Odd callers:** 16 tasks on one `Coder`, a call from inside `fetch`, a `fetch` that fails, empty shards, and the largest and smallest Ints as sizes.
- **Times** for shapes from 2 + 5 shards of 128 MiB to 1 + 65,535 of 8 KiB, with up to 100,000 threads allowed.
- **Both file examples on 3,276,750,000 bytes:** cut by a byte and by 4,999 shards, a byte too long, through symbolic links, and killed during a restore. They held 61 to 63 MB.

### For the owner to decide
These aren't bugs, since they follow from what README.md or NOTES.md says. But each could hurt a user. The worst is first.
1. **Zeroed parity can wipe a file that's mostly zeros.** I protected a `collection` of 100 MB of data followed by zeros, like a disk image, and then filled `parity` with zeros. `restore` blamed shards 0 to 1,525, zeroed the whole collection and exited with 0. It would do so for any collection with under 2,500 shards that aren't all zero. README.md warns of heavy damage, but its example has the data already gone, and here the data was untouched. Should the example keep the old file, or refuse parity that's all zeros?
2. **`protect` doesn't notice a write while it runs.** I overwrote shard 9 during it, and it exited with 0. A later `restore` then made that shard 21,888 old bytes followed by 43,648 new ones, which it had never held. README.md only warns of other writers for `restore`. Should `protect` check for them?
3. **`restore` refuses exactly 5,000 lost shards,** which the parity can replace. With `collection` cut to 45,000 shards, it says "there's no spare parity to check the shards against" and mends nothing. `repair_streamed` takes that many, but the example has no way to ask for an unconfirmed repair. Should it have one?
4. **Two damaged shards can make a check several times slower, with ordinary data.** My collection had records of 128 bytes that all began with `REC1`. With shard 5 zeroed, a check took 8 s. With shard 101 also copied over shard 100, it took 20 s. At 32,768 + 32,768 shards of 64 KiB, two shards that were damaged in a like pattern took 63 s, where one took 14 s. The answers were right. README.md gives this cost only for damage that's "arranged".
5. **These give wrong bytes with no failure, as documented.** In the ticket's group B, with shard 0 lost and "Emma" changed to "Emmb", a repair gives "Mobz". If I leave out B's last size, a repair or a heal gives `4f 7a 00 00` for "Oz". And `restore` undoes a deliberate edit.
