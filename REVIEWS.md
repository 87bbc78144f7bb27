# Reviews

## 2027-01-08, at 96fabc4
**No bug found.**

### What I tried
All of it was in optimized builds. The callers were in a separate program that added the package with `stet add`.
- **All seven calls on 3,922 drawn groups,** with and without AVX-512. They had up to 65,536 shards, sizes near powers of two, last shards that were empty, full or ended near a frame's edge, limits from the least up, and up to 16,385 threads. The data was random, sparse, all `ff` or the same in every shard. Below 3,000 data shards, samples of the parity were compared with an encoder that I wrote from README.md.
- **Losses and damage in those groups,** at the edge of each rule, and damage one shard past it. Shards were flipped, zeroed, copied from a neighbor, given another shift or given the wrong size. Every answer was exact, and no piece was empty or went past its shard's end.
- **Odd callers:** 16 tasks on one `Coder`, a call from inside `fetch`, a `fetch` that fails, empty shards, and the largest and smallest Ints as sizes.
- **Times** for shapes from 2 + 5 shards of 128 MiB to 1 + 65,535 of 8 KiB, with up to 100,000 threads allowed.
- **Both file examples on 3,276,750,000 bytes:** cut by a byte and by 4,999 shards, a byte too long, through symbolic links, and killed during a restore. They held 61 to 63 MB.

### For the owner to decide
These aren't bugs, since they follow from what README.md or NOTES.md says. But each could hurt a user. The worst is first.
1. **Zeroed parity can wipe a file that's mostly zeros.** I protected a `collection` of 100 MB of data followed by zeros, like a disk image, and then filled `parity` with zeros. `restore` blamed shards 0 to 1,525, zeroed the whole collection and exited with 0. It would do so for any collection with under 2,500 shards that aren't all zero. README.md warns of heavy damage, but its example has the data already gone, and here the data was untouched. Should the example keep the old file, or refuse parity that's all zeros?
2. **`protect` doesn't notice a write while it runs.** I overwrote shard 9 during it, and it exited with 0. A later `restore` then made that shard 21,888 old bytes followed by 43,648 new ones, which it had never held. README.md only warns of other writers for `restore`. Should `protect` check for them?
3. **`restore` refuses exactly 5,000 lost shards,** which the parity can replace. With `collection` cut to 45,000 shards, it says "there's no spare parity to check the shards against" and mends nothing. `repair_streamed` takes that many, but the example has no way to ask for an unconfirmed repair. Should it have one?
4. **Two damaged shards can make a check several times slower, with ordinary data.** My collection had records of 128 bytes that all began with `REC1`. With shard 5 zeroed, a check took 8 s. With shard 101 also copied over shard 100, it took 20 s. At 32,768 + 32,768 shards of 64 KiB, two shards that were damaged in a like pattern took 63 s, where one took 14 s. The answers were right. README.md gives this cost only for damage that's "arranged".
5. **These give wrong bytes with no failure, as documented.** In the ticket's group B, with shard 0 lost and "Emma" changed to "Emmb", a repair gives "Mobz". If I leave out B's last size, a repair or a heal gives `4f 7a 00 00` for "Oz". And `restore` undoes a deliberate edit.

## 2027-01-08, second review, at 648bd85
**No bug found.**

### What I tried
I looked where the review above didn't. The code is the same, and my callers added it with `stet add`.
- **316,200 drawn groups of up to 34 + 34 shards, with any amount of damage,** against a decoder that I wrote from README.md by another algorithm. Both checks, `heal` and both repairs gave its answer every time, with and without AVX-512 and in a development build. Of the groups, 11,441 were near another sound group, 5,354 were near a polynomial that no data gives, and 15,452 took three passes.
- **Earlier versions.** Four of them, back to 308ecc3, write the same parity as today's, in eight shapes of up to 65,536 shards. In nine shapes, full shards are as fast as before the ticket, within this machine's noise.
- **The choice of method,** in 326 drawn shapes and limits. In 322, every timed call was within 2.5 times the faster method. The other four were at or near the least limit, and under 3.5 times. Direct solving was only timed with under 150 data or parity shards. Constant data was about as fast as random.
- **Real memory and threads,** over as many as 600 mixed streamed calls in one process. It held at most 2.2 times a small limit, as README.md allows, and never ran more threads than it was given.
- **Large and odd callers:** shards of over 4 GiB, 29,999 damaged shards, overwritten parity beside 15,000 losses at the least limit, a `fetch` whose bad shards read differently each time, and a caller's own `stet test`, `stet run` and `stet release`.
- **The file examples at full size,** with a read error, a full disk, two restores at once, a write during a restore, a hard link, and `parity` missing, empty or linked to `collection`.

### For the owner to decide
I saw each of these, and none is ruled out by SPEC.md, README.md or NOTES.md. They add to the five above, and the worst is first.
1. **Damage to a long run of identical shards can be invisible.** My `collection` was random, but for 1.2 GB of `ff` from byte 1,000,000,000, like a flash image. I protected it and zeroed that run. `restore` named 1,928 of the 18,312 damaged shards, mended those and exited with 0. The whole second GiB stayed wrong, and `check` then found nothing. When only that GiB was zeroed, neither found anything. README.md warns that far heavier damage can look like another sound group, but here the parity and the rest of the data were intact, and it needed no luck. Should the examples keep a hash of the file, or README.md name this case?
2. **`protect` makes rot permanent.** With shard 11 damaged, I ran it again. It exited with 0 and replaced the only parity that could mend that shard, and `check` then found nothing. README.md says to encode again after each edit, and doesn't say to check before the edit. Should it?
3. **One read error stops `check` and `restore`.** I made one read of `collection` fail with EIO, as a bad sector would. Both exited with 1, as `check` does for damage, and said only `"collection": the system reported an error`. They name no shard, and can't be told to count one as lost, though the parity could replace it. Should they count an unreadable shard as lost?
4. **`restore` doesn't check what it wrote.** While it mended shard 0, I changed four bytes of shard 49,987. It exited with 0, and both shards were then wrong. A second `restore` mended them. README.md forbids other writers, but a disk that misreads would look the same. Should it check the copy before it replaces the file?
5. **`protect` destroys `collection` if `parity` is a symbolic link to it.** It exited with 0, and left only the 330,240,000 bytes of parity. Should it refuse when the two are one file?
