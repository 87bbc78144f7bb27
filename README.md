# erasure
This Stet package protects a large collection against loss and rot. You cut the data into pieces called shards, and it works out extra parity shards, for a group of up to 65,536 in all. Any parity shard can replace any lost shard, so a group survives as many losses as it has parity shards. Spare parity also finds damaged shards, with no checksums. It uses number-theoretic transforms, so its time grows about as n log n, where a matrix method's grows as data shards times parity shards.

Add it to a program with `stet add DIR library/erasure`, where DIR is this folder. This program then loses two of its three titles, gets them back, and prints "Ruth".

```stet
import library/erasure { Coder }

fn main() {
  coder = Coder(3, 2, 4)  // 3 data shards and 2 of parity, with 4 bytes in each data shard
  data = ["Moby", "Emma", "Ruth"].map(title => copy title.bytes)
  parity = coder.encode(data)

  var shards = (data + parity).map(shard => some(shard))
  shards[0] = none
  shards[2] = none
  coder.repair(edit shards)
  if shards[2] is some(shard) { Console.print(shard.utf8_lossy()) }  // Ruth
}
```
`stet run demo/main.stet` does the same with 22,000 shards. To protect a file on disk, see [Protecting a file](#protecting-a-file).

**A repair trusts the shards that survive,** so one flipped bit in them can make every rebuilt shard wrong. If they may have rotted, call `heal` instead. Keep the group's three numbers, any size that you gave its last data shard, and each shard's number too, since the shards don't record them.

## Calls
Shards are numbered from 0, with the data first. Each call fails with a `Problem` if it's given something wrong.

| Call | What it does |
|-|-|
| `Coder(data_shards, parity_shards, shard_size, options, last_shard_size)` | Describes a group. Its data shards have the same size, which can be any, but the last may be shorter. The last two arguments can be left out. |
| `parity_size()` | Returns the size of a parity shard, which is whole 2-byte words, and one more byte for each 128. |
| `encode(data)` | Returns the parity shards. |
| `repair(edit shards)` | Fills in each shard that's `none`, data or parity. |
| `encode_streamed(fetch, deliver)` | Encodes shards that don't fit in memory, a piece at a time. |
| `repair_streamed(lost, fetch, deliver)` | Rebuilds the shards whose numbers are in `lost`, in the same way. |
| `check(shards)` | Returns the numbers of the damaged shards, in rising order, and changes nothing. |
| `check_streamed(lost, fetch)` | Does the same for a stream. It reads an undamaged group once, and a damaged one up to three times. Give `repair_streamed` the lost and damaged shards together to restore it. |
| `heal(edit shards)` | Returns what `check` would, and rebuilds every lost and damaged shard. If it fails, it changes nothing. |

If the data isn't a whole number of shards, give the last one's size, from 0 up to the others', as in `Coder(3, 2, 4, last_shard_size: 2)`. The parity is the same as if you had filled that shard out with zeros. Every call takes it and gives it back at its own size, so in a list even the full size is wrong for it. A stream fetches and delivers only the bytes that it has, and never an empty piece. It counts as one shard when it's lost or damaged, even if it's empty.

| Option | Default | Meaning |
|-|-|-|
| `memory_limit` | 256 MiB | This is the most that one call allocates, apart from the shards that it hands back. If it's too small, `Coder` fails and says what's needed. That's 10 MB for 50,000 + 5,000 shards, and never over 41 MB. |
| `threads` | 4 | This is the most threads that one call uses. Keep it near your number of cores, since a call plans as if they'll all run at once. |
| `method` | none | It can be `:direct` or `:transforms`. With none, each call picks by estimated work. |

The limit is on a call, and not on the process. Stet's runtime keeps some of the memory that earlier calls freed, so a process that makes many calls can hold about twice the limit, or a few MB more if the limit is small.

## Finding damage
A group is sound if its parity is, byte for byte, what encoding its data gives. A check or a heal succeeds just if some sound group differs from the survivors in so few shards that

    lost + 2 × damaged < parity shards

Those shards are the damaged ones, whichever of their bytes differ. So 5,000 parity shards can find 2,499 damaged shards, or 1,999 if 1,000 are lost. In a list, a shard of the wrong size counts as lost in that sum, but is reported as damaged, and healed.

| Failure | When |
|-|-|
| `:too_many_lost(count)` | More shards are lost than there are parity shards. |
| `:no_spare_parity` | Exactly as many are lost, even if that's none. A repair still works, but nothing can confirm it. |
| `:too_much_damage` | No sound group is near enough. |

It has two limits:
- **Far heavier damage can look like another sound group.** Most of it fails with `:too_much_damage`. But if the shards have come near enough to some other sound group, a check blames the ones that differ from that, and a heal overwrites them. That needs no bad luck, as these cases show. The calls keep no checksum, so keep one of your own, as the file examples do.
  - A group that has been zeroed throughout is sound. So if the data is mostly zeros and the parity is zeroed, a check blames the intact data, and a heal wipes it.
  - Zeroing a long run of identical shards can leave the parity right. In 12 + 4 shards whose first 8 are all `ff`, a check finds nothing once those 8 are zeroed. At 50,000 + 5,000, a GiB can go that way.
- **A deliberate edit looks like damage,** and a heal undoes it. So encode the group again after each edit.

## Protecting a file
Two example programs look after a file of 3.3 GB in 64 MiB, and you can copy them as a start for your own. [demo/protect.stet](demo/protect.stet) protects the file, and [demo/restore.stet](demo/restore.stet) checks and restores it. They work on the file named `collection` in the folder where they're run.

These commands build them, and try them on a file of noise. Run them from this folder, with 7 GB of disk free.

```sh
mkdir -p tmp/archive
stet build demo/protect.stet -o tmp/protect
stet build demo/restore.stet -o tmp/restore
cd tmp/archive
head -c 3276750000 /dev/urandom > collection

../protect          # This writes parity and collection.checksum.
../restore check    # Lost: []. Damaged: [].
printf rot | dd of=collection conv=notrunc
../restore check    # Lost: []. Damaged: [0].
../restore restore  # This prints the same, and mends shard 0.
```

The file has to be exactly 3,276,750,000 bytes, which is 50,000 shards of 64 KiB with 15,536 bytes in the last. Protecting checks that, since a stream can't. **To change the sizes,** the 5,000 parity shards or the memory limit, edit `new_coder` in [demo/group.stet](demo/group.stet), and build both programs again. To use them in another project, also copy group.stet, checksums.stet, safeguards.stet and stored.stet from demo/, and import `library/erasure` in place of `erasure`.

Keep the checksum with the parity. It's the SHA-256 of the data shards' SHA-256 digests, and its file holds that and then the SHA-256 of that, so that rot in it shows. Any of the three names may be a link, but both programs refuse to run if two of them lead to the same file.

### Protecting
The program has to be allowed to read `collection`, and to edit `parity`, `collection.checksum` and their folder. It locks the folder, so a second run there waits for the first. After one pass for the checksum, it reads about 7 KiB of a shard at a time. More memory, or fewer shards to make, means longer pieces and so fewer reads.

**Protecting again makes any rot permanent,** since it replaces the only parity that could mend it. So check before each edit, and protect after it.

If the collection's size or time of modification changes during the run, or another file takes its name, the run fails and keeps the earlier protection. **That can miss a write,** so stop other writers first. It misses one that keeps the size and:
- puts the time back, as `cp -p` or `touch -r` can
- comes in the same tick of the disk's clock as the write before it, which is a few milliseconds, or 2 s on FAT
- goes through a memory mapping, or was already under way when the run began
- is made by another machine, on a network disk that's slow to report it.

Nor does it notice any write in its last moments, as it puts the finished files in place. That one counts as an edit after the run.

### Checking and restoring
`restore check` prints the lost and damaged shards, and exits with 1 if there are any. `restore restore` also mends them, each to its exact length, which takes disk room for a second copy of each file that it changes. It has to be allowed to read the checksum, edit both files and sync their folder, and nothing else should write them meanwhile.
- **A check only passes, and a restore only succeeds, if the collection then has its checksum.** A restore that wouldn't get there changes no file. A check doesn't rebuild anything, so it can list damage that a restore then refuses to mend.
- **A collection that has its checksum is never blamed.** If the parity is then past mending, both fail, and say that the collection is intact and needs protecting again. If protecting was interrupted, both the earlier checksum and the new one may count, until it's run again.
- **If `collection.checksum` is missing or has rotted,** as it is for parity from before there was one, both fail. `check --without-checksum` and `restore --without-checksum` go on, and can then be fooled by heavy damage as above, so copy the collection first. They still use a checksum that's sound. Only protecting again makes a new one.
- **A shard that the disk can't read is lost,** like one past the end of a file that's cut short. One pass finds them all. A file that can't be opened is an error.
- **A restore refuses exactly as many lost shards as there are parity shards,** since it checks first. `repair_streamed` can rebuild that many.
- **After a write during a restore,** it may say that the parity can't restore the collection, though another try could.

## Speed
All of these were measured on four shared cores of an AMD EPYC with AVX-512, where times vary by a quarter from run to run.

This is a collection of 3.3 GB, as 50,000 + 5,000 shards of 64 KiB, on 4 threads. The files are in the system's cache, and their times include a sync. About half of a stream's time goes to `fetch` and `deliver`, which run on one thread.

| | In memory | On files, in 64 MiB |
|-|-:|-:|
| Encode | 0.41 s | 1.3 s |
| Repair 5,000 scattered shards | 0.59 s | 1.5 s |
| Repair 2,000 neighbors | 0.27 s | 0.8 s |
| Repair 3 shards | 0.07 s | 0.4 s |
| Check, with no damage | 0.55 s | 1.2 s |
| Find 2,499 overwritten shards | 1.5 s | 2.8 s |
| Find 2,499 shards with a bit flipped, each in a different place | 1.7 s | 3.0 s |
| Find and heal those | 2.4 s | |

Those leave out the file examples' checksum, which takes about 4 s each time that it's worked out. That's once to protect or check, and twice to restore the collection. It adds 2 to 4 MB to their memory.

To repeat the table, run `stet build bench/collection.stet -o tmp/collection`, and then `tmp/collection memory` or `tmp/collection files`. With only AVX2, the times in memory are about 1.6 times as long. The checks were timed on a day when encoding in memory took about 0.5 s.

Each pass of a check costs about as much as encoding, however little is wrong, and a heal makes one more pass to rebuild. Working out which shards are damaged runs on one thread, and takes 0.2 to 1 ms in the widest groups for each word that it has to examine. That's usually about one word for each damaged shard or each 128 bytes. So at 32,768 + 32,768 shards of 64 KiB, finding 16,383 that are damaged in different places takes 15 s. One step grows as damaged shards times parity shards, and takes about half a second for 32,766 of them.

Damage that's arranged so that every word has to be examined took 5 s at 50,000 + 5,000. **Ordinary data can reach that slow search too.** With 128-byte records that all begin alike, the example's check took 8 s with one shard zeroed, and 16 s once another was overwritten by its neighbor.

These are GB of data a second, for shards of 64 KiB in memory. Each repair loses as many shards as it can restore, at random.

| Data + parity | Encode, 1 thread | Encode, 4 | Repair, 1 thread | Repair, 4 |
|-|-:|-:|-:|-:|
| 60,000 + 256 | 7.3 | 21 | 5.7 | 11 |
| 50,000 + 5,000 | 2.7 | 8.9 | 1.8 | 5.7 |
| 32,768 + 32,768 | 0.7 | 2.4 | 0.3 | 1.1 |

At 50,000 + 5,000, direct solving is over 100 times slower. To time your own shape, run `stet build bench/main.stet -o tmp/bench`, and then `tmp/bench 50000 5000 65536 4`.

Near the least limit, a stream's pieces may be only 128 bytes long, and it can be ten times slower or more. The estimate supposes that `fetch` and `deliver` use files, so there it may pick direct solving just to get longer pieces.

The inner loops are only fast once the compiler has proved that they can't overflow. So if your program's build says that it keeps every guard, expect them to be many times slower until that's mended.

## The format
Shards are little-endian 16-bit words, and an odd last byte is a word by itself. A short last data shard stands for a full one that ends in zeros. At each word, the group is the values of one polynomial modulo 65,537, of degree below the number of data shards. Shard i is at the point 3^r, where r is i's 16 bits in reverse order.

A value of parity can be 65,536, which overflows a word. So parity is stored in frames of up to 64 values. A frame is one byte, its shift, and then each value plus that shift, modulo 65,537. The shift is the smallest that leaves no 65,536.

## What's proved and what's tested
**That a call gives the right bytes, or finds the right damage, is only tested.** No proof follows a whole call from its shards to its answer. Nor is it proved that a call always returns. A bug could make it panic, and what follows says nothing about a call that does.

These rules are proved:
- **`Coder`** accepts every group of up to 65,536 shards that has a data shard and sizes in range, given 41 MB and a thread. It always refuses a last size that's out of range.
- **`encode` and `repair`** refuse shards of the wrong number or size, going by the last data shard's own size. `encode` refuses nothing else.
- **`repair`** never changes a shard that survived. It fills in every lost one, or else fails and changes nothing.
- **Both repairs** fail if more shards are lost than there are parity shards, and `repair_streamed` does so before it starts to stream. With no more lost than that, and shards of the right number and size, `repair` only fails if it decides that they're damaged. `repair_streamed` then starts a stream for just the lost shards, if they're all in the group.
- **`heal`** changes no survivor that it didn't report. It fills in every lost shard, or else fails and changes nothing.
- **A check or a heal that succeeds** reports only survivors, in rising order, and so few that lost + 2 × damaged is less than the parity shards. In a list, they include every shard of the wrong size.
- **Memory and threads.** A limit that `Coder` accepts is enough to plan any call. The plan fits in that limit, has the method that you asked for, and has no more threads than you allowed. That goes by the package's own count of bytes. What a call really allocates is only tested, and nothing counts the threads that really run.

Those rules don't say that a repair, a check or a heal succeeds whenever it should, or that a heal leaves a sound group. Those are only tested. So are which `Problem` you get, `parity_size()`, and what a stream really fetches and delivers.

These steps inside a call are proved too, each by itself. That each step is given the right part of the right shard, and that its answer is used rightly, are only tested.

| Step | Proved | Only tested |
|-|-|-|
| The formula in coding/job.stet | With the right weights, it restores any lost value, whatever the data holds, from any shards that are as many as the data shards. | Choosing those shards and finding the weights, neither of which depends on the data. |
| Direct solving | For up to 16 shards at a time, it adds just that formula's terms. | Joining those into the whole sum. |
| Transforms | The smallest ones, of 2, 4, 8 and 16 values, are right. | Building larger ones from them, and solving by those. |
| Arithmetic | Sums, products and inverses modulo 65,537 are right, as are sums and products in vectors. No two shards share a point. | The points' values and powers. |
| Reading and writing frames | Data and parity are read exactly, even from a short frame, and data reads as zeros past its end. Each frame is packed exactly, with the smallest shift, and is copied out unchanged. | That the unused words of a short last frame stay zero, which keeps its shift the smallest. |
| Checking rebuilt data | It refuses values that the shard couldn't hold, such as a nonzero byte past its end, and accepts those of any real data. | That the call then fails. |
| Comparing parity | Stored parity is said to match just if it has the values that were worked out, and to have the right shifts just if they're the smallest. | That all of it is compared, and finding the damaged shards from the differences. |
| Cutting shards into pieces | A piece's size covers just the bytes that a shard has in those frames, so it never goes past the end of a short last shard. | That each shard is given its own size and offset. |

The rest is tested in these ways:
- **Losses are restored byte for byte.** The tests try every set of losses in small groups, and generated groups. Weights are compared with Lagrange's formula in every job of up to 10 shards, and sampled in the widest.
- **Both methods give the same bytes,** under any limit and threads, in memory or streamed. They're compared with a plain encoder that shares no code with the package, and with fixed bytes. In 200 groups of drawn widths up to 65,536, with drawn limits, threads and losses, every byte is compared with known polynomials. Where direct solving would take too long, it only makes a few of a group's shards, or none.
- **Damage is found and healed exactly.** In small groups, with any amount of harm, all three calls are compared with a plain search for the nearest sound group that shares no code with the package. In larger ones, as much damage as the rule allows has to be reported and restored, under drawn limits, threads and methods. That includes 200 groups of drawn widths up to 65,536, in the optimized build. A stream's reads are counted.
- **A short last shard** has the parity of a plain encoder that fills it out with zeros, and all seven calls take it and give it back at its own size. That's tried with drawn sizes, losses and damage, and in the optimized build at widths up to 65,536. Each piece of a stream is checked against its shard's end. Parity that only a longer shard would give has to be refused by a check, a heal, and a repair that rebuilds that shard.
- **The optimized build,** with and without AVX-512, makes every call under limits from the least up. It runs groups of up to 65,536 shards, every size of transform, parity that overflows in every frame, and shards of 2.5 MiB.
- **Memory.** Every allocation of all seven calls is counted, in groups of up to 65,536 shards at the least limit, and in smaller ones at other limits. All but `repair` are also counted with up to 1,000 threads allowed. That's in the tests' build, and leaves out threads' stacks.
- **The file examples** are demo/protect.stet and demo/restore.stet, and nothing about them is proved. Each is run on a small group, with a full last shard and a short one, with files of other sizes, and with a kill, a power loss or a failing disk at each step. Together they're run with shards from other sound groups, with links between their files, with a write to the collection at each step, and with reads that begin to fail in any pass. slow/full_files.sh runs the built programs on 3.3 GB, without read errors, and has to be run by hand.

Indexes and sums that the compiler can't prove safe are checked as the code runs.

## Working on the package
- erasure.stet has the public calls, and coding/ does their work. coding/strips.stet runs a job a piece at a time. coding/job.stet and coding/folding.stet explain the algebra, and coding/vectors.stet the arithmetic. coding/search.stet and coding/suspects.stet explain how damage is found.
- tests/ has the package's tests, and demo/tests/ has the file examples'. A module's own tests are beside it. tests/model.tests and tests/known_groups.stet have to share no code with the package.
- The scripts in test/ build tests/full_size.stet and tests/full_damage.stet, which run the widest groups in optimized code.

`stet test` runs the tests. Before a change lands, run `stet prove --thorough` and `stet test --thorough --scripts`, which take about ten minutes together.
