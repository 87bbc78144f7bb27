# Notes

## Open questions about the spec
- **May a parity shard be larger than a data shard?** A field value can overflow a word, so some room has to be found. Here each 128 bytes of parity take one more byte, whatever the data holds.
- **Is 65,536 shards in a group enough?** The spec says tens of thousands. More would take another field, and so another format for parity.
- **What counts as working memory?** Here it's all that a call allocates, apart from the shards that it hands back. Its threads' stacks aren't counted, and nor is freed memory that the runtime keeps. So after many calls under a limit of 64 MiB, a process can hold over 100 MiB. Bounding that would take buffers that are kept between calls.
- **Who notices a damaged shard?** The spec speaks only of losses. Here the caller does, with checksums of its own, and reports the shard as lost. Otherwise a repair usually succeeds with wrong bytes, even if there's spare parity. It could check against that parity instead, at the cost of reading it.
- **Should a limit that only fits direct solving be accepted when no method is named?** Here it's refused, since a wide group would be over 100 times slower. So 50,000 + 5,000 shards need 10 MB, where `:direct` needs 6 MB.

## Rules that must always hold
1. If I lose no more shards than I have parity shards, I get every one back, byte for byte, whichever they are and whatever they hold.
2. If I lose more than that, I'm told so, and I'm never handed made-up bytes.
3. I get the same bytes whether the package solves directly or by transforms, and whatever memory and threads I give it.
4. A parity value that's too large for a word is stored and read back exactly.
5. The package works within my memory limit, and a limit that's enough to protect a group is enough to repair it.
6. A repair never changes a shard that survived, and one that fails leaves my list of shards as it was.
7. Parity that I wrote with an earlier version still repairs my data.

## Other rules
- A group needs at least one data shard. It may have no parity, and its shards may be empty.
- A parity shard doesn't depend on how many others there are, so more can be added to a group later.
- A repair uses the first shards that survive, as many as there are data shards. A streamed repair doesn't fetch the rest.
- A repair fails with `:damaged` if it comes to a value that no data could have held. Most damage doesn't show in that way.
- A streamed call picks the length of its pieces, which depends on the limit and on how many shards it has to make. A piece covers at most 1 MiB of a data shard.
- A streamed call takes a piece of each shard in turn, so no shard is finished until the last round. If the shards are empty, it fetches and delivers nothing.
- A streamed call that fails may already have delivered some pieces, which should be discarded.
- A shard that's listed twice as lost counts once.
- The least memory limit is the same for all four calls, and doesn't depend on the shards' size. It's lower if the method is `:direct`.
