# Notes

## Open questions about the spec
None.

## Rules that must always hold
1. If I lose no more shards than I have parity shards, I get every one back, byte for byte, whichever they are and whatever they hold, even a parity value that's too large for a word. If I lose more, I'm told so, and I'm never handed made-up bytes.
2. If lost + 2 × damaged is less than my parity shards, I'm told exactly which shards are damaged, and healing gives me every byte back, whatever the data and the damage hold.
3. A repair never changes a shard that survived. A heal that succeeds leaves a sound group, and changes no survivor that it didn't report. If either fails, it leaves my list of shards as it was.
4. I get the same bytes and the same answers whether the package solves directly or by transforms, and whatever memory and threads I give it.
5. My parity is the same whether I give the last data shard's size or fill it out with zeros myself.
6. Parity that I wrote with an earlier version still repairs my data.
7. The package works within my memory limit, and a limit that's enough to protect a group is enough to repair, check and heal it.
8. A stream never asks me for a byte past the end of a shard, and never hands me one.
9. In the file examples, protecting never changes my collection. If it fails or is killed, the earlier protection or the new one is whole and works.
10. Unless I tell it to go without the checksum, the example's restore never replaces my collection with anything but the bytes that I protected, and its check passes no others.

## Other rules
- A group may have no parity, and its shards may be empty. One with no data shard, or with a count or a size that's out of range, is `:invalid_group`.
- A parity shard doesn't depend on how many others there are, so more can be added to a group later.
- A repair uses the first shards that survive, as many as there are data shards, and counts even an empty last shard among them. A streamed repair doesn't fetch the rest.
- A repair fails with `:damaged` if it comes to a value that no data could have held. That includes anything but zeros past the end of a short last shard that it rebuilds, even an empty one. Most damage doesn't show in that way.
- Parity that holds the right values under another shift is damaged. Parity that no data gives, or that only a longer last shard would give, belongs to no sound group.
- In a check or a heal of a list, the count of `:too_many_lost` includes the shards of the wrong size.
- A streamed check never fetches a lost shard, and supposes that the others don't change meanwhile.
- A streamed call takes a piece of each shard in turn, so only a short last shard can be finished before the last round. A piece covers at most 1 MiB of a data shard.
- A streamed call that fails may already have delivered some pieces, which should be discarded.
- A shard that's listed twice as lost counts once.
- The least memory limit doesn't depend on the shards' size. It's lower if the method is `:direct`, and a limit that only fits direct solving is refused unless that method is named. No limit counts the threads' stacks.

## Other rules of the file examples
- Hard links count as names of the same file. Protecting, a check and a restore also refuse to start if the collection's name leads to a save's unfinished copy.
- While two checksums count, a collection that has either is intact, so a restore doesn't turn one into the other. If the interrupted run had no earlier checksum, `--without-checksum` still works.
- A check or a restore that fails to find the damage lists any lost shards, and no damaged ones.
- If a shard becomes unreadable during a check or a restore, the run starts again without it, so a restore may print a second list.
- A checksum that the disk can't read has rotted.
- A check or a restore fails, and says so, if the collection changes while it looks for damage, or while it mends the parity.
