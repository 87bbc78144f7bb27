# Notes

## Open questions about the spec
None.

## Rules that must always hold
1. If I lose no more shards than I have parity shards, I get every one back, byte for byte, whichever they are and whatever they hold.
2. If I lose more than that, I'm told so, and I'm never handed made-up bytes.
3. I get the same bytes and the same answers whether the package solves directly or by transforms, and whatever memory and threads I give it.
4. A parity value that's too large for a word is stored and read back exactly.
5. The package works within my memory limit, and a limit that's enough to protect a group is enough to repair, check and heal it.
6. A repair never changes a shard that survived, and a repair or a heal that fails leaves my list of shards as it was.
7. Parity that I wrote with an earlier version still repairs my data.
8. If lost + 2 × damaged is less than my parity shards, I'm told exactly which shards are damaged, and healing gives me every byte back, whatever the data and the damage hold.
9. A heal that succeeds leaves a sound group, and changes no survivor that it didn't report.
10. My parity is the same whether I give the last data shard's size or fill it out with zeros myself.
11. A stream never asks me for a byte past the end of a shard, and never hands me one.
12. In the file examples, protecting never changes my collection. If it fails or is killed, the earlier protection or the new one is whole and works.
13. Unless I tell it to go without the checksum, the example's restore never replaces my collection with anything but the bytes that I protected, and its check passes no others.

## Other rules
- A group needs at least one data shard. It may have no parity, and its shards may be empty.
- The last data shard may have any size from 0 up to the others', and is full if I give none. Any other size is `:invalid_group`. Every call takes it and gives it back at its own size, and in a list even the full size is wrong for it.
- A short last shard is still one shard, even if it's empty. It can be lost, it counts among the survivors that a repair uses, and a stream never fetches or delivers an empty piece of it.
- A parity shard doesn't depend on how many others there are, so more can be added to a group later.
- A repair uses the first shards that survive, as many as there are data shards, and trusts them. A streamed repair doesn't fetch the rest.
- A repair fails with `:damaged` if it comes to a value that no data could have held. That includes anything but zeros past the end of a short last shard that it rebuilds, even an empty one. Most damage doesn't show in that way.
- A group is sound if its parity is, byte for byte, what encoding its data gives. So parity that holds the right values under another shift is damaged, and parity that no data gives belongs to no sound group. Nor does parity that only a longer last shard would give.
- A check or a heal succeeds just if some sound group differs from the survivors in so few shards that lost + 2 × damaged < parity shards. It reports those shards in rising order, and no lost ones.
- In a check or a heal of a list, a shard of the wrong size counts as lost, even in the count of `:too_many_lost`. It's reported as damaged, and healed.
- A check or a heal fails with `:too_many_lost` if more shards are lost than there are parity shards, with `:no_spare_parity` if exactly as many are, and otherwise with `:too_much_damage` if no sound group is near enough.
- A streamed check never fetches a lost shard. It reads an undamaged group once, and a damaged one at most three times. It supposes that the shards don't change meanwhile.
- A streamed call picks the length of its pieces, which depends on the limit and on how many shards it has to make. A piece covers at most 1 MiB of a data shard.
- A streamed call takes a piece of each shard in turn, so only a short last shard can be finished before the last round. If the shards are empty, it fetches and delivers nothing.
- A streamed call that fails may already have delivered some pieces, which should be discarded.
- A shard that's listed twice as lost counts once.
- The memory limit covers all that one call allocates, apart from the shards that it hands back. Its threads' stacks aren't counted, and nor is freed memory that the runtime keeps.
- The least memory limit is the same for every call, and doesn't depend on the shards' size. It's lower if the method is `:direct`, and a limit that only fits direct solving is refused unless that method is named.

## Other rules of the file examples
- Protecting, a check and a restore all refuse to start if any two of their files are one, even by a hard link. So they do if the collection's name leads to a save's unfinished copy.
- Protecting locks the folder, so a second run there waits for the first.
- Protecting also fails as for a changed collection if another file takes its name meanwhile.
- If protecting is interrupted as it replaces the parity, the earlier checksum and the new one both count, until a run finishes. A collection that has either is intact, so a restore doesn't turn one into the other. If there was no earlier checksum, `--without-checksum` still works.
- If the shards blame no data and the collection doesn't have its checksum, a check or a restore fails.
- A check or a restore that fails to find the damage lists any lost shards, and no damaged ones.
- A shard that becomes unreadable during a check or a restore is lost too. The run starts again without it, so a restore may print a second list.
- A checksum that the disk can't read has rotted.
- A check or a restore fails, and says so, if the collection changes while it looks for damage, or while it mends the parity.
