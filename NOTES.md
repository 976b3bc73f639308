# Notes

README.md explains the terms. "Adoption" means both `adopt` and `adopt_unweighed`, and a rule about a call is about its `try_` form too.

## Rules that must always hold
1. My bytes stay as I wrote them for as long as anyone holds their arena, or one that's fused with it. Only a reset by the group's sole holder ends them sooner.
2. A group's chunks return exactly once, when its last holder releases it. If that holder resets it, they all return but its own arena's first. A reset reports the bytes of the chunks that really returned.
3. Fusing arenas that are already joined changes nothing.
4. Adoption from another group fuses exactly when that retains no more extra bytes than my limit, the source has no budget, the two together are within any mark that I have, and rule 5 allows it. Otherwise it copies. The bytes that it reports for its choice are the bytes that I then newly retain.
5. An adoption from a group with several holders never makes them retain more extra bytes than its limit, and never puts them under a budget.
6. What I adopt is whole, and outlives the arena that it came from.
7. I never see another message's bytes, whether through a part that has ended or in a new part.
8. A pool never acts on another pool's holder or part.
9. When `adopt_unweighed` fuses, it takes no longer for a large message than for a small one.
10. A group with a budget never retains more than its ceiling, whichever holder makes whichever call.
11. A call is refused only as README.md says, and a copy exactly when it would put me over my ceiling. All then goes on as if I hadn't made the call: it takes no chunk, uses no room in one, leaves no half-made copy, and joins nothing. A refused copy's time and memory go with the ceiling, and not with the size of the message.
12. After a reset, my holder has an empty arena that retains 256 bytes. A setter has the budget that it read just before, and a guest has none.
13. A guest never sets or removes a budget that another holder is already under.

## Other rules
- `adopt_unweighed` refuses what `adopt` refuses, makes the same choice, gives the same part, and leaves the pool as `adopt` would. When it copies, it's no slower.
- The extra bytes are all the chunks of the part's group. The cost of a copy isn't subtracted.
- Where rule 4 allows it, adoption fuses, even if a copy would retain less. Elsewhere it copies, even if the copy retains more.
- If the source has one holder, the limit counts only what the adopter newly keeps alive, and not what that holder does. The pool can't know which group will last longer, and a large batch has to be able to fuse with a small message.
- An arena starts with a chunk of 256 bytes, so a limit below that always copies from another group. Its later chunks at least double, up to 64 KiB.
- A part of over 16 KiB that doesn't fit in the current chunk gets one of exactly its size. Each link takes 16 bytes, and parts aren't padded.
- Only a chunk whose size is a power of two from 256 bytes to 64 KiB is kept for reuse. Any other is freed when it returns.
- Byte counts are of chunks' capacities. They leave out the pool's own tables, which take about 80 bytes a chunk, or up to 17 more once budgets are used, and stay as large as their peak, and up to about 110 KB that adoption keeps for its searches.
- Adopting a part of the adopter's own group changes nothing, and is reported as fused at a cost of 0.
- A limit, a ceiling or a mark is from 0 to 2^56. Any other, such as `Int.max_value()`, is a panic.
- Two parts with no bytes and no links may be equal, though they were made separately.
- Running out of memory is a panic, even within a budget. So give a group a ceiling that the machine can meet before allocating a size from outside input.

### Budgets
- A new arena has no budget. A budget belongs to the whole group, and lasts until it's replaced or removed, or the last holder lets go. Removing one that isn't there only makes the caller a guest, even if another setter removed it first.
- A holder is a setter from when a budget is set through any holder of its own arena, until one of those removes it. Any other is a guest. Fusing, adopting, resetting and a refused setting don't change which it is, and nor does a removal through another arena.
- While its group has a budget and another holder, even one of its own arena, a guest's removal does nothing, and its setting is refused. That's so even if no setter is left in the group.
- The mark is the ceiling unless it's given, even if the budget that's replaced had a lower one.
- Setting a budget is refused for the first of these reasons that holds: the caller is such a guest, the mark is above the ceiling, or the ceiling is below what the group retains.
- Allocating and storing are refused if the chunk that they'd take would put the group over its ceiling. Reaching it exactly is fine. A budget never makes a chunk smaller.
- `try_allocate` can refuse any size up to `Int.max_value()`. A negative size is a panic, and so is one of 2^47 or more that no budget refuses.
- Fusing gives the joined group the lower ceiling and the lower mark, or the one budget that there is. It's refused if together they'd be over that ceiling. The mark doesn't stop it, and a joined pair is never refused.
- A copy that would put the adopter over its ceiling is refused, even if fusing would have fitted. Adopting within one's own group is never refused.
- The costs that adoption and `weigh` report ignore budgets, and are always those of the whole message.
- `set_budget` and the `try_` calls report a refusal as a failure that can be caught. The plain calls panic there, with a message that names the budget. Misuse panics in every form.

### Resetting
- A reset is never refused. Apart from its budget, the holder then acts like that of a new arena: it's alone in its group, has 256 bytes free, and its chunks grow from the start again.
- A group's sole holder keeps its own arena's first chunk, which counts as neither returned nor taken. The group's other chunks return as they would on a release, and all of its parts end.
- A holder that isn't the only one takes a new first chunk, and its reset reports 0. The other holders keep the group with all of its chunks, its parts and its budget, and have one holder fewer. From then on, a budget or a role that changes on one side doesn't change on the other.
