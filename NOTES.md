# Notes

README.md explains the terms. "Adoption" means both `adopt` and `adopt_unweighed`, and a rule about a call is about its `try_` form too.

## Rules that must always hold
1. My bytes stay as I wrote them for as long as anyone holds their arena, or one that's fused with it. Only a reset by the group's sole holder ends them sooner.
2. A group's chunks return exactly once, when its last holder releases it. If that holder resets it, they all return but its own arena's first. A reset reports the bytes of the chunks that really returned.
3. Fusing arenas that are already joined changes nothing.
4. Adoption from another group fuses exactly when [the four conditions in README.md](README.md#when-adoption-fuses) hold, so never when that would retain more extra bytes than my limit. Otherwise it copies. The bytes that it reports for its choice are the bytes that I then newly retain.
5. An adoption from a group with several holders never makes them retain more extra bytes than its limit, and never puts them under a budget.
6. What I adopt is whole, and outlives the arena that it came from.
7. I never see another message's bytes, whether through a part that has ended or in a new part.
8. A pool never acts on another pool's holder or part.
9. When `adopt_unweighed` fuses, it takes no longer for a large message than for a small one.
10. A group with a budget never retains more than its ceiling, whichever holder makes whichever call.
11. A call is refused only as README.md says, and a copy exactly when it would put me over my ceiling. All then goes on as if I hadn't made the call: it takes no chunk, uses no room in one, leaves no half-made copy, and joins nothing. A refused copy's time and memory go with the ceiling, and not with the size of the message.
12. After a reset, my holder has an empty arena that retains 256 bytes. A setter has the budget that it read just before, and a guest has none.
13. A guest never sets or removes a budget that another holder is already under.
14. If all that the source retains would fit in my current chunk, `weigh` neither visits its parts nor sets up a search of them.

## Other rules
These are the ones that neither SPEC.md nor README.md gives.

### Chunks and parts
- After an arena's first chunk, its chunks at least double, up to 64 KiB.
- A part of over 16 KiB that doesn't fit in the current chunk gets one of exactly its size. Each link takes 16 bytes, and parts aren't padded.
- Only a chunk whose size is a power of two from 256 bytes to 64 KiB is kept for reuse. Any other is freed when it returns.
- The first chunk that a reset keeps counts as neither returned nor taken.
- Byte counts leave out the pool's own tables. Those take about 80 bytes a chunk, or up to 17 more once budgets are used, and stay as large as their peak. Adoption also keeps up to about 110 KB for its searches.
- Two parts with no bytes and no links may be equal, though they were made separately.

### Adopting
- The cost of a copy plays no part in the choice. Adoption may fuse though a copy would retain less, and copy though that retains more. A copy can be refused even if fusing would have fitted.
- If the source has one holder, the limit counts only what the adopter newly keeps alive. The pool can't know which group will last longer, and a large batch has to be able to fuse with a small message.
- When `adopt_unweighed` copies, it's no slower than `adopt`.

### Budgets and roles
- Setting a budget is refused for the first of these reasons that holds: the caller is a guest that may not, the mark is above the ceiling, or the ceiling is below what the group retains. A refused setting doesn't change the caller's role.
- A mark that isn't given is the new ceiling, even if the budget that's replaced had a lower one.
- A setter stays one when a setter of another arena removes their budget. If it then removes the budget that's already gone, it becomes a guest.
- Once a holder has left its group by a reset, a budget or a role that changes on one side doesn't change on the other.

### Ranges
- A limit, a ceiling or a mark is from 0 to 2^56. Any other, such as `Int.max_value()`, is a panic.
- `try_allocate` can refuse any size up to `Int.max_value()`. A negative size is a panic, and so is one of 2^47 or more that no budget refuses.
