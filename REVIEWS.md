# Reviews

## 2027-01-07, at 5895940

**No bug found.** I tried it from a separate program that added the package, in optimized builds.

- **Against a new model,** written apart from the one in tests/: 2,000 random runs, with 49 million answers and no difference. They mixed budgets, fusing, both ways of adopting, and resets with and without other holders. Sizes, limits, marks and ceilings were at their edges, and messages had shared children, cycles, empty parts and around 1,024 links.
- **Large inputs:** 2 million arenas with budgets, fused in the worst order and reset; copies of chains and wide messages of 2 million parts; and a copy of a part of over 4 GiB. None took over 4 s, and the chunks' memory went back to the system.
- **Hostile input and misuse:** the largest size and link count under a budget, and 13 ways to drop or copy a holder or a pool. All were refused.
- The README's first example and both demos print what they should.

### For the owner to decide
These follow README.md and NOTES.md, but could hurt a user. The worst is first. In each, the batch has a ceiling of 1,048,576 and a mark of 524,288, and adopts with a limit of 4,096.

1. **A reset makes somebody else's budget yours, until you remove it.** A connection with no budget stores "hello". The batch adopts that, which fuses them, and the connection resets. It's now alone in a new arena, but has the batch's budget, and still has it after the batch is released and it resets again. Every adoption from it copies, and `allocate` of 2,000,000 bytes panics. The ticket asks for "the budget that it read just before", but also says "if there was none, there's still none", and this caller never set one. Should a reset keep a budget that only came by another's adoption?
2. **A source can remove the batch's budget without meaning to.** A connection stores a field and calls `remove_budget`, as the README's decoder does. The batch adopts the field. The connection stores a second field, calls `remove_budget` again, and is released. The batch now has no budget, nor after its reset, and nothing told it.
3. **A reset frees nothing while a source is still held** (NOTES.md's open question). 100 times over, the batch adopts "hello" from a new connection that stays open, allocates 1,000,000 bytes, and resets. Every reset reports 0 and the old parts stay live, where the ticket has them return and end. The pool has 100,051,456 live bytes until the connections let go, though no group ever passed the ceiling.
4. **A task that panics loses its holder.** With a pool in a shared type, a task opens an arena, allocates 1,000,000 bytes and panics. The program goes on, and 1,000,256 bytes stay live, with no call that could return them.
5. **Two pools with one id read each other's parts.** With two from `Arenas.with_id(1)`, one's part "alice" read as "bobby" in the other, with no panic. The README warns of this.
6. **A ceiling that the machine can't meet doesn't stop a hostile size.** Under a ceiling of 2^56, `try_allocate` of 2^46 bytes ends the program for lack of memory. NOTES.md warns of this.

### What's called proved
In a scratch copy, I made the pool ignore a small `spare_limit`, `set_budget` give the wrong reason, and `OverBudget` give the mark as its ceiling. Every claim was still proved, and nine tests failed. So those three are only tested.
