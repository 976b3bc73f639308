# Reviews

## 2027-01-07, at 5895940

**No bug found.** I tried it from a separate program that added the package, in optimized builds.

- **Against a new model,** written apart from the one in tests/: 2,000 random runs, with 49 million answers and no difference. They mixed budgets, fusing, both ways of adopting, and resets with and without other holders. Sizes, limits, marks and ceilings were at their edges, and messages had shared children, cycles, empty parts and around 1,024 links.
- **Large inputs:** 2 million arenas with budgets, fused in the worst order and reset; copies of chains and wide messages of 2 million parts; and a copy of a part of over 4 GiB. None took over 4 s, and the chunks' memory went back to the system.
- **Hostile input and misuse:** the largest size and link count under a budget, and 13 ways to drop or copy a holder or a pool. All were refused.
- The README's first example and both demos print what they should.

### For the owner to decide
These follow README.md and NOTES.md, but could hurt a user. The worst is first. In each, the batch has a ceiling of 1,048,576 and a mark of 524,288, and adopts with a limit of 4,096.

1. **A reset makes somebody else's budget yours, until you remove it.** A connection with no budget stores "hello". The batch adopts that, which fuses them, and the connection resets. It's now alone in a new arena, but has the batch's budget, and still has it after the batch is released and it resets again. Every adoption from it copies, and `allocate` of 2,000,000 bytes panics. The ticket asks for "the budget that it read just before", but also says "if there was none, there's still none", and this caller never set one. Should a reset keep a budget that only came by another's adoption?
2. **A source can remove the batch's budget without meaning to.** A connection stores a field and calls `remove_budget`, as the README's decoder does. The batch adopts the field. The connection stores a second field, calls `remove_budget` again, and is released. The batch now has no budget, nor after its reset, and nothing told it.
3. **A reset frees nothing while a source is still held** (NOTES.md's open question). 100 times over, the batch adopts "hello" from a new connection that stays open, allocates 1,000,000 bytes, and resets. Every reset reports 0 and the old parts stay live, where the ticket has them return and end. The pool has 100,051,456 live bytes until the connections let go, though no group ever passed the ceiling.
4. **A task that panics loses its holder.** With a pool in a shared type, a task opens an arena, allocates 1,000,000 bytes and panics. The program goes on, and 1,000,256 bytes stay live, with no call that could return them.
5. **Two pools with one id read each other's parts.** With two from `Arenas.with_id(1)`, one's part "alice" read as "bobby" in the other, with no panic. The README warns of this.
6. **A ceiling that the machine can't meet doesn't stop a hostile size.** Under a ceiling of 2^56, `try_allocate` of 2^46 bytes ends the program for lack of memory. NOTES.md warns of this.

### What's called proved
In a scratch copy, I made the pool ignore a small `spare_limit`, `set_budget` give the wrong reason, and `OverBudget` give the mark as its ceiling. Every claim was still proved, and nine tests failed. So those three are only tested.

## 2027-01-07, second review, at 38daade

**No bug found.** I looked where the review above didn't, again from a separate program that added the package.

- **Panics in valid calls:** 2 million copies, with the source and the adopter near the start or end of chunks of every size. They had reused chunks, empty parts, up to 4,096 links, resets, and ceilings that were exact or one byte short. All were right, and 50,000 of them gave the same results in optimized, `--dev` and JavaScript builds. I built for wasm, but didn't run it.
- **Tasks at once:** 32 tasks on 4 cores put 640,000 messages through one shared pool. The bytes were right, and every chunk came back.
- **Misuse:** the compiler refused borrowed bytes that were kept across a reset or release, or overlapped a store or a copy. Of 29 ways to drop or copy a holder, it refused 28, and the other panicked.
- **Speed and real memory:** the benchmark and the gateway are as fast as before resets were added. Part sizes chosen to slow a copy's search cost at most about 150 ns a part. The process's memory followed the live bytes for 1 GB of parts, and went back after a reset.

### For the owner to decide
These are new. They follow README.md and NOTES.md, but could hurt a user. The worst is first. Every `adopt` has a limit of 4,096.

1. **Two batches that adopt the same messages can grow without bound, though both reset.** Neither has a budget. Each message has a 24-byte field and a 2,000-byte part. Both batches adopt the field, taking turns to go first, and the message is released. Each resets every 100 messages, about 50 apart from the other. After 1,000,000 messages, 2,309,120,512 bytes were live. All 20,000 resets reported 0, and no adoption reported growth over 2,560. The peak is 350,464 if the same batch always goes first, and 175,360 with budgets. It happens by chance too: with 100 batches, sending each message to 3 at random peaked at 789,490,432 bytes, against 18,374,656 for sending it to 1. Unlike case 3 above, no source stays open.
2. **Adopting fields that link back to their parent copies the whole message each time.** A message of 5,000 such fields, of 24 bytes each, retains 341,888 bytes. Adopting them one by one leaves the adopter retaining 1,400,275,712, against 261,888 without the back links. The limit doesn't bound a copy.
3. **A bystander gets a batch's budget.** A log with no budget adopts "hello" from a message. A batch with a ceiling of 1,048,576 and a mark of 524,288 then adopts the same field. The log now has that ceiling, and its `allocate` of 2,000,000 bytes panics, though neither adopted from the other. It works if the batch has no budget.
4. **A refused copy can use far more memory than the budget.** A message of 4,200,000 one-byte parts retains 71,459,584 bytes. `try_adopt_unweighed` into a batch with a ceiling of 1,048,576 is rightly refused, but the process's peak goes from 72 MB to 643 MB on the way. NOTES.md mentions only the 110 KB or so that adoption keeps.
5. **A chain of messages, each adopting the one before, takes quadratic time:** 0.55 s for 10,000, and 10.6 s for 40,000. The README warns of this.
