# arenas

Bump arenas whose lifetimes can be joined, so that messages can adopt each other's parts without copying. Fused arenas form a group, whose chunks all return when its last holder lets go. Adoption fuses if that's cheap enough, copies if it isn't, and can report what each would retain. A budget bounds what a group keeps alive.

Add it to a program with `stet add PATH_TO_THIS_FOLDER local/arenas`, and put `may use Random` below its entry in package.stet. That's only for drawing each pool's id.

```stet
import local/arenas { Arenas }

fn main() {
  var pool = Arenas()

  // A mail with a short subject and a large attachment.
  mail_arena = pool.open()
  subject = pool.store(mail_arena, "Holiday photos")
  _ = pool.allocate(mail_arena, 5_000_000)

  // The reply wants the subject, but won't keep more than 4096 extra bytes alive for it.
  reply_arena = pool.open()
  reply = pool.allocate(reply_arena, 0, link_count: 1)
  adoption = pool.adopt(reply_arena, subject, limit: 4096)
  pool.link(reply, 0, adoption.part)
  pool.release(mail_arena)

  Console.print(adoption.choice.name)  // copied
  Console.print("{adoption.costs}")  // Costs { if_copied: 0, if_fused: 5000256 }
  Console.print(pool.bytes(adoption.part).utf8_lossy())  // Holiday photos
  pool.release(reply_arena)
}
```

demo/main.stet is a longer example. Run it with `stet build demo/main.stet -o tmp/demo && tmp/demo`.

## The calls

An `Arenas` is the pool that owns all the memory. A `Holder` keeps an arena alive. A `Part` is a piece of a message, with `size()` bytes and `link_count()` links to other parts. It can be copied freely, and keeps nothing alive.

| Call | What it does |
|-|-|
| `Arenas(spare_limit)` | Makes a pool that keeps up to that many bytes of returned chunks for reuse. The default is 4 MiB. |
| `Arenas.with_id(id, spare_limit)` | The same, for code that can't use Random. Give each pool an id that no other has had. |
| `open()` | Starts an arena, and returns its holder. |
| `hold(holder)` | Returns another holder of the same arena. |
| `release(holder)` | Lets go. A group's chunks return with its last holder. |
| `reset(edit holder)` | [Empties](#resetting) the holder's arena, and keeps its budget if it's a [setter](#setters-and-guests). Returns the bytes of the chunks that returned. |
| `allocate(holder, size, link_count)` | Returns a part of zeros. It has no links by default. |
| `store(holder, bytes, link_count)` | Returns a part with a copy of the bytes. |
| `bytes(part)` | Returns a part's bytes, to read or to change in place. |
| `link(parent, index, child)`, `unlink(parent, index)`, `child(parent, index)` | Set, empty and follow a link. Both ends have to be in one group. |
| `fuse(a, b)` | Joins two holders' groups for good. |
| `adopt(holder, part, limit)` | Brings a part and all that it links to into the holder's group. It fuses if that retains at most `limit` extra bytes, and the [source's holders](#sharing-a-source) and the [budgets](#budgets) allow it, and otherwise copies. Returns the `part`, the `choice` and both `costs`. |
| `adopt_unweighed(holder, part, limit)` | Does the same, but returns the `part`, the `choice` and just that choice's cost, as `growth`. |
| `weigh(holder, part)` | Returns the costs that `adopt` would report, and changes nothing. |
| `set_budget(holder, ceiling, mark)`, `remove_budget(holder)`, `budget(holder)` | Set or replace, remove and read a group's budget. The mark is the ceiling by default. Setting one fails with `BadBudget` if the holder is a [guest that may not](#setters-and-guests), the mark is above the ceiling, or the ceiling is below what the group retains. |
| `try_allocate`, `try_store`, `try_fuse`, `try_adopt`, `try_adopt_unweighed` | Do what the plain calls do, but fail with `OverBudget` where a budget refuses. The plain calls panic there. |
| `is_live(part)`, `can_link(a, b)`, `are_fused(a, b)`, `holder_count(holder)`, `owns(holder)` | Answer questions about lifetimes. |
| `retained_bytes(holder)`, `usage()` | Count the chunks of one group, and of the whole pool. |

A cost is how much the adopter's `retained_bytes` grows. For fusing, that's every chunk of the part's group. For copying, it's the new chunks that the copy needs, so it's 0 if the copy fits in the current one.

**Use `adopt_unweighed` unless you need the cost of the choice that wasn't made.** It fuses about as quickly as `fuse`, however much the part links to, and copies as quickly as `adopt`. Use `adopt` when you want both costs, say to tune a limit. To work out the cost of a copy, it visits all that the part links to, even when it fuses.

- **Use `adoption.part` afterward.** If it's a copy, the original still ends with its own group, and a change to one doesn't show in the other.
- **The limit is for one call, at that moment.** Adoptions add up, and a fused arena can go on growing. To bound the total, set a budget.
- **Give a long-lived arena a budget, or adopt from it with a limit of 0.** Either makes another group's adoption copy. If the source has one holder, the limit counts only what the adopter newly keeps alive, but fusing also lets that holder keep the adopter alive. Say that a template arena has only the 6 bytes "header", and no budget. An arena with one part of 100,000,000 bytes adopts the header, and is then released:

  | Limit | Choice | The adopter grows by | The template's holder then retains |
  |-:|-|-:|-:|
  | 4,096 | fused | 256 | 100,000,512 |
  | 0 | copied | 0 | 256 |

- **Use holders and parts only with the pool that made them.** Another pool panics, except that its `is_live`, `can_link` and `owns` return false.
- **A holder has to be released on every path.** So catch a decoder's failure, release its arena, and then fail.

## Sharing a source

Adoption from another group that has more than one holder also copies if the adopter has a budget, or itself retains more than the call's limit. So it never adds more than the limit to what those holders retain, and never puts them under a budget. Two queues can adopt from the same messages and stay level, if each message is held until both have adopted from it. If it's released sooner, the first queue is its only holder, and the second is adopting from that queue.

**Long-lived arenas that adopt from each other can still keep each other alive,** even if both reset. A source with one holder fuses with an adopter of any size, and the adopter's reset then leaves it the whole group. If two arenas take turns to adopt a field from the other and reset, no chunk ever returns, and 1,000 turns leave 256,512 bytes live. **The cure is to give each a budget, or to adopt between them with a limit of 0.** Either makes those adoptions copy, which leaves 512.

## Resetting

To use one holder for message after message, keep it in a `var` or a field, and call `pool.reset(edit holder)` when you're done with each. The holder then acts like that of a new arena, which retains 256 bytes and has all of them free, except that a [setter](#setters-and-guests) has the budget that it had just before. A reset is never refused, and you still release the holder once at the end.

| | If it's the group's only holder | If the group has others |
|-|-|-|
| Its 256 bytes | are its arena's first chunk | are a new chunk |
| The group's other chunks | return, including those that came by fusing | stay with the other holders, under the same budget |
| The old parts | end, so using one panics | last as long as that group does |
| The reset reports | the bytes that returned | 0 |

A group has other holders after `hold`, and while an arena that was fused with yours, perhaps by an adoption, is still held. So a reset never takes a part from someone who adopted it.

## Budgets

A budget belongs to a whole group, and lasts until it's removed or the last holder lets go. A new arena has none. Its two numbers count retained bytes: the **ceiling** is the most that the group may retain, and the **mark** is the size up to which adoption may go on fusing, so that the rest is kept for copies.

- **Allocating and storing** are refused if the chunk that they'd take would put the group over its ceiling. Arenas grow as they would without a budget, so a small part can be refused with some of it left.
- **Fusing** gives the joined group the lower ceiling and the lower mark, or the one budget that there is. It's refused if together they'd be over that ceiling.
- **Adopting** from another group fuses only if that's within the call's limit, the source has no budget, and the two together are within any mark that the adopter has. An adopter with a budget also needs the source to have just one holder. Otherwise it copies, and a copy that would put the adopter over its ceiling is refused. The reported costs ignore budgets.
- **After an adoption fuses, the source's holder is under the adopter's budget.** So its own calls can be refused.
- **A refused call changes nothing,** so you can carry on. Misuse, such as another pool's holder, panics in every form.

This decoder survives a hostile size, since `try_allocate` refuses it without asking the system for the memory. **A decoded message's budget must be removed before adoption can fuse with it.**

```stet
fn open_with_budget(edit pool: Arenas, ceiling: Size, mark: Size? = none) -> Holder {
  arena = pool.open()
  pool.set_budget(arena, ceiling, mark) catch e { panic("{e}") }
  arena
}

// A message has its field's size in four bytes, and then the field without its trailing zeros.
fn decode(edit pool: Arenas, wire: [u8]) -> Message fails BadMessage {
  size = wire.be32(0) else fail :malformed
  if wire.size - 4 > size { fail :malformed }

  arena = open_with_budget(edit pool, ceiling: 65_536)
  field = pool.try_allocate(arena, size) catch _ {
    pool.release(arena)
    fail :too_large
  }

  pool.bytes(field)[..wire.size - 4].copy_from(wire[4..])
  pool.remove_budget(arena)  // Otherwise adoption would always copy from it.
  Message { arena, field }
}
```

This batch fuses until it retains half a MiB, copies after that, and is sent when it's full. It [resets](#resetting) its arena after each sending.

```stet
fn Batch.new(edit pool: Arenas) -> Batch {
  Batch { arena: open_with_budget(edit pool, ceiling: 1_048_576, mark: 524_288) }
}

// Sends the batch first if it's full. This only fails if the field is too large for an empty one.
fn Batch.add(edit self, edit pool: Arenas, field: Part) {
  adoption = pool.try_adopt_unweighed(@arena, field, limit: 4096) catch refusal {
    if @fields.is_empty() { fail refusal }
    @send(edit pool)
    pool.try_adopt_unweighed(@arena, field, limit: 4096)
  }

  @fields.push(adoption.part)
}

// Leaves the batch empty, with the same budget.
fn Batch.send(edit self, edit pool: Arenas) {
  Console.print("sent {@fields.size} fields, which retained {pool.retained_bytes(@arena)} bytes")
  @fields.clear()
  _ = pool.reset(edit @arena)
}
```

demo/budgets.stet is the whole program.

### Setters and guests

A holder is a **setter** from when a budget is set through any holder of its own arena, until one of those removes it. Any other holder is a **guest**. Fusing, adopting and resetting don't change which it is. Both read their group's budget, and are bound by it.

| | A setter | A guest |
|-|-|-|
| `set_budget` | replaces the group's budget | fails with `not_a_setter`, before any other reason, while the group has a budget and another holder |
| `remove_budget` | removes it, and becomes a guest | does nothing while the group has another holder |
| `reset` | keeps the budget that it read just before | has no budget afterward |

Otherwise a guest can set a budget, which makes it a setter. It can also remove one that it's been left alone with.

## What's proved, checked and tested

**The compiler** refuses a program that drops a holder, or releases one twice. But a task that panics loses its holders, so their groups' chunks stay in use for as long as the pool does.

**Proved,** for any sequence of calls that return, as long as no two pools share an id:
- **Groups.** A chunk is in use just while its group has a holder. The last release returns each of the group's chunks once. A reset by the group's only holder does too, but keeps its arena's first. No other call returns any. With no holder left, `live_bytes` is 0, and as many chunks have returned as were taken.
- **Fusing** joins those two groups and no others, and takes no chunk. Fusing a joined pair changes nothing.
- **Counts.** `holder_count` is the number of holders that a group really has, and `retained_bytes` is the capacity of its chunks.
- **Your bytes.** A part is live until its group's last holder releases or resets it. Only `bytes`, `link` and `unlink` on that same part change it. A link never leads out of its group.
- **Nobody else's bytes.** A new part has just the bytes that you gave, or zeros, and empty links. Once `is_live` is false for a part, it stays false.
- **Resets.** Afterward the holder is alone in a group with no parts, which retains 256 bytes and has all of them free. If it's a guest, it has no budget. Otherwise it reads the budget that it did just before, as every other holder does. The reset reports the capacity of the chunks that returned. The old parts end exactly when the group had no other holder, and no other part changes.
- **Other pools.** `owns` is false for another pool's holder, and `is_live` for another pool's part.
- **Costs.** `adopt` reports the same costs as `weigh`. Fusing costs the capacity of the part's group, or 0 if the adopter is in it. Copying costs the new chunks that the copy takes. The adopter's `retained_bytes` grows by the cost of the choice that was made, and that's the `growth` that `adopt_unweighed` returns.
- **The choice.** Either way of adopting from another group copies exactly when the cost of fusing is over the limit, the source has a budget, the two together would be over the adopter's mark, or the source has several holders and the adopter has a budget or retains more than the limit.
- **Shared sources.** An adoption from another group with several holders never adds more than its limit to what they retain, and never puts them under a budget.
- **Copies.** The part and all that it links to each get one copy, in the adopter's group, with the same bytes. A copy shares no memory with any other part. The copies link to each other as their originals do, including shared children and cycles.
- **The two ways agree.** From the same pool, `adopt` and `adopt_unweighed` make the same choice, give the same part, and leave the same pool. When `adopt_unweighed` fuses, it never calls the package's function for following a link.
- **Budgets.** No group retains more than its ceiling. A new arena has no budget, and `budget` reads what was set. Only `set_budget`, `remove_budget`, `fuse` and a guest's own reset change a budget that a holder has. `fuse` gives the lower ceiling and the lower mark. Adopting never changes the adopter's budget, or grows another group that has one. An adoption that fuses does put a source with one holder under the adopter's budget.
- **Guests.** A new arena's holder is a guest. Only setting and removing a budget change who is a setter, and only in the caller's own arena. A guest's `set_budget` and `remove_budget` never change a budget that another holder is under. Its `fuse` can still lower one.
- **Refusals.** `set_budget` and each `try_` call fail exactly when [the rules above](#budgets) say, and then change nothing. The rules on bytes, costs, the choice and copies also hold for a `try_` call that succeeds. A refused copy reads at most one link for each 16 bytes of the ceiling, however large the message is.

proved.stet states the rules for a sequence of calls, and each call has its own claims. proofs/ has the reasons.

**Where the proofs stop:**
- They don't show that a valid call ends, or that it doesn't panic. That's only tested, even for a reset, and for a `try_` call under a budget.
- Two pools with the same id can mistake each other's holders and parts for their own. For a pair from `Arenas()`, the chance of that is 1 in 2^63.
- They say nothing about time. That `adopt_unweighed` fuses a large message as quickly as a small one is measured, and the tests would run out of time if it visited the parts. A refusal's real time and memory are measured too.
- "Changes nothing" and "the same pool" leave out the pool's search tables and shortcuts, which only affect its speed and its own memory.
- They count chunks' capacities, and not the memory that the process really has. Leftover bytes aren't erased, and are only kept out of every part.

**Checked on every call,** with a panic: a holder or a part is the pool's own, a part isn't used after it has ended, a link's index is in range, and a link doesn't join two groups. A plain call keeps to the ceiling by checking it, and panics where its `try_` form would fail.

**Only tested,** mostly against a plain model in tests/ that predicts every cost, chunk and refusal:
- The sizes that an arena grows by.
- Which returned chunks are kept for reuse, and that they stay within your `spare_limit`. The proof only keeps the pool's own count within the limit that it has stored.
- Whether a `BadBudget` blames the mark or the ceiling, and which ceiling an `OverBudget` names.
- That finding a group stays quick, and that the quicker ways to copy and weigh are taken when they can be.

## Speed

Fusing takes nearly constant time, amortized, and allocating is a bump. The last release visits each of the group's chunks, and a reset takes about as long as releasing the arena and opening another. `adopt` and `weigh` report the cost of a copy, so they visit each part that's reached, even to fuse, unless the part's whole group would fit in the adopter's current chunk. So a chain of messages that each adopt the one before takes quadratic time. With `adopt_unweighed`, it takes linear time: under half a second for a million messages.

Fusing under a budget is still nearly constant in time. An adopter that has one weighs a copy before it makes any of it, so it visits the parts twice to copy them. It stops weighing once it has passed the ceiling, so a refusal's time and memory go with the ceiling, and not with the message.

bench/gateway.stet is a message gateway's traffic. It decodes 2 million messages of 10 to 200 parts, and batches adopt, read and release them. That takes about 9 s on one core, and 37 MB, of which 34 MB are chunks. Run it with `stet build bench/gateway.stet -o tmp/gateway && tmp/gateway 2000000 late`.

These are rough times on one core, each the best of nine runs of `stet build bench/main.stet -o tmp/bench && tmp/bench 1000000`.

| Operation | Time |
|-|-:|
| Store and read a 20-byte field, in messages of 50 | 7 ns |
| The same with a List for each field, and no arena | 6 ns |
| Open and release an arena | 20 ns |
| Fuse two of a million arenas, in order / at random | 40 / 220 ns |
| `adopt` a message of 15 parts by fusing / copying, for each part | 6 / 45 ns |
| `adopt` a message of a million parts by fusing / copying, for each part | 155 / 255 ns |
| `adopt_unweighed` a message of 1 / a million parts by fusing, for the whole message | 120 / 90 ns |
| The same, if it's in the adopter's own group | 17 / 21 ns |
| `adopt_unweighed` a message of 15 / a million parts by copying, for each part | 50 / 205 ns |

Under a budget, copying a million parts takes about twice as long. Refusing a hostile size takes about 3 ns. With a ceiling of 1 MiB, refusing a chain of 4,200,000 parts takes about 2 ms, and about 5 MB that's then freed. bench/refusals.stet times that.
