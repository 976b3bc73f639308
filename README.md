# arenas

This package lets one message take over part of another without copying it, and without keeping much more memory alive than you meant to.

Message libraries often give each decoded message an **arena**, which is a set of blocks of memory that are all freed together. That's quick, but a reply that wants one field of a request then has a choice to make. It can copy the field, or it can keep the request's whole arena alive. This package weighs the two, makes the choice within a limit that you give, and tells you what it cost.

## Terms

- A **pool**, of the type `Arenas`, owns the memory of any number of arenas.
- A **chunk** is one of an arena's blocks. An arena starts with a chunk of 256 bytes, and takes more as it fills. A chunk **returns** to the pool when it's no longer needed.
- A **part** is a piece of a message. It has some bytes, and some **links** to other parts. A `Part` value only refers to one, so it can be copied freely, and keeps nothing alive. A part is **live** until its arena is freed or emptied, and then it has **ended**.
- A **holder** keeps an arena alive until you **release** it. An arena can have several holders.
- To **fuse** two arenas is to join their lifetimes. Arenas that are fused form a **group**, and a new arena is in a group of its own. A group's chunks all return when its last holder is released.
- A group **retains** the bytes of all its chunks, however little of them is filled.
- To **adopt** a part is to make it, and all that it links to, last as long as your own group. The pool does that either by fusing or by copying. Your group is the **adopter**, and the part's group is the **source**.
- The **cost** of a choice is how many more bytes the adopter retains for it. Fusing costs all that the source retains. Copying costs the new chunks that the copy needs, so it's 0 if the copy fits in the current one.
- A **budget** is an optional bound on what a group retains. Its **ceiling** is the most that the group may retain. Its **mark** is the size up to which adoption may go on fusing, so that the rest is kept for copies.

## Adopting a part

Add the package to your program with `stet add PATH_TO_THIS_FOLDER local/arenas`, and put `may use Random` below its entry in package.stet. It only uses Random to give each pool an id.

This program keeps the subjects of two mails, and allows each adoption to cost 4,096 bytes by fusing. It fuses with the small mail. It copies from the large one, so that the attachment can be freed.

```stet
import local/arenas { Arenas, Part }

fn main() {
  var pool = Arenas(), subjects = List<Part>()
  digest = pool.open()
  for (text, attachment_size) in [("Lunch?", 0), ("Holiday photos", 5_000_000)] {
    mail = pool.open()
    subject = pool.store(mail, text)
    _ = pool.allocate(mail, attachment_size)

    adoption = pool.adopt(digest, subject, limit: 4096)
    subjects.push(adoption.part)
    pool.release(mail)
    Console.print("{adoption.choice.name}: {adoption.costs}")
  }

  for subject in subjects { Console.print(pool.bytes(subject).utf8_lossy()) }
  Console.print("{pool.retained_bytes(digest)} bytes are retained")
  pool.release(digest)
}
```

It prints this:

```text
fused: Costs { if_copied: 0, if_fused: 256 }
copied: Costs { if_copied: 0, if_fused: 5000256 }
Lunch?
Holiday photos
512 bytes are retained
```

`adopt` reports the costs of both choices, which helps you to tune a limit. To work out the cost of a copy, it may visit all that the part links to, even when it fuses. If you don't need both costs, use `adopt_unweighed`. It makes the same choice and gives the same part, but it fuses as quickly with a large message as with a small one.

demo/main.stet is a longer example, whose parts have links. Run it with `stet build demo/main.stet -o tmp/demo && tmp/demo`.

### When adoption fuses

An adoption from another group fuses exactly when all four of these hold:

1. The source retains no more than the call's `limit`.
2. The source has no budget.
3. If the adopter has a budget, the two groups together retain no more than its mark.
4. If the source has several holders, the adopter has no budget, and itself retains no more than the limit. This protects those holders, since fusing gives them the adopter's budget and makes them keep its chunks alive.

Otherwise it copies. A part that's already in the adopter's group needs neither, and is reported as fused at a cost of 0.

## Reusing an arena

To use one holder for message after message, keep it in a `var` or a field, and call `pool.reset(edit holder)` when you're done with each. After this **reset**, the holder acts like that of a new arena. It's alone in its group, has 256 bytes that are all free, and grows from the start again. A reset is never refused, and you still release the holder once at the end.

If the holder was its group's only one, it keeps its own arena's first chunk. The group's other chunks return, including those that came by fusing, and all of its parts end. The reset reports the bytes that returned.

A group has other holders after a call of `hold`, and while an arena that was fused with yours is still held. Then those holders keep the group, with its chunks, its parts and its budget. Your holder gets a new chunk, and the reset reports 0. So a reset never takes a part from someone who adopted it.

## Bounding memory with a budget

A new arena has no budget. Once you set one, it belongs to the whole group, and lasts until it's replaced or removed, or the last holder is released. Setting one fails with `BadBudget` if the mark is above the ceiling, or the ceiling is below what the group already retains.

A call that would put a group over its ceiling is **refused**, though it may reach the ceiling exactly. Each call that can be refused has a `try_` form, which then fails with `OverBudget` and changes nothing, so that you can carry on. The plain form panics instead.

- Allocating and storing are refused if the chunk that they'd take would put the group over its ceiling.
- Fusing by `fuse` gives the joined group the lower ceiling and the lower mark, or the one budget that there is. It's refused if the two together would be over that ceiling.
- An adoption is refused if it has to copy, and the copy would put the adopter over its ceiling.

This program survives a message that declares a hostile size, since `try_allocate` refuses it without asking the system for the memory.

```stet
import local/arenas { Arenas }

fn main() {
  var pool = Arenas()
  var message = pool.open()
  pool.set_budget(message, ceiling: 65_536) catch e { panic("{e}") }
  for declared_size in [2000, 4_000_000_000, 300] {
    field = pool.try_allocate(message, declared_size) catch e {
      Console.print("{e}")
      continue
    }

    Console.print("made a field of {field.size()} bytes")
    _ = pool.reset(edit message)
  }

  pool.release(message)
}
```

It prints this:

```text
made a field of 2000 bytes
the group would be over its budget of 65536 bytes
made a field of 300 bytes
```

demo/budgets.stet has a whole decoder. It also has a **batch**, which is an arena that adopts from many messages, and is sent and reset when it's full.

### Who may change a budget

A holder is a **setter** from when a budget is set through any holder of its own arena, until one of those removes it. Any other holder is a **guest**. Fusing, adopting and resetting don't change which it is. Both can read their group's budget, and both are bound by it.

A setter can always replace or remove the budget. A guest can't while its group has a budget and another holder. Its `remove_budget` then does nothing, and its `set_budget` fails with `not_a_setter`. At any other time, a guest can set or remove one.

After a reset, a setter has the budget that it read just before, and a guest has none.

## The calls

| Call | What it does |
|-|-|
| `Arenas(spare_limit)` | Makes a pool that keeps up to that many bytes of returned chunks for reuse. The default is 4 MiB. |
| `Arenas.with_id(id, spare_limit)` | Makes a pool with an id of your own, for code that can't use Random. |
| `open()` | Starts an arena, and returns its holder. |
| `hold(holder)` | Returns another holder of the same arena. |
| `release(holder)` | Lets go of an arena. |
| `reset(edit holder)` | Gives the holder an empty arena, and returns the bytes of the chunks that returned. |
| `allocate(holder, size, link_count)` | Returns a part of zeros, with that `size()` and `link_count()`. It has no links by default. |
| `store(holder, bytes, link_count)` | Returns a part with a copy of the bytes. |
| `bytes(part)` | Returns a part's bytes, to read or to change in place. |
| `link(parent, index, child)`, `unlink(parent, index)`, `child(parent, index)` | Set, empty and follow a link. Both ends have to be in one group. |
| `fuse(a, b)` | Joins two holders' groups for good. |
| `adopt(holder, part, limit)` | Adopts a part, and returns the `part` to use, the `choice` and both `costs`. |
| `adopt_unweighed(holder, part, limit)` | Does the same, but returns just the cost of its choice, as `growth`. |
| `weigh(holder, part)` | Returns the costs that `adopt` would report, which ignore budgets. It changes nothing. |
| `set_budget(holder, ceiling, mark)`, `remove_budget(holder)`, `budget(holder)` | Set or replace, remove and read a group's budget. The mark is the ceiling by default. |
| `try_allocate`, `try_store`, `try_fuse`, `try_adopt`, `try_adopt_unweighed` | Do what the plain calls do, but fail where a budget refuses. |
| `is_live(part)`, `can_link(a, b)`, `are_fused(a, b)`, `holder_count(holder)`, `owns(holder)` | Answer questions about lifetimes. |
| `retained_bytes(holder)`, `usage()` | Count the chunks of one group, and of the whole pool. |

## Warnings

### Holders and parts

- **The original part can end though you adopted it.** If the adoption copied, the original still ends with its own group, and a change to one doesn't show in the other. Use `adoption.part` from then on.
- **A holder has to be released on every path,** or the program won't compile. So catch a decoder's failure, release its arena, and then fail.
- **A task that panics loses its holders.** Their groups' chunks then stay in use for as long as the pool does, and no call can return them.
- **Misuse panics, even in a `try_` call.** That includes using a part that has ended, or another pool's holder or part. If you aren't sure, ask `is_live`, `can_link` or `owns` first, which return false instead.
- **Two pools with the same id can mistake each other's holders and parts for their own.** Give `Arenas.with_id` an id that no other pool has had. For two pools from `Arenas()`, the chance of a match is 1 in 2^63.

### Memory and time

- **The limit is for one call, at that moment.** Adoptions add up, and a fused arena can go on growing. To bound the total, set a budget.
- **The limit doesn't bound a copy.** Each copy has all that the part links to. Say that a message of 6,400 bytes has a parent and 100 fields, each of which links back to the parent. Adopting the fields one by one, with a limit of 4,096, copies the whole message each time, and retains 588,032 bytes. Adopt the parent once instead, which retains 6,400, and follow its links to the fields. A budget's ceiling does bound copies.
- **A small source can keep a large adopter alive.** Fusing works both ways, and a source with one holder can fuse with an adopter of any size. If an arena with a part of 100,000,000 bytes adopts 6 bytes from a long-lived template and is released, the template goes on retaining 100,000,512. Give a long-lived source a budget, or adopt from it with a limit of 0. Either makes the adoption copy.
- **A batch's resets free nothing while the sources that it fused with stay held.** Each reset leaves the whole group to them, and the batch's budget doesn't bound the groups that it has left. Say that a batch adopts from a new connection that stays held, allocates 1,000,000 bytes and resets. After ten rounds, 10,005,376 bytes are in use. Release or reset each source once you've adopted from it. With those resets, 2,816 bytes are in use.
- **Long-lived arenas that adopt from each other can keep each other alive,** even if both reset. If two take turns to adopt a field from the other and reset, no chunk ever returns, and 1,000 turns leave 256,512 bytes in use. Give each a budget, or adopt between them with a limit of 0, which leaves 512.
- **Releasing a message between two adoptions can fuse its adopters.** If the first one fused, it's then the source's only holder. So it can come to keep the second one alive, however large that is, and be put under its budget. Hold the message until both have adopted from it.
- **A chain of messages that each `adopt` the one before takes quadratic time,** since each call visits the whole chain. With `adopt_unweighed`, a chain of a million takes under half a second.
- **Running out of memory is a panic, even within a budget.** Give a group a ceiling that the machine can meet before you allocate a size from outside input.

### Budgets

- **A decoded message that still has its budget is always copied from.** Remove the budget once it's decoded, if you want adoption to fuse with it.
- **An adoption that fuses puts the source's holder under the adopter's budget,** so that holder's own calls can be refused. If it goes on working, reset it first, or use the `try_` calls.
- **A small part can be refused while some of the budget is left,** since an arena takes the same chunks as it would without one. Leave room under the ceiling for a chunk of up to 64 KiB.
- **Any holder's `fuse` can lower its group's budget, even a guest's.** A setter's reset then keeps the lowered one. The setter can put its own back with `set_budget`.
- **Guests can be left with a departed setter's budget.** If a batch fuses with two connections and is released, both are still under its budget, and neither can remove or replace it. Reset or release all but one of them. Those that reset have no budget, and the last can then remove it.

## What's proved, and what's only tested

The compiler refuses a program that drops a holder, or releases one twice.

### Proved

These hold for any sequence of calls that return, as long as no two pools share an id.

- **Groups.** A chunk is in use just while its group has a holder. The last release returns each of the group's chunks once. A reset by the group's only holder does too, but keeps its arena's first. No other call returns any. With no holder left, no bytes are in use, and as many chunks have returned as were taken.
- **Fusing** joins those two groups and no others, and takes no chunk. Fusing a joined pair changes nothing.
- **Counts.** `holder_count` is the number of holders that a group really has, and `retained_bytes` is the size of its chunks.
- **Your bytes.** A part is live until its group's last holder releases or resets it. Only `bytes`, `link` and `unlink` on that same part change it. A link never leads out of its group.
- **Nobody else's bytes.** A new part has just the bytes that you gave, or zeros, and empty links. Once `is_live` is false for a part, it stays false.
- **Resets.** Afterward the holder is alone in a group with no parts, which retains 256 bytes and has all of them free. If it's a guest, it has no budget. Otherwise it reads the budget that it did just before, as every other holder does. The reset reports the size of the chunks that returned. The old parts end exactly when the group had no other holder, and no other part changes.
- **Other pools.** `owns` is false for another pool's holder, and `is_live` for another pool's part.
- **Costs.** `adopt` and `weigh` report the same costs, which are as [defined above](#terms). The adopter's `retained_bytes` grows by the cost of the choice that was made, and that's the `growth` that `adopt_unweighed` returns.
- **Weighing a small message.** If all that the source retains would fit in the adopter's current chunk, `weigh` never calls the package's functions for setting up a search of the parts and for running it.
- **The choice.** Both ways of adopting fuse exactly when [the rule above](#when-adoption-fuses) says. If another group has several holders, an adoption never adds more than its limit to what they retain, and never puts them under a budget.
- **Copies.** The part and all that it links to each get one copy, in the adopter's group, with the same bytes. A copy shares no memory with any other part. The copies link to each other as their originals do, even where links meet or form a cycle.
- **The two ways agree.** From the same pool, `adopt` and `adopt_unweighed` make the same choice, give the same part, and leave the same pool. When `adopt_unweighed` fuses, it never calls the package's function for following a link.
- **Budgets.** No group retains more than its ceiling. A new arena has no budget, and `budget` reads what was set. Only `set_budget`, `remove_budget`, `fuse` and a guest's own reset change a budget that a holder has. `fuse` gives the lower ceiling and the lower mark. Adopting never changes the adopter's budget, or grows another group that has one.
- **Guests.** A new arena's holder is a guest. Only setting and removing a budget change who is a setter, and only in the caller's own arena. A guest's `set_budget` and `remove_budget` never change a budget that another holder is under.
- **Refusals.** `set_budget` and each `try_` call fail exactly when [the rules above](#bounding-memory-with-a-budget) say, and then change nothing. The rules on bytes, costs, the choice and copies also hold for a `try_` call that succeeds. A refused copy reads at most one link for each 16 bytes of the ceiling, however large the message is.

"Changes nothing" and "the same pool" leave out the pool's search tables and shortcuts, which only affect its speed and its own memory. The proofs count the sizes of chunks, and not the memory that the process really has. Leftover bytes aren't erased, and are only kept out of every part.

### Checked on every call

A call panics if a holder or a part isn't the pool's own, a part has ended, a link's index is out of range, or a link would join two groups. A plain call keeps to the ceiling by checking it, and panics where its `try_` form would fail.

### Only tested

Most of these are tested against a plain model that predicts every cost, chunk and refusal.

- A valid call ends, and doesn't panic. That isn't proved even of a reset, or of a `try_` call under a budget.
- An arena grows by the sizes that NOTES.md gives.
- The right chunks are kept for reuse, and they stay within your `spare_limit`. The proof only keeps the pool's own count within the limit that it has stored.
- A `BadBudget` rightly blames the mark or the ceiling, an `OverBudget` names the right ceiling, and each prints its message.
- Finding a group stays quick, and adoption's shortcuts for copying and weighing are taken when they can be.
- `adopt_unweighed` fuses a large message as quickly as a small one, and a refusal's time goes with the ceiling and not with the message. The tests would run out of time otherwise. A refusal's memory was only measured by hand.

## Speed

Fusing takes nearly constant time on average, with or without a budget, and allocating usually just moves a pointer. The last release visits each of the group's chunks, and a reset takes about as long as releasing the arena and opening another. `adopt` and `weigh` visit each part that a copy would need, unless the whole source would fit in the adopter's current chunk.

An adopter that has a budget weighs a copy before it makes any of it, so it visits the parts twice. It stops weighing once it has passed the ceiling.

bench/gateway.stet is a message gateway's traffic. It decodes 2 million messages of 10 to 200 parts, and batches adopt, read and release them. That takes about 9 s on one core, and 37 MB, of which 34 MB are chunks. Run it with `stet build bench/gateway.stet -o tmp/gateway && tmp/gateway 2000000 late`.

These are rough times on one core, each the best of nine runs of `stet build bench/main.stet -o tmp/bench && tmp/bench 1000000`.

| Operation | Time |
|-|-:|
| Store and read a 20-byte field, in messages of 50 | 7 ns |
| The same with a List for each field, and no arena | 6 ns |
| Open and release an arena | 20 ns |
| Fuse two of a million arenas, in order / at random | 40 / 220 ns |
| `adopt` a message of 15 parts by fusing / copying, for each part | 6 / 45 ns |
| `adopt` a message of a million parts by fusing / copying, for each part | 155 / 255 ns |
| `adopt_unweighed` a message of 1 / a million parts by fusing, for the whole message | 120 / 90 ns |
| The same, if it's in the adopter's own group | 17 / 21 ns |
| `adopt_unweighed` a message of 15 / a million parts by copying, for each part | 50 / 205 ns |

Under a budget, copying a million parts takes about twice as long. Refusing a hostile size takes about 3 ns. With a ceiling of 1 MiB, refusing a chain of 4,200,000 parts takes about 2 ms, and about 5 MB that's then freed. bench/refusals.stet times that.

Weighing a part takes about 3 ns if its whole source would fit in the adopter's current chunk. Otherwise a part with no links takes about twice that. bench/weighing.stet times both.

## Finding your way in the code

- arenas.stet declares the pool, and pool/ has its calls and their claims, with a file for each job.
- The other modules beside arenas.stet are what the pool is built from, such as chunks.stet for the memory and groups.stet for the groups.
- proved.stet states the rules for a whole sequence of calls, in the terms that proved_terms.stet defines. proofs/ has the reasons.
- tests/ tries the package as a user would, by topic, and tests/model/ has the model. test/ has scripts that run built programs, including the two on this page.
- NOTES.md has the rules that must always hold, and the fine points that this page leaves out.
