# arenas

Bump arenas whose lifetimes can be joined, so that messages can adopt each other's parts without copying. Fused arenas form a group, whose chunks all return when its last holder lets go. Adoption fuses if that's cheap enough, copies if it isn't, and reports what each would retain.

Add it to a program with `stet add PATH_TO_THIS_FOLDER local/arenas`.

```stet
import local/arenas { Arenas }

fn main() {
  var pool = Arenas()

  // A mail with a short subject and a large attachment.
  mail_arena = pool.open()
  subject = pool.store(mail_arena, "Holiday photos")
  _ = pool.allocate(mail_arena, 5_000_000)

  // The reply wants the subject, but won't keep more than 4096 extra bytes alive for it.
  reply_arena = pool.open()
  reply = pool.allocate(reply_arena, 0, link_count: 1)
  adoption = pool.adopt(reply_arena, subject, limit: 4096)
  pool.link(reply, 0, adoption.part)
  pool.release(mail_arena)

  Console.print(adoption.choice.name)  // copied
  Console.print("{adoption.costs}")  // Costs { if_copied: 0, if_fused: 5000256 }
  Console.print(pool.bytes(adoption.part).utf8_lossy())  // Holiday photos
  pool.release(reply_arena)
}
```

demo/main.stet is a longer example. Run it with `stet build demo/main.stet -o tmp/demo && tmp/demo`.

## The calls

An `Arenas` is the pool that owns all the memory. A `Holder` keeps an arena alive. A `Part` is a piece of a message, with `size()` bytes and `link_count()` links to other parts. It can be copied freely, and keeps nothing alive.

| Call | What it does |
|-|-|
| `Arenas(spare_limit)` | Makes a pool that keeps up to that many bytes of returned chunks for reuse. The default is 4 MiB. |
| `open()` | Starts an arena, and returns its holder. |
| `hold(holder)` | Returns another holder of the same arena. |
| `release(holder)` | Lets go. A group's chunks return with its last holder. |
| `allocate(holder, size, link_count)` | Returns a part of zeros. It has no links by default. |
| `store(holder, bytes, link_count)` | Returns a part with a copy of the bytes. |
| `bytes(part)` | Returns a part's bytes, to read or to change in place. |
| `link(parent, index, child)`, `unlink(parent, index)`, `child(parent, index)` | Set, empty and follow a link. Both ends have to be in one group. |
| `fuse(a, b)` | Joins two holders' groups for good. |
| `adopt(holder, part, limit)` | Brings a part and all that it links to into the holder's group. It fuses if that retains at most `limit` extra bytes, and otherwise copies. |
| `weigh(holder, part)` | Returns the costs that `adopt` would report, and changes nothing. |
| `is_live(part)`, `can_link(a, b)`, `are_fused(a, b)`, `holder_count(holder)` | Answer questions about lifetimes. |
| `retained_bytes(holder)`, `usage()` | Count the chunks of one group, and of the whole pool. |

A cost is how much the adopter's `retained_bytes` grows. For fusing, that's every chunk of the part's group. For copying, it's the new chunks that the copy needs, so it's 0 if the copy fits in the current one.

- **Use `adoption.part` afterward.** If it's a copy, the original still ends with its own group, and a change to one doesn't show in the other.
- **The limit is for one call, at that moment.** Adoptions add up, and a fused arena can go on growing. Fusing also lets the source's holders keep the adopter alive.
- **Use holders and parts only with the pool that made them.** Another pool can mistake them for its own.
- **A holder has to be released on every path.** So catch a decoder's failure, release its arena, and then fail.

## What's proved, checked and tested

**The compiler** refuses a program that drops a holder, or releases one twice.

**Proved:**
- Adoption chooses to copy exactly when the cost that it reports for fusing is over the limit, and that cost is the one that `weigh` reports. Working it out, and carrying out the choice, are only tested.
- When adoption copies, the cost that it reports for the copy is the growth in the pool's live bytes.
- Fusing, directly or by adoption, takes no chunk, returns none and changes no part's bytes.
- Returning a chunk ends its use, and leaves every other chunk as it was. Which chunks return, and when, is only tested.
- The pool's count of spare bytes never exceeds its limit.
- A link's 16 bytes decode to what was encoded in them.

**Checked on every call,** with a panic: a part isn't used after its chunk has returned, a link doesn't join two groups, and no chunk returns twice.

**Only tested,** mostly against a plain model in tests/ that predicts every cost and chunk: that `adopt` and `weigh` report the same cost for a copy, the union-find, that a group's chunks all return with its last holder and no sooner, that fusing a joined pair changes nothing, that parts keep their bytes and new ones are zero, and that a copy is whole, with its shared children and cycles.

## Speed

Fusing takes nearly constant time, amortized, and allocating is a bump. The last release visits each of the group's chunks. `adopt` and `weigh` report the cost of a copy, so they visit each part that's reached, even to fuse, unless the part's whole group would fit in the adopter's current chunk. If you don't need that cost, call `fuse`.

bench/gateway.stet is a message gateway's traffic. It decodes 2 million messages of 10 to 200 parts, and batches adopt, read and release them. That takes about 9 s on one core, and 37 MB, of which 34 MB are chunks. Run it with `stet build bench/gateway.stet -o tmp/gateway && tmp/gateway 2000000 late`.

These are rough times on one core, from `stet build bench/main.stet -o tmp/bench && tmp/bench 1000000`.

| Operation | Time |
|-|-:|
| Store and read a 20-byte field, in messages of 50 | 6 ns |
| The same with a List for each field, and no arena | 5 ns |
| Open and release an arena | 15 ns |
| Fuse two of a million arenas, in order / at random | 10 / 75 ns |
| Adopt a message of 15 parts by fusing / copying, for each part | 4 / 28 ns |
| Adopt a message of a million parts by fusing / copying, for each part | 80 / 105 ns |
