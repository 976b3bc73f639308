# Notes

## Open questions about the spec
None.

## Rules that must always hold
1. My bytes stay as I wrote them for as long as anyone holds their arena, or one that's fused with it.
2. A group's chunks return exactly once, when its last holder releases it.
3. Fusing arenas that are already joined changes nothing.
4. Whichever way I adopt, it copies exactly when fusing would retain more extra bytes than my limit. The bytes that it reports for its choice are the bytes that I then newly retain.
5. Whichever way I adopt, what I get is whole, and outlives the arena that it came from.
6. I never see another message's bytes, whether through a part whose chunk has returned or in a new part.
7. A pool never acts on another pool's holder or part.
8. When `adopt_unweighed` fuses, it takes no longer for a large message than for a small one.

## Other rules
"Adoption" means both `adopt` and `adopt_unweighed`.

- `adopt_unweighed` refuses what `adopt` refuses, makes the same choice, gives the same part, and leaves the pool as `adopt` would. When it copies, it's no slower.
- The extra bytes are all the chunks of the part's group. The cost of a copy isn't subtracted.
- Within the limit, adoption fuses, even if a copy would retain less. Past it, adoption copies, even if the copy retains more.
- The limit counts only what the adopter newly keeps alive, and not what the source's holders do. The pool can't know which group will last longer, and a large batch has to be able to fuse with a small message.
- An arena starts with a chunk of 256 bytes, so a limit below that always copies from another group. Its later chunks at least double, up to 64 KiB.
- A part of over 16 KiB that doesn't fit in the current chunk gets one of exactly its size. Each link takes 16 bytes, and parts aren't padded.
- Only a chunk whose size is a power of two from 256 bytes to 64 KiB is kept for reuse. Any other is freed when it returns.
- Byte counts are of chunks' capacities. They leave out the pool's own tables, which take about 80 bytes a chunk and stay as large as their peak, and up to about 110 KB that adoption keeps for its searches.
- Adopting a part of the adopter's own group changes nothing, and is reported as fused at a cost of 0.
- A limit is from 0 to 2^56. Any other, such as `Int.max_value()`, is a panic.
- Two parts with no bytes and no links may be equal, though they were made separately.
- Running out of memory is a panic, so check a size from outside input before allocating it.
