# Notes

## Open questions about the spec
- **Which bytes are "extra"?** Here they're all the chunk bytes of the part's group, since that's what the adopter would newly keep alive. The cost of the copy isn't subtracted, so this copies at least as often as a reading that subtracts it.
- **Does the limit cover the other direction?** Fusing also lets the source's holders keep the adopter's chunks alive. Here that doesn't count, because a large adopter could then never fuse with a small source. So if an arena of 100 MB adopts from a long-lived one of 256 bytes, with a limit of 4096, they fuse, and the small one's holder keeps all 100 MB alive. The alternative is to copy when either group is over the limit.
- **What if fusing is within the limit, but copying would retain less?** The spec only says when to copy. Here adoption fuses whenever the limit allows, so the caller can tell in advance what will happen.
- **Does an adoption that fuses have to report the cost of a copy?** Here it does, even for a part of the adopter's own group, so it visits all that the part links to. If each message adopts the one before, that's quadratic: 10,000 take 2 s, and 40,000 take 47 s. The alternative is to leave that cost to `weigh`, which would make such an adoption as quick as `fuse`.

## Rules that must always hold
1. My bytes stay as I wrote them for as long as anyone holds their arena, or one that's fused with it.
2. A group's chunks return exactly once, when its last holder releases it.
3. Fusing arenas that are already joined changes nothing.
4. Adoption copies whenever fusing would retain more extra bytes than my limit, and the bytes that it reports are the bytes that I then retain.
5. What I adopt is whole, and outlives the arena that it came from.
6. I never see another message's bytes, whether through a part whose chunk has returned or in a new part.
7. A pool never acts on another pool's holder or part.

## Other rules
- An arena starts with a chunk of 256 bytes, so a limit below that always copies from another group. Its later chunks at least double, up to 64 KiB.
- A part of over 16 KiB that doesn't fit in the current chunk gets one of exactly its size. Each link takes 16 bytes, and parts aren't padded.
- Only a chunk whose size is a power of two from 256 bytes to 64 KiB is kept for reuse. Any other is freed when it returns.
- Byte counts are of chunks' capacities. They leave out the pool's own tables, which take about 80 bytes a chunk and stay as large as their peak, and up to about 110 KB that adoption keeps for its searches.
- Adopting a part of the adopter's own group changes nothing, and is reported as fused at a cost of 0.
- A limit is from 0 to 2^56. Any other, such as `Int.max_value()`, is a panic.
- Two parts with no bytes and no links may be equal, though they were made separately.
- Past the limit, adoption copies even if the copy retains more than fusing would.
- Running out of memory is a panic, so check a size from outside input before allocating it.
