// The memory that arenas bump through. A chunk is taken, filled from the front and given back, and
// the standard sizes are then kept for reuse.

part proofs/chunks

const smallest_bits = 8
const largest_bits = 16

// The standard capacities are the powers of two from `smallest` to `largest`.
pub const smallest = 1 << smallest_bits
pub const largest = 1 << largest_bits

pub type ChunkId = u32

// Tells one use of a chunk from every other, so that a stale reference can be recognized. The
// chunks of one arena share a stamp, since they return together.
pub type Stamp = Int

const not_in_use: Stamp = 0

// `bytes` has room for `capacity` bytes, so it never moves, and its size is how much of that has
// ever been written. `used` is the bump pointer. The bytes past it are left over from earlier uses,
// so whatever takes them has to overwrite them.
pub type Chunk {
  pub bytes: List<u8>,
  pub used: Size,
  pub readonly stamp: Stamp,
  pub readonly capacity: Size,
}

pub fn Chunk.room(self) -> Int { @capacity - @used }

// New memory is written this far past the bump pointer, so that the next parts can go straight in.
const prepared_size = 4096

// Adds some zeros and then `bytes` at the bump pointer, and returns where they start.
pub fn Chunk.append(edit self, zeros: Size, bytes: [u8]) -> Size {
  require zeros + bytes.size <= @room()

  claim result == old @used and @used == result + zeros + bytes.size
  claim if (old self).is_valid() {
    @has_grown(old self)
      and (every at in result..result + zeros { @bytes[at] == 0 })
      and @bytes[result + zeros..@used] == bytes
  }

  start = @used
  @used += zeros + bytes.size
  if @used <= @bytes.size {
    @bytes[start..start + zeros].fill(0)
    @bytes[start + zeros..@used].copy_from(bytes)
  } else {
    @bytes.truncate(start)
    @bytes.grow_by(zeros, 0)
    @bytes.extend(bytes)
    @bytes.grow_to(min(@used + prepared_size, @capacity), 0)
  }

  start
}

pub const cache_line = 64

// A chunk has usually left the cache by the time it's reused, and is too short for the processor to
// see a pattern in. So its bytes are asked for this far ahead of the bump pointer.
pub const write_ahead = 8 * cache_line

pub inline fn Chunk.prefetch_ahead(self) { @bytes.prefetch(@used + write_ahead) }

// A part's children and siblings are usually just after it, so a reader will soon want those bytes.
pub inline fn Chunk.prefetch_after(self, start: Int) { @prefetch(start, 4 * cache_line) }

inline fn Chunk.prefetch(self, start: Int, size: Size) {
  for offset in 0..size by cache_line { @bytes.prefetch(start + offset) }
}

// The pool's totals. Chunks are counted at their full capacity, however much of it is filled.
pub data Usage {
  // The bytes of the chunks that some holder keeps alive.
  live_bytes: Int = 0,
  // The bytes of the chunks that have returned, and are being kept for reuse.
  spare_bytes: Int = 0,
  chunks_taken: Int = 0,
  chunks_returned: Int = 0,
}

pub type Chunks {
  slots: List<Chunk> = [],
  // The slots that aren't in use but still have their memory, for each standard capacity.
  spare: List<List<ChunkId>>,
  // The slots that aren't in use and have no memory.
  vacant: List<ChunkId> = [],
  spare_limit: Size,
  // How often a chunk has begun a new use without returning first.
  renewals: Int = 0,
  pub readonly usage: Usage = Usage {},
}
  claim @usage.spare_bytes <= @spare_limit

pub fn Chunks.new(spare_limit: Size) -> Chunks {
  claim result.is_valid() and result.id_count() == 0 and result.usage == Usage {}

  Chunks { spare: List.filled(largest_bits - smallest_bits + 1, List<ChunkId>()), spare_limit }
}

pub fn Chunks.at(self, id: ChunkId) -> edit Chunk { @slots[id] }

// Whether the chunk is still in the use that was given this stamp.
pub fn Chunks.has_stamp(self, id: ChunkId, stamp: Stamp) -> Bool {
  id < @slots.size and @slots[id].stamp == stamp
}

// Lends two different chunks at once.
pub inline fn Chunks.edit_two<R>(
  edit self,
  a: ChunkId,
  b: ChunkId,
  f: fn(edit Chunk, edit Chunk) -> R,
) -> R {
  @slots.edit_two(a, b, f)
}

// Returns a stamp that no chunk has had, for the next chunk that's taken or renewed.
pub fn Chunks.fresh_stamp(self) -> Stamp { @usage.chunks_taken + @renewals + 1 }

// Returns an empty chunk. If its id hasn't been used before, it's the lowest such id.
pub fn Chunks.take_chunk(edit self, capacity: Size, stamp: Stamp) -> ChunkId {
  claim @slots[result].stamp == stamp
  claim @usage.chunks_taken == old @usage.chunks_taken + 1
  claim @renewals == old @renewals
  claim if (old self).is_valid() and 0 < stamp <= (old self).last_stamp() + 1 {
    @is_valid() and @has_taken(old self, result, capacity)
  }

  id = @pop_spare(capacity) else @reserve(capacity)
  @usage.chunks_taken += 1
  @usage.live_bytes += capacity
  @slots[id].stamp = stamp
  @prefetch_next(id)
  id
}

// An arena's chunks double, so the spare that will follow this one can be on its way to the cache
// while this one is filled. Nothing comes before one of the smallest, so that's asked for now.
inline fn Chunks.prefetch_next(self, id: ChunkId) {
  capacity = @slots[id].capacity
  if capacity == smallest { @slots[id].prefetch(0, smallest) }
  if size_class(2 * capacity) is some(class) and @spare[class].last() is some(next) {
    @slots[next].prefetch(0, write_ahead)
  }
}

fn Chunks.pop_spare(edit self, capacity: Size) -> ChunkId? {
  id = try @spare[try size_class(capacity)].pop()
  @usage.spare_bytes -= capacity
  id
}

fn Chunks.reserve(edit self, capacity: Size) -> ChunkId {
  var chunk = Chunk { bytes: [], used: 0, stamp: not_in_use, capacity }
  chunk.bytes.reserve_exact(capacity)
  if @vacant.pop() is some(id) {
    @slots[id] = chunk
    return id
  }

  @slots.push(chunk)
  u32(@slots.size - 1)
}

// Ends a chunk's use. Its memory is kept if it's a standard size and the spare limit allows, and
// otherwise it's freed.
pub fn Chunks.give_back(edit self, id: ChunkId) {
  require @is_in_use(id)  // So no chunk can return twice.

  claim not @is_in_use(id)
  claim @slots.size == old @slots.size
  claim every other in 0..@slots.size { other == id or identical(@slots[other], old @slots[other]) }
  claim @usage.chunks_taken == old @usage.chunks_taken
  claim @usage.chunks_returned == old @usage.chunks_returned + 1
  claim @usage.live_bytes == old @usage.live_bytes - (old self).chunk(id).capacity
  claim if (old self).is_valid() { @is_valid() }

  // Its memory is either counted as spare and ready for reuse, or freed.
  claim if @vacant.size > old @vacant.size {
    @vacant.last() == id
      and @slots[id].bytes.is_empty()
      and @usage.spare_bytes == old @usage.spare_bytes
  } else {
    (any ids in @spare { ids.last() == id })
      and @usage.spare_bytes == old @usage.spare_bytes + @slots[id].capacity
  }

  edit chunk = @slots[id]
  chunk.stamp = not_in_use
  chunk.used = 0
  @usage.chunks_returned += 1
  @usage.live_bytes -= chunk.capacity
  if size_class(chunk.capacity) is some(class)
      and chunk.capacity <= @spare_limit - @usage.spare_bytes {
    @usage.spare_bytes += chunk.capacity
    @spare[class].push(id)
  } else {
    chunk.bytes = []
    @vacant.push(id)
  }
}

// Ends a chunk's use and begins another, empty and under a fresh stamp. The chunk doesn't return,
// so the pool's usage stays as it is.
pub fn Chunks.renew(edit self, id: ChunkId) {
  require @is_in_use(id)

  claim @usage == old @usage and @has_others_of(old self, id)
  claim @chunk(id).used == 0 and @chunk(id).capacity == (old self).chunk(id).capacity
  claim @chunk(id).stamp == @last_stamp() and @last_stamp() == (old self).last_stamp() + 1
  claim if (old self).is_valid() { @is_valid() and @has(id) }

  @slots[id].stamp = @fresh_stamp()
  @slots[id].used = 0
  @renewals += 1
}

pub fn Chunks.is_in_use(self, id: ChunkId) -> Bool {
  id < @slots.size and @slots[id].stamp != not_in_use
}

// The position of a capacity among the standard ones, if it is one.
fn size_class(capacity: Size) -> Int? {
  if not (smallest <= capacity <= largest and capacity.is_power_of_two()) { return none }
  capacity.bit_width() - 1 - smallest_bits
}

// The claims above are written in these terms.

pub spec fn Chunks.id_count(self) -> Int { @slots.size }

pub spec fn Chunks.last_stamp(self) -> Int { @usage.chunks_taken + @renewals }

pub spec fn Chunks.chunk(self, id: Int) -> Chunk {
  if 0 <= id < @slots.size {
    @slots[id]
  } else {
    Chunk { bytes: [], used: 0, stamp: not_in_use, capacity: 0 }
  }
}

pub spec fn Chunks.has(self, id: Int) -> Bool { @chunk(id).stamp != not_in_use }

pub spec fn Chunk.is_valid(self) -> Bool { @used <= @bytes.size <= @capacity }

// Only what was past the bump pointer has changed.
pub spec fn Chunk.has_grown(self, before: Chunk) -> Bool {
  @stamp == before.stamp
    and @capacity == before.capacity
    and before.is_valid()
    and @is_valid()
    and before.used <= @used
    and @bytes[..before.used] == before.bytes[..before.used]
}

pub spec fn Chunks.has_others_of(self, before: Chunks, id: Int) -> Bool {
  every other: Int { other == id or identical(@chunk(other), before.chunk(other)) }
}

pub spec fn Chunks.has_taken(self, before: Chunks, id: Int, capacity: Int) -> Bool {
  not before.has(id)
    and @has(id)
    and @chunk(id).capacity == capacity
    and @chunk(id).used == 0
    and @has_others_of(before, id)
    and @id_count() == max(before.id_count(), id + 1)
    and @usage.live_bytes == before.usage.live_bytes + capacity
    and @usage.chunks_returned == before.usage.chunks_returned
}
