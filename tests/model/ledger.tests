// The plain version of the package's bookkeeping: which chunks an arena takes, and which of them
// are kept when they return. It has no memory, and shares no code or constant with the package.
import arenas { Usage }

// The capacity of the chunk that an arena is filling, and the bytes that are left in it.
pub data Filling { capacity: Int = 256, room: Int = 256 }

// Makes room for a part, and returns the capacity of the chunk that this adds, if any.
pub fn Filling.place(edit self, size: Int, link_count: Int) -> Int? {
  footprint = size + 16 * link_count
  if footprint <= @room {
    @room -= footprint
    return none
  }

  if footprint > 16_384 { return footprint }
  @capacity = min(2 * @capacity, 65_536)
  while @capacity < footprint { @capacity *= 2 }
  @room = @capacity - footprint
  @capacity
}

// Chunks are numbered in the order that they're taken.
pub data Chunk { number: Int, capacity: Int }

// A group's chunks are listed in the order that they return, which decides those that are kept.
pub data Group { chunks: List<Chunk>, rank: Int = 0 }

pub fn Group.bytes(self) -> Int { @chunks.sum(chunk => chunk.capacity) }

pub fn joined(a: Group, b: Group) -> Group {
  if a.rank < b.rank { return joined(b, a) }
  (ours, theirs) = (a.chunks, b.chunks)
  Group { chunks: ours[..1] + theirs[1..] + theirs[..1] + ours[1..], rank: max(a.rank, b.rank + 1) }
}

pub data Ledger { spare_limit: Int, spare: List<Int> = [], usage: Usage = Usage {} }

// Returns a group that has just the new chunk.
pub fn Ledger.take_chunk(edit self, capacity: Int) -> Group {
  if @spare.find(capacity) is some(position) { @spare.remove(position) }
  @usage.spare_bytes = @spare.sum()
  @usage.live_bytes += capacity
  @usage.chunks_taken += 1
  Group { chunks: [Chunk { number: @usage.chunks_taken, capacity }] }
}

pub fn Ledger.give_back(edit self, chunks: [Chunk]) {
  for chunk in chunks {
    capacity = chunk.capacity
    is_standard = 256 <= capacity <= 65_536 and capacity.is_power_of_two()
    if is_standard and @usage.spare_bytes + capacity <= @spare_limit { @spare.push(capacity) }
    @usage.spare_bytes = @spare.sum()
    @usage.live_bytes -= capacity
    @usage.chunks_returned += 1
  }
}
