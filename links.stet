// How one part refers to another, inside a chunk. A link has no stamp, since both of its ends are
// always in one group, and so return together.
import ./chunks { ChunkId }

pub const link_size = 16

const start_bits = 17

// Only a shared chunk has parts past its front, and the largest of those is well within this range.
pub type Start = Int where 0 <= it < (1 << start_bits) - 1

// Below 128 TiB, which is a process's whole address space on x86-64.
pub type PartSize = Int where 0 <= it < 1 << (64 - start_bits)

// Where a part lies. Its links begin at its start, and its bytes follow them. These are the two
// words of a link, so that setting or following one has nothing to convert.
pub type Extent {
  count_and_chunk: u64,
  // The start is stored plus one, so that a link whose bytes are all zero is empty.
  size_and_start: u64,
}

pub Extent is Equal

pub inline fn Extent.new(chunk: ChunkId, start: Start, size: PartSize, link_count: u32) -> Extent {
  claim result.chunk() == chunk and result.start() == start
  claim result.size() == size and result.link_count() == link_count
  claim not result.is_missing()

  Extent {
    count_and_chunk: (u64(link_count) << 32) + u64(chunk),
    size_and_start: (u64(size) << start_bits) + u64(start + 1),
  }
}

pub fn Extent.chunk(self) -> ChunkId { u32(@count_and_chunk % (1 << 32)) }

pub fn Extent.link_count(self) -> u32 { u32(@count_and_chunk >> 32) }

pub fn Extent.start(self) -> Int { Int(@size_and_start % (1 << start_bits)) - 1 }

pub fn Extent.size(self) -> PartSize { Int(@size_and_start >> start_bits) }

pub fn Extent.footprint(self) -> Size { footprint(@size(), @link_count()) }

// What an empty link holds.
pub const missing = Extent { count_and_chunk: 0, size_and_start: 0 }

pub fn Extent.is_missing(self) -> Bool { @size_and_start == 0 }

// The bytes of a chunk that a part takes up.
pub fn footprint(size: PartSize, link_count: u32) -> Size { Int(link_count) * link_size + size }

pub const key_bits = 32 + start_bits

// Multiplying by this is Fibonacci hashing, whose high bits spread any run of keys evenly. So a
// chunk's parts can't all crowd into one place in a table.
const golden_ratio: u64 = 0x9e37_79b9_7f4a_7c15

// The part's chunk and start, as one number. Two live parts only share it if one is empty.
pub fn Extent.key(self) -> u64 {
  (u64(@chunk()) << start_bits) + @size_and_start % (1 << start_bits)
}

// Tables are indexed by the high bits of this.
pub fn Extent.hash(self) -> u64 { @key() *% golden_ratio }

pub inline fn store(edit slot: [u8], target: Extent) {
  require slot.size == link_size

  claim load(slot) == target
  claim decode(slot) == target

  slot.store_le64(0, target.count_and_chunk)
  slot.store_le64(8, target.size_and_start)
}

pub inline fn load(slot: [u8]) -> Extent {
  require slot.size == link_size

  claim never panics
  claim result == decode(slot)

  Extent { count_and_chunk: slot.load_le64(0), size_and_start: slot.load_le64(8) }
}

// Emptying this many links at once is faster than branching on how many a part has.
const few = 4

// Empties the links at the front of some free space, and may zero more of it.
pub inline fn clear(edit space: [u8], link_count: u32) {
  require Int(link_count) * link_size <= space.size

  claim every at in 0..link_count * link_size { space[at] == 0 }

  if link_count == 0 { return }
  if link_count <= few and few * link_size <= space.size {
    space[..few * link_size].fill(0)
  } else {
    for index in 0..Int(link_count) {
      store(edit space[index * link_size..(index + 1) * link_size], missing)
    }
  }
}

pub spec fn Extent.end(self) -> Int { @start() + @link_count() * link_size + @size() }

// A part of the same shape in another place.
pub spec fn Extent.moved_to(self, id: ChunkId, start: Int) -> Extent {
  opaque

  claim result.size() == @size() and result.link_count() == @link_count() and result.chunk() == id
  claim if 0 <= start <= chunks.largest { result.start() == start }

  Extent(id, start.clamp(0, chunks.largest), @size(), @link_count())
}

// What `load` returns, for proofs.
pub spec fn decode(slot: [u8]) -> Extent {
  opaque

  if slot.size != link_size { return missing }
  Extent { count_and_chunk: slot.load_le64(0), size_and_start: slot.load_le64(8) }
}
