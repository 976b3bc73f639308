// How one part refers to another, inside a chunk. A link has no stamp, since both of its ends are
// always in one group, and so return together.
import ./chunks { ChunkId }

pub const link_size = 16

const start_bits = 17

// Only a shared chunk has parts past its front, and the largest of those is well within this range.
pub type Start = Int where 0 <= it < (1 << start_bits) - 1

// Below 128 TiB, which is a process's whole address space on x86-64.
pub type PartSize = Int where 0 <= it < 1 << (64 - start_bits)

// Where a part lies. Its links begin at `start`, and its `size` bytes follow them.
pub data Extent { chunk: ChunkId, link_count: u32, start: Start, size: PartSize }

// The bytes of a chunk that a part takes up.
pub fn footprint(size: PartSize, link_count: u32) -> Size { Int(link_count) * link_size + size }

// Tells live parts apart. Two of them only start at the same place if one takes up no bytes.
pub fn Extent.key(self) -> u64 {
  is_empty = @size == 0 and @link_count == 0
  (u64(@chunk) << 32) + (u64(@start) << 1) + u64(is_empty)
}

// The start is stored plus one, so that a link whose bytes are all zero is empty.
pub fn store(edit slot: [u8], target: Extent?) {
  require slot.size == link_size

  claim load(slot) == target

  extent = target else return slot.fill(0)
  slot.store_le32(0, extent.chunk)
  slot.store_le32(4, extent.link_count)
  slot.store_le64(8, (u64(extent.size) << start_bits) + u64(extent.start + 1))
}

pub fn load(slot: [u8]) -> Extent? {
  require slot.size == link_size

  claim never panics

  word = slot.load_le64(8)
  start_plus_one = Int(word % (1 << start_bits))
  if start_plus_one == 0 { return none }

  Extent {
    chunk: slot.load_le32(0),
    link_count: slot.load_le32(4),
    start: start_plus_one - 1,
    size: Int(word >> start_bits),
  }
}
