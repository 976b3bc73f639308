// How an arena grows when something doesn't fit in the chunk that it's filling.
import ./chunks

pub const first_capacity = chunks.smallest

// Anything larger gets a chunk to itself. So at most a quarter of a full-size chunk is abandoned.
const largest_shared = chunks.largest / 4

pub data Growth {
  capacity: Size,
  // Whether later parts go in the new chunk too. Otherwise the arena carries on with the old one.
  is_shared: Bool,
}

// Chooses the chunk for `size` more bytes. Shared chunks at least double, up to the largest size.
pub fn plan(current_capacity: Size, size: Size) -> Growth {
  require current_capacity >= chunks.smallest

  claim result.capacity >= size
  claim if result.is_shared { result.capacity <= chunks.largest } else { result.capacity == size }
  claim result.capacity == planned_capacity(current_capacity, size)
  claim result.is_shared == is_shared(size)

  if size > largest_shared { return Growth { capacity: size, is_shared: false } }
  var capacity = min(2 * current_capacity, chunks.largest)
  while capacity < size { capacity *= 2 }

  Growth { capacity, is_shared: true }
}

// The same plan, for proofs that follow an arena through many parts.

pub spec fn is_shared(size: Int) -> Bool { size <= largest_shared }

pub spec fn planned_capacity(current_capacity: Int, size: Int) -> Int {
  if is_shared(size) { doubled_to(min(2 * current_capacity, chunks.largest), size) } else { size }
}

spec fn doubled_to(capacity: Int, size: Int) -> Int {
  decreases size - capacity

  claim result >= capacity

  if 0 < capacity < size { doubled_to(2 * capacity, size) } else { capacity }
}
