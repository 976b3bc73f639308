// The quick way to copy a message, for the usual case: a tree of modest size that fits in the chunk
// that's being filled. It gives up on anything else. That does no harm, since it has only written
// in free space.
import ./chunks { ChunkId, Chunks }
import ./links { Extent, link_size }

// Most parts are no larger than this. Moving this much for each, and letting the next overwrite
// the excess, is faster than branching on their sizes.
const block_size = 128

const most_links = 1024
const table_bits = 11
const table_size = 1 << table_bits
const longest_probe = 8

// Each attempt tags its keys with a higher number than the last, so the table is seldom cleared.
const tag_step = u64(1) << links.key_bits
const last_tag = u64.max_value() - tag_step + 1

// The queue's entries are 16-bit offsets, and a block's worth is always written.
const queue_size = 2 * (most_links + block_size / link_size)

// The lists are empty until they're needed.
pub type TreeCopier {
  // The keys of the parts that have been copied.
  table: List<u64> = [],
  tag: u64 = last_tag,
  // Where each link of the copies is, in the order that they're followed.
  queue: List<u8> = [],
}

pub fn TreeCopier.new() -> TreeCopier { TreeCopier {} }

inline fn TreeCopier.next_tag(edit self) -> u64 {
  if @tag == last_tag {
    @table = List.filled(table_size, u64(0))
    @queue = List.filled(queue_size, u8(0))
    @tag = 0
  }

  @tag += tag_step
  @tag
}

// Copies `root` and all that it links to, breadth first, to `start` in `target`. Those are the
// bytes of the chunk `id`, which mustn't be one of the originals'. Returns where the copies end.
pub fn TreeCopier.try_copy(
  edit self,
  memory: Chunks,
  root: Extent,
  edit target: [u8],
  id: ChunkId,
  start: Size,
) -> Size? {
  require target.size <= chunks.largest

  tag = @next_tag()
  edit table = @table[..table_size]
  edit queue = @queue[..queue_size]
  var original = root, end = start, followed = 0, queued = 0
  loop {
    if not mark(edit table, original, tag) { return none }
    footprint = original.footprint()
    link_count = Int(original.link_count())
    if link_count > most_links - queued { return none }

    source = memory.at(original.chunk())
    from = original.start()
    if footprint <= block_size
        and end + block_size <= target.size
        and from + block_size <= source.bytes.size {
      target[end..end + block_size].copy_from(source.bytes[from..from + block_size])
      source.prefetch_after(from + block_size)
      target.prefetch(end + chunks.write_ahead)

      // This queues all eight links that a block could have, four to a word.
      offsets = u64(end) * 0x0001_0001_0001_0001
      queue.store_le64(2 * queued, offsets + 0x0030_0020_0010_0000)
      queue.store_le64(2 * queued + 8, offsets + 0x0070_0060_0050_0040)
    } else {
      if end + footprint > target.size { return none }
      target[end..end + footprint].copy_from(source.bytes[from..from + footprint])
      for index in 0..link_count {
        queue.store_le16(2 * (queued + index), u16(end + index * link_size))
      }
    }

    queued += link_count
    end += footprint

    // The next link that isn't empty is pointed at where its part is about to go.
    loop {
      if followed == queued { return end }
      at = Int(queue.load_le16(2 * followed))
      followed += 1
      edit slot = target[at..at + link_size]
      original = links.load(slot)
      if original.is_missing() { continue }
      links.store(edit slot, Extent(id, end, original.size(), original.link_count()))
      break
    }
  }
}

// Adds a part to the table. Returns false if it may be there already, or its place is too crowded.
inline fn mark(edit table: [u64], part: Extent, tag: u64) -> Bool {
  require table.size == table_size

  home = Int(part.hash() >> (64 - table_bits))
  for step in 0..longest_probe {
    edit entry = table[(home + step) % table_size]
    if entry < tag {
      entry = tag | part.key()
      return true
    }

    if entry == tag | part.key() { return false }
  }

  false
}
