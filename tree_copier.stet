// Copies a message quickly in the usual case: a tree of modest size that fits in the chunk that's
// being filled. It gives up on anything else. That does no harm, since it has only written in free
// space.

part proofs/tree_copier

import ./chunks { ChunkId, Chunks }
import ./links { Extent, link_size }
import ./proofs/layout { Contents }
import ./proofs/search { Draft, Link, Search }
import ./walk { Slot }

// Most parts are no larger than this. Moving this much for each, and letting the next overwrite
// the excess, is faster than branching on their sizes.
const block_size = 128

const most_links = 1024
const table_bits = 11
const table_size = 1 << table_bits
const longest_probe = 8

// Each attempt tags its keys with a higher number than the last, so the table is seldom cleared.
const tag_step = u64(1) << links.key_bits
const last_tag = u64.max_value() - tag_step + 1

// The queue's entries are 16-bit offsets, and a block's worth is always written.
const queue_size = 2 * (most_links + block_size / link_size)

// The lists are empty until they're needed.
pub type TreeCopier {
  // The keys of the parts that have been copied.
  table: List<u64> = [],
  tag: u64 = last_tag,
  // Where each link of the copies is, in the order that they're followed.
  queue: List<u8> = [],
  // What the last attempt that succeeded made.
  pub readonly made: ProofOnly<Draft> = proof_only(Draft {}),
}

pub fn TreeCopier.new() -> TreeCopier { TreeCopier {} }

inline fn TreeCopier.next_tag(edit self) -> u64 {
  if @tag == last_tag {
    @table = List.filled(table_size, u64(0))
    @queue = List.filled(queue_size, u8(0))
    @tag = 0
  }

  @tag += tag_step
  @tag
}

// Copies `root` and all that it links to, breadth first, to `start` in `target`. Those are the
// bytes of the chunk `id`, which mustn't be one of the originals'. Returns where the copies end.
pub fn TreeCopier.try_copy(
  edit self,
  memory: Chunks,
  root: Extent,
  edit target: [u8],
  id: ChunkId,
  start: Size,
) -> Size? {
  require target.size <= chunks.largest

  // Even if it gives up, it has only written past `start`.
  claim layout.only_differ_in(old target, target, start, target.size)
  claim if result is some(last) {
    @made.is_whole(memory, root) and is_row(target, @made, id, start, last)
  }

  tag = @next_tag()
  edit table = @table[..table_size]
  edit queue = @queue[..queue_size]
  var original = root, end = start, followed = 0, queued = 0
  spec var plain = search.begin(root), draft = Draft {}
  loop {
    spec grown =
      draft.place(original, original.moved_to(id, end), layout.contents(memory, original))

    // The copies so far lie in a row from `start`, and what's past them doesn't matter.
    invariant layout.only_differ_in(old target, target, start, target.size)

    // The row stops at `end`, and the queue has the links that are still to be followed.
    invariant is_row(target, draft, id, start, end)
      and is_queue(queue, followed, queued, draft.pending)
    invariant draft.originals.size <= followed and queued <= most_links
    invariant every part in draft.originals { is_marked(table, part, tag) }

    // A part that has been met is about to be refused. Otherwise this is the plain search's step.
    invariant draft.originals.has(original) or grown.follows(plain, memory, root)

    if not mark(edit table, original, tag) { return none }
    footprint = original.footprint()
    link_count = Int(original.link_count())
    if link_count > most_links - queued { return none }

    source = memory.at(original.chunk())
    from = original.start()
    spec (old_target, old_queue) = (target, queue)
    if footprint <= block_size
        and end + block_size <= target.size
        and from + block_size <= source.bytes.size {
      target[end..end + block_size].copy_from(source.bytes[from..from + block_size])
      source.prefetch_after(from + block_size)
      target.prefetch(end + chunks.write_ahead)
      queue_block(edit queue, queued, end)
    } else {
      if end + footprint > target.size { return none }
      target[end..end + footprint].copy_from(source.bytes[from..from + footprint])
      queue_each(edit queue, queued, end, link_count)
    }

    proof {
      row_grows(old_target, target, draft, id, start, end, source.bytes, original)
      queue_grows(old_queue, queue, followed, queued, draft.pending, original.moved_to(id, end))
    }

    spec draft =
      draft.place(original, original.moved_to(id, end), layout.contents(memory, original))
    queued += link_count
    end += footprint

    // The next link that isn't empty is pointed at where its part is about to go.
    loop {
      invariant is_row(target, draft, id, start, end)
        and is_queue(queue, followed, queued, draft.pending)
      invariant draft.originals.size <= followed + 1 and draft.follows(plain, memory, root)
      invariant every part in draft.originals { is_marked(table, part, tag) }

      if followed == queued {
        proof search.draft_ends(draft, plain, memory, root)
        @made = proof_only(draft)
        return end
      }

      at = next_in(queue, followed)
      followed += 1
      spec (was, step, unlinked) = (draft, plain, target)
      proof next_link_is_read(target, was, id, start, end, step, memory, root)
      edit slot = target[at..at + link_size]
      original = links.load(slot)
      prove original == step.next_child(memory)
      spec plain = plain.step(memory)
      spec draft = draft.skip()
      if original.is_missing() {
        proof search.draft_passes(was, step, memory, root)
        continue
      }

      placed = Extent(id, end, original.size(), original.link_count())
      links.store(edit slot, placed)
      proof {
        row_is_linked(unlinked, target, draft, id, start, end, step.next_link(), placed)
        if step.is_new(original) { search.draft_grows(was, step, memory, root, placed) }
      }

      spec draft = draft.redirect(step.next_link(), placed)
      break
    }
  }
}

// Queues all eight links that a block at `start` could have, four to a word.
inline fn queue_block(edit queue: [u8], queued: Int, start: Int) {
  proved require 0 <= start <= chunks.largest - block_size
  claim has_queued(queue, old queue, queued, start, block_size / link_size)

  offsets = u64(start) * 0x0001_0001_0001_0001
  queue.store_le64(2 * queued, offsets + 0x0030_0020_0010_0000)
  queue.store_le64(2 * queued + 8, offsets + 0x0070_0060_0050_0040)
}

inline fn queue_each(edit queue: [u8], queued: Int, start: Int, link_count: Int) {
  claim has_queued(queue, old queue, queued, start, link_count)

  for index in 0..link_count {
    queue.store_le16(2 * (queued + index), u16(start + index * link_size))
  }
}

inline fn next_in(queue: [u8], followed: Int) -> Int {
  claim result == entry_at(queue, followed)

  Int(queue.load_le16(2 * followed))
}

// Adds a part to the table. Returns false if it may be there already, or its place is too crowded.
inline fn mark(edit table: [u64], part: Extent, tag: u64) -> Bool {
  require table.size == table_size

  claim if result {
    is_marked(table, part, tag) and not is_marked(old table, part, tag)
  }

  claim every other: Extent {
    if is_marked(old table, other, tag) { is_marked(table, other, tag) }
  }

  home = Int(part.hash() >> (64 - table_bits))
  for step in 0..longest_probe {
    invariant every earlier in 0..step {
      probed(table, part, earlier) >= tag and probed(table, part, earlier) != tag | part.key()
    }

    edit entry = table[(home + step) % table_size]
    if entry < tag {
      entry = tag | part.key()
      prove probed(old table, part, step) < tag and probed(table, part, step) == tag | part.key()
      return true
    }

    if entry == tag | part.key() { return false }
  }

  false
}
