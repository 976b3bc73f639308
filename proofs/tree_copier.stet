// Why the tree copier takes the plain search's steps, and why its excess bytes do no harm.

part of tree_copier

// The draft's copies fill `start..end` of the chunk `id`, whose bytes are `target`.
pub spec fn is_row(target: [u8], draft: Draft, id: Int, start: Int, end: Int) -> Bool {
  has_row(target, draft.originals, draft.copies, draft.contents, id, start, end)
}

pub spec fn has_row(
  target: [u8],
  originals: [Extent],
  copies: [Extent],
  contents: [Contents],
  id: Int,
  start: Int,
  end: Int,
) -> Bool {
  opaque

  copies.size == originals.size == contents.size
    and end == start + layout.total_footprint(originals)
    and 0 <= start <= end
    and (copies.is_empty() or (end <= target.size and copies[0].start() == start))
    and (end == start or not copies.is_empty())
    and layout.are_all_apart(copies)
    and every number, part in copies {
      layout.have_one_shape(originals[number], part)
        and part.chunk() == id
        and start <= part.start()
        and part.end() <= end
        and layout.read(target, part) == contents[number]
    }
}

proof fn row_grows(
  before: [u8],
  target: [u8],
  draft: Draft,
  id: ChunkId,
  start: Int,
  end: Int,
  source: [u8],
  original: Extent,
) {
  spec placed = original.moved_to(id, end)

  require is_row(before, draft, id, start, end), layout.fits(original, source.size)
  require 0 <= end, end + original.footprint() <= target.size <= chunks.largest
  require layout.only_differ_in(before, target, end, target.size)
  require target[end..end + original.footprint()] == source[original.start()..original.end()]

  claim is_row(
    target,
    draft.place(original, placed, layout.read(source, original)),
    id,
    start,
    end + original.footprint(),
  )

  layout.rest_is_spared(before, target, end, target.size)
}

proof fn row_is_linked(
  before: [u8],
  target: [u8],
  draft: Draft,
  id: Int,
  start: Int,
  end: Int,
  link: Link,
  child: Extent,
) {
  spec parent = search.part_at(draft.copies, link.number)
  spec slot = layout.slot_of(parent, link.index)

  require is_row(before, draft, id, start, end)
  require 0 <= link.number < draft.copies.size, 0 <= link.index < parent.link_count()
  require layout.only_differ_in(before, target, slot, slot + link_size),
    layout.link_at(target, slot) == child

  claim is_row(target, draft.redirect(link, child), id, start, end)

  layout.rest_is_spared(before, target, slot, slot + link_size)
  layout.link_is_written(before, target, parent, link.index)
  prove every number, part in draft.copies {
    number == link.number or layout.are_apart(parent, part)
  }
}

proof fn next_link_is_read(
  target: [u8],
  draft: Draft,
  id: Int,
  start: Int,
  end: Int,
  plain: Search,
  memory: Chunks,
  root: Extent,
) {
  spec link = plain.next_link()
  spec parent = search.part_at(draft.copies, link.number)

  require is_row(target, draft, id, start, end),
    draft.follows(plain, memory, root),
    not draft.pending.is_empty()

  claim draft.pending[0] == Slot { part: parent, index: link.index }
    and draft.originals == plain.parts
  claim 0 <= link.number < draft.copies.size
    and 0 <= link.index < parent.link_count()
    and start <= parent.start()
  claim layout.link_at(target, layout.slot_of(parent, link.index)) == plain.next_child(memory)

  search.draft_goes_on(draft, plain, memory, root)
}

spec fn entry_at(queue: [u8], at: Int) -> Int {
  opaque

  if 0 <= at and 2 * at + 2 <= queue.size { queue.load_le16(2 * at) } else { -1 }
}

// The queue has `count` more links after its first `queued`, which are those at `start`.
spec fn has_queued(queue: [u8], before: [u8], queued: Int, start: Int, count: Int) -> Bool {
  (every at in 0..queued { entry_at(queue, at) == entry_at(before, at) })
    and every at in queued..queued + count {
      entry_at(queue, at) == start + (at - queued) * link_size
    }
}

spec fn is_queue(queue: [u8], followed: Int, queued: Int, pending: [Slot]) -> Bool {
  0 <= followed and pending.size == queued - followed and every at in followed..queued {
    entry_at(queue, at) == layout.slot_of(pending[at - followed].part, pending[at - followed].index)
  }
}

proof fn queue_grows(
  before: [u8],
  queue: [u8],
  followed: Int,
  queued: Int,
  pending: [Slot],
  placed: Extent,
) {
  require is_queue(before, followed, queued, pending)
  require has_queued(queue, before, queued, placed.start(), placed.link_count())

  claim is_queue(queue, followed, queued + placed.link_count(), pending + walk.slots_of(placed))
}

spec fn probed(table: [u64], part: Extent, step: Int) -> u64 {
  table.get((home_of(part) + step) % table_size) else 0
}

spec fn home_of(part: Extent) -> Int {
  opaque

  claim 0 <= result < table_size

  Int(part.hash() >> (64 - table_bits))
}

// A probe for the part comes to its key before it comes to a free entry.
spec fn is_marked(table: [u64], part: Extent, tag: u64) -> Bool {
  opaque

  any step in 0..longest_probe {
    probed(table, part, step) == tag | part.key()
      and every earlier in 0..=step { probed(table, part, earlier) >= tag }
  }
}
