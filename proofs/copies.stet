// Why a copy costs what was forecast, is whole, and leaves every other part alone.

part of arenas

// The arena has grown as foretold, by the draft's copies, which all lie in what was free space.
spec fn Books.has_drafted(self, before: Books, arena: Int, draft: Draft) -> Bool {
  @has_grown(before, arena)
    and has_only_appended(@chunks, before.chunks)
    and @outlook(arena) == before.outlook(arena).after_all(draft.originals)
    and @has_copies(before, arena, draft.originals, draft.copies, draft.contents)
}

spec fn Books.has_copies(
  self,
  before: Books,
  arena: Int,
  originals: [Extent],
  copies: [Extent],
  contents: [Contents],
) -> Bool {
  opaque

  copies.size == originals.size == contents.size
    and layout.are_all_apart(copies)
    and every number, part in copies {
      layout.have_one_shape(originals[number], part)
        and is_allocated(@chunks, part)
        and is_past(before.chunks, part)
        and @groups.group_of(part.chunk()) == before.groups.group_of(arena)
        and layout.contents(@chunks, part) == contents[number]
    }
}

proof fn growth_adds_up(first: Books, second: Books, third: Books, arena: Int) {
  require first.accepts(arena), second.has_grown(first, arena), third.has_grown(second, arena)

  claim third.has_grown(first, arena)
}

proof fn appending_adds_up(first: Chunks, second: Chunks, third: Chunks) {
  require has_only_appended(second, first), has_only_appended(third, second)

  claim has_only_appended(third, first)
  claim every part: Extent {
    if is_past(second, part) { is_past(first, part) }
  }
}

proof fn copy_is_placed(
  before: Books,
  ready: Books,
  now: Books,
  arena: Int,
  draft: Draft,
  original: Extent,
  placed: Extent,
) {
  require before.accepts(arena), ready.has_drafted(before, arena, draft)
  require now.has_placed(ready, arena, placed), layout.have_one_shape(original, placed)

  claim now.has_drafted(
    before,
    arena,
    draft.place(original, placed, layout.contents(now.chunks, placed)),
  )

  growth_adds_up(before, ready, now, arena)
  appending_adds_up(before.chunks, ready.chunks, now.chunks)
  appending_spares_parts(ready.chunks, now.chunks)
  one_more_is_placed(before.outlook(arena), draft.originals, original)
  unfold ready.has_copies(before, arena, draft.originals, draft.copies, draft.contents)
  prove layout.are_all_apart(draft.copies + [placed])
}

proof fn copy_is_linked(
  before: Books,
  ready: Books,
  now: Books,
  arena: Int,
  draft: Draft,
  link: Link,
  target: Extent,
) {
  spec parent = search.part_at(draft.copies, link.number)
  spec slot = layout.slot_of(parent, link.index)
  spec bytes = now.chunks.chunk(parent.chunk()).bytes

  require before.accepts(arena), ready.has_drafted(before, arena, draft)
  require 0 <= link.number < draft.copies.size, 0 <= link.index < parent.link_count()
  require now.has_overwritten(ready, parent.chunk(), slot, slot + link_size),
    layout.link_at(bytes, slot) == target

  claim now.has_drafted(before, arena, draft.redirect(link, target))

  unfold ready.has_copies(before, arena, draft.originals, draft.copies, draft.contents)
  prove is_allocated(ready.chunks, parent) and is_past(before.chunks, parent)
  chunks.valid_chunks(ready.chunks)
  overwriting_spares_others(ready, now, parent, slot, slot + link_size)
  writing_keeps_books(ready, now, parent.chunk())
  layout.link_is_written(ready.chunks.chunk(parent.chunk()).bytes, bytes, parent, link.index)
  prove now.has_grown(before, arena)
  prove has_only_appended(now.chunks, before.chunks)
  prove every number, part in draft.copies {
    number == link.number or layout.are_apart(parent, part)
  }

  prove now.has_copies(
    before,
    arena,
    draft.originals,
    draft.copies,
    draft.redirect(link, target).contents,
  )
}

// What the next link leads to, and that it's still as it was.
proof fn child_is_read(
  before: Arenas,
  now: Books,
  arena: Int,
  draft: Draft,
  plain: Search,
  root: Extent,
) {
  spec link = plain.next_link()
  spec parent = search.part_at(draft.copies, link.number)
  spec child = plain.next_child(before.chunks)

  require before.is_valid(), now.has_drafted(before.books(), arena, draft)
  require draft.follows(plain, before.chunks, root), not draft.pending.is_empty()
  require every part in draft.originals { before.parts.has(part) }

  claim draft.pending[0] == Slot { part: parent, index: link.index }
    and draft.originals == plain.parts
  claim 0 <= link.number < draft.copies.size == draft.contents.size
    and 0 <= link.index < parent.link_count()
  claim now.chunks.has(parent.chunk())
  claim layout.link_at(now.chunks.chunk(parent.chunk()).bytes, layout.slot_of(parent, link.index))
    == child
  claim child.is_missing()
    or (before.parts.has(child)
      and is_allocated(now.chunks, child)
      and layout.contents(now.chunks, child) == layout.contents(before.chunks, child))

  search.draft_goes_on(draft, plain, before.chunks, root)
  layout.link_is_read(now.chunks.chunk(parent.chunk()).bytes, parent, link.index)
  appending_spares_parts(before.chunks, now.chunks)
}

// The walk has met just the draft's parts, and has the same links left to follow.
spec fn keeps_up_with(walk: Walk, progress: Progress, draft: Draft) -> Bool {
  walk.is_at(progress)
    and walk.originals == draft.originals
    and walk.placements == draft.copies
    and walk.pending(progress) == draft.pending
}

proof fn copies_are_sound(before: Arenas, now: Arenas, holder: Holder, root: Extent, draft: Draft) {
  require before.accepts(holder), now.books().has_drafted(before.books(), holder.arena, draft)
  require draft.is_whole(before.chunks, root), now.parts == before.parts + draft.copies

  claim draft.copies.size > 0 and now.has_copied(before, holder, root, draft.copies[0])

  valid_parts(before)
  appending_spares_parts(before.chunks, now.chunks)
  unfold now.books()
    .has_copies(before.books(), holder.arena, draft.originals, draft.copies, draft.contents)
  prove never_overlap(draft.copies)
  prove every a in before.parts {
    every b in draft.copies { layout.are_apart(a, b) }
  }

  prove never_overlap(now.parts)
  prove every part in before.parts { is_linked(now.chunks, now.groups, now.parts, part) } by {
    prove is_linked(before.chunks, before.groups, before.parts, part)
  }

  prove every number, part in draft.copies {
    is_linked(now.chunks, now.groups, now.parts, part)
  } by {
    original = layout.contents(before.chunks, draft.originals[number])
    prove layout.contents(now.chunks, part)
      == search.relinked(original, draft.originals, draft.copies)
    prove every child in original.links {
      child.is_missing() or draft.copies.has(search.image(draft.originals, draft.copies, child))
    }
  }

  prove are_sound(now.chunks, now.groups, now.parts)
  prove now.has_parts_of(before)
  prove now.parts[before.parts.size..] == draft.copies
}

// Whether the books only differ in one chunk's bump pointer, and in what was past it.
spec fn Books.has_written_past(self, before: Books, id: Int) -> Bool {
  (was, chunk) = (before.chunks.chunk(id), @chunks.chunk(id))
  identical(@groups, before.groups)
    and @filling == before.filling
    and @chunks.has_replaced(before.chunks, id)
    and layout.only_differ_in(was.bytes, chunk.bytes, was.used, chunk.bytes.size)
}

proof fn free_space_is_written(before: Books, now: Books, arena: Int) {
  spec id = before.filling_of(arena)

  require before.accepts(arena), now.has_written_past(before, id)
  require before.filled(arena).used <= now.filled(arena).used <= now.filled(arena).bytes.size

  claim now.has_grown(before, arena) and has_only_appended(now.chunks, before.chunks)
  claim now.chunks.usage == before.chunks.usage

  writing_keeps_books(before, now, id)
}

proof fn scribbling_is_harmless(before: Arenas, now: Arenas, holder: Holder) {
  require before.accepts(holder), now.parts == before.parts
  require now.books().has_written_past(before.books(), before.books().filling_of(holder.arena))
  require now.books().filled(holder.arena).used == before.books().filled(holder.arena).used

  claim now.has_scribbled(before, holder)

  free_space_is_written(before.books(), now.books(), holder.arena)
  parts_stay(before, now)
}

proof fn row_is_drafted(before: Books, now: Books, arena: Int, draft: Draft) {
  spec id = before.filling_of(arena)
  spec (was, chunk) = (before.filled(arena), now.filled(arena))

  require before.accepts(arena), now.has_written_past(before, id)
  require tree_copier.is_row(chunk.bytes, draft, id, was.used, chunk.used)

  claim now.has_drafted(before, arena, draft)
  claim if draft.originals.first() is some(root) {
    draft.copies.first() is some(first)
      and first.chunk() == id
      and first.start() == was.used
      and layout.have_one_shape(root, first)
  }

  unfold tree_copier.has_row(
    chunk.bytes, draft.originals, draft.copies, draft.contents, id, was.used, chunk.used,
  )
  free_space_is_written(before, now, arena)
  all_fit(before.outlook(arena), draft.originals)
}

// A copy reads nothing outside its original's group.
proof fn other_chunks_suffice(pool: Arenas, memory: Chunks, id: Int, root: Extent, draft: Draft) {
  spec group = pool.groups.group_of(root.chunk())

  require pool.is_valid(), pool.parts.has(root), pool.groups.group_of(id) != group
  require memory.has_others_of(pool.chunks, id), draft.is_whole(memory, root)

  claim draft.is_whole(pool.chunks, root)

  group_is_closed(pool, group)
  search.reached_is_within(pool.chunks, memory, pool.parts_in(group), root)
}

// A copy that follows the tree copier's attempt is just as it would have been without that.
proof fn scribbles_dont_show(
  before: Arenas,
  scribbled: Arenas,
  now: Arenas,
  holder: Holder,
  root: Extent,
  root_copy: Extent,
) {
  require before.can_copy(holder, root), scribbled.has_scribbled(before, holder)
  require now.has_copied(scribbled, holder, root, root_copy)

  claim now.has_copied(before, holder, root, root_copy)

  group = before.groups.group_of(root.chunk())
  group_is_closed(before, group)
  search.reached_is_within(before.chunks, scribbled.chunks, before.parts_in(group), root)
  prove every part in search.reached(before.chunks, root) {
    layout.contents(scribbled.chunks, part) == layout.contents(before.chunks, part)
  }

  prove now.has_kept(before)
  prove now.books().has_grown(before.books(), holder.arena)
  prove now.has_whole_copy(before, root, root_copy)
}
