// Why a live part stays as it was written: parts never overlap, they all lie before their chunks'
// bump pointers, and their links stay in their groups.

part of arenas

spec fn are_sound(memory: Chunks, sets: Groups, parts: [Extent]) -> Bool {
  opaque

  are_laid_out(memory, parts) and every part in parts { is_linked(memory, sets, parts, part) }
}

spec fn are_laid_out(memory: Chunks, parts: [Extent]) -> Bool {
  (every part in parts { is_allocated(memory, part) }) and never_overlap(parts)
}

spec fn is_allocated(memory: Chunks, part: Extent) -> Bool {
  memory.has(part.chunk()) and layout.fits(part, memory.chunk(part.chunk()).used)
}

spec fn never_overlap(parts: [Extent]) -> Bool {
  every a in parts {
    every b in parts { a == b or layout.are_apart(a, b) }
  }
}

// Each of the part's links is empty, or leads to a part of the same group.
spec fn is_linked(memory: Chunks, sets: Groups, parts: [Extent], part: Extent) -> Bool {
  opaque

  every child in layout.contents(memory, part).links {
    child.is_missing()
      or (parts.has(child) and sets.group_of(child.chunk()) == sets.group_of(part.chunk()))
  }
}

proof fn valid_parts(pool: Arenas) {
  require pool.is_valid()

  claim every part in pool.parts {
    is_allocated(pool.chunks, part)
      and pool.chunks.chunk(part.chunk()).is_valid()
      and pool.groups.has(part.chunk())
  }
}

proof fn parts_are_apart(pool: Arenas) {
  require pool.is_valid()

  claim never_overlap(pool.parts)
}

// No chunk that was in use has changed before its bump pointer.
spec fn has_only_appended(now: Chunks, before: Chunks) -> Bool {
  opaque

  every id: Int {
    if before.has(id) { now.chunk(id).has_grown(before.chunk(id)) }
  }
}

proof fn appending_spares_parts(before: Chunks, now: Chunks) {
  require has_only_appended(now, before)

  claim every part: Extent {
    if is_allocated(before, part) {
      is_allocated(now, part) and layout.contents(now, part) == layout.contents(before, part)
    }
  }
}

// Any two chunks that were in one group still are.
spec fn has_only_joined(now: Groups, before: Groups) -> Bool {
  every a: Int {
    every b: Int {
      if before.has(a) and before.group_of(a) == before.group_of(b) {
        now.group_of(a) == now.group_of(b)
      }
    }
  }
}

proof fn parts_stay(before: Arenas, now: Arenas) {
  require before.is_valid(), now.parts == before.parts
  require identical(now.chunks, before.chunks) or has_only_appended(now.chunks, before.chunks)
  require has_only_joined(now.groups, before.groups)

  claim are_sound(now.chunks, now.groups, now.parts) and now.has_parts_of(before)

  appending_spares_parts(before.chunks, now.chunks)
}

spec fn outside(parts: [Extent], sets: Groups, group: Int) -> List<Extent> {
  parts.filter(part => sets.group_of(part.chunk()) != group)
}

proof fn others_stay(before: Arenas, now: Arenas, group: Int) {
  require before.is_valid(), now.books().has_others_of(before.books(), group)
  require now.parts == outside(before.parts, before.groups, group)

  claim are_sound(now.chunks, now.groups, now.parts) and now.has_parts_outside(before, group)

  prove every part in now.parts { is_linked(now.chunks, now.groups, now.parts, part) } by {
    prove is_linked(before.chunks, before.groups, before.parts, part)
  }
}

// The arena has grown as foretold, by a part that lies in what was free space.
spec fn Books.has_placed(self, before: Books, arena: Int, part: Extent) -> Bool {
  @has_grown(before, arena)
    and has_only_appended(@chunks, before.chunks)
    and @outlook(arena) == before.outlook(arena).after(part.footprint())
    and @groups.group_of(part.chunk()) == before.groups.group_of(arena)
    and is_allocated(@chunks, part)
    and is_past(before.chunks, part)
}

spec fn is_past(memory: Chunks, part: Extent) -> Bool {
  not memory.has(part.chunk()) or part.start() >= memory.chunk(part.chunk()).used
}

// Writing in a chunk that's in use leaves the books as they were.
proof fn writing_keeps_books(before: Books, now: Books, id: Int) {
  require before.is_valid(), now.chunks.has_written(before.chunks, id)
  require identical(now.groups, before.groups), now.filling == before.filling

  claim now.is_valid() and now.has_kept(before)
  claim now.chunks.has_others_of(before.chunks, id) and now.chunks.usage == before.chunks.usage
}

proof fn appending_places(before: Books, ready: Books, now: Books, arena: Int, part: Extent) {
  spec id = part.chunk()

  require before.accepts(arena), ready.has_made_room(before, arena, part.footprint(), id)
  require now.chunks.has_written(ready.chunks, id),
    now.chunks.chunk(id).has_grown(ready.chunks.chunk(id))
  require identical(now.groups, ready.groups), now.filling == ready.filling
  require part.start() == ready.chunks.chunk(id).used, part.end() == now.chunks.chunk(id).used

  claim now.has_placed(before, arena, part)

  writing_keeps_books(ready, now, id)
  prove has_only_appended(now.chunks, before.chunks)
}

proof fn part_is_added(before: Arenas, now: Arenas, arena: Int, part: Extent, bytes: [u8]) {
  require before.is_valid(), now.books().has_placed(before.books(), arena, part)
  require now.parts == before.parts + [part]
  require layout.contents(now.chunks, part) == layout.unlinked(bytes, part.link_count())

  claim are_sound(now.chunks, now.groups, now.parts) and now.has_parts_of(before)

  valid_parts(before)
  appending_spares_parts(before.chunks, now.chunks)
  prove never_overlap(now.parts)
  prove every other in before.parts { is_linked(now.chunks, now.groups, now.parts, other) } by {
    prove is_linked(before.chunks, before.groups, before.parts, other)
  }
}

proof fn appending_adds(
  before: Arenas,
  ready: Books,
  now: Arenas,
  holder: Holder,
  part: Part,
  bytes: [u8],
) {
  spec id = part.extent.chunk()
  spec chunk = now.chunks.chunk(id)
  spec links_end = layout.slot_of(part.extent, part.link_count())

  require before.accepts(holder),
    ready.has_made_room(before.books(), holder.arena, part.extent.footprint(), id)
  require now.chunks.has_written(ready.chunks, id), chunk.has_grown(ready.chunks.chunk(id))
  require identical(now.groups, ready.groups), now.filling == ready.filling
  require now.parts == before.parts + [part.extent], part.stamp == chunk.stamp, now.has_made(part)
  require part.extent.start() == ready.chunks.chunk(id).used, part.extent.end() == chunk.used
  require every at in part.extent.start()..links_end { chunk.bytes[at] == 0 }
  require chunk.bytes[links_end..chunk.used] == bytes

  claim now.has_added(before, holder, part, bytes, part.link_count())

  appending_places(before.books(), ready, now.books(), holder.arena, part.extent)
  layout.zeros_are_unlinked(chunk.bytes, part.extent)
  part_is_added(before, now, holder.arena, part.extent, bytes)
}

// Whether the books only differ in the bytes `from..to` of one chunk.
spec fn Books.has_overwritten(self, before: Books, id: Int, from: Int, to: Int) -> Bool {
  (was, chunk) = (before.chunks.chunk(id), @chunks.chunk(id))
  identical(@groups, before.groups)
    and @filling == before.filling
    and @chunks.has_written(before.chunks, id)
    and chunk.used == was.used
    and layout.only_differ_in(was.bytes, chunk.bytes, from, to)
}

proof fn overwriting_spares_others(before: Books, now: Books, part: Extent, from: Int, to: Int) {
  require before.is_valid(), now.has_overwritten(before, part.chunk(), from, to)
  require part.start() <= from, to <= part.end()

  claim now.is_valid() and now.has_kept(before) and now.chunks.usage == before.chunks.usage
  claim every other: Extent {
    if is_allocated(before.chunks, other) {
      is_allocated(now.chunks, other)
        and if layout.are_apart(part, other) {
          layout.contents(now.chunks, other) == layout.contents(before.chunks, other)
        }
    }
  }

  layout.rest_is_spared(
    before.chunks.chunk(part.chunk()).bytes,
    now.chunks.chunk(part.chunk()).bytes,
    from,
    to,
  )
}

proof fn part_is_changed(before: Arenas, now: Arenas, part: Extent, from: Int, to: Int) {
  require before.is_valid(), before.parts.has(part), now.parts == before.parts
  require now.books().has_overwritten(before.books(), part.chunk(), from, to)
  require part.start() <= from, to <= part.end()
  require is_linked(now.chunks, now.groups, now.parts, part)

  claim now.has_changed(before, part)

  valid_parts(before)
  parts_are_apart(before)
  overwriting_spares_others(before.books(), now.books(), part, from, to)
  prove every other in now.parts { is_linked(now.chunks, now.groups, now.parts, other) }
}

proof fn link_is_set(before: Arenas, now: Arenas, parent: Extent, index: Int, child: Extent) {
  spec slot = layout.slot_of(parent, index)
  spec bytes = now.chunks.chunk(parent.chunk()).bytes

  require before.is_valid(), before.parts.has(parent), now.parts == before.parts
  require 0 <= index < parent.link_count()
  require now.books().has_overwritten(before.books(), parent.chunk(), slot, slot + link_size)
  require layout.link_at(bytes, slot) == child
  require child.is_missing()
    or (before.parts.has(child)
      and before.groups.group_of(child.chunk()) == before.groups.group_of(parent.chunk()))

  claim now.has_changed(before, parent)
  claim layout.contents(now.chunks, parent)
    == layout.contents(before.chunks, parent).with_link(index, child)

  layout.link_is_written(before.chunks.chunk(parent.chunk()).bytes, bytes, parent, index)
  part_is_changed(before, now, parent, slot, slot + link_size)
}
