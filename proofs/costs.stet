// What a copy costs, and why that's nothing if the part's whole group would fit.

part of arenas

// The bytes of the chunks that an arena takes, to place each part that's reached in turn.
spec fn cost_of_copy(memory: Chunks, filling: Int, root: Extent) -> Int {
  outlook_of(memory, filling).after_all(search.reached(memory, root)).live_bytes
    - memory.usage.live_bytes
}

spec fn Outlook.after_all(self, parts: [Extent]) -> Outlook {
  last = parts.last() else return self
  @after_all(parts[..parts.size - 1]).after(last.footprint())
}

proof fn one_more_is_placed(outlook: Outlook, parts: [Extent], part: Extent) {
  claim outlook.after_all(parts + [part]) == outlook.after_all(parts).after(part.footprint())
}

proof fn more_costs_no_less(outlook: Outlook, parts: [Extent], count: Int) {
  require outlook.capacity >= 0, 0 <= count <= parts.size
  decreases parts.size

  claim outlook.after_all(parts).capacity >= 0
  claim outlook.after_all(parts[..count]).live_bytes <= outlook.after_all(parts).live_bytes

  if parts.size == 0 { return }
  rest = parts[..parts.size - 1]
  more_costs_no_less(outlook, rest, min(count, rest.size))
}

spec fn Forecast.outlook(self, memory: Chunks) -> Outlook {
  Outlook { capacity: @capacity, room: @room, live_bytes: memory.usage.live_bytes + @added }
}

// The walk has met just the parts that the search has, and has the same links left to follow.
spec fn keeps_up(walk: Walk, progress: Progress, plain: Search) -> Bool {
  walk.is_at(progress)
    and walk.originals == plain.parts
    and walk.placements.size == plain.parts.size
    and walk.pending(progress) == plain.pending(walk.placements)
}

proof fn all_fit(outlook: Outlook, parts: [Extent]) {
  require layout.total_footprint(parts) <= outlook.room
  decreases parts.size

  claim outlook.after_all(parts)
    == Outlook { ..outlook, room: outlook.room - layout.total_footprint(parts) }

  if parts.size > 0 { all_fit(outlook, parts[..parts.size - 1]) }
}

// The bytes that those of the parts take up which lie in `from..to` of one chunk.
spec fn footprint_within(parts: [Extent], id: Int, from: Int, to: Int) -> Int {
  parts.sum(part => if part.chunk() == id and from <= part.start() and part.end() <= to {
    part.footprint()
  } else {
    0
  })
}

// The last part splits the range in two, and each of the others is on one side of it.
proof fn range_holds_parts(parts: [Extent], id: Int, from: Int, to: Int) {
  require from <= to, never_overlap(parts), search.have_no_repeats(parts)
  decreases parts.size

  claim footprint_within(parts, id, from, to) <= to - from

  if parts.size == 0 { return }
  (rest, last) = (parts[..parts.size - 1], parts[parts.size - 1])
  if last.chunk() == id and from <= last.start() and last.end() <= to {
    range_holds_parts(rest, id, from, last.start())
    range_holds_parts(rest, id, last.end(), to)
  } else {
    range_holds_parts(rest, id, from, to)
  }
}

spec fn footprint_below(parts: [Extent], end: Int) -> Int {
  parts.sum(part => if part.chunk() < end { part.footprint() } else { 0 })
}

proof fn group_holds_parts(books: Books, parts: [Extent], group: Int, end: Int) {
  require books.is_valid(), are_laid_out(books.chunks, parts), search.have_no_repeats(parts)
  require every part in parts { books.groups.group_of(part.chunk()) == group }
  decreases end

  claim footprint_below(parts, end) <= books.capacity_below(group, end)

  if end <= 0 { return }
  id = end - 1
  group_holds_parts(books, parts, group, id)
  chunks.valid_chunks(books.chunks)
  size = if books.groups.group_of(id) == group { books.chunks.chunk(id).capacity } else { 0 }
  range_holds_parts(parts, id, 0, size)
  prove footprint_below(parts, end)
    <= footprint_below(parts, id) + footprint_within(parts, id, 0, size)
}

// The live parts of one group.
spec fn Arenas.parts_in(self, group: Int) -> List<Extent> {
  opaque

  claim every part in result { @parts.has(part) and @groups.group_of(part.chunk()) == group }
  claim every part in @parts {
    if @groups.group_of(part.chunk()) == group { result.has(part) }
  }

  @parts.filter(part => @groups.group_of(part.chunk()) == group)
}

proof fn group_is_closed(pool: Arenas, group: Int) {
  require pool.is_valid()

  claim search.is_closed(pool.chunks, pool.parts_in(group))

  prove every part in pool.parts { is_linked(pool.chunks, pool.groups, pool.parts, part) }
}

proof fn copy_is_no_larger_than_group(pool: Arenas, root: Extent) {
  spec group = pool.groups.group_of(root.chunk())

  require pool.is_valid(), pool.parts.has(root)

  claim layout.total_footprint(search.reached(pool.chunks, root)) <= pool.groups.bytes_of(group)

  reached = search.reached(pool.chunks, root)
  group_is_closed(pool, group)
  search.reached_is_within(pool.chunks, pool.chunks, pool.parts_in(group), root)
  prove every part in reached {
    pool.parts.has(part) and pool.groups.group_of(part.chunk()) == group
  }

  group_holds_parts(pool.books(), reached, group, pool.groups.id_count())
  bytes_are_capacities(pool.books(), root.chunk())
  prove footprint_below(reached, pool.groups.id_count()) == layout.total_footprint(reached)
}
