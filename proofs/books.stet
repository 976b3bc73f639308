// Why the groups and the chunks stay in step: a chunk is in use just while it's in a group.

part of arenas

// The pool without its parts and its scratch tables.
spec data Books { chunks: Chunks, groups: Groups, filling: List<ChunkId> }

spec fn Arenas.books(self) -> Books {
  Books { chunks: @chunks, groups: @groups, filling: @filling }
}

spec fn Books.is_valid(self) -> Bool {
  @chunks.is_valid()
    and @groups.is_valid()
    and are_in_step(@chunks, @groups)
    and have_stamps(@chunks, @groups)
}

spec fn are_in_step(memory: Chunks, sets: Groups) -> Bool {
  every id: Int {
    memory.has(id) == sets.has(id)
      and if sets.has(id) { sets.size_of(id) == memory.chunk(id).capacity }
  }
}

// Chunks that share a stamp are in one group.
spec fn have_stamps(memory: Chunks, sets: Groups) -> Bool {
  every a: Int {
    every b: Int {
      if memory.has(a) and memory.chunk(a).stamp == memory.chunk(b).stamp {
        sets.group_of(a) == sets.group_of(b)
      }
    }
  }
}

proof fn valid_books(books: Books) {
  require books.is_valid()

  claim books.chunks.usage.chunks_taken >= 0
  claim every id: Int {
    chunk = books.chunks.chunk(id)
    chunk.is_valid() and 0 <= chunk.stamp <= books.chunks.last_stamp()
  }

  claim every id: Int {
    group = books.groups.group_of(id)
    if books.groups.has(id) {
      books.groups.group_of(group) == group and books.groups.holders_of(group) > 0
    }
  }
}

// The capacity of those of a group's chunks whose ids are below `end`.
spec fn Books.capacity_below(self, group: Int, end: Int) -> Int {
  range_list(0, end)
    .sum(id => if @groups.group_of(id) == group { @chunks.chunk(id).capacity } else { 0 })
}

proof fn bytes_are_capacities(books: Books, id: Int) {
  require books.is_valid(), books.groups.has(id)

  spec group = books.groups.group_of(id)

  claim books.groups.bytes_of(group) == books.capacity_below(group, books.groups.id_count())

  groups.bytes_are_sizes(books.groups, id)
}

// A chunk is no larger than its group, which is within its ceiling.
proof fn capacity_is_within_group_and_ceiling(books: Books, id: Int) {
  require books.is_valid(), books.groups.has(id)

  spec group = books.groups.group_of(id)

  claim books.chunks.chunk(id).capacity <= books.groups.bytes_of(group)
  claim books.groups.can_grow(group, 0)

  groups.size_is_within_group_and_ceiling(books.groups, id)
}

spec fn Books.filling_of(self, arena: Int) -> Int {
  if 0 <= arena < @filling.size { @filling[arena] } else { -1 }
}

// The chunk that an arena is filling.
spec fn Books.filled(self, arena: Int) -> chunks.Chunk { @chunks.chunk(@filling_of(arena)) }

spec fn Books.has_arena(self, arena: Int) -> Bool {
  @groups.has(arena)
    and @groups.size_of(arena) == growth.first_capacity
    and @groups.group_of(@filling_of(arena)) == @groups.group_of(arena)
}

spec fn Books.accepts(self, arena: Int) -> Bool { @is_valid() and @has_arena(arena) }

// Every arena and chunk is still there. A chunk that's new has a stamp that's new or was in use.
spec fn Books.has_kept(self, before: Books) -> Bool {
  (every arena: Int {
    if before.has_arena(arena) { @has_arena(arena) }
  })
    and @chunks.usage.chunks_taken >= before.chunks.usage.chunks_taken
    and @chunks.last_stamp() >= before.chunks.last_stamp()
    and @chunks.usage.chunks_returned == before.chunks.usage.chunks_returned
    and (every id: Int {
      if before.chunks.has(id) { @chunks.chunk(id).stamp == before.chunks.chunk(id).stamp }
    })
    and every stamp: Int {
      if before.has_retired(stamp) { @has_retired(stamp) }
    }
}

// Whether a stamp has been given out, and no chunk has it now.
spec fn Books.has_retired(self, stamp: Int) -> Bool {
  0 < stamp <= @chunks.last_stamp() and every id: Int { @chunks.chunk(id).stamp != stamp }
}

spec fn Books.has_others_of(self, before: Books, group: Int) -> Bool {
  every id: Int {
    if before.groups.group_of(id) != group {
      identical(@chunks.chunk(id), before.chunks.chunk(id))
        and @groups.group_of(id) == before.groups.group_of(id)
        and @filling_of(id) == before.filling_of(id)
    }
  }
}

// All of one group's chunks have returned, and the others are as they were.
spec fn Books.has_returned(self, before: Books, group: Int) -> Bool {
  @groups.has_ended(before.groups, group)
    and @filling == before.filling
    and @chunks.usage.chunks_taken == before.chunks.usage.chunks_taken
    and @chunks.last_stamp() == before.chunks.last_stamp()
    and every id: Int {
      if before.groups.group_of(id) == group {
        not @chunks.has(id)
      } else {
        identical(@chunks.chunk(id), before.chunks.chunk(id))
      }
    }
}

// The chunks that come before `at` in the group's ring have returned, but for any that's `kept`.
spec fn is_returning(
  before: Chunks,
  sets: Groups,
  now: Chunks,
  group: Int,
  at: Int,
  kept: ChunkId?,
) -> Bool {
  position = sets.position_of(at)
  skipped = if kept is some(id) and sets.position_of(id) < position { sets.size_of(id) } else { 0 }
  now.is_valid()
    and sets.group_of(at) == group
    and now.usage.chunks_taken == before.usage.chunks_taken
    and now.last_stamp() == before.last_stamp()
    and now.usage.live_bytes
      == before.usage.live_bytes - sets.bytes_before(group, position) + skipped
    and every id: Int {
      if sets.group_of(id) == group and sets.position_of(id) < position and not is_kept(kept, id) {
        not now.has(id)
      } else {
        identical(now.chunk(id), before.chunk(id))
      }
    }
}

spec fn is_kept(kept: ChunkId?, id: Int) -> Bool { kept is some(chunk) and chunk == id }

// One arena may have gained chunks, and nothing else has changed in the groups.
spec fn Books.has_grown(self, before: Books, arena: Int) -> Bool {
  group = before.groups.group_of(arena)
  added = @chunks.usage.live_bytes - before.chunks.usage.live_bytes
  @is_valid()
    and @has_kept(before)
    and @groups.holders_of(group) == before.groups.holders_of(group)
    and @groups.bytes_of(group) == before.groups.bytes_of(group) + added
    and @groups.budget_of(group) == before.groups.budget_of(group)
    and @groups.has_totals_of(before.groups, but: group)
    and every id: Int {
      @groups.group_of(id) == before.groups.group_of(id)
        or (not before.groups.has(id) and @groups.group_of(id) == group)
    }
}

// What an arena's next chunks depend on, and how many bytes the pool has in use.
spec data Outlook { capacity: Int, room: Int, live_bytes: Int }

spec fn Books.outlook(self, arena: Int) -> Outlook { outlook_of(@chunks, @filling_of(arena)) }

spec fn outlook_of(memory: Chunks, filling: Int) -> Outlook {
  chunk = memory.chunk(filling)
  Outlook {
    capacity: chunk.capacity,
    room: chunk.capacity - chunk.used,
    live_bytes: memory.usage.live_bytes,
  }
}

spec fn Outlook.after(self, footprint: Int) -> Outlook {
  if footprint <= @room { return Outlook { ..self, room: @room - footprint } }
  capacity = growth.planned_capacity(@capacity, footprint)
  live_bytes = @live_bytes + capacity
  if growth.is_shared(footprint) {
    Outlook { capacity, room: capacity - footprint, live_bytes }
  } else {
    Outlook { ..self, live_bytes }
  }
}

// The chunk `id` is in the arena's group, and once it has `size` more bytes, the arena will be as
// its outlook foretold.
spec fn Books.has_made_room(self, before: Books, arena: Int, size: Int, id: Int) -> Bool {
  now = @outlook(arena)
  taken = if id == @filling_of(arena) { size } else { 0 }
  @has_grown(before, arena)
    and @groups.group_of(id) == before.groups.group_of(arena)
    and Outlook { ..now, room: now.room - taken } == before.outlook(arena).after(size)
    and every other: Int {
      if before.chunks.has(other) { identical(@chunks.chunk(other), before.chunks.chunk(other)) }
    }
}
