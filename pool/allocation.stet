// Making new parts, and taking the chunks that they need.

part of arenas

// Returns a part whose bytes are all zero, and whose links are all empty. It panics if the chunk
// that this takes would put the group over its ceiling.
pub fn Arenas.allocate(edit self, holder: Holder, size: PartSize, link_count: u32 = 0) -> Part {
  require @owns(holder)

  claim if (old self).accepts(holder) {
    @has_added(old self, holder, result, repeated_byte(0, size), link_count)
  }

  @append_part(holder, zeros: size, bytes: [], link_count)
}

// Allocates as `allocate` does, but fails where the budget refuses, and then changes nothing. The
// size may be one that a hostile message declared, and so too large for any part.
pub fn Arenas.try_allocate(edit self, holder: Holder, size: Int, link_count: u32 = 0) -> Part
    fails OverBudget {
  require @owns(holder), size >= 0

  claim if (old self).accepts(holder) { succeeds == (old self).can_place(holder, size, link_count) }
  claim if (old self).accepts(holder) and succeeds {
    @has_added(old self, holder, result, repeated_byte(0, size), link_count)
  }

  claim if fails { identical(self, old self) }

  @check_room(holder, size, link_count)
  part_size = PartSize.of(size) else panic("no machine has the memory for a part of {size} bytes")
  @allocate(holder, part_size, link_count)
}

// Returns a part that has a copy of `bytes`, and whose links are all empty. It panics if the chunk
// that this takes would put the group over its ceiling.
pub inline fn Arenas.store(edit self, holder: Holder, bytes: [u8], link_count: u32 = 0) -> Part {
  require @owns(holder)

  claim if (old self).accepts(holder) { @has_added(old self, holder, result, bytes, link_count) }

  // A decoder stores every field, so the usual case has a bump of its own. It's for memory that has
  // been written before, where one test shows that the part fits, and the links and a short field
  // each take a fixed number of moves. `append_part` would branch on their sizes.
  id = @filling[holder.arena]
  edit chunk = @chunks.at(id)
  start = chunk.used
  links_size = Int(link_count) * link_size
  end = start + links_size + bytes.size
  if end > chunk.bytes.size { return @store_in_new_memory(holder, bytes, link_count) }

  chunk.used = end
  chunk.prefetch_ahead()
  links.clear(edit chunk.bytes[start..], link_count)
  short.copy_bytes(edit chunk.bytes[start + links_size..end], bytes)
  part = Part {
    extent: Extent(id, start, bytes.size, link_count),
    stamp: chunk.stamp,
    pool_id: @id,
  }

  @parts = proof_only(@parts + [part.extent])
  proof if (old self).accepts(holder) {
    appending_adds(old self, (old self).books(), self, holder, part, bytes)
  }

  part
}

// Stores as `store` does, but fails where the budget refuses, and then changes nothing.
pub inline fn Arenas.try_store(edit self, holder: Holder, bytes: [u8], link_count: u32 = 0) -> Part
    fails OverBudget {
  require @owns(holder)

  claim if (old self).accepts(holder) {
    succeeds == (old self).can_place(holder, bytes.size, link_count)
  }

  claim if (old self).accepts(holder) and succeeds {
    @has_added(old self, holder, result, bytes, link_count)
  }

  claim if fails { identical(self, old self) }

  @check_room(holder, bytes.size, link_count)
  @store(holder, bytes, link_count)
}

// This isn't inline, which keeps `store` small at each of its callers.
fn Arenas.store_in_new_memory(edit self, holder: Holder, bytes: [u8], link_count: u32) -> Part {
  claim if (old self).accepts(holder) { @has_added(old self, holder, result, bytes, link_count) }

  @append_part(holder, zeros: 0, bytes, link_count)
}

// Returns a part that has some zeros and then `bytes`, and whose links are all empty. It takes a
// chunk if it has to.
inline fn Arenas.append_part(
  edit self,
  holder: Holder,
  zeros: PartSize,
  bytes: [u8],
  link_count: u32,
) -> Part {
  spec contents = repeated_byte(0, zeros) + bytes

  claim if (old self).accepts(holder) { @has_added(old self, holder, result, contents, link_count) }

  size = zeros + bytes.size
  id = @chunk_with_room(holder, links.footprint(size, link_count))
  spec ready = @books()
  start = @chunks.at(id).append(zeros: links.footprint(zeros, link_count), bytes)
  part = @part_at(Extent(id, start, size, link_count))
  @parts = proof_only(@parts + [part.extent])
  proof if (old self).accepts(holder) {
    valid_books(ready)
    appending_adds(old self, ready, self, holder, part, contents)
  }

  part
}

// Fails if a new part would take a chunk that the budget doesn't allow.
inline fn Arenas.check_room(self, holder: Holder, size: Int, link_count: u32) fails OverBudget {
  require size >= 0

  claim if @accepts(holder) { succeeds == @can_place(holder, size, link_count) }

  chunk = @chunks.at(@filling[holder.arena])
  footprint = i128(size) + i128(link_count) * link_size
  if footprint <= chunk.room() { return }

  // One that's too large to plan for would get a chunk of just its size, as any large part does.
  added: i128 = if Size.of(footprint) is some(bytes) {
    growth.plan(chunk.capacity, bytes).capacity
  } else {
    footprint
  }

  @groups.check_growth(holder.arena, added)
}

inline fn Arenas.chunk_with_room(edit self, holder: Holder, size: Size) -> ChunkId {
  claim if (old self).books().accepts(holder.arena) {
    @books().has_made_room((old self).books(), holder.arena, size, result)
  }

  id = @filling[holder.arena]
  if size <= @chunks.at(id).room() { id } else { @add_chunk(holder, size) }
}

fn Arenas.add_chunk(edit self, holder: Holder, size: Size) -> ChunkId {
  spec before = (old self).books()

  claim if before.accepts(holder.arena) and size > before.filled(holder.arena).room() {
    @books().has_made_room(before, holder.arena, size, result)
  }

  proof if before.is_valid() { valid_books(before) }
  plan = growth.plan(@chunks.at(@filling[holder.arena]).capacity, size)
  @groups.check_growth(holder.arena, plan.capacity) catch e { budgets.stop(e) }
  id = @chunks.take_chunk(plan.capacity, @chunks.at(holder.arena).stamp)
  @groups.add(holder.arena, id, plan.capacity)
  if plan.is_shared { @filling[holder.arena] = id }
  id
}

// The claims above are written in these terms.

// Whether the holder's budget allows the chunk that a new part would take, if it takes one.
spec fn Arenas.can_place(self, holder: Holder, size: Int, link_count: Int) -> Bool {
  placed = @books().outlook(holder.arena).after(size + link_count * link_size)
  @groups.can_grow(@group_of(holder), placed.live_bytes - @usage().live_bytes)
}

// The holder's group has a new part, with just these bytes and with empty links.
spec fn Arenas.has_added(
  self,
  before: Arenas,
  holder: Holder,
  part: Part,
  bytes: [u8],
  link_count: Int,
) -> Bool {
  @is_valid()
    and @has_kept(before)
    and @books().has_placed(before.books(), holder.arena, part.extent)
    and @has_part(part)
    and @contents(part) == layout.unlinked(bytes, link_count)
    and part.size() == bytes.size
    and part.link_count() == link_count
}
