// Works out what fusing or copying would add to an adopter's group, without doing either.

part of arenas

// How much the adopter's `retained_bytes` grows under each choice.
pub data Costs {
  // The new chunks that a copy needs. This is 0 if it fits in the chunk that the arena is filling.
  if_copied: Int,
  // All the chunks of the part's group. This is 0 if the adopter is already in that group.
  if_fused: Int,
}

// Reports what adopting a part would retain, whatever the budgets, and changes nothing.
pub fn Arenas.weigh(self, holder: Holder, part: Part) -> Costs {
  require @owns(holder), @is_live(part)

  claim if @can_adopt(holder, part) {
    result.if_fused == @cost_to_fuse(holder, part)
      and result.if_copied == @cost_to_copy(holder, part)
  }

  // Even setting up a walk that isn't used would slow a small message's weighing.
  claim if @can_adopt(holder, part) and @has_room_for_source(holder, part) {
    Walk.new never called and copying_cost never called
  }

  if_fused = @fusing_cost(@groups.leader(holder.arena), @groups.leader(part.extent.chunk()))
  proposed = @propose_copy(holder, part)
  if proposed.surely_fits { return Costs { if_copied: 0, if_fused } }
  var walk = Walk()
  Costs { if_copied: proposed.cost(@chunks, most: any_cost, edit walk), if_fused }
}

// This takes the leader of the adopter's group, and of the source's.
inline fn Arenas.fusing_cost(self, ours: ChunkId, theirs: ChunkId) -> Int {
  spec is_valid_call = @is_valid() and @groups.group_of(theirs) == theirs

  claim if is_valid_call {
    result == if ours == theirs { 0 } else { @capacity_of(theirs) }
  }

  proof if is_valid_call { bytes_are_capacities(@books(), theirs) }
  if ours == theirs { 0 } else { @groups.bytes_at(theirs) }
}

// A copy of `root` into the arena that's filling this chunk. It borrows nothing from the pool, so
// an adoption can weigh it with the pool's own walk, and `weigh`, which only reads, with a new one.
type ProposedCopy { root: Extent, filling: ChunkId, surely_fits: Bool }

inline fn Arenas.propose_copy(self, holder: Holder, part: Part) -> ProposedCopy {
  surely_fits = @surely_fits(holder, part)
  ProposedCopy { root: part.extent, filling: @filling[holder.arena], surely_fits }
}

const any_cost = Int.max_value()

// What the copy would cost, as `copying_cost` reports it.
inline fn ProposedCopy.cost(self, memory: Chunks, most: Int, edit walk: Walk) -> Int {
  if @surely_fits { 0 } else { copying_cost(memory, @filling, @root, most, edit walk) }
}

// A part only reaches others in its group. So if the whole group would fit in the chunk that the
// holder is filling, a copy costs nothing, and there's no need to look at the part.
fn Arenas.surely_fits(self, holder: Holder, part: Part) -> Bool {
  claim if @can_adopt(holder, part) { result == @has_room_for_source(holder, part) }
  claim if @can_adopt(holder, part) and result { @cost_to_copy(holder, part) == 0 }

  spec (outlook, reached) = (@books().outlook(holder.arena), search.reached(@chunks, part.extent))
  proof if @can_adopt(holder, part) {
    valid_parts(self)
    copy_is_no_larger_than_group(self, part.extent)
    if layout.total_footprint(reached) <= outlook.room { all_fit(outlook, reached) }
  }

  @groups.bytes(part.extent.chunk()) <= @chunks.at(@filling[holder.arena]).room()
}

// Follows an arena's growth, without taking any chunks.
type Forecast { capacity: Size, room: Int, added: Int = 0 }

inline fn Forecast.place(edit self, footprint: Size) {
  if footprint <= @room {
    @room -= footprint
    return
  }

  plan = growth.plan(@capacity, footprint)
  @added += plan.capacity
  if plan.is_shared {
    (@capacity, @room) = (plan.capacity, plan.capacity - footprint)
  }
}

// The bytes of the chunks that `copy_all` would add to the arena that's filling this chunk. Once
// they're over `most`, it stops, and returns those that it has counted.
fn copying_cost(memory: Chunks, filling: ChunkId, root: Extent, most: Int, edit walk: Walk) -> Int {
  spec start = outlook_of(memory, filling)
  spec whole = cost_of_copy(memory, filling, root)

  claim result == whole or most < result <= whole
  claim link_size * links.load.calls.size <= max(max(start.room, 0) + most, 0)

  spec var plain = search.begin(root)
  proof if root.link_count() == 0 { search.search_ends(plain, memory, root) }

  var forecast = Forecast { capacity: memory.at(filling).capacity, room: memory.at(filling).room() }
  forecast.place(root.footprint())
  if root.link_count() == 0 { return forecast.added }

  var progress = walk.begin(root, root)
  while forecast.added <= most and walk.next_link(edit progress) is some((parent, index)) {
    invariant plain.is_from(memory, root) and keeps_up(walk, progress, plain)
    invariant walk.placements == plain.parts
      and forecast.outlook(memory) == start.after_all(plain.parts)

    // Each link that's read has already been counted, in the footprint of its part.
    invariant links.load.calls.size == plain.followed
      and link_size * plain.queue.size + max(forecast.room, 0)
        <= max(start.room, 0) + forecast.added

    child = links.load(link_slot(memory, parent, index))
    proof {
      search.pending_ends(plain, memory, root, plain.parts)
      search.search_steps(plain, memory, root)
      layout.link_is_read(memory.chunk(parent.chunk()).bytes, parent, index)
      prove child == plain.next_child(memory)
      search.pending_steps(plain, memory, root, plain.parts, child)
      one_more_is_placed(start, plain.parts, child)
    }

    spec plain = plain.step(memory)
    if child.is_missing() or walk.find(child) is not none { continue }
    forecast.place(child.footprint())
    walk.add(edit progress, child, child)
  }

  proof search.pending_ends(plain, memory, root, plain.parts)
  proof search.search_leads_on(plain, memory, root)
  proof more_costs_no_less(start, search.reached(memory, root), plain.parts.size)
  walk.end()
  forecast.added
}

// The claims above are written in these terms.

// The capacity of all the chunks in the part's group, unless the holder keeps those alive already.
spec fn Arenas.cost_to_fuse(self, holder: Holder, part: Part) -> Int {
  if @group_of_part(part) == @group_of(holder) { 0 } else { @capacity_of(@group_of_part(part)) }
}

spec fn Arenas.cost_to_copy(self, holder: Holder, part: Part) -> Int {
  cost_of_copy(@chunks, @books().filling_of(holder.arena), part.extent)
}

// Whether all that the part's group retains would fit in the chunk that the holder is filling.
spec fn Arenas.has_room_for_source(self, holder: Holder, part: Part) -> Bool {
  @groups.bytes_of(@group_of_part(part)) <= @books().outlook(holder.arena).room
}
