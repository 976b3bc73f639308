// Adoption brings a part, with all that it links to, into a holder's group, by copying or by
// fusing.

part of arenas

// How much the adopter's `retained_bytes` grows under each choice.
pub data Costs {
  // The new chunks that a copy needs. This is 0 if it fits in the chunk that the arena is filling.
  if_copied: Int,
  // All the chunks of the part's group. This is 0 if the adopter is already in that group.
  if_fused: Int,
}

pub type Choice = copied | fused

// `part` is in the adopter's group. It's the original after fusing, and otherwise the copy.
pub data Adoption { part: Part, choice: Choice, costs: Costs }

// Makes a part, and all that it links to, last as long as the holder's group. It fuses the two
// groups if that retains at most `limit` extra bytes, and otherwise copies.
pub fn Arenas.adopt(edit self, holder: Holder, part: Part, limit: Size) -> Adoption {
  require @is_live(part)

  tested claim result.costs == (old self).weigh(holder, part)
  claim if (old self).weigh(holder, part) returns costs { result.costs.if_fused == costs.if_fused }
  claim (result.choice == :copied) == (result.costs.if_fused > limit)
  claim if result.choice == :fused { result.part == part and identical(@chunks, old @chunks) }
  claim if result.choice == :copied {
    result.costs.if_copied == @usage().live_bytes - (old self).usage().live_bytes
  }

  if_fused = @fusing_cost(holder, part)
  if if_fused > limit {
    before = @usage().live_bytes
    copied = @part_at(@try_copy_tree(holder, part.extent) else @copy_all(holder, part.extent))
    costs = Costs { if_copied: @usage().live_bytes - before, if_fused }
    return Adoption { part: copied, choice: :copied, costs }
  }

  var if_copied = 0
  if not @surely_fits(holder, part) {
    if_copied = copying_cost(@chunks, @filling[holder.arena], part.extent, edit @walk)
  }

  @groups.join(holder.arena, part.extent.chunk())
  Adoption { part, choice: :fused, costs: Costs { if_copied, if_fused } }
}

// Reports what adopting a part would retain, and changes nothing.
pub fn Arenas.weigh(self, holder: Holder, part: Part) -> Costs {
  require @is_live(part)

  claim if @can_adopt(holder, part) {
    result.if_fused == @cost_to_fuse(holder, part)
      and result.if_copied == @cost_to_copy(holder, part)
  }

  if_fused = @fusing_cost(holder, part)
  if @surely_fits(holder, part) { return Costs { if_copied: 0, if_fused } }
  var walk = Walk()
  Costs {
    if_copied: copying_cost(@chunks, @filling[holder.arena], part.extent, edit walk),
    if_fused,
  }
}

fn Arenas.fusing_cost(self, holder: Holder, part: Part) -> Int {
  claim if @can_adopt(holder, part) { result == @cost_to_fuse(holder, part) }

  source = part.extent.chunk()
  proof if @can_adopt(holder, part) {
    valid_parts(self)
    bytes_are_capacities(@books(), source)
  }

  if @groups.are_joined(holder.arena, source) { 0 } else { @groups.bytes(source) }
}

// A part only reaches others in its group. So if the whole group would fit in the chunk that the
// holder is filling, a copy costs nothing, and there's no need to look at the part.
fn Arenas.surely_fits(self, holder: Holder, part: Part) -> Bool {
  claim if @can_adopt(holder, part) and result { @cost_to_copy(holder, part) == 0 }

  spec (outlook, reached) = (@books().outlook(holder.arena), search.reached(@chunks, part.extent))
  proof if @can_adopt(holder, part) {
    valid_parts(self)
    copy_is_no_larger_than_group(self, part.extent)
    if total_footprint(reached) <= outlook.room { all_fit(outlook, reached) }
  }

  @groups.bytes(part.extent.chunk()) <= @chunks.at(@filling[holder.arena]).room()
}

// Follows an arena's growth, without taking any chunks.
type Forecast { capacity: Size, room: Int, added: Int = 0 }

inline fn Forecast.place(edit self, footprint: Size) {
  if footprint <= @room {
    @room -= footprint
    return
  }

  plan = growth.plan(@capacity, footprint)
  @added += plan.capacity
  if plan.is_shared {
    (@capacity, @room) = (plan.capacity, plan.capacity - footprint)
  }
}

// The bytes of the chunks that `copy_all` would add to the arena that's filling this chunk.
fn copying_cost(memory: Chunks, filling: ChunkId, root: Extent, edit walk: Walk) -> Int {
  claim result == cost_of_copy(memory, filling, root)

  spec start = outlook_of(memory, filling)
  spec var plain = search.begin(root)
  proof {
    search.search_begins(memory, root)
    search.pending_begins(root, root)
    first_is_placed(start, root)
    if root.link_count() == 0 { search.search_ends(plain, memory, root) }
  }

  var forecast = Forecast { capacity: memory.at(filling).capacity, room: memory.at(filling).room() }
  forecast.place(root.footprint())
  if root.link_count() == 0 { return forecast.added }

  var progress = walk.begin(root, root)
  while walk.next_link(edit progress) is some((parent, index)) {
    invariant plain.is_from(memory, root) and keeps_up(walk, progress, plain)
    invariant walk.placements == plain.parts
      and forecast.outlook(memory) == start.after_all(plain.parts)

    child = links.load(link_slot(memory, parent, index))
    proof {
      search.pending_ends(plain, memory, root, plain.parts)
      search.search_steps(plain, memory, root)
      layout.link_is_read(memory.chunk(parent.chunk()).bytes, parent, index)
      prove child == plain.next_child(memory)
      search.pending_steps(plain, memory, root, plain.parts, child)
      one_more_is_placed(start, plain.parts, child)
    }

    spec plain = plain.step(memory)
    if child.is_missing() or walk.find(child) is not none { continue }
    forecast.place(child.footprint())
    walk.add(edit progress, child, child)
  }

  proof {
    search.pending_ends(plain, memory, root, plain.parts)
    search.search_ends(plain, memory, root)
  }

  walk.end()
  forecast.added
}

// Does just what `copy_all` would, or else changes nothing and returns none.
inline fn Arenas.try_copy_tree(edit self, holder: Holder, root: Extent) -> Extent? {
  id = @filling[holder.arena]
  start = @chunks.at(id).used

  // The bytes are taken out meanwhile, so that they can be written while the other chunks are read.
  var target = @chunks.at(id).bytes.take()
  end = @tree_copier.try_copy(@chunks, root, edit target, id, start)
  @chunks.at(id).bytes = target
  @chunks.at(id).used = try end
  Extent(id, start, root.size(), root.link_count())
}

// Copies a part of another group, with all that it links to, into the holder's arena. Each copy's
// links start out leading to the originals, and are replaced as the walk comes to them.
fn Arenas.copy_all(edit self, holder: Holder, root: Extent) -> Extent {
  root_copy = @copy_part(holder, root)
  if root.link_count() == 0 { return root_copy }

  var progress = @walk.begin(root, root_copy)
  while @walk.next_link(edit progress) is some((parent, index)) {
    child = links.load(link_slot(@chunks, parent, index))
    if child.is_missing() { continue }
    child_copy = @walk.find(child) else {
      placed = @copy_part(holder, child)
      @walk.add(edit progress, child, placed)
      placed
    }

    links.store(edit link_slot(edit @chunks, parent, index), child_copy)
  }

  @walk.end()
  root_copy
}

inline fn Arenas.copy_part(edit self, holder: Holder, original: Extent) -> Extent {
  (from, footprint) = (original.start(), original.footprint())
  id = @chunk_with_room(holder, footprint)
  start = @chunks.edit_two(id, original.chunk(), (edit target, edit source) => {
    target.append(zeros: 0, source.bytes[from..from + footprint])
  })

  Extent(id, start, original.size(), original.link_count())
}

// The claims above are written in these terms.

spec fn Arenas.can_adopt(self, holder: Holder, part: Part) -> Bool {
  @accepts(holder) and @has_part(part)
}

// The capacity of all the chunks in the part's group, unless the holder keeps those alive already.
spec fn Arenas.cost_to_fuse(self, holder: Holder, part: Part) -> Int {
  if @group_of_part(part) == @group_of(holder) { 0 } else { @capacity_of(@group_of_part(part)) }
}

spec fn Arenas.cost_to_copy(self, holder: Holder, part: Part) -> Int {
  cost_of_copy(@chunks, @books().filling_of(holder.arena), part.extent)
}
