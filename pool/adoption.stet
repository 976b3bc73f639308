// Adoption brings a part, with all that it links to, into a holder's group, by copying or by
// fusing.

part of arenas

// How much the adopter's `retained_bytes` grows under each choice.
pub data Costs {
  // The new chunks that a copy needs. This is 0 if it fits in the chunk that the arena is filling.
  if_copied: Int,
  // All the chunks of the part's group. This is 0 if the adopter is already in that group.
  if_fused: Int,
}

pub type Choice = copied | fused

// `part` is in the adopter's group. It's the original after fusing, and otherwise the copy.
pub data Adoption { part: Part, choice: Choice, costs: Costs }

// The same, with only the cost of the choice that was made. That's how much the adopter's
// `retained_bytes` grew.
pub data UnweighedAdoption { part: Part, choice: Choice, growth: Int }

// Makes a part, and all that it links to, last as long as the holder's group. It fuses the two
// groups if that retains at most `limit` extra bytes, the part's group has no budget, and the two
// together are within any mark of the holder's. If the part's group has several holders, the
// holder's must also have no budget, and retain at most `limit` bytes. Otherwise it copies, and
// panics if the copy would put the holder's group over its ceiling.
pub fn Arenas.adopt(edit self, holder: Holder, part: Part, limit: Size) -> Adoption {
  require @owns(holder), @is_live(part)

  spec is_valid_call = (old self).can_adopt(holder, part)

  // It reports what `weigh` does, whichever way it then goes.
  claim if (old self).weigh(holder, part) returns costs { result.costs.if_fused == costs.if_fused }
  claim if is_valid_call and (old self).weigh(holder, part) returns costs { result.costs == costs }
  claim if is_valid_call {
    result.costs.if_fused == (old self).cost_to_fuse(holder, part)
      and result.costs.if_copied == (old self).cost_to_copy(holder, part)
  }

  claim if result.costs.if_fused > limit { result.choice == :copied }
  claim if is_valid_call {
    (result.choice == :fused) == (old self).should_fuse(holder, part, limit)
  }

  claim if result.choice == :fused { result.part == part and identical(@chunks, old @chunks) }
  claim if result.choice == :copied {
    result.costs.if_copied == @usage().live_bytes - (old self).usage().live_bytes
  }

  claim if is_valid_call {
    growth = if result.choice == :copied { result.costs.if_copied } else { result.costs.if_fused }
    @has_adopted(old self, holder, part, result.part, result.choice, growth)
  }

  @try_adopt(holder, part, limit) catch e { budgets.stop(e) }
}

// Adopts as `adopt` does, but fails where the budget refuses, and then changes nothing.
pub inline fn Arenas.try_adopt(edit self, holder: Holder, part: Part, limit: Size) -> Adoption
    fails OverBudget {
  require @owns(holder), @is_live(part)

  spec is_valid_call = (old self).can_adopt(holder, part)

  claim if is_valid_call { fails == (old self).should_refuse(holder, part, limit) }
  claim if is_valid_call and fails { @is_same_but_for_walk(old self) }

  // However large the message is, a refusal reads no more links than would fit under the ceiling.
  claim if is_valid_call and fails {
    budgets.allows((old self).budget_of(holder), link_size * links.load.calls.size)
  }

  // Otherwise it guarantees all that `adopt` does.
  claim if succeeds and (old self).weigh(holder, part) returns costs {
    result.costs.if_fused == costs.if_fused
  }

  claim if is_valid_call and succeeds {
    result.costs.if_fused == (old self).cost_to_fuse(holder, part)
      and result.costs.if_copied == (old self).cost_to_copy(holder, part)
      and (result.choice == :fused) == (old self).should_fuse(holder, part, limit)
  }

  claim if succeeds and result.choice == :fused {
    result.costs.if_fused <= limit and result.part == part and identical(@chunks, old @chunks)
  }

  claim if succeeds and result.choice == :copied {
    result.costs.if_copied == @usage().live_bytes - (old self).usage().live_bytes
  }

  claim if is_valid_call and succeeds {
    growth = if result.choice == :copied { result.costs.if_copied } else { result.costs.if_fused }
    @has_adopted(old self, holder, part, result.part, result.choice, growth)
  }

  (choice, if_fused) = @choose(holder, part, limit)
  if choice == :copied {
    copied = @adopt_by_copying(holder, part)
    costs = Costs { if_copied: copied.growth, if_fused }
    return Adoption { part: copied.part, choice: :copied, costs }
  }

  if_copied = @forecast_copy(holder, part, most: any_cost)
  @groups.join(holder.arena, part.extent.chunk())
  proof if is_valid_call {
    bytes_are_capacities((old self).books(), part.extent.chunk())
    parts_stay(old self, self)
  }

  Adoption { part, choice: :fused, costs: Costs { if_copied, if_fused } }
}

// Adopts just as `adopt` does, but doesn't report the choice that it didn't make. So it can fuse
// without visiting what the part links to.
pub inline fn Arenas.adopt_unweighed(
  edit self,
  holder: Holder,
  part: Part,
  limit: Size,
) -> UnweighedAdoption {
  require @owns(holder), @is_live(part)

  spec is_valid_call = (old self).can_adopt(holder, part)

  claim if is_valid_call {
    (result.choice == :fused) == (old self).should_fuse(holder, part, limit)
  }

  // The growth is the cost that `adopt` would report for this choice.
  claim if is_valid_call {
    result.growth
      == if result.choice == :copied {
        (old self).cost_to_copy(holder, part)
      } else {
        (old self).cost_to_fuse(holder, part)
      }
  }

  claim if is_valid_call {
    @has_adopted(old self, holder, part, result.part, result.choice, result.growth)
  }

  claim if result.choice == :fused { result.part == part and identical(@chunks, old @chunks) }

  // Fusing reads no link, so it can't visit any other part.
  claim if result.choice == :fused { links.load never called }

  @try_adopt_unweighed(holder, part, limit) catch e { budgets.stop(e) }
}

// Adopts as `adopt_unweighed` does, but fails where the budget refuses, and then changes nothing.
pub inline fn Arenas.try_adopt_unweighed(
  edit self,
  holder: Holder,
  part: Part,
  limit: Size,
) -> UnweighedAdoption fails OverBudget {
  require @owns(holder), @is_live(part)

  spec is_valid_call = (old self).can_adopt(holder, part)

  claim if is_valid_call { fails == (old self).should_refuse(holder, part, limit) }
  claim if is_valid_call and fails { @is_same_but_for_walk(old self) }

  // However large the message is, a refusal reads no more links than would fit under the ceiling.
  claim if is_valid_call and fails {
    budgets.allows((old self).budget_of(holder), link_size * links.load.calls.size)
  }

  // Otherwise it guarantees all that `adopt_unweighed` does.
  claim if is_valid_call and succeeds {
    (result.choice == :fused) == (old self).should_fuse(holder, part, limit)
      and result.growth
        == if result.choice == :copied {
          (old self).cost_to_copy(holder, part)
        } else {
          (old self).cost_to_fuse(holder, part)
        }
      and @has_adopted(old self, holder, part, result.part, result.choice, result.growth)
  }

  claim if succeeds and result.choice == :fused {
    result.part == part and identical(@chunks, old @chunks)
  }

  claim if succeeds and result.choice == :fused { links.load never called }

  (choice, if_fused) = @choose(holder, part, limit)
  if choice == :copied { return @adopt_by_copying(holder, part) }

  @groups.join(holder.arena, part.extent.chunk())
  proof if is_valid_call {
    bytes_are_capacities((old self).books(), part.extent.chunk())
    parts_stay(old self, self)
  }

  UnweighedAdoption { part, choice: :fused, growth: if_fused }
}

// Returns the choice, and what fusing would cost.
inline fn Arenas.choose(self, holder: Holder, part: Part, limit: Size) -> (Choice, Int) {
  claim if @fusing_cost(holder, part) returns cost { result.1 == cost }
  claim if result.0 == :fused { result.1 <= limit }
  claim if @can_adopt(holder, part) {
    (result.0 == :fused) == @should_fuse(holder, part, limit)
      and result.1 == @cost_to_fuse(holder, part)
  }

  proof if @can_adopt(holder, part) { bytes_are_capacities(@books(), part.extent.chunk()) }
  (ours, theirs) = (@groups.leader(holder.arena), @groups.leader(part.extent.chunk()))
  if ours == theirs { return (:fused, 0) }

  if_fused = @groups.bytes_at(theirs)
  if if_fused > limit or @groups.budget_at(theirs) is not none { return (:copied, if_fused) }

  // Fusing would also give each of the source's holders the adopter's bytes and its budget.
  has_several_holders = @groups.holders_at(theirs) > 1
  if has_several_holders and @groups.bytes_at(ours) > limit { return (:copied, if_fused) }
  budget = @groups.budget_at(ours) else return (:fused, if_fused)
  if has_several_holders { return (:copied, if_fused) }
  (if @groups.bytes_at(ours) + if_fused <= budget.mark { :fused } else { :copied }, if_fused)
}

inline fn Arenas.adopt_by_copying(edit self, holder: Holder, part: Part) -> UnweighedAdoption
    fails OverBudget {
  if @groups.budget(holder.arena) is some(budget) { @check_copy(holder, part, budget) }
  before = @usage().live_bytes
  copied = @part_at(@copy_message(holder, part.extent))
  UnweighedAdoption { part: copied, choice: :copied, growth: @usage().live_bytes - before }
}

// A copy can't be undone, so under a budget it's weighed before any of it is made. The weighing
// stops once it has passed the ceiling.
fn Arenas.check_copy(edit self, holder: Holder, part: Part, budget: Budget) fails OverBudget {
  spec is_valid_call = (old self).can_adopt(holder, part) and (old self).budget_of(holder) == budget

  claim @is_same_but_for_walk(old self)
  claim if is_valid_call { succeeds == (old self).can_afford_copy(holder, part) }
  claim if is_valid_call and fails { link_size * links.load.calls.size <= budget.ceiling }

  proof if is_valid_call {
    capacity_is_within_group_and_ceiling(@books(), @filling[holder.arena])
  }

  added = @forecast_copy(holder, part, most: budget.ceiling - @groups.bytes(holder.arena))
  @groups.check_growth(holder.arena, added)
}

// What a copy would cost, as `copying_cost` reports it. This only changes the walk's tables.
inline fn Arenas.forecast_copy(edit self, holder: Holder, part: Part, most: Int) -> Int {
  if @surely_fits(holder, part) { return 0 }
  copying_cost(@chunks, @filling[holder.arena], part.extent, most, edit @walk)
}

// Reports what adopting a part would retain, whatever the budgets, and changes nothing.
pub fn Arenas.weigh(self, holder: Holder, part: Part) -> Costs {
  require @owns(holder), @is_live(part)

  claim if @can_adopt(holder, part) {
    result.if_fused == @cost_to_fuse(holder, part)
      and result.if_copied == @cost_to_copy(holder, part)
  }

  if_fused = @fusing_cost(holder, part)
  if @surely_fits(holder, part) { return Costs { if_copied: 0, if_fused } }
  var walk = Walk()
  Costs {
    if_copied: copying_cost(@chunks, @filling[holder.arena], part.extent, any_cost, edit walk),
    if_fused,
  }
}

fn Arenas.fusing_cost(self, holder: Holder, part: Part) -> Int {
  claim if @can_adopt(holder, part) { result == @cost_to_fuse(holder, part) }

  source = part.extent.chunk()
  proof if @can_adopt(holder, part) { bytes_are_capacities(@books(), source) }

  if @groups.are_joined(holder.arena, source) { 0 } else { @groups.bytes(source) }
}

// A part only reaches others in its group. So if the whole group would fit in the chunk that the
// holder is filling, a copy costs nothing, and there's no need to look at the part.
fn Arenas.surely_fits(self, holder: Holder, part: Part) -> Bool {
  claim if @can_adopt(holder, part) and result { @cost_to_copy(holder, part) == 0 }

  spec (outlook, reached) = (@books().outlook(holder.arena), search.reached(@chunks, part.extent))
  proof if @can_adopt(holder, part) {
    valid_parts(self)
    copy_is_no_larger_than_group(self, part.extent)
    if layout.total_footprint(reached) <= outlook.room { all_fit(outlook, reached) }
  }

  @groups.bytes(part.extent.chunk()) <= @chunks.at(@filling[holder.arena]).room()
}

// Follows an arena's growth, without taking any chunks.
type Forecast { capacity: Size, room: Int, added: Int = 0 }

inline fn Forecast.place(edit self, footprint: Size) {
  if footprint <= @room {
    @room -= footprint
    return
  }

  plan = growth.plan(@capacity, footprint)
  @added += plan.capacity
  if plan.is_shared {
    (@capacity, @room) = (plan.capacity, plan.capacity - footprint)
  }
}

const any_cost = Int.max_value()

// The bytes of the chunks that `copy_all` would add to the arena that's filling this chunk. Once
// they're over `most`, it stops, and returns those that it has counted.
fn copying_cost(memory: Chunks, filling: ChunkId, root: Extent, most: Int, edit walk: Walk) -> Int {
  spec start = outlook_of(memory, filling)
  spec whole = cost_of_copy(memory, filling, root)

  claim result == whole or most < result <= whole
  claim link_size * links.load.calls.size <= max(max(start.room, 0) + most, 0)

  spec var plain = search.begin(root)
  proof if root.link_count() == 0 { search.search_ends(plain, memory, root) }

  var forecast = Forecast { capacity: memory.at(filling).capacity, room: memory.at(filling).room() }
  forecast.place(root.footprint())
  if root.link_count() == 0 { return forecast.added }

  var progress = walk.begin(root, root)
  while forecast.added <= most and walk.next_link(edit progress) is some((parent, index)) {
    invariant plain.is_from(memory, root) and keeps_up(walk, progress, plain)
    invariant walk.placements == plain.parts
      and forecast.outlook(memory) == start.after_all(plain.parts)

    // Each link that's read has already been counted, in the footprint of its part.
    invariant links.load.calls.size == plain.followed
      and link_size * plain.queue.size + max(forecast.room, 0)
        <= max(start.room, 0) + forecast.added

    child = links.load(link_slot(memory, parent, index))
    proof {
      search.pending_ends(plain, memory, root, plain.parts)
      search.search_steps(plain, memory, root)
      layout.link_is_read(memory.chunk(parent.chunk()).bytes, parent, index)
      prove child == plain.next_child(memory)
      search.pending_steps(plain, memory, root, plain.parts, child)
      one_more_is_placed(start, plain.parts, child)
    }

    spec plain = plain.step(memory)
    if child.is_missing() or walk.find(child) is not none { continue }
    forecast.place(child.footprint())
    walk.add(edit progress, child, child)
  }

  proof search.pending_ends(plain, memory, root, plain.parts)
  proof search.search_leads_on(plain, memory, root)
  proof more_costs_no_less(start, search.reached(memory, root), plain.parts.size)
  walk.end()
  forecast.added
}

// Copies a part of another group, with all that it links to, by the tree copier if that works.
inline fn Arenas.copy_message(edit self, holder: Holder, root: Extent) -> Extent {
  spec is_valid_call = (old self).can_copy(holder, root)

  claim if is_valid_call { @has_copied(old self, holder, root, result) }

  if @try_copy_tree(holder, root) is some(root_copy) { return root_copy }
  spec scribbled = self
  root_copy = @copy_all(holder, root)
  proof if is_valid_call {
    scribbles_dont_show(old self, scribbled, self, holder, root, root_copy)
  }

  root_copy
}

// Does just what `copy_all` would, or else returns none, having only written in free space.
inline fn Arenas.try_copy_tree(edit self, holder: Holder, root: Extent) -> Extent? {
  spec is_valid_call = (old self).can_copy(holder, root)

  claim if is_valid_call {
    if result is some(root_copy) {
      @has_copied(old self, holder, root, root_copy)
    } else {
      @has_scribbled(old self, holder)
    }
  }

  id = @filling[holder.arena]
  start = @chunks.at(id).used

  // The bytes are taken out meanwhile, so that they can be written while the other chunks are read.
  var target = @chunks.at(id).bytes.take()
  spec memory = @chunks
  outcome = @tree_copier.try_copy(@chunks, root, edit target, id, start)
  @chunks.at(id).bytes = target
  end = outcome else {
    proof if is_valid_call { scribbling_is_harmless(old self, self, holder) }
    return none
  }

  @chunks.at(id).used = end
  root_copy = Extent(id, start, root.size(), root.link_count())
  spec made = @tree_copier.made
  @parts = proof_only(@parts + made.copies)
  proof if is_valid_call {
    other_chunks_suffice(old self, memory, id, root, made)
    row_is_drafted((old self).books(), @books(), holder.arena, made)
    copies_are_sound(old self, self, holder, root, made)
    unfold made.is_whole(memory, root)
  }

  root_copy
}

// Copies a part of another group, with all that it links to, into the holder's arena. Each copy's
// links start out leading to the originals, and are replaced as the walk comes to them.
fn Arenas.copy_all(edit self, holder: Holder, root: Extent) -> Extent {
  spec is_valid_call = (old self).accepts(holder) and (old @parts).has(root)

  claim if is_valid_call { @has_copied(old self, holder, root, result) }

  spec (before, memory) = (@books(), @chunks)
  proof if is_valid_call { valid_parts(self) }

  root_copy = @copy_part(holder, root)
  spec var plain = search.begin(root),
    draft = Draft {}.place(root, root_copy, layout.contents(memory, root))
  proof if is_valid_call {
    search.draft_begins(memory, root, root_copy)
    copy_is_placed(before, before, @books(), holder.arena, Draft {}, root, root_copy)
  }

  if root.link_count() > 0 {
    var progress = @walk.begin(root, root_copy)
    while @walk.next_link(edit progress) is some((parent, index)) {
      invariant if is_valid_call {
        draft.follows(plain, memory, root)
          and @books().has_drafted(before, holder.arena, draft)
          and keeps_up_with(@walk, progress, draft)
          and draft.copies.first() == root_copy
          and every part in draft.originals { (old @parts).has(part) }
      }

      child = links.load(link_slot(@chunks, parent, index))
      spec (was, step, link) = (draft, plain, plain.next_link())
      proof if is_valid_call {
        child_is_read(old self, @books(), holder.arena, was, step, root)
        prove child == step.next_child(memory)
        if not step.is_new(child) { search.draft_passes(was, step, memory, root) }
      }

      spec plain = plain.step(memory)
      spec draft = draft.skip()

      // Passing a link changes no copy. Without this step, the proof takes a long search.
      prove if is_valid_call { @books().has_drafted(before, holder.arena, draft) }
      if child.is_missing() { continue }
      child_copy = @walk.find(child) else {
        spec ready = @books()
        placed = @copy_part(holder, child)
        @walk.add(edit progress, child, placed)
        proof if is_valid_call {
          search.draft_grows(was, step, memory, root, placed)
          copy_is_placed(before, ready, @books(), holder.arena, draft, child, placed)
        }

        spec draft = draft.place(child, placed, layout.contents(memory, child))
        placed
      }

      prove if is_valid_call {
        draft.redirect(link, child_copy).follows(plain, memory, root)
      }

      spec unlinked = @books()
      proof if is_valid_call { chunks.valid_chunks(@chunks) }
      links.store(edit link_slot(edit @chunks, parent, index), child_copy)
      proof if is_valid_call {
        copy_is_linked(before, unlinked, @books(), holder.arena, draft, link, child_copy)
      }

      spec draft = draft.redirect(link, child_copy)
    }

    @walk.end()
  }

  @parts = proof_only(@parts + draft.copies)
  proof if is_valid_call {
    search.draft_ends(draft, plain, memory, root)
    copies_are_sound(old self, self, holder, root, draft)
  }

  root_copy
}

inline fn Arenas.copy_part(edit self, holder: Holder, original: Extent) -> Extent {
  spec before = (old self).books()
  spec is_valid_call = before.accepts(holder.arena) and is_allocated(before.chunks, original)

  claim layout.have_one_shape(original, result)
  claim if is_valid_call {
    @books().has_placed(before, holder.arena, result)
      and layout.contents(@chunks, result) == layout.contents(before.chunks, original)
  }

  (from, footprint) = (original.start(), original.footprint())
  id = @chunk_with_room(holder, footprint)
  spec ready = @books()
  start = @chunks.edit_two(id, original.chunk(), (edit target, edit source) => {
    target.append(zeros: 0, source.bytes[from..from + footprint])
  })

  placed = Extent(id, start, original.size(), original.link_count())
  proof if is_valid_call {
    appending_places(before, ready, @books(), holder.arena, placed)
    layout.same_bytes_read_alike(
      before.chunks.chunk(original.chunk()).bytes,
      original,
      @chunks.chunk(id).bytes,
      placed,
    )
  }

  placed
}

// The claims above are written in these terms.

spec fn Arenas.can_adopt(self, holder: Holder, part: Part) -> Bool {
  @accepts(holder) and @has_part(part)
}

spec fn Arenas.can_copy(self, holder: Holder, root: Extent) -> Bool {
  @accepts(holder) and @parts.has(root) and @groups.group_of(root.chunk()) != @group_of(holder)
}

// The capacity of all the chunks in the part's group, unless the holder keeps those alive already.
spec fn Arenas.cost_to_fuse(self, holder: Holder, part: Part) -> Int {
  if @group_of_part(part) == @group_of(holder) { 0 } else { @capacity_of(@group_of_part(part)) }
}

spec fn Arenas.cost_to_copy(self, holder: Holder, part: Part) -> Int {
  cost_of_copy(@chunks, @books().filling_of(holder.arena), part.extent)
}

internal spec fn Arenas.should_fuse(self, holder: Holder, part: Part, limit: Int) -> Bool {
  (ours, theirs) = (@group_of(holder), @group_of_part(part))
  together = @groups.bytes_of(ours) + @groups.bytes_of(theirs)
  ours == theirs
    or (@cost_to_fuse(holder, part) <= limit
      and @groups.budget_of(theirs) is none
      and (@groups.holders_of(theirs) <= 1
        or (@groups.bytes_of(ours) <= limit and @groups.budget_of(ours) is none))
      and if @groups.budget_of(ours) is some(budget) { together <= budget.mark } else { true })
}

spec fn Arenas.can_afford_copy(self, holder: Holder, part: Part) -> Bool {
  @groups.can_grow(@group_of(holder), @cost_to_copy(holder, part))
}

internal spec fn Arenas.should_refuse(self, holder: Holder, part: Part, limit: Int) -> Bool {
  not @should_fuse(holder, part, limit) and not @can_afford_copy(holder, part)
}

// What both ways of adopting guarantee. The holder's group has grown by `growth` and has the
// adopted part, and no other part has changed. Nor has the holder's budget.
spec fn Arenas.has_adopted(
  self,
  before: Arenas,
  holder: Holder,
  part: Part,
  adopted: Part,
  choice: Choice,
  growth: Int,
) -> Bool {
  (ours, theirs) = (before.group_of(holder), before.group_of_part(part))
  @is_valid()
    and @has_kept(before)
    and @has_part(adopted)
    and @group_of_part(adopted) == @group_of(holder)
    and @groups.bytes_of(@group_of(holder)) - before.groups.bytes_of(ours) == growth
    and @budget_of(holder) == before.budget_of(holder)
    and match choice {
      :fused => @groups.has_joined(before.groups, holder.arena, part.extent.chunk())
      :copied => ours != theirs and @has_copied(before, holder, part.extent, adopted.extent)
    }
}

// The holder's group has gained a copy of `root` and all that it links to, for just the forecast
// cost. No other group has changed.
spec fn Arenas.has_copied(
  self,
  before: Arenas,
  holder: Holder,
  root: Extent,
  root_copy: Extent,
) -> Bool {
  added = @usage().live_bytes - before.usage().live_bytes
  @is_valid()
    and @has_kept(before)
    and @books().has_grown(before.books(), holder.arena)
    and added == cost_of_copy(before.chunks, before.books().filling_of(holder.arena), root)
    and @parts.has(root_copy)
    and @groups.group_of(root_copy.chunk()) == before.group_of(holder)
    and @has_whole_copy(before, root, root_copy)
}

// Each part that was reached has a new one of its own, with the same bytes. Where the original
// links to a part, the new one links to that part's copy.
spec fn Arenas.has_whole_copy(self, before: Arenas, root: Extent, root_copy: Extent) -> Bool {
  originals = search.reached(before.chunks, root)
  copies = @parts[min(before.parts.size, @parts.size)..]
  originals.first() == root
    and copies.first() == root_copy
    and copies.size == originals.size
    and search.is_closed(before.chunks, originals)
    and layout.are_all_apart(copies)
    and (every earlier in before.parts {
      every part in copies { layout.are_apart(earlier, part) }
    })
    and every number, original in originals {
      layout.have_one_shape(original, copies[number])
        and layout.contents(@chunks, copies[number])
          == search.relinked(layout.contents(before.chunks, original), originals, copies)
    }
}

// Only free space has changed, so the same copy would still cost the same.
spec fn Arenas.has_scribbled(self, before: Arenas, holder: Holder) -> Bool {
  @is_valid()
    and @has_kept(before)
    and @parts == before.parts
    and identical(@groups, before.groups)
    and @usage() == before.usage()
    and @books().outlook(holder.arena) == before.books().outlook(holder.arena)
}
