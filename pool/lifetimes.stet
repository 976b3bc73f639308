// How long an arena lasts: opening, holding, fusing and releasing.

part of arenas

// Starts an empty arena, in a group of its own, and returns its first holder.
pub fn Arenas.open(edit self) -> Holder {
  claim @owns(result) and @has_set_role(old self, result.arena, is_setter: false)
  claim if (old self).is_valid() {
    @is_valid()
      and @has_holder(result)
      and @has_kept(old self)
      and @groups.has_gained(old @groups, result.arena, growth.first_capacity, group: result.arena)
      and not (old @groups).has(result.arena)
      and @has_empty_arena(result.arena)
      and @budget_of(result) is none
      and @groups.has_totals_of(old @groups, but: result.arena)
  }

  proof if @is_valid() { valid_books(@books()) }
  arena = @chunks.take_chunk(growth.first_capacity, @chunks.fresh_stamp())
  @groups.start(arena, growth.first_capacity, holders: 1)
  @filling.grow_to(Int(arena) + 1, arena)
  @filling[arena] = arena
  @make_guest(arena)
  proof if (old self).is_valid() {
    valid_parts(old self)
    parts_stay(old self, self)
  }

  Holder { arena, pool_id: @id }
}

// Returns another holder of the same arena.
pub fn Arenas.hold(edit self, holder: Holder) -> Holder {
  require @owns(holder)

  claim @owns(result) and result.arena == holder.arena and identical(@chunks, old @chunks)
  claim if (old self).accepts(holder) {
    @is_valid()
      and @has_kept(old self)
      and @groups.has_holders_changed(old @groups, holder.arena, change: 1)
  }

  @groups.hold(holder.arena)
  proof if (old self).accepts(holder) { parts_stay(old self, self) }

  Holder { arena: holder.arena, pool_id: @id }
}

// Lets go of an arena. If this was its group's last holder, all of the group's chunks return.
pub fn Arenas.release(edit self, take holder: Holder) {
  require @owns(holder)

  spec is_valid_call = (old self).accepts(old holder)
  spec group = (old @groups).group_of((old holder).arena)

  claim if is_valid_call { @is_valid() }
  claim if is_valid_call and (old @groups).holders_of(group) > 1 {
    identical(@chunks, old @chunks)
      and @filling == old @filling
      and @parts == old @parts
      and @has_kept(old self)
      and @groups.has_holders_changed(old @groups, holder.arena, change: -1)
  }

  claim if is_valid_call and (old @groups).holders_of(group) <= 1 {
    @books().has_returned((old self).books(), group)
      and @has_parts_outside(old self, group)
      and @usage().live_bytes == (old self).usage().live_bytes - (old @groups).bytes_of(group)
  }

  // No chunk returns twice, and none of another group returns at all.
  claim before Chunks.give_back(memory, id) {
    if is_valid_call { memory.has(id) and (old @groups).group_of(id) == group }
  }

  Holder { arena, .. } = take holder
  @let_go(arena, kept: none)
}

// Takes one holder from an arena's group. If that was the last, the group ends, and all of its
// chunks return but any that's `kept`.
inline fn Arenas.let_go(edit self, arena: ChunkId, kept: ChunkId?) {
  spec is_valid_call = (old self).is_valid()
    and (old self).books().has_arena(arena)
    and (kept is none or kept == arena)
  spec group = (old @groups).group_of(arena)

  proof if is_valid_call {
    valid_books(@books())
    groups.ring_starts(@groups, arena)
  }

  leader = @groups.release(arena) else {
    proof if is_valid_call { parts_stay(old self, self) }
    return
  }

  var at = leader
  loop {
    invariant if is_valid_call {
      is_returning(old @chunks, old @groups, @chunks, group, at, kept)
    }

    proof if is_valid_call { groups.ring_goes_on(old @groups, at) }
    if at != kept { @chunks.give_back(at) }
    at = @groups.next(at)
    if at == leader { break }
  }

  @parts = proof_only(outside(@parts, old @groups, group))
  proof if is_valid_call { others_stay(old self, self, group) }
}

// Joins two arenas' groups for good, so that all of their chunks last until every holder of either
// has let go. It copies nothing, and changes nothing if they're already joined. The joined group
// has the lower ceiling and the lower mark, and this panics if it would be over that ceiling.
pub fn Arenas.fuse(edit self, a: Holder, b: Holder) {
  require @owns(a), @owns(b)

  spec is_valid_call = (old self).accepts(a) and (old self).accepts(b)

  claim identical(@chunks, old @chunks) and @filling == old @filling
  claim if is_valid_call {
    @is_valid() and @has_kept(old self) and @groups.has_joined(old @groups, a.arena, b.arena)
  }

  // Fusing a joined pair changes nothing.
  claim if is_valid_call and (old self).group_of(a) == (old self).group_of(b) {
    @groups.is_same_but_for_paths(old @groups)
  }

  @try_fuse(a, b) catch e { budgets.stop(e) }
}

// Fuses as `fuse` does, but fails where the budget refuses, and then joins nothing.
pub inline fn Arenas.try_fuse(edit self, a: Holder, b: Holder) fails OverBudget {
  require @owns(a), @owns(b)

  spec is_valid_call = (old self).accepts(a) and (old self).accepts(b)

  claim identical(self, Arenas { ..old self, groups: @groups })
  claim if is_valid_call { @is_valid() and @has_kept(old self) }
  claim if is_valid_call { succeeds == (old @groups).can_join(a.arena, b.arena) }
  claim if is_valid_call and succeeds { @groups.has_joined(old @groups, a.arena, b.arena) }
  claim if fails { @groups.is_same_but_for_paths(old @groups) }

  @groups.join(a.arena, b.arena) catch e {
    proof if is_valid_call { parts_stay(old self, self) }
    fail e
  }

  proof if is_valid_call { parts_stay(old self, self) }
}

pub fn Arenas.are_fused(self, a: Holder, b: Holder) -> Bool {
  require @owns(a), @owns(b)

  claim if @accepts(a) and @accepts(b) { result == (@group_of(a) == @group_of(b)) }

  @groups.are_joined(a.arena, b.arena)
}

// The bytes that a holder keeps alive, which is the capacity of all of its group's chunks.
pub fn Arenas.retained_bytes(self, holder: Holder) -> Int {
  require @owns(holder)

  claim if @accepts(holder) {
    result == @groups.bytes_of(@group_of(holder)) and result == @capacity_of(@group_of(holder))
  }

  proof if @accepts(holder) { bytes_are_capacities(@books(), holder.arena) }
  @groups.bytes(holder.arena)
}

// How many holders its group has, counting this one.
pub fn Arenas.holder_count(self, holder: Holder) -> Int {
  require @owns(holder)

  claim if @accepts(holder) { result == @groups.holders_of(@group_of(holder)) }

  @groups.holders(holder.arena)
}

// The claims above are written in these terms.

// The arena is all of its group, and has one holder, no parts, and 256 bytes that are all free.
internal spec fn Arenas.has_empty_arena(self, arena: Int) -> Bool {
  @is_valid()
    and @books().has_arena(arena)
    and @groups.holders_of(arena) == 1
    and @groups.bytes_of(arena) == 256
    and @books().outlook(arena).capacity == 256
    and @books().outlook(arena).room == 256
    and (every id: Int { (@groups.group_of(id) == arena) == (id == arena) })
    and every part in @parts { part.chunk() != arena }
}

spec fn Arenas.has_parts_outside(self, before: Arenas, group: Int) -> Bool {
  every part in before.parts {
    before.groups.group_of(part.chunk()) == group or @has_same_part(before, part)
  }
}

// The size of a group, worked out from its chunks and not from its running total.
spec fn Arenas.capacity_of(self, group: Int) -> Int {
  @books().capacity_below(group, @groups.id_count())
}
