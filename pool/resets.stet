// A reset gives a holder an empty arena, without taking anything from its group's other holders.

part of arenas

// Gives a holder an empty arena, and returns the bytes of the chunks that returned. The arena keeps
// its first chunk, the group's others return, and its parts end. But if the group has other
// holders, it's left to them whole, and this one gets a new arena. A setter keeps the budget that
// it has now, and a guest is left with none.
pub fn Arenas.reset(edit self, edit holder: Holder) -> Int {
  require @owns(holder)

  spec is_valid_call = (old self).accepts(old holder)
  spec group = (old self).group_of(old holder)

  claim @owns(holder) and @has_set_role(old self, holder.arena, (old self).is_setter(old holder))
  claim if is_valid_call {
    kept = if (old self).is_setter(old holder) { (old self).budget_of(old holder) } else { none }
    @has_empty_arena(holder.arena) and @budget_of(holder) == kept
  }

  claim if is_valid_call { result == @bytes_returned_since(old self) }
  claim if is_valid_call and (old @groups).holders_of(group) > 1 {
    result == 0 and @has_moved_out(old self, group, holder.arena)
  }

  claim if is_valid_call and (old @groups).holders_of(group) <= 1 {
    result == (old @groups).bytes_of(group) - 256
      and holder.arena == (old holder).arena
      and @has_restarted(old self, holder.arena)
  }

  proof if is_valid_call { capacity_is_within_group_and_ceiling(@books(), holder.arena) }
  budget = if @is_setter(holder) { @budget(holder) } else { none }
  returned = if @holder_count(holder) > 1 {
    @move_out(edit holder)
    0
  } else {
    @restart(holder.arena)
  }

  spec emptied = self
  @groups.set_budget(holder.arena, budget)
  proof if is_valid_call { parts_stay(emptied, self) }

  returned
}

// Gives a holder a new arena, and leaves its group to the other holders.
inline fn Arenas.move_out(edit self, edit holder: Holder) {
  spec group = (old self).group_of(old holder)
  spec is_valid_call = (old self).accepts(old holder) and (old @groups).holders_of(group) > 1

  claim @owns(holder) and @id == old @id
  claim @has_set_role(old self, holder.arena, (old self).is_setter(old holder))
  claim if is_valid_call {
    @has_empty_arena(holder.arena)
      and @has_moved_out(old self, group, holder.arena)
      and @bytes_returned_since(old self) == 0
  }

  is_setter = @is_setter(holder)
  fresh = @open()
  if is_setter { @make_setter(fresh.arena) }
  spec opened = self
  proof if is_valid_call {
    valid_books((old self).books())
    valid_parts(old self)
    prove opened.accepts(holder) and opened.group_of(holder) == group
    prove opened.groups.holders_of(group) > 1
  }

  @release(replace(edit holder, fresh))
}

// Ends a group that has one holder, and starts that holder's arena again in its first chunk.
// Returns the bytes of the other chunks.
inline fn Arenas.restart(edit self, arena: ChunkId) -> Int {
  spec group = (old @groups).group_of(arena)
  spec is_valid_call = (old self).is_valid()
    and (old self).books().has_arena(arena)
    and (old @groups).holders_of(group) <= 1

  claim if is_valid_call {
    @has_empty_arena(arena)
      and @has_restarted(old self, arena)
      and result == (old @groups).bytes_of(group) - growth.first_capacity
      and result == @bytes_returned_since(old self)
  }

  // No chunk returns twice, and neither the first nor another group's returns at all.
  claim before Chunks.give_back(memory, id) {
    if is_valid_call {
      memory.has(id) and id != arena and (old @groups).group_of(id) == group
    }
  }

  before = @usage().live_bytes
  @let_go(arena, kept: arena)
  @chunks.renew(arena)
  @groups.start(arena, growth.first_capacity, holders: 1)
  @filling[arena] = arena
  proof if is_valid_call {
    restart_keeps_books((old self).books(), @books(), arena)
    others_stay(old self, self, group)
    all_but_one_return(old self, self, arena)
  }

  before - @usage().live_bytes
}

// The claims above are written in these terms.

// The capacity of the chunks that were in use, and aren't now.
internal spec fn Arenas.bytes_returned_since(self, before: Arenas) -> Int {
  bytes_returned(before.chunks, @chunks, before.groups.id_count())
}

// The group has lost a holder, and there's a new arena. All else is as it was.
spec fn Arenas.has_moved_out(self, before: Arenas, group: Int, arena: Int) -> Bool {
  @has_kept(before)
    and not before.groups.has(arena)
    and @groups.has_gained(before.groups, arena, growth.first_capacity, group: arena)
    and every other: Int {
      if before.groups.has(other) and before.groups.group_of(other) == other {
        @groups.holders_of(other) == before.groups.holders_of(other) - Int(other == group)
          and @groups.bytes_of(other) == before.groups.bytes_of(other)
          and @groups.budget_of(other) == before.groups.budget_of(other)
      }
    }
}

// The arena's group has ended, and only its first chunk is still in use. The others are as they
// were.
spec fn Arenas.has_restarted(self, before: Arenas, arena: Int) -> Bool {
  @books().has_restarted(before.books(), arena)
    and @has_parts_outside(before, before.groups.group_of(arena))
}
