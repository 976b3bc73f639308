// A holder is a setter or a guest, which decides whether it may change its group's budget.

part of arenas

inline fn Arenas.may_change_budget(self, holder: Holder) -> Bool {
  claim if @accepts(holder) { result == not @is_locked_out(holder) }

  @is_setter(holder) or @groups.holders(holder.arena) <= 1 or @groups.budget(holder.arena) is none
}

// A holder is a setter from when a budget is set through any holder of its own arena, until one of
// those removes it. Any other holder is a guest.
internal fn Arenas.is_setter(self, holder: Holder) -> Bool {
  claim result == @has_setters(holder.arena)

  holder.arena < @setters.size and @setters[holder.arena]
}

fn Arenas.make_setter(edit self, arena: ChunkId) {
  @setters.grow_to(Int(arena) + 1, false)
  @setters[arena] = true
}

inline fn Arenas.make_guest(edit self, arena: ChunkId) {
  if arena < @setters.size { @setters[arena] = false }
}

// The claims above are written in these terms.

// Whether an arena's holders are setters.
spec fn Arenas.has_setters(self, arena: Int) -> Bool { @setters.get(arena) == true }

// The holder is a guest, and its group has a budget and another holder.
spec fn Arenas.is_locked_out(self, holder: Holder) -> Bool {
  not @has_setters(holder.arena)
    and @budget_of(holder) is not none
    and @groups.holders_of(@group_of(holder)) > 1
}

// One arena's holders have this role, and every other's have the one that they had.
spec fn Arenas.has_set_role(self, before: Arenas, arena: Int, is_setter: Bool) -> Bool {
  every id: Int {
    @has_setters(id) == if id == arena { is_setter } else { before.has_setters(id) }
  }
}
