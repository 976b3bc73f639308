// Reading, setting and removing a group's budget.

part of arenas

// The budget of a holder's group, if it has one.
pub fn Arenas.budget(self, holder: Holder) -> Budget? {
  require @owns(holder)

  claim if @accepts(holder) { result == @budget_of(holder) }

  @groups.budget(holder.arena)
}

// Gives a holder's whole group a budget, in place of any that it had. The group may then retain up
// to `ceiling` bytes, and adoption only fuses up to `mark`, which is the ceiling by default. A
// guest is refused while its group has a budget and another holder.
pub fn Arenas.set_budget(edit self, holder: Holder, ceiling: Size, mark: Size? = none)
    fails BadBudget {
  require @owns(holder)

  spec is_valid_call = (old self).accepts(holder)
  spec retained = (old @groups).bytes_of((old self).group_of(holder))

  claim if is_valid_call {
    fails
      == ((old self).is_locked_out(holder) or ceiling < retained or (mark else ceiling) > ceiling)
  }

  claim if is_valid_call { (fails :not_a_setter) == (old self).is_locked_out(holder) }
  claim if fails { identical(self, old self) }
  claim if is_valid_call and succeeds {
    @has_set_budget(old self, holder)
      and @has_set_role(old self, holder.arena, is_setter: true)
      and @budget_of(holder) is some(given)
      and given.ceiling == ceiling
      and given.mark == (mark else ceiling)
  }

  if not @may_change_budget(holder) { fail :not_a_setter }
  chosen_mark = mark else ceiling
  if chosen_mark > ceiling { fail :mark_above_ceiling }
  if ceiling < @groups.bytes(holder.arena) { fail :ceiling_below_retained }
  @groups.set_budget(holder.arena, Budget { ceiling, mark: chosen_mark })
  @make_setter(holder.arena)
  proof if is_valid_call { parts_stay(old self, self) }
}

// Leaves a holder's group with no budget, whether or not it had one. But a guest's call does
// nothing while its group has a budget and another holder.
pub fn Arenas.remove_budget(edit self, holder: Holder) {
  require @owns(holder)

  spec is_valid_call = (old self).accepts(holder)

  claim if is_valid_call and (old self).is_locked_out(holder) { identical(self, old self) }
  claim if is_valid_call and not (old self).is_locked_out(holder) {
    @has_set_budget(old self, holder)
      and @has_set_role(old self, holder.arena, is_setter: false)
      and @budget_of(holder) is none
  }

  if not @may_change_budget(holder) { return }
  @groups.set_budget(holder.arena, none)
  @make_guest(holder.arena)
  proof if is_valid_call { parts_stay(old self, self) }
}

// The claims above are written in these terms.

internal spec fn Arenas.budget_of(self, holder: Holder) -> Budget? {
  @groups.budget_of(@group_of(holder))
}

// Nothing has changed but the budget of the holder's group, and who is a setter.
spec fn Arenas.has_set_budget(self, before: Arenas, holder: Holder) -> Bool {
  @is_valid()
    and @has_kept(before)
    and identical(self, Arenas { ..before, groups: @groups, setters: @setters })
    and @groups.has_set_budget(before.groups, before.group_of(holder), @budget_of(holder))
}
