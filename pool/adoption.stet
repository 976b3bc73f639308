// Adoption brings a part, with all that it links to, into a holder's group, by copying or by
// fusing.

part of arenas

pub type Choice = copied | fused

// `part` is in the adopter's group. It's the original after fusing, and otherwise the copy.
pub data Adoption { part: Part, choice: Choice, costs: Costs }

// The same, with only the cost of the choice that was made. That's how much the adopter's
// `retained_bytes` grew.
pub data UnweighedAdoption { part: Part, choice: Choice, growth: Int }

// Makes a part, and all that it links to, last as long as the holder's group. It fuses the two
// groups if that retains at most `limit` extra bytes, the part's group has no budget, and the two
// together are within any mark of the holder's. If the part's group has several holders, the
// holder's must also have no budget, and retain at most `limit` bytes. Otherwise it copies, and
// panics if the copy would put the holder's group over its ceiling.
pub fn Arenas.adopt(edit self, holder: Holder, part: Part, limit: Size) -> Adoption {
  require @owns(holder), @is_live(part)

  spec is_valid_call = (old self).can_adopt(holder, part)

  // It reports what `weigh` does, whichever way it then goes.
  claim if (old self).weigh(holder, part) returns costs { result.costs.if_fused == costs.if_fused }
  claim if is_valid_call and (old self).weigh(holder, part) returns costs { result.costs == costs }
  claim if is_valid_call {
    result.costs.if_fused == (old self).cost_to_fuse(holder, part)
      and result.costs.if_copied == (old self).cost_to_copy(holder, part)
  }

  claim if result.costs.if_fused > limit { result.choice == :copied }
  claim if is_valid_call {
    (result.choice == :fused) == (old self).should_fuse(holder, part, limit)
  }

  claim if result.choice == :fused { result.part == part and identical(@chunks, old @chunks) }
  claim if result.choice == :copied {
    result.costs.if_copied == @usage().live_bytes - (old self).usage().live_bytes
  }

  claim if is_valid_call {
    growth = if result.choice == :copied { result.costs.if_copied } else { result.costs.if_fused }
    @has_adopted(old self, holder, part, result.part, result.choice, growth)
  }

  @try_adopt(holder, part, limit) catch e { budgets.stop(e) }
}

// Adopts as `adopt` does, but fails where the budget refuses, and then changes nothing.
pub inline fn Arenas.try_adopt(edit self, holder: Holder, part: Part, limit: Size) -> Adoption
    fails OverBudget {
  require @owns(holder), @is_live(part)

  spec is_valid_call = (old self).can_adopt(holder, part)

  claim if is_valid_call { fails == (old self).should_refuse(holder, part, limit) }
  claim if is_valid_call and fails { @is_same_but_for_walk(old self) }

  // However large the message is, a refusal reads no more links than would fit under the ceiling.
  claim if is_valid_call and fails {
    budgets.allows((old self).budget_of(holder), link_size * links.load.calls.size)
  }

  // Otherwise it guarantees all that `adopt` does.
  claim if succeeds and (old self).weigh(holder, part) returns costs {
    result.costs.if_fused == costs.if_fused
  }

  claim if is_valid_call and succeeds {
    result.costs.if_fused == (old self).cost_to_fuse(holder, part)
      and result.costs.if_copied == (old self).cost_to_copy(holder, part)
      and (result.choice == :fused) == (old self).should_fuse(holder, part, limit)
  }

  claim if succeeds and result.choice == :fused {
    result.costs.if_fused <= limit and result.part == part and identical(@chunks, old @chunks)
  }

  claim if succeeds and result.choice == :copied {
    result.costs.if_copied == @usage().live_bytes - (old self).usage().live_bytes
  }

  claim if is_valid_call and succeeds {
    growth = if result.choice == :copied { result.costs.if_copied } else { result.costs.if_fused }
    @has_adopted(old self, holder, part, result.part, result.choice, growth)
  }

  (choice, if_fused) = @choose(holder, part, limit)
  if choice == :copied {
    copied = @adopt_by_copying(holder, part)
    costs = Costs { if_copied: copied.growth, if_fused }
    return Adoption { part: copied.part, choice: :copied, costs }
  }

  if_copied = @propose_copy(holder, part).cost(@chunks, most: any_cost, edit @walk)
  @groups.join(holder.arena, part.extent.chunk())
  proof if is_valid_call {
    bytes_are_capacities((old self).books(), part.extent.chunk())
    parts_stay(old self, self)
  }

  Adoption { part, choice: :fused, costs: Costs { if_copied, if_fused } }
}

// Adopts just as `adopt` does, but doesn't report the choice that it didn't make. So it can fuse
// without visiting what the part links to.
pub inline fn Arenas.adopt_unweighed(
  edit self,
  holder: Holder,
  part: Part,
  limit: Size,
) -> UnweighedAdoption {
  require @owns(holder), @is_live(part)

  spec is_valid_call = (old self).can_adopt(holder, part)

  claim if is_valid_call {
    (result.choice == :fused) == (old self).should_fuse(holder, part, limit)
  }

  // The growth is the cost that `adopt` would report for this choice.
  claim if is_valid_call {
    result.growth
      == if result.choice == :copied {
        (old self).cost_to_copy(holder, part)
      } else {
        (old self).cost_to_fuse(holder, part)
      }
  }

  claim if is_valid_call {
    @has_adopted(old self, holder, part, result.part, result.choice, result.growth)
  }

  claim if result.choice == :fused { result.part == part and identical(@chunks, old @chunks) }

  // Fusing reads no link, so it can't visit any other part.
  claim if result.choice == :fused { links.load never called }

  @try_adopt_unweighed(holder, part, limit) catch e { budgets.stop(e) }
}

// Adopts as `adopt_unweighed` does, but fails where the budget refuses, and then changes nothing.
pub inline fn Arenas.try_adopt_unweighed(
  edit self,
  holder: Holder,
  part: Part,
  limit: Size,
) -> UnweighedAdoption fails OverBudget {
  require @owns(holder), @is_live(part)

  spec is_valid_call = (old self).can_adopt(holder, part)

  claim if is_valid_call { fails == (old self).should_refuse(holder, part, limit) }
  claim if is_valid_call and fails { @is_same_but_for_walk(old self) }

  // However large the message is, a refusal reads no more links than would fit under the ceiling.
  claim if is_valid_call and fails {
    budgets.allows((old self).budget_of(holder), link_size * links.load.calls.size)
  }

  // Otherwise it guarantees all that `adopt_unweighed` does.
  claim if is_valid_call and succeeds {
    (result.choice == :fused) == (old self).should_fuse(holder, part, limit)
      and result.growth
        == if result.choice == :copied {
          (old self).cost_to_copy(holder, part)
        } else {
          (old self).cost_to_fuse(holder, part)
        }
      and @has_adopted(old self, holder, part, result.part, result.choice, result.growth)
  }

  claim if succeeds and result.choice == :fused {
    result.part == part and identical(@chunks, old @chunks)
  }

  claim if succeeds and result.choice == :fused { links.load never called }

  (choice, if_fused) = @choose(holder, part, limit)
  if choice == :copied { return @adopt_by_copying(holder, part) }

  @groups.join(holder.arena, part.extent.chunk())
  proof if is_valid_call {
    bytes_are_capacities((old self).books(), part.extent.chunk())
    parts_stay(old self, self)
  }

  UnweighedAdoption { part, choice: :fused, growth: if_fused }
}

// Returns the choice, and what fusing would cost.
inline fn Arenas.choose(self, holder: Holder, part: Part, limit: Size) -> (Choice, Int) {
  claim if result.0 == :fused { result.1 <= limit }
  claim if @can_adopt(holder, part) {
    (result.0 == :fused) == @should_fuse(holder, part, limit)
      and result.1 == @cost_to_fuse(holder, part)
  }

  (ours, theirs) = (@groups.leader(holder.arena), @groups.leader(part.extent.chunk()))
  if_fused = @fusing_cost(ours, theirs)
  (if ours == theirs or @may_fuse(ours, theirs, limit) { :fused } else { :copied }, if_fused)
}

// Whether an adoption may fuse two different groups, given the adopter's leader and the source's.
inline fn Arenas.may_fuse(self, ours: ChunkId, theirs: ChunkId, limit: Size) -> Bool {
  added = @groups.bytes_at(theirs)
  if added > limit or @groups.budget_at(theirs) is not none { return false }

  // Fusing also gives the source's holders the adopter's budget and its bytes. If there are several
  // of them, they mustn't get a budget, or more bytes than the limit.
  has_several_holders = @groups.holders_at(theirs) > 1
  if @groups.budget_at(ours) is some(budget) {
    not has_several_holders and @groups.bytes_at(ours) + added <= budget.mark
  } else {
    not has_several_holders or @groups.bytes_at(ours) <= limit
  }
}

inline fn Arenas.adopt_by_copying(edit self, holder: Holder, part: Part) -> UnweighedAdoption
    fails OverBudget {
  if @groups.budget(holder.arena) is some(budget) { @check_copy(holder, part, budget) }
  before = @usage().live_bytes
  copied = @part_at(@copy_message(holder, part.extent))
  UnweighedAdoption { part: copied, choice: :copied, growth: @usage().live_bytes - before }
}

// A copy can't be undone, so under a budget it's weighed before any of it is made. The weighing
// stops once it has passed the ceiling.
fn Arenas.check_copy(edit self, holder: Holder, part: Part, budget: Budget) fails OverBudget {
  spec is_valid_call = (old self).can_adopt(holder, part) and (old self).budget_of(holder) == budget

  claim @is_same_but_for_walk(old self)
  claim if is_valid_call { succeeds == (old self).can_afford_copy(holder, part) }
  claim if is_valid_call and fails { link_size * links.load.calls.size <= budget.ceiling }

  proof if is_valid_call {
    capacity_is_within_group_and_ceiling(@books(), @filling[holder.arena])
  }

  most = budget.ceiling - @groups.bytes(holder.arena)
  added = @propose_copy(holder, part).cost(@chunks, most, edit @walk)
  @groups.check_growth(holder.arena, added)
}

// The claims above are written in these terms.

spec fn Arenas.can_adopt(self, holder: Holder, part: Part) -> Bool {
  @accepts(holder) and @has_part(part)
}

internal spec fn Arenas.should_fuse(self, holder: Holder, part: Part, limit: Int) -> Bool {
  (ours, theirs) = (@group_of(holder), @group_of_part(part))
  together = @groups.bytes_of(ours) + @groups.bytes_of(theirs)
  ours == theirs
    or (@cost_to_fuse(holder, part) <= limit
      and @groups.budget_of(theirs) is none
      and (@groups.holders_of(theirs) <= 1
        or (@groups.bytes_of(ours) <= limit and @groups.budget_of(ours) is none))
      and if @groups.budget_of(ours) is some(budget) { together <= budget.mark } else { true })
}

spec fn Arenas.can_afford_copy(self, holder: Holder, part: Part) -> Bool {
  @groups.can_grow(@group_of(holder), @cost_to_copy(holder, part))
}

internal spec fn Arenas.should_refuse(self, holder: Holder, part: Part, limit: Int) -> Bool {
  not @should_fuse(holder, part, limit) and not @can_afford_copy(holder, part)
}

// What both ways of adopting guarantee. The holder's group has grown by `growth` and has the
// adopted part, and no other part has changed. Nor has the holder's budget.
spec fn Arenas.has_adopted(
  self,
  before: Arenas,
  holder: Holder,
  part: Part,
  adopted: Part,
  choice: Choice,
  growth: Int,
) -> Bool {
  (ours, theirs) = (before.group_of(holder), before.group_of_part(part))
  @is_valid()
    and @has_kept(before)
    and @has_part(adopted)
    and @group_of_part(adopted) == @group_of(holder)
    and @groups.bytes_of(@group_of(holder)) - before.groups.bytes_of(ours) == growth
    and @budget_of(holder) == before.budget_of(holder)
    and match choice {
      :fused => @groups.has_joined(before.groups, holder.arena, part.extent.chunk())
      :copied => ours != theirs and @has_copied(before, holder, part.extent, adopted.extent)
    }
}
