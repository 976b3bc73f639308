// Adoption brings a part, with all that it links to, into a holder's group, by copying or by
// fusing.
//
// All four calls guarantee `has_adopted`. The weighed ones add `has_reported_costs`, and the
// unweighed ones add that fusing reads no link, so it can't visit any other part. Where a plain
// call panics, its `try_` form fails, and guarantees `has_refused`.

part of arenas

pub type Choice = copied | fused

// `part` is in the adopter's group. It's the original after fusing, and otherwise the copy.
pub data Adoption { part: Part, choice: Choice, costs: Costs }

// The same, with only the cost of the choice that was made. That's how much the adopter's
// `retained_bytes` grew.
pub data UnweighedAdoption { part: Part, choice: Choice, growth: Int }

// Makes a part, and all that it links to, last as long as the holder's group. It fuses the two
// groups if that retains at most `limit` extra bytes, the part's group has no budget, and the two
// together are within any mark of the holder's. If the part's group has several holders, the
// holder's must also have no budget, and retain at most `limit` bytes. Otherwise it copies, and
// panics if the copy would put the holder's group over its ceiling.
pub fn Arenas.adopt(edit self, holder: Holder, part: Part, limit: Size) -> Adoption {
  require @owns(holder), @is_live(part)

  claim @has_adopted(old self, holder, part, limit, result.unweighed())
  claim @has_reported_costs(old self, holder, part, limit, result)

  @try_adopt(holder, part, limit) catch e { budgets.stop(e) }
}

// Adopts as `adopt` does, but fails where the budget refuses, and then changes nothing.
pub inline fn Arenas.try_adopt(edit self, holder: Holder, part: Part, limit: Size) -> Adoption
    fails OverBudget {
  require @owns(holder), @is_live(part)

  claim if succeeds {
    @has_adopted(old self, holder, part, limit, result.unweighed())
  }

  claim if succeeds { @has_reported_costs(old self, holder, part, limit, result) }
  claim if fails {
    @has_refused(old self, holder, part, limit, links.load.calls.size)
  }

  (choice, if_fused) = @choose(holder, part, limit)
  if choice == :copied {
    copied = @adopt_by_copying(holder, part)
    costs = Costs { if_copied: copied.growth, if_fused }
    return Adoption { part: copied.part, choice: :copied, costs }
  }

  if_copied = @propose_copy(holder, part).cost(@chunks, most: any_cost, edit @walk)
  @adopt_by_fusing(holder, part)
  Adoption { part, choice: :fused, costs: Costs { if_copied, if_fused } }
}

// Adopts just as `adopt` does, but doesn't report the choice that it didn't make. So it can fuse
// without visiting what the part links to.
pub inline fn Arenas.adopt_unweighed(
  edit self,
  holder: Holder,
  part: Part,
  limit: Size,
) -> UnweighedAdoption {
  require @owns(holder), @is_live(part)

  claim @has_adopted(old self, holder, part, limit, result)
  claim if result.choice == :fused { links.load never called }

  @try_adopt_unweighed(holder, part, limit) catch e { budgets.stop(e) }
}

// Adopts as `adopt_unweighed` does, but fails where the budget refuses, and then changes nothing.
pub inline fn Arenas.try_adopt_unweighed(
  edit self,
  holder: Holder,
  part: Part,
  limit: Size,
) -> UnweighedAdoption fails OverBudget {
  require @owns(holder), @is_live(part)

  claim if succeeds { @has_adopted(old self, holder, part, limit, result) }
  claim if succeeds and result.choice == :fused { links.load never called }
  claim if fails {
    @has_refused(old self, holder, part, limit, links.load.calls.size)
  }

  (choice, if_fused) = @choose(holder, part, limit)
  if choice == :copied { return @adopt_by_copying(holder, part) }

  @adopt_by_fusing(holder, part)
  UnweighedAdoption { part, choice: :fused, growth: if_fused }
}

// Returns the choice, and what fusing would cost.
inline fn Arenas.choose(self, holder: Holder, part: Part, limit: Size) -> (Choice, Int) {
  claim if result.0 == :fused { result.1 <= limit }
  claim if @can_adopt(holder, part) {
    (result.0 == :fused) == @should_fuse(holder, part, limit)
      and result.1 == @cost_to_fuse(holder, part)
  }

  (ours, theirs) = (@groups.leader(holder.arena), @groups.leader(part.extent.chunk()))
  if_fused = @fusing_cost(ours, theirs)
  (if ours == theirs or @may_fuse(ours, theirs, limit) { :fused } else { :copied }, if_fused)
}

// Whether an adoption may fuse two different groups, given the adopter's leader and the source's.
inline fn Arenas.may_fuse(self, ours: ChunkId, theirs: ChunkId, limit: Size) -> Bool {
  added = @groups.bytes_at(theirs)
  if added > limit or @groups.budget_at(theirs) is not none { return false }

  // Fusing also gives the source's holders the adopter's budget and its bytes. If there are several
  // of them, they mustn't get a budget, or more bytes than the limit.
  has_several_holders = @groups.holders_at(theirs) > 1
  if @groups.budget_at(ours) is some(budget) {
    not has_several_holders and @groups.bytes_at(ours) + added <= budget.mark
  } else {
    not has_several_holders or @groups.bytes_at(ours) <= limit
  }
}

inline fn Arenas.adopt_by_fusing(edit self, holder: Holder, part: Part) fails OverBudget {
  @groups.join(holder.arena, part.extent.chunk())
  proof if (old self).can_adopt(holder, part) {
    bytes_are_capacities((old self).books(), part.extent.chunk())
    parts_stay(old self, self)
  }
}

inline fn Arenas.adopt_by_copying(edit self, holder: Holder, part: Part) -> UnweighedAdoption
    fails OverBudget {
  if @groups.budget(holder.arena) is some(budget) { @check_copy(holder, part, budget) }
  before = @usage().live_bytes
  copied = @part_at(@copy_message(holder, part.extent))
  UnweighedAdoption { part: copied, choice: :copied, growth: @usage().live_bytes - before }
}

// A copy can't be undone, so under a budget it's weighed before any of it is made. The weighing
// stops once it has passed the ceiling.
fn Arenas.check_copy(edit self, holder: Holder, part: Part, budget: Budget) fails OverBudget {
  spec is_valid_call = (old self).can_adopt(holder, part) and (old self).budget_of(holder) == budget

  claim @is_same_but_for_walk(old self)
  claim if is_valid_call { succeeds == (old self).can_afford_copy(holder, part) }
  claim if is_valid_call and fails { link_size * links.load.calls.size <= budget.ceiling }

  proof if is_valid_call {
    capacity_is_within_group_and_ceiling(@books(), @filling[holder.arena])
  }

  most = budget.ceiling - @groups.bytes(holder.arena)
  added = @propose_copy(holder, part).cost(@chunks, most, edit @walk)
  @groups.check_growth(holder.arena, added)
}

// The claims above are written in these terms.

spec fn Arenas.can_adopt(self, holder: Holder, part: Part) -> Bool {
  @accepts(holder) and @has_part(part)
}

internal spec fn Arenas.should_fuse(self, holder: Holder, part: Part, limit: Int) -> Bool {
  (ours, theirs) = (@group_of(holder), @group_of_part(part))
  together = @groups.bytes_of(ours) + @groups.bytes_of(theirs)
  ours == theirs
    or (@cost_to_fuse(holder, part) <= limit
      and @groups.budget_of(theirs) is none
      and (@groups.holders_of(theirs) <= 1
        or (@groups.bytes_of(ours) <= limit and @groups.budget_of(ours) is none))
      and if @groups.budget_of(ours) is some(budget) { together <= budget.mark } else { true })
}

spec fn Arenas.can_afford_copy(self, holder: Holder, part: Part) -> Bool {
  @groups.can_grow(@group_of(holder), @cost_to_copy(holder, part))
}

internal spec fn Arenas.should_refuse(self, holder: Holder, part: Part, limit: Int) -> Bool {
  not @should_fuse(holder, part, limit) and not @can_afford_copy(holder, part)
}

// An adoption made the right choice, and reported that choice's cost. The holder's group has grown
// by that much, and has the adopted part. No other part has changed, and nor has the holder's
// budget.
internal spec fn Arenas.has_adopted(
  self,
  before: Arenas,
  holder: Holder,
  part: Part,
  limit: Int,
  adoption: UnweighedAdoption,
) -> Bool {
  (ours, theirs) = (before.group_of(holder), before.group_of_part(part))
  has_made_no_copy = adoption.part == part and identical(@chunks, before.chunks)
  (adoption.choice == :copied or has_made_no_copy)
    and if before.can_adopt(holder, part) {
      @is_valid()
        and @has_kept(before)
        and @has_part(adoption.part)
        and @group_of_part(adoption.part) == @group_of(holder)
        and @groups.bytes_of(@group_of(holder)) - before.groups.bytes_of(ours) == adoption.growth
        and @budget_of(holder) == before.budget_of(holder)
        and not before.should_refuse(holder, part, limit)
        and (adoption.choice == :fused) == before.should_fuse(holder, part, limit)
        and match adoption.choice {
          :fused => adoption.growth == before.cost_to_fuse(holder, part)
            and @groups.has_joined(before.groups, holder.arena, part.extent.chunk())
          :copied => adoption.growth == before.cost_to_copy(holder, part)
            and ours != theirs
            and @has_copied(before, holder, part.extent, adoption.part.extent)
        }
    }
}

spec fn Adoption.unweighed(self) -> UnweighedAdoption {
  growth = if @choice == :copied { @costs.if_copied } else { @costs.if_fused }
  UnweighedAdoption { part: @part, choice: @choice, growth }
}

// An adoption reported both costs as `weigh` would have, whichever way it then went.
spec fn Arenas.has_reported_costs(
  self,
  before: Arenas,
  holder: Holder,
  part: Part,
  limit: Int,
  adoption: Adoption,
) -> Bool {
  costs = adoption.costs
  is_valid_call = before.can_adopt(holder, part)
  fits_choice = match adoption.choice {
    :fused => costs.if_fused <= limit
    :copied => costs.if_copied == @usage().live_bytes - before.usage().live_bytes
  }

  fits_choice
    and (if before.weigh(holder, part) returns weighed {
      if is_valid_call { costs == weighed } else { costs.if_fused == weighed.if_fused }
    })
    and if is_valid_call {
      costs.if_fused == before.cost_to_fuse(holder, part)
        and costs.if_copied == before.cost_to_copy(holder, part)
    }
}

// An adoption was rightly refused, and changed nothing. However large the message is, it read no
// more links than would fit under the ceiling.
spec fn Arenas.has_refused(
  self,
  before: Arenas,
  holder: Holder,
  part: Part,
  limit: Int,
  links_read: Int,
) -> Bool {
  if before.can_adopt(holder, part) {
    before.should_refuse(holder, part, limit)
      and @is_same_but_for_walk(before)
      and budgets.allows(before.budget_of(holder), link_size * links_read)
  }
}
