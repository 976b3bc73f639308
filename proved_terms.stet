// The terms that proved.stet states its rules in. They need a pool's private fields.

part of arenas

// Pools and chunks.

internal spec fn id_of(pool: Arenas) -> Int { pool.id }

// Only the walk's tables and the lengths of the union-find's paths may differ. No answer depends on
// either.
internal spec fn Arenas.is_same_but_for_walk_and_paths(self, other: Arenas) -> Bool {
  identical(self, Arenas { ..other, walk: @walk, groups: @groups })
    and @groups.is_same_but_for_paths(other.groups)
}

internal spec fn Arenas.has_chunk(self, id: Int) -> Bool { @chunks.has(id) }

internal spec fn Arenas.group_of_chunk(self, id: Int) -> Int { @groups.group_of(id) }

// Holders.

internal spec fn arena_of(holder: Holder) -> Int { holder.arena }

internal spec fn Arenas.bytes_of(self, holder: Holder) -> Int {
  @groups.bytes_of(@group_of(holder))
}

internal spec fn Arenas.has_several_holders(self, holder: Holder) -> Bool {
  @groups.holders_of(@group_of(holder)) > 1
}

// Whether any of these holders is in the group.
internal spec fn Arenas.is_held(self, holders: [Holder], group: Int) -> Bool {
  opaque

  any holder in holders { @group_of(holder) == group }
}

// Each group's count of its holders is the number of these that are in it.
internal spec fn Arenas.counts(self, holders: [Holder]) -> Bool {
  every group: Int {
    if @groups.has(group) and @groups.group_of(group) == group {
      @groups.holders_of(group) == holders.count(holder => @group_of(holder) == group)
    }
  }
}

// Apart from the adopter's, no group that had several holders has gained over `limit` bytes.
internal spec fn Arenas.has_grown_several_holders_by_at_most(
  self,
  before: Arenas,
  holders: [Holder],
  adopter: Holder,
  limit: Int,
) -> Bool {
  every holder in holders {
    if before.has_several_holders(holder) and before.group_of(holder) != before.group_of(adopter) {
      @bytes_of(holder) - before.bytes_of(holder) <= limit
    }
  }
}

// Parts.

internal spec fn extent_of(part: Part) -> Extent { part.extent }

// Whether a part has ended. Its stamp is then never given out again.
internal spec fn Arenas.has_expired(self, part: Part) -> Bool { @books().has_retired(part.stamp) }

// If the part was live, it still is, with the same bytes and links.
internal spec fn Arenas.has_kept_part(self, before: Arenas, part: Part) -> Bool {
  if before.has_part(part) {
    @has_part(part) and @contents(part) == before.contents(part)
  } else {
    true
  }
}

// Each of these parts that was live has ended if none of the holders was in its group. Otherwise
// it's still live, and as it was.
internal spec fn Arenas.has_kept_just_held_parts(
  self,
  before: Arenas,
  parts: [Part],
  holders: [Holder],
) -> Bool {
  every part in parts {
    if before.has_part(part) {
      if before.is_held(holders, before.group_of_part(part)) {
        @has_kept_part(before, part)
      } else {
        @has_expired(part)
      }
    }
  }
}

// Budgets.

// Each of these holders that had a budget still has it.
internal spec fn Arenas.has_kept_budgets(self, before: Arenas, holders: [Holder]) -> Bool {
  every holder in holders {
    if before.budget_of(holder) is not none { @budget_of(holder) == before.budget_of(holder) }
  }
}

// Apart from the one at `but`, each of these holders that had a budget still has it.
internal spec fn Arenas.has_kept_other_budgets(
  self,
  before: Arenas,
  holders: [Holder],
  but: Int,
) -> Bool {
  every at, holder in holders {
    at == but or before.budget_of(holder) is none or @budget_of(holder) == before.budget_of(holder)
  }
}

// If the holder's group had several holders and no budget, it still has no budget.
internal spec fn Arenas.has_left_unbudgeted(self, before: Arenas, holder: Holder) -> Bool {
  if before.has_holder(holder)
      and before.has_several_holders(holder)
      and before.budget_of(holder) is none {
    @budget_of(holder) is none
  } else {
    true
  }
}

// Apart from the adopter's, each group that had a budget retains what it did.
internal spec fn Arenas.has_grown_no_other_budgeted_group(
  self,
  before: Arenas,
  holders: [Holder],
  adopter: Holder,
) -> Bool {
  every holder in holders {
    if before.budget_of(holder) is not none
        and before.group_of(holder) != before.group_of(adopter) {
      @bytes_of(holder) == before.bytes_of(holder)
    }
  }
}
