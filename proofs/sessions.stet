// What proved.stet needs to know about a pool's private fields.

part of arenas

internal spec fn id_of(pool: Arenas) -> Int { pool.id }

// Only the walk's tables may differ, which hold nothing that a later walk reads.
internal spec fn Arenas.is_same_but_for_walk(self, other: Arenas) -> Bool {
  identical(self, Arenas { ..other, walk: @walk })
}

// Only the walk's tables and the lengths of the union-find's paths may differ. No answer depends on
// either.
internal spec fn Arenas.is_same_but_for_walk_and_paths(self, other: Arenas) -> Bool {
  identical(self, Arenas { ..other, walk: @walk, groups: @groups })
    and @groups.is_same_but_for_paths(other.groups)
}

internal spec fn Arenas.bytes_of(self, holder: Holder) -> Int {
  @groups.bytes_of(@group_of(holder))
}

internal spec fn Arenas.has_several_holders(self, holder: Holder) -> Bool {
  @groups.holders_of(@group_of(holder)) > 1
}

// If the holder's group had several holders and no budget, it still has no budget.
internal spec fn Arenas.has_left_unbudgeted(self, before: Arenas, holder: Holder) -> Bool {
  if before.has_holder(holder)
      and before.has_several_holders(holder)
      and before.budget_of(holder) is none {
    @budget_of(holder) is none
  } else {
    true
  }
}

// Whether a part has ended. Its stamp is then never given out again.
internal spec fn Arenas.has_expired(self, part: Part) -> Bool { @books().has_retired(part.stamp) }

// If the part was live, it still is, with the same bytes and links.
internal spec fn Arenas.has_kept_part(self, before: Arenas, part: Part) -> Bool {
  if before.has_part(part) {
    @has_part(part) and @contents(part) == before.contents(part)
  } else {
    true
  }
}

internal spec fn Arenas.has_chunk(self, id: Int) -> Bool { @chunks.has(id) }

internal spec fn Arenas.group_of_chunk(self, id: Int) -> Int { @groups.group_of(id) }

internal spec fn Arenas.is_held(self, holders: [Holder], group: Int) -> Bool {
  opaque

  any holder in holders { @group_of(holder) == group }
}

internal spec fn Arenas.counts(self, holders: [Holder]) -> Bool {
  every group: Int {
    if @groups.has(group) and @groups.group_of(group) == group {
      @groups.holders_of(group) == holders.count(holder => @group_of(holder) == group)
    }
  }
}

internal proof fn others_still_hold(pool: Arenas, holders: [Holder], at: Int) {
  require pool.is_valid(),
    pool.counts(holders),
    0 <= at < holders.size,
    pool.has_holder(holders[at])

  spec group = pool.group_of(holders[at])
  spec rest = holders.without(at)

  claim pool.is_held(rest, group) == (pool.groups.holders_of(group) > 1)
  claim every part: Part {
    if pool.has_part(part) and pool.group_of_part(part) != group {
      pool.is_held(rest, pool.group_of_part(part))
    }
  }

  valid_books(pool.books())
  valid_parts(pool)
}

internal proof fn last_holder_ends_parts(before: Arenas, now: Arenas, holder: Holder) {
  spec group = before.group_of(holder)

  require before.accepts(holder)

  claim every part: Part {
    if now.books().has_returned(before.books(), group)
        and before.has_part(part)
        and before.group_of_part(part) == group {
      now.has_expired(part)
    }
  }
}

internal proof fn joining_keeps_count(
  before: Arenas,
  now: Arenas,
  holders: [Holder],
  a: Int,
  b: Int,
) {
  require before.is_valid(), before.counts(holders), before.groups.has(a), before.groups.has(b)
  require now.groups.has_joined(before.groups, a, b)

  claim now.counts(holders)

  valid_books(before.books())
  (first, second) = (before.groups.group_of(a), before.groups.group_of(b))
  if first == second { return }
  joined = now.groups.group_of(a)
  prove holders.count(holder => now.group_of(holder) == joined)
    == holders.count(holder => before.group_of(holder) == first)
      + holders.count(holder => before.group_of(holder) == second)
  prove every group: Int {
    if group != first and group != second {
      holders.count(holder => now.group_of(holder) == group)
        == holders.count(holder => before.group_of(holder) == group)
    }
  }
}

// Apart from the one at `but`, each of these holders that had a budget still has it.
internal spec fn Arenas.has_kept_other_budgets(
  self,
  before: Arenas,
  holders: [Holder],
  but: Int,
) -> Bool {
  every at, holder in holders {
    at == but or before.budget_of(holder) is none or @budget_of(holder) == before.budget_of(holder)
  }
}

// Each of these holders that had a budget still has it.
internal spec fn Arenas.has_kept_budgets(self, before: Arenas, holders: [Holder]) -> Bool {
  every holder in holders {
    if before.budget_of(holder) is not none { @budget_of(holder) == before.budget_of(holder) }
  }
}

// Apart from the adopter's, each group that had a budget retains what it did.
internal spec fn Arenas.has_grown_no_other_budgeted_group(
  self,
  before: Arenas,
  holders: [Holder],
  adopter: Holder,
) -> Bool {
  every holder in holders {
    if before.budget_of(holder) is not none
        and before.group_of(holder) != before.group_of(adopter) {
      @bytes_of(holder) == before.bytes_of(holder)
    }
  }
}

// Apart from the adopter's, no group that had several holders has gained over `limit` bytes.
internal spec fn Arenas.has_grown_several_holders_by_at_most(
  self,
  before: Arenas,
  holders: [Holder],
  adopter: Holder,
  limit: Int,
) -> Bool {
  every holder in holders {
    if before.has_several_holders(holder) and before.group_of(holder) != before.group_of(adopter) {
      @bytes_of(holder) - before.bytes_of(holder) <= limit
    }
  }
}

// What an adoption means for each of the holders.
internal proof fn holders_after_adoption(
  before: Arenas,
  now: Arenas,
  holders: [Holder],
  adopter: Holder,
  part: Part,
  limit: Size,
) {
  require before.can_adopt(adopter, part), every holder in holders { before.has_holder(holder) }
  require before.counts(holders)
  require if before.should_fuse(adopter, part, limit) {
    now.groups.has_joined(before.groups, adopter.arena, part.extent.chunk())
  } else {
    now.books().has_grown(before.books(), adopter.arena)
  }

  claim now.counts(holders)
  claim now.has_kept_budgets(before, holders)
  claim now.has_grown_no_other_budgeted_group(before, holders, adopter)
  claim now.has_grown_several_holders_by_at_most(before, holders, adopter, limit)
  claim every holder in holders { now.has_left_unbudgeted(before, holder) }

  valid_books(before.books())
  if before.should_fuse(adopter, part, limit) {
    joining_keeps_count(before, now, holders, adopter.arena, part.extent.chunk())
  }
}

internal spec fn arena_of(holder: Holder) -> Int { holder.arena }

internal spec fn extent_of(part: Part) -> Extent { part.extent }

internal proof fn no_chunks_no_bytes(pool: Arenas) {
  require pool.is_valid(), every id: Int { not pool.has_chunk(id) }

  claim pool.usage().live_bytes == 0 and pool.usage().chunks_returned == pool.usage().chunks_taken
}

internal proof fn bytes_are_overwritten(before: Arenas, now: Arenas, part: Part, bytes: [u8]) {
  spec id = part.extent.chunk()
  spec from = layout.slot_of(part.extent, part.link_count())
  spec was = before.chunks.chunk(id)
  spec chunk = now.chunks.chunk(id)

  require before.is_valid(), before.has_part(part), now.parts == before.parts
  require identical(now.groups, before.groups),
    now.filling == before.filling,
    chunk.used == was.used
  require if before.chunks.has(id) { now.chunks.has_replaced(before.chunks, id) }
  require layout.only_differ_in(was.bytes, chunk.bytes, from, part.extent.end())
  require 0 <= from,
    part.extent.end() <= chunk.bytes.size,
    chunk.bytes[from..part.extent.end()] == bytes

  claim now.has_changed(before, part.extent)
  claim now.contents(part) == Contents { ..before.contents(part), bytes }

  layout.bytes_are_written(was.bytes, chunk.bytes, part.extent)
  prove is_linked(before.chunks, before.groups, before.parts, part.extent)
  part_is_changed(before, now, part.extent, from, part.extent.end())
}
