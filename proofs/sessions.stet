// Why each call keeps the rules that proved.stet states for a Session.

part of arenas

internal proof fn others_still_hold(pool: Arenas, holders: [Holder], at: Int) {
  require pool.is_valid(),
    pool.counts(holders),
    0 <= at < holders.size,
    pool.has_holder(holders[at])

  spec group = pool.group_of(holders[at])
  spec rest = holders.without(at)

  claim pool.is_held(rest, group) == (pool.groups.holders_of(group) > 1)
  claim every part: Part {
    if pool.has_part(part) and pool.group_of_part(part) != group {
      pool.is_held(rest, pool.group_of_part(part))
    }
  }

  valid_books(pool.books())
  valid_parts(pool)
}

internal proof fn last_holder_ends_parts(before: Arenas, now: Arenas, holder: Holder) {
  spec group = before.group_of(holder)

  require before.accepts(holder)

  claim every part: Part {
    if now.books().has_returned(before.books(), group)
        and before.has_part(part)
        and before.group_of_part(part) == group {
      now.has_expired(part)
    }
  }
}

internal proof fn joining_keeps_count(
  before: Arenas,
  now: Arenas,
  holders: [Holder],
  a: Int,
  b: Int,
) {
  require before.is_valid(), before.counts(holders), before.groups.has(a), before.groups.has(b)
  require now.groups.has_joined(before.groups, a, b)

  claim now.counts(holders)

  valid_books(before.books())
  (first, second) = (before.groups.group_of(a), before.groups.group_of(b))
  if first == second { return }
  joined = now.groups.group_of(a)
  prove holders.count(holder => now.group_of(holder) == joined)
    == holders.count(holder => before.group_of(holder) == first)
      + holders.count(holder => before.group_of(holder) == second)
  prove every group: Int {
    if group != first and group != second {
      holders.count(holder => now.group_of(holder) == group)
        == holders.count(holder => before.group_of(holder) == group)
    }
  }
}

// What an adoption means for each of the holders.
internal proof fn holders_after_adoption(
  before: Arenas,
  now: Arenas,
  holders: [Holder],
  adopter: Holder,
  part: Part,
  limit: Size,
) {
  require before.can_adopt(adopter, part), every holder in holders { before.has_holder(holder) }
  require before.counts(holders)
  require if before.should_fuse(adopter, part, limit) {
    now.groups.has_joined(before.groups, adopter.arena, part.extent.chunk())
  } else {
    now.books().has_grown(before.books(), adopter.arena)
  }

  claim now.counts(holders)
  claim now.has_kept_budgets(before, holders)
  claim now.has_grown_no_other_budgeted_group(before, holders, adopter)
  claim now.has_grown_several_holders_by_at_most(before, holders, adopter, limit)
  claim every holder in holders { now.has_left_unbudgeted(before, holder) }

  valid_books(before.books())
  if before.should_fuse(adopter, part, limit) {
    joining_keeps_count(before, now, holders, adopter.arena, part.extent.chunk())
  }
}

internal proof fn no_chunks_no_bytes(pool: Arenas) {
  require pool.is_valid(), every id: Int { not pool.has_chunk(id) }

  claim pool.usage().live_bytes == 0 and pool.usage().chunks_returned == pool.usage().chunks_taken
}

internal proof fn bytes_are_overwritten(before: Arenas, now: Arenas, part: Part, bytes: [u8]) {
  spec id = part.extent.chunk()
  spec from = layout.slot_of(part.extent, part.link_count())
  spec was = before.chunks.chunk(id)
  spec chunk = now.chunks.chunk(id)

  require before.is_valid(), before.has_part(part), now.parts == before.parts
  require identical(now.groups, before.groups),
    now.filling == before.filling,
    chunk.used == was.used
  require if before.chunks.has(id) { now.chunks.has_replaced(before.chunks, id) }
  require layout.only_differ_in(was.bytes, chunk.bytes, from, part.extent.end())
  require 0 <= from,
    part.extent.end() <= chunk.bytes.size,
    chunk.bytes[from..part.extent.end()] == bytes

  claim now.has_changed(before, part.extent)
  claim now.contents(part) == Contents { ..before.contents(part), bytes }

  layout.bytes_are_written(was.bytes, chunk.bytes, part.extent)
  prove is_linked(before.chunks, before.groups, before.parts, part.extent)
  part_is_changed(before, now, part.extent, from, part.extent.end())
}
