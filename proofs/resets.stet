// Why a reset ends just the parts that nobody else holds, and reports just what returned.

part of arenas

// All of the arena's group has returned but its first chunk, which is empty and has a new stamp.
spec fn Books.has_restarted(self, before: Books, arena: Int) -> Bool {
  group = before.groups.group_of(arena)
  first = @chunks.chunk(arena)
  first.stamp > before.chunks.last_stamp()
    and first.capacity == before.chunks.chunk(arena).capacity
    and first.used == 0
    and @groups.group_of(arena) == arena
    and @filling_of(arena) == arena
    and @groups.has_totals_of(before.groups, but: arena)
    and @chunks.last_stamp() >= before.chunks.last_stamp()
    and @chunks.usage.chunks_taken == before.chunks.usage.chunks_taken
    and (every id: Int { @groups.size_of(id) == before.groups.size_of(id) })
    and @has_others_of(before, group)
    and every id: Int {
      if before.groups.group_of(id) == group and id != arena {
        not @chunks.has(id) and not @groups.has(id)
      }
    }
}

spec fn bytes_returned(before: Chunks, now: Chunks, id_count: Int) -> Int {
  range_list(0, id_count)
    .sum(id => if before.has(id) and not now.has(id) { before.chunk(id).capacity } else { 0 })
}

proof fn restart_keeps_books(before: Books, now: Books, arena: Int) {
  require before.accepts(arena), now.has_restarted(before, arena)
  require now.chunks.is_valid(), now.groups.is_valid()

  claim now.accepts(arena)
  claim every id: Int { (now.groups.group_of(id) == arena) == (id == arena) }

  valid_books(before)
}

proof fn all_but_one_return(before: Arenas, now: Arenas, arena: Int) {
  spec group = before.groups.group_of(arena)

  require before.books().accepts(arena), now.books().has_restarted(before.books(), arena)

  claim now.bytes_returned_since(before) == before.groups.bytes_of(group) - growth.first_capacity

  bytes_are_capacities(before.books(), arena)
  sum_differs_at(
    range_list(0, before.groups.id_count()),
    arena,
    id => if before.groups.group_of(id) == group { before.chunks.chunk(id).capacity } else { 0 },
    id => if before.chunks.has(id) and not now.chunks.has(id) {
      before.chunks.chunk(id).capacity
    } else {
      0
    },
  )
}

internal proof fn restart_ends_parts(before: Arenas, now: Arenas, holder: Holder) {
  require before.accepts(holder)

  claim every part: Part {
    if now.books().has_restarted(before.books(), holder.arena)
        and before.has_part(part)
        and before.group_of_part(part) == before.group_of(holder) {
      now.has_expired(part)
    }
  }
}

internal proof fn reset_keeps_count(
  before: Arenas,
  now: Arenas,
  were: [Holder],
  holders: [Holder],
  at: Int,
) {
  require 0 <= at < were.size, holders.size == were.size
  require identical(holders, were.with_item_at(at, holders[at]))
  require before.is_valid(), before.counts(were), every holder in were { before.has_holder(holder) }

  spec group = before.group_of(were[at])
  spec arena = holders[at].arena

  require now.has_empty_arena(arena)
  require if before.groups.holders_of(group) > 1 {
    now.has_moved_out(before, group, arena)
  } else {
    arena == were[at].arena and now.has_restarted(before, arena)
  }

  claim now.counts(holders) and every holder in holders { now.has_holder(holder) }

  valid_books(before.books())
  others = were.without(at)
  others_still_hold(before, were, at)
  prove every holder in others {
    now.has_holder(holder)
      and now.group_of(holder) == before.group_of(holder)
      and now.group_of(holder) != arena
  } by {
    prove before.has_holder(holder)
  }

  prove every other: Int {
    holders.count(holder => now.group_of(holder) == other) - Int(other == arena)
      == were.count(holder => before.group_of(holder) == other) - Int(other == group)
  } by {
    count_same(
      others,
      holder => now.group_of(holder) == other,
      holder => before.group_of(holder) == other,
    )
  }

  prove others.count(holder => now.group_of(holder) == arena) == 0
}
