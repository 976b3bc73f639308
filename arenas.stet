// Bump arenas whose lifetimes can be joined, so that messages can adopt each other's parts.
//
// One `Arenas` value owns the memory of any number of arenas. A `Holder` keeps an arena alive and
// allocates in it, and a `Part` refers to what was allocated. Both have the id of the pool that
// made them, and any other pool refuses them.
//
// Most claims here have a condition: the pool is valid, and what it's passed is its own.
// proved.stet shows that every call meets it, as long as no two pools share an id.

pub module

part adoption
part proofs/books
part proofs/copies
part proofs/costs
part proofs/parts
part proofs/resets
part proofs/sessions

import clock
import ./budgets
import ./chunks { ChunkId, Chunks, Stamp }
import ./groups { Groups }
import ./growth
import ./links { Extent, link_size }
import ./proofs/layout { Contents }
import ./proofs/search { Draft, Link, Search }
import ./short
import ./tree_copier { TreeCopier }
import ./walk { Progress, Slot, Walk }

pub const default_spare_limit = 4 << 20

pub type Budget = budgets.Budget
pub type BadBudget = budgets.BadBudget
pub type OverBudget = budgets.OverBudget
pub type Usage = chunks.Usage
pub type PartSize = links.PartSize

pub unique type Arenas {
  // Pools number their chunks alike, so only this tells one's holders and parts from another's.
  id: Int,
  chunks: Chunks,
  groups: Groups,
  // An arena is known by its first chunk. At that chunk's id, this has the one that it's filling.
  filling: List<ChunkId> = [],
  // At the same id, whether the arena's holders are setters. This only reaches as far as it's been
  // needed, so that a pool without budgets has no more memory to go through.
  setters: List<Bool> = [],
  // These are kept so that an adoption needn't allocate.
  tree_copier: TreeCopier = TreeCopier(),
  walk: Walk = Walk(),
  // Every live part. The code keeps no such list.
  parts: ProofOnly<List<Extent>> = proof_only([]),
}
  claim every pub method except [bytes] { @id == old @id }
  claim every pub method except [bytes, open, reset, set_budget, remove_budget] {
    @setters == old @setters
  }

// Keeps an arena alive, along with all that are fused with it. It can't be copied or dropped, so
// each one is released exactly once.
pub unique type Holder { arena: ChunkId, pool_id: Int } must finish

// Refers to a piece of a message, which has some bytes and some links to other parts. It can be
// copied freely, and doesn't keep its arena alive.
pub type Part { extent: Extent, stamp: Stamp, pool_id: Int }

pub Part is Equal

pub fn Part.size(self) -> Size { @extent.size() }

pub fn Part.link_count(self) -> Size { @extent.link_count() }

// Whether two live parts are of one arena, which shows that they're in one group without a search.
fn Part.is_beside(self, other: Part) -> Bool { @stamp == other.stamp }

// Makes a pool with a random id. Up to `spare_limit` bytes of returned chunks are kept for reuse,
// and the rest are freed.
pub fn Arenas.new(spare_limit: Size = default_spare_limit) -> Arenas uses Random {
  claim result.is_valid() and result.usage() == Usage {}
  claim every id: Int { not result.groups.has(id) }

  Arenas.with_id(clock.random_id(Int.max_value()), spare_limit)
}

// Makes a pool without using Random. No other pool may have the same id, even one that has ended,
// or each could mistake the other's holders and parts for its own.
pub fn Arenas.with_id(id: Int, spare_limit: Size = default_spare_limit) -> Arenas {
  claim result.is_valid() and result.usage() == Usage {} and result.id == id
  claim every chunk: Int { not result.groups.has(chunk) }

  Arenas { id, chunks: Chunks.new(spare_limit), groups: Groups.new() }
}

// Whether a holder came from this pool.
pub fn Arenas.owns(self, holder: Holder) -> Bool { holder.pool_id == @id }

// Starts an empty arena, in a group of its own, and returns its first holder.
pub fn Arenas.open(edit self) -> Holder {
  claim @owns(result) and @has_set_role(old self, result.arena, is_setter: false)
  claim if (old self).is_valid() {
    @is_valid()
      and @has_holder(result)
      and @has_kept(old self)
      and @groups.has_gained(old @groups, result.arena, growth.first_capacity, group: result.arena)
      and not (old @groups).has(result.arena)
      and @has_empty_arena(result.arena)
      and @budget_of(result) is none
      and @groups.has_totals_of(old @groups, but: result.arena)
  }

  proof if @is_valid() { valid_books(@books()) }
  arena = @chunks.take_chunk(growth.first_capacity, @chunks.fresh_stamp())
  @groups.start(arena, growth.first_capacity, holders: 1)
  @filling.grow_to(Int(arena) + 1, arena)
  @filling[arena] = arena
  @make_guest(arena)
  proof if (old self).is_valid() {
    valid_parts(old self)
    parts_stay(old self, self)
  }

  Holder { arena, pool_id: @id }
}

// Returns another holder of the same arena.
pub fn Arenas.hold(edit self, holder: Holder) -> Holder {
  require @owns(holder)

  claim @owns(result) and result.arena == holder.arena and identical(@chunks, old @chunks)
  claim if (old self).accepts(holder) {
    @is_valid()
      and @has_kept(old self)
      and @groups.has_holders_changed(old @groups, holder.arena, change: 1)
  }

  @groups.hold(holder.arena)
  proof if (old self).accepts(holder) { parts_stay(old self, self) }

  Holder { arena: holder.arena, pool_id: @id }
}

// Lets go of an arena. If this was its group's last holder, all of the group's chunks return.
pub fn Arenas.release(edit self, take holder: Holder) {
  require @owns(holder)

  spec is_valid_call = (old self).accepts(old holder)
  spec group = (old @groups).group_of((old holder).arena)

  claim if is_valid_call { @is_valid() }
  claim if is_valid_call and (old @groups).holders_of(group) > 1 {
    identical(@chunks, old @chunks)
      and @filling == old @filling
      and @parts == old @parts
      and @has_kept(old self)
      and @groups.has_holders_changed(old @groups, holder.arena, change: -1)
  }

  claim if is_valid_call and (old @groups).holders_of(group) <= 1 {
    @books().has_returned((old self).books(), group)
      and @has_parts_outside(old self, group)
      and @usage().live_bytes == (old self).usage().live_bytes - (old @groups).bytes_of(group)
  }

  // No chunk returns twice, and none of another group returns at all.
  claim before Chunks.give_back(memory, id) {
    if is_valid_call { memory.has(id) and (old @groups).group_of(id) == group }
  }

  Holder { arena, .. } = take holder
  @let_go(arena, kept: none)
}

// Gives a holder an empty arena, and returns the bytes of the chunks that returned. The arena keeps
// its first chunk, the group's others return, and its parts end. But if the group has other
// holders, it's left to them whole, and this one gets a new arena. A setter keeps the budget that
// it has now, and a guest is left with none.
pub fn Arenas.reset(edit self, edit holder: Holder) -> Int {
  require @owns(holder)

  spec is_valid_call = (old self).accepts(old holder)
  spec group = (old self).group_of(old holder)

  claim @owns(holder) and @has_set_role(old self, holder.arena, (old self).is_setter(old holder))
  claim if is_valid_call {
    kept = if (old self).is_setter(old holder) { (old self).budget_of(old holder) } else { none }
    @has_empty_arena(holder.arena) and @budget_of(holder) == kept
  }

  claim if is_valid_call { result == @bytes_returned_since(old self) }
  claim if is_valid_call and (old @groups).holders_of(group) > 1 {
    result == 0 and @has_moved_out(old self, group, holder.arena)
  }

  claim if is_valid_call and (old @groups).holders_of(group) <= 1 {
    result == (old @groups).bytes_of(group) - 256
      and holder.arena == (old holder).arena
      and @has_restarted(old self, holder.arena)
  }

  proof if is_valid_call { capacity_is_within_group_and_ceiling(@books(), holder.arena) }
  budget = if @is_setter(holder) { @budget(holder) } else { none }
  returned = if @holder_count(holder) > 1 {
    @move_out(edit holder)
    0
  } else {
    @restart(holder.arena)
  }

  spec emptied = self
  @groups.set_budget(holder.arena, budget)
  proof if is_valid_call {
    nothing_is_appended(emptied.books())
    parts_stay(emptied, self)
  }

  returned
}

// Gives a holder a new arena, and leaves its group to the other holders.
inline fn Arenas.move_out(edit self, edit holder: Holder) {
  spec group = (old self).group_of(old holder)
  spec is_valid_call = (old self).accepts(old holder) and (old @groups).holders_of(group) > 1

  claim @owns(holder) and @id == old @id
  claim @has_set_role(old self, holder.arena, (old self).is_setter(old holder))
  claim if is_valid_call {
    @has_empty_arena(holder.arena)
      and @has_moved_out(old self, group, holder.arena)
      and @bytes_returned_since(old self) == 0
  }

  is_setter = @is_setter(holder)
  fresh = @open()
  if is_setter { @make_setter(fresh.arena) }
  spec opened = self
  proof if is_valid_call {
    valid_books((old self).books())
    valid_parts(old self)
    prove opened.accepts(holder) and opened.group_of(holder) == group
    prove opened.groups.holders_of(group) > 1
  }

  @release(replace(edit holder, fresh))
}

// Ends a group that has one holder, and starts that holder's arena again in its first chunk.
// Returns the bytes of the other chunks.
inline fn Arenas.restart(edit self, arena: ChunkId) -> Int {
  spec group = (old @groups).group_of(arena)
  spec is_valid_call = (old self).is_valid()
    and (old self).books().has_arena(arena)
    and (old @groups).holders_of(group) <= 1

  claim if is_valid_call {
    @has_empty_arena(arena)
      and @has_restarted(old self, arena)
      and result == (old @groups).bytes_of(group) - growth.first_capacity
      and result == @bytes_returned_since(old self)
  }

  // No chunk returns twice, and neither the first nor another group's returns at all.
  claim before Chunks.give_back(memory, id) {
    if is_valid_call {
      memory.has(id) and id != arena and (old @groups).group_of(id) == group
    }
  }

  before = @usage().live_bytes
  @let_go(arena, kept: arena)
  @chunks.renew(arena)
  @groups.start(arena, growth.first_capacity, holders: 1)
  @filling[arena] = arena
  proof if is_valid_call {
    restart_keeps_books((old self).books(), @books(), arena)
    others_stay(old self, self, group)
    all_but_one_return(old self, self, arena)
  }

  before - @usage().live_bytes
}

// Takes one holder from an arena's group. If that was the last, the group ends, and all of its
// chunks return but any that's `kept`.
inline fn Arenas.let_go(edit self, arena: ChunkId, kept: ChunkId?) {
  spec is_valid_call = (old self).is_valid()
    and (old self).books().has_arena(arena)
    and (kept is none or kept == arena)
  spec group = (old @groups).group_of(arena)

  proof if is_valid_call {
    valid_books(@books())
    groups.ring_starts(@groups, arena)
  }

  leader = @groups.release(arena) else {
    proof if is_valid_call {
      nothing_is_appended((old self).books())
      parts_stay(old self, self)
    }

    return
  }

  var at = leader
  loop {
    invariant if is_valid_call {
      is_returning(old @chunks, old @groups, @chunks, group, at, kept)
    }

    proof if is_valid_call { groups.ring_goes_on(old @groups, at) }
    if at != kept { @chunks.give_back(at) }
    at = @groups.next(at)
    if at == leader { break }
  }

  @parts = proof_only(outside(@parts, old @groups, group))
  proof if is_valid_call { others_stay(old self, self, group) }
}

// Joins two arenas' groups for good, so that all of their chunks last until every holder of either
// has let go. It copies nothing, and changes nothing if they're already joined. The joined group
// has the lower ceiling and the lower mark, and this panics if it would be over that ceiling.
pub fn Arenas.fuse(edit self, a: Holder, b: Holder) {
  require @owns(a), @owns(b)

  spec is_valid_call = (old self).accepts(a) and (old self).accepts(b)

  claim identical(@chunks, old @chunks) and @filling == old @filling
  claim if is_valid_call {
    @is_valid() and @has_kept(old self) and @groups.has_joined(old @groups, a.arena, b.arena)
  }

  // Fusing a joined pair changes nothing.
  claim if is_valid_call and (old self).group_of(a) == (old self).group_of(b) {
    @groups.is_same_but_for_paths(old @groups)
  }

  @try_fuse(a, b) catch e { budgets.stop(e) }
}

// Fuses as `fuse` does, but fails where the budget refuses, and then joins nothing.
pub inline fn Arenas.try_fuse(edit self, a: Holder, b: Holder) fails OverBudget {
  require @owns(a), @owns(b)

  spec is_valid_call = (old self).accepts(a) and (old self).accepts(b)

  claim identical(self, Arenas { ..old self, groups: @groups })
  claim if is_valid_call { @is_valid() and @has_kept(old self) }
  claim if is_valid_call { succeeds == (old @groups).can_join(a.arena, b.arena) }
  claim if is_valid_call and succeeds { @groups.has_joined(old @groups, a.arena, b.arena) }
  claim if fails { @groups.is_same_but_for_paths(old @groups) }

  @groups.join(a.arena, b.arena) catch e {
    proof if is_valid_call {
      nothing_is_appended((old self).books())
      parts_stay(old self, self)
    }

    fail e
  }

  proof if is_valid_call {
    nothing_is_appended((old self).books())
    parts_stay(old self, self)
  }
}

pub fn Arenas.are_fused(self, a: Holder, b: Holder) -> Bool {
  require @owns(a), @owns(b)

  claim if @accepts(a) and @accepts(b) { result == (@group_of(a) == @group_of(b)) }

  @groups.are_joined(a.arena, b.arena)
}

// Returns a part whose bytes are all zero, and whose links are all empty. It panics if the chunk
// that this takes would put the group over its ceiling.
pub fn Arenas.allocate(edit self, holder: Holder, size: PartSize, link_count: u32 = 0) -> Part {
  require @owns(holder)

  claim if (old self).accepts(holder) {
    @has_added(old self, holder, result, repeated_byte(0, size), link_count)
  }

  footprint = links.footprint(size, link_count)
  id = @chunk_with_room(holder, footprint)
  spec ready = @books()
  start = @chunks.at(id).append(zeros: footprint, bytes: [])
  part = @part_at(Extent(id, start, size, link_count))
  @parts = proof_only(@parts + [part.extent])
  proof if (old self).accepts(holder) {
    valid_books(ready)
    appending_adds(old self, ready, self, holder, part, repeated_byte(0, size))
  }

  part
}

// Allocates as `allocate` does, but fails where the budget refuses, and then changes nothing. The
// size may be one that a hostile message declared, and so too large for any part.
pub fn Arenas.try_allocate(edit self, holder: Holder, size: Int, link_count: u32 = 0) -> Part
    fails OverBudget {
  require @owns(holder), size >= 0

  claim if (old self).accepts(holder) { succeeds == (old self).can_place(holder, size, link_count) }
  claim if (old self).accepts(holder) and succeeds {
    @has_added(old self, holder, result, repeated_byte(0, size), link_count)
  }

  claim if fails { identical(self, old self) }

  @check_room(holder, size, link_count)
  part_size = PartSize.of(size) else panic("no machine has the memory for a part of {size} bytes")
  @allocate(holder, part_size, link_count)
}

// Returns a part that has a copy of `bytes`, and whose links are all empty. It panics if the chunk
// that this takes would put the group over its ceiling.
pub inline fn Arenas.store(edit self, holder: Holder, bytes: [u8], link_count: u32 = 0) -> Part {
  require @owns(holder)

  claim if (old self).accepts(holder) { @has_added(old self, holder, result, bytes, link_count) }

  id = @filling[holder.arena]
  edit chunk = @chunks.at(id)
  start = chunk.used
  links_size = Int(link_count) * link_size
  end = start + links_size + bytes.size
  if end > chunk.bytes.size { return @store_in_new_memory(holder, bytes, link_count) }

  chunk.used = end
  chunk.prefetch_ahead()
  links.clear(edit chunk.bytes[start..], link_count)
  short.copy_bytes(edit chunk.bytes[start + links_size..end], bytes)
  part = Part {
    extent: Extent(id, start, bytes.size, link_count),
    stamp: chunk.stamp,
    pool_id: @id,
  }

  @parts = proof_only(@parts + [part.extent])
  proof if (old self).accepts(holder) {
    appending_adds(old self, (old self).books(), self, holder, part, bytes)
  }

  part
}

// Stores as `store` does, but fails where the budget refuses, and then changes nothing.
pub inline fn Arenas.try_store(edit self, holder: Holder, bytes: [u8], link_count: u32 = 0) -> Part
    fails OverBudget {
  require @owns(holder)

  claim if (old self).accepts(holder) {
    succeeds == (old self).can_place(holder, bytes.size, link_count)
  }

  claim if (old self).accepts(holder) and succeeds {
    @has_added(old self, holder, result, bytes, link_count)
  }

  claim if fails { identical(self, old self) }

  @check_room(holder, bytes.size, link_count)
  @store(holder, bytes, link_count)
}

fn Arenas.store_in_new_memory(edit self, holder: Holder, bytes: [u8], link_count: u32) -> Part {
  claim if (old self).accepts(holder) { @has_added(old self, holder, result, bytes, link_count) }

  id = @chunk_with_room(holder, links.footprint(bytes.size, link_count))
  spec ready = @books()
  start = @chunks.at(id).append(zeros: Int(link_count) * link_size, bytes)
  part = @part_at(Extent(id, start, bytes.size, link_count))
  @parts = proof_only(@parts + [part.extent])
  proof if (old self).accepts(holder) {
    valid_books(ready)
    appending_adds(old self, ready, self, holder, part, bytes)
  }

  part
}

// Fails if a new part would take a chunk that the budget doesn't allow.
inline fn Arenas.check_room(self, holder: Holder, size: Int, link_count: u32) fails OverBudget {
  require size >= 0

  claim if @accepts(holder) { succeeds == @can_place(holder, size, link_count) }

  chunk = @chunks.at(@filling[holder.arena])
  footprint = i128(size) + i128(link_count) * link_size
  if footprint <= chunk.room() { return }

  // One that's too large to plan for would get a chunk of just its size, as any large part does.
  added: i128 = if Size.of(footprint) is some(bytes) {
    growth.plan(chunk.capacity, bytes).capacity
  } else {
    footprint
  }

  @groups.check_growth(holder.arena, added)
}

inline fn Arenas.chunk_with_room(edit self, holder: Holder, size: Size) -> ChunkId {
  claim if (old self).books().accepts(holder.arena) {
    @books().has_made_room((old self).books(), holder.arena, size, result)
  }

  id = @filling[holder.arena]
  if size <= @chunks.at(id).room() { id } else { @add_chunk(holder, size) }
}

fn Arenas.add_chunk(edit self, holder: Holder, size: Size) -> ChunkId {
  spec before = (old self).books()

  claim if before.accepts(holder.arena) and size > before.filled(holder.arena).room() {
    @books().has_made_room(before, holder.arena, size, result)
  }

  proof if before.is_valid() { valid_books(before) }
  plan = growth.plan(@chunks.at(@filling[holder.arena]).capacity, size)
  @groups.check_growth(holder.arena, plan.capacity) catch e { budgets.stop(e) }
  id = @chunks.take_chunk(plan.capacity, @chunks.at(holder.arena).stamp)
  @groups.add(holder.arena, id, plan.capacity)
  if plan.is_shared { @filling[holder.arena] = id }
  id
}

// Whether a part is this pool's, and hasn't been ended by a release or a reset. Once false, this
// stays false.
pub fn Arenas.is_live(self, part: Part) -> Bool {
  part.pool_id == @id and @chunks.has_stamp(part.extent.chunk(), part.stamp)
}

// Returns a part's own bytes and not a copy, so they can be changed in place.
pub fn Arenas.bytes(self, part: Part) -> edit [u8] {
  require @is_live(part)

  start = part.extent.start() + part.link_count() * link_size
  @chunks.at(part.extent.chunk()).bytes[start..start + part.size()]
}

// A function that lends a place can't have a claim, so this is the one for `bytes`.
pub proof fn bytes_are_contents(pool: Arenas, part: Part) {
  require pool.is_valid(), pool.has_part(part)

  claim pool.is_live(part) and pool.bytes(part) == pool.contents(part).bytes
}

// Whether both parts are live and in one group, so that neither can outlast the other.
pub fn Arenas.can_link(self, a: Part, b: Part) -> Bool {
  claim if @is_valid() and @has_part(a) and @has_part(b) {
    result == (@group_of_part(a) == @group_of_part(b))
  }

  @is_live(a) and @is_live(b) and @groups.are_joined(a.extent.chunk(), b.extent.chunk())
}

// Points one of a part's links at `child`. It panics if they're in different groups.
pub fn Arenas.link(edit self, parent: Part, index: Int, child: Part) {
  require @is_live(parent), @is_live(child), 0 <= index < parent.link_count()

  spec is_valid_call =
    (old self).is_valid() and (old self).has_part(parent) and (old self).has_part(child)

  claim if is_valid_call {
    @has_changed(old self, parent.extent)
      and @contents(parent) == (old self).contents(parent).with_link(index, child.extent)
  }

  if not (child.is_beside(parent) or @can_link(parent, child)) {
    panic("a link between two groups could dangle, so adopt the child first")
  }

  links.store(edit link_slot(edit @chunks, parent.extent, index), child.extent)
  proof if is_valid_call {
    link_is_set(old self, self, parent.extent, index, child.extent)
  }
}

// Empties one of a part's links.
pub fn Arenas.unlink(edit self, parent: Part, index: Int) {
  require @is_live(parent), 0 <= index < parent.link_count()

  spec is_valid_call = (old self).is_valid() and (old self).has_part(parent)

  claim if is_valid_call {
    @has_changed(old self, parent.extent)
      and @contents(parent) == (old self).contents(parent).with_link(index, links.missing)
  }

  links.store(edit link_slot(edit @chunks, parent.extent, index), links.missing)
  proof if is_valid_call {
    link_is_set(old self, self, parent.extent, index, links.missing)
  }
}

// Follows one of a part's links, or returns none if it's empty.
pub fn Arenas.child(self, parent: Part, index: Int) -> Part? {
  require @is_live(parent), 0 <= index < parent.link_count()

  spec is_valid_call = @is_valid() and @has_part(parent)
  spec written = @contents(parent).link(index)

  claim if is_valid_call { (result is none) == written.is_missing() }
  claim if is_valid_call and result is some(found) {
    found.extent == written and @has_part(found) and @group_of_part(found) == @group_of_part(parent)
  }

  proof if is_valid_call {
    layout.link_is_read(@chunks.chunk(parent.extent.chunk()).bytes, parent.extent, index)
    prove is_linked(@chunks, @groups, @parts, parent.extent)
  }

  target = links.load(link_slot(@chunks, parent.extent, index))
  if target.is_missing() { return none }
  @chunks.at(target.chunk()).prefetch_after(target.start() + chunks.cache_line)
  @part_at(target)
}

fn Arenas.part_at(self, extent: Extent) -> Part {
  Part { extent, stamp: @chunks.at(extent.chunk()).stamp, pool_id: @id }
}

inline fn link_slot(memory: Chunks, parent: Extent, index: Int) -> edit [u8] {
  start = parent.start() + index * link_size
  memory.at(parent.chunk()).bytes[start..start + link_size]
}

// The bytes that a holder keeps alive, which is the capacity of all of its group's chunks.
pub fn Arenas.retained_bytes(self, holder: Holder) -> Int {
  require @owns(holder)

  claim if @accepts(holder) {
    result == @groups.bytes_of(@group_of(holder)) and result == @capacity_of(@group_of(holder))
  }

  proof if @accepts(holder) { bytes_are_capacities(@books(), holder.arena) }
  @groups.bytes(holder.arena)
}

// How many holders its group has, counting this one.
pub fn Arenas.holder_count(self, holder: Holder) -> Int {
  require @owns(holder)

  claim if @accepts(holder) { result == @groups.holders_of(@group_of(holder)) }

  @groups.holders(holder.arena)
}

pub fn Arenas.usage(self) -> Usage { @chunks.usage }

// The budget of a holder's group, if it has one.
pub fn Arenas.budget(self, holder: Holder) -> Budget? {
  require @owns(holder)

  claim if @accepts(holder) { result == @budget_of(holder) }

  @groups.budget(holder.arena)
}

// Gives a holder's whole group a budget, in place of any that it had. The group may then retain up
// to `ceiling` bytes, and adoption only fuses up to `mark`, which is the ceiling by default. A
// guest is refused while its group has a budget and another holder.
pub fn Arenas.set_budget(edit self, holder: Holder, ceiling: Size, mark: Size? = none)
    fails BadBudget {
  require @owns(holder)

  spec is_valid_call = (old self).accepts(holder)
  spec retained = (old @groups).bytes_of((old self).group_of(holder))

  claim if is_valid_call {
    fails
      == ((old self).is_locked_out(holder) or ceiling < retained or (mark else ceiling) > ceiling)
  }

  claim if is_valid_call { (fails :not_a_setter) == (old self).is_locked_out(holder) }
  claim if fails { identical(self, old self) }
  claim if is_valid_call and succeeds {
    @has_set_budget(old self, holder)
      and @has_set_role(old self, holder.arena, is_setter: true)
      and @budget_of(holder) is some(given)
      and given.ceiling == ceiling
      and given.mark == (mark else ceiling)
  }

  if not @may_change_budget(holder) { fail :not_a_setter }
  chosen_mark = mark else ceiling
  if chosen_mark > ceiling { fail :mark_above_ceiling }
  if ceiling < @groups.bytes(holder.arena) { fail :ceiling_below_retained }
  @groups.set_budget(holder.arena, Budget { ceiling, mark: chosen_mark })
  @make_setter(holder.arena)
  proof if is_valid_call { parts_stay(old self, self) }
}

// Leaves a holder's group with no budget, whether or not it had one. But a guest's call does
// nothing while its group has a budget and another holder.
pub fn Arenas.remove_budget(edit self, holder: Holder) {
  require @owns(holder)

  spec is_valid_call = (old self).accepts(holder)

  claim if is_valid_call and (old self).is_locked_out(holder) { identical(self, old self) }
  claim if is_valid_call and not (old self).is_locked_out(holder) {
    @has_set_budget(old self, holder)
      and @has_set_role(old self, holder.arena, is_setter: false)
      and @budget_of(holder) is none
  }

  if not @may_change_budget(holder) { return }
  @groups.set_budget(holder.arena, none)
  @make_guest(holder.arena)
  proof if is_valid_call { parts_stay(old self, self) }
}

inline fn Arenas.may_change_budget(self, holder: Holder) -> Bool {
  claim if @accepts(holder) { result == not @is_locked_out(holder) }

  @is_setter(holder) or @groups.holders(holder.arena) <= 1 or @groups.budget(holder.arena) is none
}

// A holder is a setter from when a budget is set through any holder of its own arena, until one of
// those removes it. Any other holder is a guest.
internal fn Arenas.is_setter(self, holder: Holder) -> Bool {
  claim result == @has_setters(holder.arena)

  holder.arena < @setters.size and @setters[holder.arena]
}

fn Arenas.make_setter(edit self, arena: ChunkId) {
  @setters.grow_to(Int(arena) + 1, false)
  @setters[arena] = true
}

inline fn Arenas.make_guest(edit self, arena: ChunkId) {
  if arena < @setters.size { @setters[arena] = false }
}

// The claims above are written in these terms.

pub spec fn Arenas.is_valid(self) -> Bool {
  @books().is_valid() and are_sound(@chunks, @groups, @parts)
}

// Whether a holder's arena is in use in this pool.
pub spec fn Arenas.has_holder(self, holder: Holder) -> Bool { @books().has_arena(holder.arena) }

pub spec fn Arenas.accepts(self, holder: Holder) -> Bool { @is_valid() and @has_holder(holder) }

internal spec fn Arenas.group_of(self, holder: Holder) -> Int { @groups.group_of(holder.arena) }

internal spec fn Arenas.budget_of(self, holder: Holder) -> Budget? {
  @groups.budget_of(@group_of(holder))
}

// Whether the holder's budget allows the chunk that a new part would take, if it takes one.
spec fn Arenas.can_place(self, holder: Holder, size: Int, link_count: Int) -> Bool {
  placed = @books().outlook(holder.arena).after(size + link_count * link_size)
  @groups.can_grow(@group_of(holder), placed.live_bytes - @usage().live_bytes)
}

// Whether an arena's holders are setters.
spec fn Arenas.has_setters(self, arena: Int) -> Bool { @setters.get(arena) == true }

// The holder is a guest, and its group has a budget and another holder.
spec fn Arenas.is_locked_out(self, holder: Holder) -> Bool {
  not @has_setters(holder.arena)
    and @budget_of(holder) is not none
    and @groups.holders_of(@group_of(holder)) > 1
}

// One arena's holders have this role, and every other's have the one that they had.
spec fn Arenas.has_set_role(self, before: Arenas, arena: Int, is_setter: Bool) -> Bool {
  every id: Int {
    @has_setters(id) == if id == arena { is_setter } else { before.has_setters(id) }
  }
}

// Nothing has changed but the budget of the holder's group, and who is a setter.
spec fn Arenas.has_set_budget(self, before: Arenas, holder: Holder) -> Bool {
  @is_valid()
    and @has_kept(before)
    and identical(self, Arenas { ..before, groups: @groups, setters: @setters })
    and @groups.has_set_budget(before.groups, before.group_of(holder), @budget_of(holder))
}

// The arena is all of its group, and has one holder, no parts, and 256 bytes that are all free.
internal spec fn Arenas.has_empty_arena(self, arena: Int) -> Bool {
  @is_valid()
    and @books().has_arena(arena)
    and @groups.holders_of(arena) == 1
    and @groups.bytes_of(arena) == 256
    and @books().outlook(arena).capacity == 256
    and @books().outlook(arena).room == 256
    and (every id: Int { (@groups.group_of(id) == arena) == (id == arena) })
    and every part in @parts { part.chunk() != arena }
}

// The capacity of the chunks that were in use, and aren't now.
internal spec fn Arenas.bytes_returned_since(self, before: Arenas) -> Int {
  bytes_returned(before.chunks, @chunks, before.groups.id_count())
}

// The group has lost a holder, and there's a new arena. All else is as it was.
spec fn Arenas.has_moved_out(self, before: Arenas, group: Int, arena: Int) -> Bool {
  @has_kept(before)
    and not before.groups.has(arena)
    and @groups.has_gained(before.groups, arena, growth.first_capacity, group: arena)
    and every other: Int {
      if before.groups.has(other) and before.groups.group_of(other) == other {
        @groups.holders_of(other) == before.groups.holders_of(other) - Int(other == group)
          and @groups.bytes_of(other) == before.groups.bytes_of(other)
          and @groups.budget_of(other) == before.groups.budget_of(other)
      }
    }
}

// The arena's group has ended, and only its first chunk is still in use. The others are as they
// were.
spec fn Arenas.has_restarted(self, before: Arenas, arena: Int) -> Bool {
  @books().has_restarted(before.books(), arena)
    and @has_parts_outside(before, before.groups.group_of(arena))
}

// The size of a group, worked out from its chunks and not from its running total.
spec fn Arenas.capacity_of(self, group: Int) -> Int {
  @books().capacity_below(group, @groups.id_count())
}

internal spec fn Arenas.has_made(self, part: Part) -> Bool { part.pool_id == @id }

// Whether a part is live, and is one of this pool's.
pub spec fn Arenas.has_part(self, part: Part) -> Bool {
  @has_made(part)
    and @parts.has(part.extent)
    and @chunks.chunk(part.extent.chunk()).stamp == part.stamp
}

internal spec fn Arenas.group_of_part(self, part: Part) -> Int {
  @groups.group_of(part.extent.chunk())
}

// A part's bytes, and where its links lead.
internal spec fn Arenas.contents(self, part: Part) -> Contents {
  layout.contents(@chunks, part.extent)
}

// Every holder is still good, and every part is live and as it was.
spec fn Arenas.has_kept(self, before: Arenas) -> Bool {
  @books().has_kept(before.books()) and @has_parts_of(before)
}

spec fn Arenas.has_parts_of(self, before: Arenas) -> Bool {
  every part in before.parts { @has_same_part(before, part) }
}

spec fn Arenas.has_parts_outside(self, before: Arenas, group: Int) -> Bool {
  every part in before.parts {
    before.groups.group_of(part.chunk()) == group or @has_same_part(before, part)
  }
}

spec fn Arenas.has_same_part(self, before: Arenas, part: Extent) -> Bool {
  @parts.has(part) and layout.contents(@chunks, part) == layout.contents(before.chunks, part)
}

// The holder's group has a new part, with just these bytes and with empty links.
spec fn Arenas.has_added(
  self,
  before: Arenas,
  holder: Holder,
  part: Part,
  bytes: [u8],
  link_count: Int,
) -> Bool {
  @is_valid()
    and @has_kept(before)
    and @books().has_placed(before.books(), holder.arena, part.extent)
    and @has_part(part)
    and @contents(part) == layout.unlinked(bytes, link_count)
    and part.size() == bytes.size
    and part.link_count() == link_count
}

// Nothing has changed but what's in one part.
spec fn Arenas.has_changed(self, before: Arenas, part: Extent) -> Bool {
  @is_valid()
    and @books().has_kept(before.books())
    and identical(@groups, before.groups)
    and @usage() == before.usage()
    and @parts == before.parts
    and every other in before.parts { other == part or @has_same_part(before, other) }
}
