// Bump arenas whose lifetimes can be joined, so that messages can adopt each other's parts.
//
// One `Arenas` value owns the memory of any number of arenas. A `Holder` keeps an arena alive and
// allocates in it, and a `Part` refers to what was allocated. Neither knows which `Arenas` made it,
// so use them only with that one.

pub module

import ./chunks { ChunkId, Chunks, Stamp }
import ./groups { Groups }
import ./growth

pub const default_spare_limit = 4 << 20

pub type Usage = chunks.Usage

pub unique type Arenas {
  chunks: Chunks,
  groups: Groups,
  // An arena is known by its first chunk. At that chunk's id, this has the one that it's filling.
  filling: List<ChunkId> = [],
}

// Keeps an arena alive, along with all that are fused with it. It can't be copied or dropped, so
// each one is released exactly once.
pub unique type Holder { arena: ChunkId } must finish

// Refers to bytes in an arena. It can be copied freely, and doesn't keep the arena alive.
pub type Part { chunk: ChunkId, stamp: Stamp, start: Size, pub readonly size: Size }

pub Part is Equal

// Up to `spare_limit` bytes of returned chunks are kept for reuse, and the rest are freed.
pub fn Arenas.new(spare_limit: Size = default_spare_limit) -> Arenas {
  Arenas { chunks: Chunks.new(spare_limit), groups: Groups.new() }
}

// Starts an empty arena, in a group of its own, and returns its first holder.
pub fn Arenas.open(edit self) -> Holder {
  arena = @chunks.take_chunk(growth.first_capacity)
  @groups.start(arena, growth.first_capacity, holders: 1)
  @filling.grow_to(Int(arena) + 1, arena)
  @filling[arena] = arena
  Holder { arena }
}

// Returns another holder of the same arena.
pub fn Arenas.hold(edit self, holder: Holder) -> Holder {
  @groups.hold(holder.arena)
  Holder { arena: holder.arena }
}

// Lets go of an arena. If this was its group's last holder, all of the group's chunks return.
pub fn Arenas.release(edit self, take holder: Holder) {
  Holder { arena } = take holder
  @groups.release(arena, chunk => @chunks.give_back(chunk))
}

// Joins two arenas' groups for good, so that all of their chunks last until every holder of either
// has let go. It copies nothing, and changes nothing if they're already joined.
pub fn Arenas.fuse(edit self, a: Holder, b: Holder) {
  claim identical(@chunks, old @chunks) and @filling == old @filling

  @groups.join(a.arena, b.arena)
}

pub fn Arenas.are_fused(self, a: Holder, b: Holder) -> Bool { @groups.are_joined(a.arena, b.arena) }

// Returns a part whose bytes are all zero.
pub fn Arenas.allocate(edit self, holder: Holder, size: Size) -> Part {
  id = @chunk_with_room(holder, size)
  edit chunk = @chunks.at(id)
  start = chunk.bytes.size
  chunk.bytes.grow_by(size, 0)
  Part { chunk: id, stamp: chunk.stamp, start, size }
}

// Returns a part with a copy of `bytes`.
pub fn Arenas.store(edit self, holder: Holder, bytes: [u8]) -> Part {
  id = @chunk_with_room(holder, bytes.size)
  edit chunk = @chunks.at(id)
  start = chunk.bytes.size
  chunk.bytes.extend(bytes)
  Part { chunk: id, stamp: chunk.stamp, start, size: bytes.size }
}

inline fn Arenas.chunk_with_room(edit self, holder: Holder, size: Size) -> ChunkId {
  id = @filling[holder.arena]
  if size <= @chunks.at(id).room() { id } else { @add_chunk(holder, size) }
}

fn Arenas.add_chunk(edit self, holder: Holder, size: Size) -> ChunkId {
  plan = growth.plan(@chunks.at(@filling[holder.arena]).capacity, size)
  id = @chunks.take_chunk(plan.capacity)
  @groups.start(id, plan.capacity, holders: 0)
  @groups.join(holder.arena, id)
  if plan.is_shared { @filling[holder.arena] = id }
  id
}

// Whether a part's group still has a holder. Once this is false, it stays false.
pub fn Arenas.is_live(self, part: Part) -> Bool { @chunks.has_stamp(part.chunk, part.stamp) }

// Returns a part's own bytes and not a copy, so they can be changed in place.
pub fn Arenas.bytes(self, part: Part) -> edit [u8] {
  require @is_live(part)

  @chunks.at(part.chunk).bytes[part.start..part.start + part.size]
}

// The bytes that a holder keeps alive, which is the capacity of all of its group's chunks.
pub fn Arenas.retained_bytes(self, holder: Holder) -> Int { @groups.bytes(holder.arena) }

// How many holders its group has, counting this one.
pub fn Arenas.holder_count(self, holder: Holder) -> Int { @groups.holders(holder.arena) }

pub fn Arenas.usage(self) -> Usage { @chunks.usage }
