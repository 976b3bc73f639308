// Bump arenas whose lifetimes can be joined, so that messages can adopt each other's parts.
//
// One `Arenas` value owns the memory of any number of arenas. A `Holder` keeps an arena alive and
// allocates in it, and a `Part` refers to what was allocated. Both have the id of the pool that
// made them, and any other pool refuses them. The pool's calls are in pool/, a file for each job.
//
// Most claims here have a condition: the pool is valid, and what it's passed is its own.
// proved.stet shows that every call meets it, as long as no two pools share an id.

pub module

part pool/adoption
part pool/allocation
part pool/budgets
part pool/copies
part pool/costs
part pool/lifetimes
part pool/parts
part pool/resets
part pool/roles
part proofs/books
part proofs/copies
part proofs/costs
part proofs/parts
part proofs/resets
part proofs/sessions
part proved_terms

import clock
import ./budgets
import ./chunks { ChunkId, Chunks, Stamp }
import ./groups { Groups }
import ./growth
import ./links { Extent, link_size }
import ./proofs/layout { Contents }
import ./proofs/search { Draft, Link, Search }
import ./short
import ./tree_copier { TreeCopier }
import ./walk { Progress, Slot, Walk }

pub const default_spare_limit = 4 << 20

pub type Budget = budgets.Budget
pub type BadBudget = budgets.BadBudget
pub type OverBudget = budgets.OverBudget
pub type Usage = chunks.Usage
pub type PartSize = links.PartSize

pub unique type Arenas {
  // Pools number their chunks alike, so only this tells one's holders and parts from another's.
  id: Int,
  chunks: Chunks,
  groups: Groups,
  // An arena is known by its first chunk. At that chunk's id, this has the one that it's filling.
  filling: List<ChunkId> = [],
  // At the same id, whether the arena's holders are setters. This only reaches as far as it's been
  // needed, so that a pool without budgets has no more memory to go through.
  setters: List<Bool> = [],
  // These are kept so that an adoption needn't allocate.
  tree_copier: TreeCopier = TreeCopier(),
  walk: Walk = Walk(),
  // Every live part. The code keeps no such list.
  parts: ProofOnly<List<Extent>> = proof_only([]),
}
  claim every pub method except [bytes] { @id == old @id }
  claim every pub method except [bytes, open, reset, set_budget, remove_budget] {
    @setters == old @setters
  }
  // A call that can change the pool uses its walk, and doesn't pay to set up another.
  claim every pub method except [bytes, weigh] { Walk.new never called }

// Keeps an arena alive, along with all that are fused with it. It can't be copied or dropped, so
// each one is released exactly once.
pub unique type Holder { arena: ChunkId, pool_id: Int } must finish

// Refers to a piece of a message, which has some bytes and some links to other parts. It can be
// copied freely, and doesn't keep its arena alive.
pub type Part { extent: Extent, stamp: Stamp, pool_id: Int }

pub Part is Equal

// Makes a pool with a random id. Up to `spare_limit` bytes of returned chunks are kept for reuse,
// and the rest are freed.
pub fn Arenas.new(spare_limit: Size = default_spare_limit) -> Arenas uses Random {
  claim result.is_valid() and result.usage() == Usage {}
  claim every id: Int { not result.groups.has(id) }

  Arenas.with_id(clock.random_id(Int.max_value()), spare_limit)
}

// Makes a pool without using Random. No other pool may have the same id, even one that has ended,
// or each could mistake the other's holders and parts for its own.
pub fn Arenas.with_id(id: Int, spare_limit: Size = default_spare_limit) -> Arenas {
  claim result.is_valid() and result.usage() == Usage {} and result.id == id
  claim every chunk: Int { not result.groups.has(chunk) }

  Arenas { id, chunks: Chunks.new(spare_limit), groups: Groups.new() }
}

// Whether a holder came from this pool.
pub fn Arenas.owns(self, holder: Holder) -> Bool { holder.pool_id == @id }

pub fn Arenas.usage(self) -> Usage { @chunks.usage }

// The claims here and throughout pool/ are written in these terms.

pub spec fn Arenas.is_valid(self) -> Bool {
  @books().is_valid() and are_sound(@chunks, @groups, @parts)
}

// Whether a holder's arena is in use in this pool.
pub spec fn Arenas.has_holder(self, holder: Holder) -> Bool { @books().has_arena(holder.arena) }

pub spec fn Arenas.accepts(self, holder: Holder) -> Bool { @is_valid() and @has_holder(holder) }

internal spec fn Arenas.group_of(self, holder: Holder) -> Int { @groups.group_of(holder.arena) }

internal spec fn Arenas.has_made(self, part: Part) -> Bool { part.pool_id == @id }

// Whether a part is live, and is one of this pool's.
pub spec fn Arenas.has_part(self, part: Part) -> Bool {
  @has_made(part)
    and @parts.has(part.extent)
    and @chunks.chunk(part.extent.chunk()).stamp == part.stamp
}

internal spec fn Arenas.group_of_part(self, part: Part) -> Int {
  @groups.group_of(part.extent.chunk())
}

// A part's bytes, and where its links lead.
internal spec fn Arenas.contents(self, part: Part) -> Contents {
  layout.contents(@chunks, part.extent)
}

// Only the walk's tables may differ, which hold nothing that a later walk reads.
internal spec fn Arenas.is_same_but_for_walk(self, other: Arenas) -> Bool {
  identical(self, Arenas { ..other, walk: @walk })
}

// Every holder is still good, and every part is live and as it was.
spec fn Arenas.has_kept(self, before: Arenas) -> Bool {
  @books().has_kept(before.books()) and @has_parts_of(before)
}

spec fn Arenas.has_parts_of(self, before: Arenas) -> Bool {
  every part in before.parts { @has_same_part(before, part) }
}

spec fn Arenas.has_same_part(self, before: Arenas, part: Extent) -> Bool {
  @parts.has(part) and layout.contents(@chunks, part) == layout.contents(before.chunks, part)
}
