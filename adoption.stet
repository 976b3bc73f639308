// Adoption brings a part, with all that it links to, into a holder's group, by copying or by
// fusing.

part of arenas

// How much the adopter's `retained_bytes` grows under each choice.
pub data Costs {
  // The new chunks that a copy needs. This is 0 if it fits in the chunk that the arena is filling.
  if_copied: Int,
  // All the chunks of the part's group. This is 0 if the adopter is already in that group.
  if_fused: Int,
}

pub type Choice = copied | fused

// `part` is in the adopter's group. It's the original after fusing, and otherwise the copy.
pub data Adoption { part: Part, choice: Choice, costs: Costs }

// Makes a part, and all that it links to, last as long as the holder's group. It fuses the two
// groups if that retains at most `limit` extra bytes, and otherwise copies.
pub fn Arenas.adopt(edit self, holder: Holder, part: Part, limit: Size) -> Adoption {
  require @is_live(part)

  claim result.costs == (old self).weigh(holder, part)
  claim (result.choice == :copied) == (result.costs.if_fused > limit)
  claim if result.choice == :fused { result.part == part and identical(@chunks, old @chunks) }

  outline = @outline(part.extent)
  costs = @costs(holder, part, outline)
  if costs.if_fused > limit {
    return Adoption { part: @copy_outline(holder, outline), choice: :copied, costs }
  }

  @groups.join(holder.arena, part.extent.chunk())
  Adoption { part, choice: :fused, costs }
}

// Reports what adopting a part would retain, and changes nothing.
pub fn Arenas.weigh(self, holder: Holder, part: Part) -> Costs {
  require @is_live(part)

  @costs(holder, part, @outline(part.extent))
}

fn Arenas.costs(self, holder: Holder, part: Part, outline: Outline) -> Costs {
  source = part.extent.chunk()

  Costs {
    if_copied: @bytes_to_place(holder, outline.extents),
    if_fused: if @groups.are_joined(holder.arena, source) { 0 } else { @groups.bytes(source) },
  }
}

// The bytes of the chunks that the arena would add, if it allocated these parts in this order.
fn Arenas.bytes_to_place(self, holder: Holder, extents: [Extent]) -> Int {
  filling = @chunks.at(@filling[holder.arena])
  var capacity = filling.capacity(), room = filling.room(), added = 0
  for extent in extents {
    footprint = links.footprint(extent.size(), extent.link_count())
    if footprint <= room {
      room -= footprint
      continue
    }

    plan = growth.plan(capacity, footprint)
    added += plan.capacity
    if plan.is_shared {
      (capacity, room) = (plan.capacity, plan.capacity - footprint)
    }
  }

  added
}

// A part and all that it reaches. Each is listed once, however many links lead to it.
type Outline {
  // The part itself is first.
  extents: List<Extent>,
  // For each link of each extent in turn, its target's position in `extents`.
  targets: List<Int?> = [],
}

// Up to this many extents, searching the list is faster than building a hash table.
const short_outline = 32

// The search is breadth first, so that a long chain can't overflow the stack.
fn Arenas.outline(self, root: Extent) -> Outline {
  var outline = Outline { extents: [root] }, keys = Map<u64, ()>(), visited = 0
  while visited < outline.extents.size {
    parent = outline.extents[visited]
    visited += 1
    for index in 0..Int(parent.link_count()) {
      child = links.load(@link_slot(parent, index))
      if child.is_missing() {
        outline.targets.push(none)
        continue
      }

      position = position_of(child, outline.extents, edit keys)
      if position == outline.extents.size { outline.extents.push(child) }
      outline.targets.push(position)
    }
  }

  outline
}

// Returns where `extent` is in `extents`, or their size if it's new and so is about to be pushed.
// Once the list is long, `keys` has an entry for each extent, in the same order.
fn position_of(extent: Extent, extents: [Extent], edit keys: Map<u64, ()>) -> Int {
  if extents.size <= short_outline { return extents.find(extent) else extents.size }
  for listed in extents[keys.size..] { keys[listed.key()] = () }
  keys.position_or_insert(extent.key(), ())
}

// Copies parts from another group into the holder's arena, and returns the copy of the first.
fn Arenas.copy_outline(edit self, holder: Holder, take outline: Outline) -> Part {
  var copies = take outline.extents
  for edit extent in copies { extent = @copy_bytes(holder, extent) }

  var next_target = 0
  for parent in copies {
    for index in 0..Int(parent.link_count()) {
      target = outline.targets[next_target].map(position => copies[position]) else links.missing
      links.store(edit @link_slot(parent, index), target)
      next_target += 1
    }
  }

  @part_at(copies[0])
}

// The copy's links still lead to the original's children, so the caller has to replace them.
fn Arenas.copy_bytes(edit self, holder: Holder, original: Extent) -> Extent {
  footprint = links.footprint(original.size(), original.link_count())
  chunk = @chunk_with_room(holder, footprint)
  start = @chunks.at(chunk).used
  @chunks.append_from(chunk, original.chunk(), original.start(), footprint)
  Extent(chunk, start, original.size(), original.link_count())
}
