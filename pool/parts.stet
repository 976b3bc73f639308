// Reading and changing a part's bytes and links.

part of arenas

pub fn Part.size(self) -> Size { @extent.size() }

pub fn Part.link_count(self) -> Size { @extent.link_count() }

// Whether two live parts are of one arena, which shows that they're in one group without a search.
fn Part.is_beside(self, other: Part) -> Bool { @stamp == other.stamp }

// Whether a part is this pool's, and hasn't been ended by a release or a reset. Once false, this
// stays false.
pub fn Arenas.is_live(self, part: Part) -> Bool {
  part.pool_id == @id and @chunks.has_stamp(part.extent.chunk(), part.stamp)
}

// Returns a part's own bytes and not a copy, so they can be changed in place.
pub fn Arenas.bytes(self, part: Part) -> edit [u8] {
  require @is_live(part)

  start = part.extent.start() + part.link_count() * link_size
  @chunks.at(part.extent.chunk()).bytes[start..start + part.size()]
}

// A function that lends a place can't have a claim, so this is the one for `bytes`.
pub proof fn bytes_are_contents(pool: Arenas, part: Part) {
  require pool.is_valid(), pool.has_part(part)

  claim pool.is_live(part) and pool.bytes(part) == pool.contents(part).bytes
}

// Whether both parts are live and in one group, so that neither can outlast the other.
pub fn Arenas.can_link(self, a: Part, b: Part) -> Bool {
  claim if @is_valid() and @has_part(a) and @has_part(b) {
    result == (@group_of_part(a) == @group_of_part(b))
  }

  @is_live(a) and @is_live(b) and @groups.are_joined(a.extent.chunk(), b.extent.chunk())
}

// Points one of a part's links at `child`. It panics if they're in different groups.
pub fn Arenas.link(edit self, parent: Part, index: Int, child: Part) {
  require @is_live(parent), @is_live(child), 0 <= index < parent.link_count()

  spec is_valid_call =
    (old self).is_valid() and (old self).has_part(parent) and (old self).has_part(child)

  claim if is_valid_call {
    @has_changed(old self, parent.extent)
      and @contents(parent) == (old self).contents(parent).with_link(index, child.extent)
  }

  if not (child.is_beside(parent) or @can_link(parent, child)) {
    panic("a link between two groups could dangle, so adopt the child first")
  }

  links.store(edit link_slot(edit @chunks, parent.extent, index), child.extent)
  proof if is_valid_call {
    link_is_set(old self, self, parent.extent, index, child.extent)
  }
}

// Empties one of a part's links.
pub fn Arenas.unlink(edit self, parent: Part, index: Int) {
  require @is_live(parent), 0 <= index < parent.link_count()

  spec is_valid_call = (old self).is_valid() and (old self).has_part(parent)

  claim if is_valid_call {
    @has_changed(old self, parent.extent)
      and @contents(parent) == (old self).contents(parent).with_link(index, links.missing)
  }

  links.store(edit link_slot(edit @chunks, parent.extent, index), links.missing)
  proof if is_valid_call {
    link_is_set(old self, self, parent.extent, index, links.missing)
  }
}

// Follows one of a part's links, or returns none if it's empty.
pub fn Arenas.child(self, parent: Part, index: Int) -> Part? {
  require @is_live(parent), 0 <= index < parent.link_count()

  spec is_valid_call = @is_valid() and @has_part(parent)
  spec written = @contents(parent).link(index)

  claim if is_valid_call { (result is none) == written.is_missing() }
  claim if is_valid_call and result is some(found) {
    found.extent == written and @has_part(found) and @group_of_part(found) == @group_of_part(parent)
  }

  proof if is_valid_call {
    layout.link_is_read(@chunks.chunk(parent.extent.chunk()).bytes, parent.extent, index)
    prove is_linked(@chunks, @groups, @parts, parent.extent)
  }

  target = links.load(link_slot(@chunks, parent.extent, index))
  if target.is_missing() { return none }
  @chunks.at(target.chunk()).prefetch_after(target.start() + chunks.cache_line)
  @part_at(target)
}

fn Arenas.part_at(self, extent: Extent) -> Part {
  Part { extent, stamp: @chunks.at(extent.chunk()).stamp, pool_id: @id }
}

inline fn link_slot(memory: Chunks, parent: Extent, index: Int) -> edit [u8] {
  start = parent.start() + index * link_size
  memory.at(parent.chunk()).bytes[start..start + link_size]
}

// The claims above are written in these terms.

// Nothing has changed but what's in one part.
spec fn Arenas.has_changed(self, before: Arenas, part: Extent) -> Bool {
  @is_valid()
    and @books().has_kept(before.books())
    and identical(@groups, before.groups)
    and @usage() == before.usage()
    and @parts == before.parts
    and every other in before.parts { other == part or @has_same_part(before, other) }
}
