// The plain version of a breadth-first search through a message, one link at a time. The forecast
// and both ways of copying are each proved to follow it, and so to agree with one another.

part draft

import ../chunks { Chunks }
import ../links { Extent }
import ../walk { Slot }
import ./layout { Contents }

// One link of the part that has this number in the search.
pub spec data Link { number: Int, index: Int }

pub spec data Search {
  // Each part that has been met, once.
  parts: List<Extent> = [],
  // All of their links, in the order that they're followed.
  queue: List<Link> = [],
  // Where each part's links begin in the queue.
  firsts: List<Int> = [],
  followed: Int = 0,
}

// A part and all that it links to, in the order that a copy places them.
pub spec fn reached(memory: Chunks, root: Extent) -> List<Extent> {
  opaque

  after_steps(memory, root, most_steps()).parts
}

// No list is long enough for a search to take more, since a part has under 2^32 links.
spec fn most_steps() -> Int { 1 << (56 + 32) }

spec fn after_steps(memory: Chunks, root: Extent, steps: Int) -> Search {
  decreases steps

  if steps <= 0 { begin(root) } else { after_steps(memory, root, steps - 1).step(memory) }
}

pub spec fn begin(root: Extent) -> Search { Search {}.meet(root) }

pub spec fn Search.step(self, memory: Chunks) -> Search {
  opaque

  if @is_done() { return self }
  next = Search { ..self, followed: @followed + 1 }
  if @is_new(@next_child(memory)) { next.meet(@next_child(memory)) } else { next }
}

spec fn Search.meet(self, part: Extent) -> Search {
  Search {
    parts: @parts + [part],
    queue: @queue
      + range_list(0, part.link_count()).map(index => Link { number: @parts.size, index }),
    firsts: @firsts + [@queue.size],
    followed: @followed,
  }
}

pub spec fn Search.is_done(self) -> Bool { @followed >= @queue.size }

pub spec fn Search.is_new(self, child: Extent) -> Bool {
  not child.is_missing() and not @parts.has(child)
}

pub spec fn Search.next_link(self) -> Link {
  @queue.get(@followed) else Link { number: 0, index: 0 }
}

pub spec fn Search.next_child(self, memory: Chunks) -> Extent {
  layout.contents(memory, part_at(@parts, @next_link().number)).link(@next_link().index)
}

pub spec fn part_at(parts: [Extent], number: Int) -> Extent { parts.get(number) else links.missing }

// Whether this is where the search from `root` has got to.
pub spec fn Search.is_from(self, memory: Chunks, root: Extent) -> Bool {
  opaque

  self == after_steps(memory, root, @followed)
    and @is_valid()
    and @parts[0] == root
    and @has_no_repeats()
    and @has_met_children(memory)
}

spec fn Search.is_valid(self) -> Bool {
  0 < @parts.size == @firsts.size
    and 0 <= @followed <= @queue.size <= @parts.size << 32
    and @has_links()
    and @has_firsts()
}

pub spec fn Search.has_links(self) -> Bool {
  @firsts.size == @parts.size and every at, link in @queue {
    0 <= link.number < @parts.size
      and 0 <= link.index < @parts[link.number].link_count()
      and @firsts[link.number] + link.index == at
  }
}

spec fn Search.has_firsts(self) -> Bool {
  @firsts.size == @parts.size and every number, part in @parts {
    every index in 0..part.link_count() {
      @queue.get(@firsts[number] + index) == Link { number, index }
    }
  }
}

spec fn Search.has_no_repeats(self) -> Bool { have_no_repeats(@parts) }

pub spec fn have_no_repeats(parts: [Extent]) -> Bool {
  every j in 0..parts.size {
    every i in 0..j { parts[i] != parts[j] }
  }
}

spec fn Search.has_followed(self, number: Int, index: Int) -> Bool {
  (@firsts.get(number) else 0) + index < @followed
}

spec fn Search.has_met_children(self, memory: Chunks) -> Bool {
  every number, part in @parts {
    every index in 0..part.link_count() {
      if @has_followed(number, index) { not @is_new(layout.contents(memory, part).link(index)) }
    }
  }
}

pub proof fn search_steps(search: Search, memory: Chunks, root: Extent) {
  require search.is_from(memory, root), not search.is_done()

  spec next = search.step(memory)
  spec child = search.next_child(memory)
  spec link = search.next_link()

  claim next.is_from(memory, root) and next.followed == search.followed + 1
  claim 0 <= link.number < search.parts.size
    and 0 <= link.index < search.parts[link.number].link_count()
  claim next.parts == if search.is_new(child) { search.parts + [child] } else { search.parts }
  claim next.queue.size
    == search.queue.size + if search.is_new(child) { child.link_count() } else { 0 }
}

proof fn search_stays(memory: Chunks, root: Extent, steps: Int, more: Int) {
  require 0 <= steps <= more, after_steps(memory, root, steps).is_done()
  decreases more

  claim after_steps(memory, root, more) == after_steps(memory, root, steps)

  if more > steps { search_stays(memory, root, steps, more - 1) }
}

pub proof fn search_ends(search: Search, memory: Chunks, root: Extent) {
  require search.is_from(memory, root), search.is_done(), search.parts.size <= 1 << 56

  claim search.parts == reached(memory, root)

  search_stays(memory, root, search.followed, most_steps())
}

proof fn search_only_adds(memory: Chunks, root: Extent, steps: Int, more: Int) {
  require 0 <= steps <= more
  decreases more

  spec earlier = after_steps(memory, root, steps).parts
  spec later = after_steps(memory, root, more).parts

  claim earlier.size <= later.size and later[..earlier.size] == earlier

  if more > steps { search_only_adds(memory, root, steps, more - 1) }
}

// A search that's cut short has met the first of the parts that a whole one would.
pub proof fn search_leads_on(search: Search, memory: Chunks, root: Extent) {
  require search.is_from(memory, root), search.parts.size <= 1 << 56

  spec all = reached(memory, root)

  claim search.parts.size <= all.size and all[..search.parts.size] == search.parts

  search_only_adds(memory, root, search.followed, most_steps())
}

// The links that are left to follow, where a walk has put their parts.
pub spec fn Search.pending(self, placements: [Extent]) -> List<Slot> {
  opaque

  @queue[@followed.clamp(0, @queue.size)..].map(link => Slot {
    part: part_at(placements, link.number),
    index: link.index,
  })
}

pub proof fn pending_ends(search: Search, memory: Chunks, root: Extent, placements: [Extent]) {
  require search.is_from(memory, root)

  spec link = search.next_link()

  claim search.pending(placements).is_empty() == search.is_done()
  claim search.is_done()
    or search.pending(placements)[0]
      == Slot { part: part_at(placements, link.number), index: link.index }
}

pub proof fn pending_steps(
  search: Search,
  memory: Chunks,
  root: Extent,
  placements: [Extent],
  placed: Extent,
) {
  spec child = search.next_child(memory)
  spec rest = search.pending(placements)[1..]

  require search.is_from(memory, root), not search.is_done(), placements.size == search.parts.size
  require placed.link_count() == child.link_count()

  claim search.pending(placements).size > 0
  claim if search.is_new(child) {
    search.step(memory).pending(placements + [placed]) == rest + walk.slots_of(placed)
  } else {
    search.step(memory).pending(placements) == rest
  }
}

// Whether a list has all that its own parts link to.
pub spec fn is_closed(memory: Chunks, parts: [Extent]) -> Bool {
  every part in parts {
    every child in layout.contents(memory, part).links { child.is_missing() or parts.has(child) }
  }
}

// A search never leaves a closed list of parts, and so nothing outside them can affect it.
proof fn search_stays_within(
  memory: Chunks,
  other: Chunks,
  parts: [Extent],
  root: Extent,
  steps: Int,
) {
  require parts.has(root), is_closed(memory, parts)
  require every part in parts {
    layout.contents(other, part) == layout.contents(memory, part)
  }

  decreases steps

  spec search = after_steps(memory, root, steps)

  claim search == after_steps(other, root, steps) and search.is_from(memory, root)
  claim every part in search.parts { parts.has(part) }

  if steps <= 0 { return }

  search_stays_within(memory, other, parts, root, steps - 1)
  before = after_steps(memory, root, steps - 1)
  if not before.is_done() { search_steps(before, memory, root) }
}

pub proof fn reached_is_within(memory: Chunks, other: Chunks, parts: [Extent], root: Extent) {
  require parts.has(root), is_closed(memory, parts)
  require every part in parts {
    layout.contents(other, part) == layout.contents(memory, part)
  }

  claim reached(other, root) == reached(memory, root) and have_no_repeats(reached(memory, root))
  claim every part in reached(memory, root) { parts.has(part) }

  search_stays_within(memory, other, parts, root, most_steps())
}
