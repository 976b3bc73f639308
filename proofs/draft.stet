// A copy that's under way, as plain lists. Both ways of copying take these same steps, and each
// only has to show that its bytes agree with the lists.

part of search

pub spec data Draft {
  originals: List<Extent> = [],
  copies: List<Extent> = [],
  // What each copy has in it. A link that hasn't been followed still leads to an original.
  contents: List<Contents> = [],
  // The copies' links that are left to follow.
  pending: List<Slot> = [],
}

pub spec fn Draft.place(self, original: Extent, placed: Extent, contents: Contents) -> Draft {
  Draft {
    originals: @originals + [original],
    copies: @copies + [placed],
    contents: @contents + [contents],
    pending: @pending + walk.slots_of(placed),
  }
}

pub spec fn Draft.skip(self) -> Draft {
  Draft { ..self, pending: @pending[min(1, @pending.size)..] }
}

pub spec fn Draft.redirect(self, link: Link, target: Extent) -> Draft {
  if not (0 <= link.number < @contents.size) { return self }
  Draft {
    ..self,
    contents: @contents.with_item_at(
      link.number,
      @contents[link.number].with_link(link.index, target),
    ),
  }
}

// Whether each part that's reached has one copy, which has its bytes and links to the other copies
// just as it links to their originals.
pub spec fn Draft.is_whole(self, memory: Chunks, root: Extent) -> Bool {
  opaque

  @originals == reached(memory, root)
    and @originals.first() == root
    and is_closed(memory, @originals)
    and @contents == @originals.map(
      original => relinked(layout.contents(memory, original), @originals, @copies)
    )
}

pub spec fn relinked(contents: Contents, originals: [Extent], copies: [Extent]) -> Contents {
  Contents { ..contents, links: contents.links.map(child => image(originals, copies, child)) }
}

pub spec fn image(originals: [Extent], copies: [Extent], child: Extent) -> Extent {
  if not child.is_missing() and originals.find(child) is some(number) {
    part_at(copies, number)
  } else {
    child
  }
}

pub spec fn Draft.follows(self, search: Search, memory: Chunks, root: Extent) -> Bool {
  opaque

  search.is_from(memory, root)
    and @originals == search.parts
    and @copies.size == @originals.size
    and @contents.size == @originals.size
    and @pending == search.pending(@copies)
    and every number, contents in @contents {
      contents == search.contents_so_far(memory, @copies, number)
    }
}

spec fn Search.contents_so_far(self, memory: Chunks, copies: [Extent], number: Int) -> Contents {
  opaque

  was = layout.contents(memory, part_at(@parts, number))
  Contents {
    bytes: was.bytes,
    links: range_list(0, was.links.size).map(index => {
      if @has_followed(number, index) {
        image(@parts, copies, was.link(index))
      } else {
        was.link(index)
      }
    }),
  }
}

pub proof fn draft_begins(memory: Chunks, root: Extent, placed: Extent) {
  require placed.link_count() == root.link_count()

  claim Draft {}.place(root, placed, layout.contents(memory, root))
    .follows(begin(root), memory, root)
}

// What the next link to follow is.
pub proof fn draft_goes_on(draft: Draft, search: Search, memory: Chunks, root: Extent) {
  require draft.follows(search, memory, root), not draft.pending.is_empty()

  spec link = search.next_link()

  claim not search.is_done() and draft.originals == search.parts
  claim 0 <= link.number < draft.originals.size
  claim draft.originals.size == draft.copies.size == draft.contents.size
  claim 0 <= link.index < draft.originals[link.number].link_count()
  claim draft.pending[0] == Slot { part: draft.copies[link.number], index: link.index }
  claim draft.contents[link.number].link(link.index) == search.next_child(memory)
}

// A step changes one link of one copy, whatever copy it may add.
proof fn contents_step(
  search: Search,
  memory: Chunks,
  root: Extent,
  copies: [Extent],
  more: [Extent],
  number: Int,
) {
  spec next = search.step(memory)
  spec link = search.next_link()
  spec was = search.contents_so_far(memory, copies, number)

  require search.is_from(memory, root), not search.is_done()
  require 0 <= number < search.parts.size == copies.size

  claim next.contents_so_far(memory, copies + more, number)
    == if number == link.number {
      was.with_link(link.index, image(next.parts, copies + more, search.next_child(memory)))
    } else {
      was
    }

  part = search.parts[number]
  original = layout.contents(memory, part)

  prove every index in 0..part.link_count() {
    if search.has_followed(number, index) {
      image(next.parts, copies + more, original.link(index))
        == image(search.parts, copies, original.link(index))
    }
  }
}

// The link is empty, or leads to a part that has a copy already.
pub proof fn draft_passes(draft: Draft, search: Search, memory: Chunks, root: Extent) {
  spec child = search.next_child(memory)
  spec target = image(draft.originals, draft.copies, child)

  require draft.follows(search, memory, root),
    not draft.pending.is_empty(),
    not search.is_new(child)

  claim draft.skip().redirect(search.next_link(), target).follows(search.step(memory), memory, root)
  claim if child.is_missing() {
    draft.skip().redirect(search.next_link(), target) == draft.skip()
  }

  claim every number, original in draft.originals {
    if original == child and not child.is_missing() { target == part_at(draft.copies, number) }
  }

  draft_goes_on(draft, search, memory, root)
  pending_steps(search, memory, root, draft.copies, child)
}

// The link leads to a part that hasn't been met.
pub proof fn draft_grows(
  draft: Draft,
  search: Search,
  memory: Chunks,
  root: Extent,
  placed: Extent,
) {
  spec child = search.next_child(memory)
  spec grown = draft.skip()
    .redirect(search.next_link(), placed)
    .place(child, placed, layout.contents(memory, child))

  require draft.follows(search, memory, root), not draft.pending.is_empty(), search.is_new(child)
  require placed.link_count() == child.link_count()

  claim grown.follows(search.step(memory), memory, root)

  draft_goes_on(draft, search, memory, root)
  search_steps(search, memory, root)
  pending_steps(search, memory, root, draft.copies, placed)
  next = search.step(memory)
  prove every number in 0..draft.contents.size {
    grown.contents[number] == next.contents_so_far(memory, grown.copies, number)
  } by {
    contents_step(search, memory, root, draft.copies, [placed], number)
  }
}

pub proof fn draft_ends(draft: Draft, search: Search, memory: Chunks, root: Extent) {
  require draft.follows(search, memory, root),
    draft.pending.is_empty(),
    draft.originals.size <= 1 << 56

  claim draft.is_whole(memory, root)

  search_ends(search, memory, root)

  prove every number, part in search.parts {
    draft.contents[number] == relinked(layout.contents(memory, part), draft.originals, draft.copies)
  }
}
