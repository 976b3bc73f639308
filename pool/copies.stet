// Copies a part, with all that it links to, into an arena of another group.

part of arenas

// Copies a part of another group, with all that it links to, by the tree copier if that works.
inline fn Arenas.copy_message(edit self, holder: Holder, root: Extent) -> Extent {
  spec is_valid_call = (old self).can_copy(holder, root)

  claim if is_valid_call { @has_copied(old self, holder, root, result) }

  if @try_copy_tree(holder, root) is some(root_copy) { return root_copy }
  spec scribbled = self
  root_copy = @copy_all(holder, root)
  proof if is_valid_call {
    scribbles_dont_show(old self, scribbled, self, holder, root, root_copy)
  }

  root_copy
}

// Does just what `copy_all` would, or else returns none, having only written in free space.
inline fn Arenas.try_copy_tree(edit self, holder: Holder, root: Extent) -> Extent? {
  spec is_valid_call = (old self).can_copy(holder, root)

  claim if is_valid_call {
    if result is some(root_copy) {
      @has_copied(old self, holder, root, root_copy)
    } else {
      @has_scribbled(old self, holder)
    }
  }

  id = @filling[holder.arena]
  start = @chunks.at(id).used

  // The bytes are taken out meanwhile, so that they can be written while the other chunks are read.
  var target = @chunks.at(id).bytes.take()
  spec memory = @chunks
  outcome = @tree_copier.try_copy(@chunks, root, edit target, id, start)
  @chunks.at(id).bytes = target
  end = outcome else {
    proof if is_valid_call { scribbling_is_harmless(old self, self, holder) }
    return none
  }

  @chunks.at(id).used = end
  root_copy = Extent(id, start, root.size(), root.link_count())
  spec made = @tree_copier.made
  @parts = proof_only(@parts + made.copies)
  proof if is_valid_call {
    other_chunks_suffice(old self, memory, id, root, made)
    row_is_drafted((old self).books(), @books(), holder.arena, made)
    copies_are_sound(old self, self, holder, root, made)
    unfold made.is_whole(memory, root)
  }

  root_copy
}

// Copies a part of another group, with all that it links to, into the holder's arena. Each copy's
// links start out leading to the originals, and are replaced as the walk comes to them.
fn Arenas.copy_all(edit self, holder: Holder, root: Extent) -> Extent {
  spec is_valid_call = (old self).accepts(holder) and (old @parts).has(root)

  claim if is_valid_call { @has_copied(old self, holder, root, result) }

  spec (before, memory) = (@books(), @chunks)
  proof if is_valid_call { valid_parts(self) }

  root_copy = @copy_part(holder, root)
  spec var plain = search.begin(root),
    draft = Draft {}.place(root, root_copy, layout.contents(memory, root))
  proof if is_valid_call {
    search.draft_begins(memory, root, root_copy)
    copy_is_placed(before, before, @books(), holder.arena, Draft {}, root, root_copy)
  }

  if root.link_count() > 0 {
    var progress = @walk.begin(root, root_copy)
    while @walk.next_link(edit progress) is some((parent, index)) {
      invariant if is_valid_call {
        draft.follows(plain, memory, root)
          and @books().has_drafted(before, holder.arena, draft)
          and keeps_up_with(@walk, progress, draft)
          and draft.copies.first() == root_copy
          and every part in draft.originals { (old @parts).has(part) }
      }

      child = links.load(link_slot(@chunks, parent, index))
      spec (was, step, link) = (draft, plain, plain.next_link())
      proof if is_valid_call {
        child_is_read(old self, @books(), holder.arena, was, step, root)
        prove child == step.next_child(memory)
        if not step.is_new(child) { search.draft_passes(was, step, memory, root) }
      }

      spec plain = plain.step(memory)
      spec draft = draft.skip()

      // Passing a link changes no copy. Without this step, the proof takes a long search.
      prove if is_valid_call { @books().has_drafted(before, holder.arena, draft) }
      if child.is_missing() { continue }
      child_copy = @walk.find(child) else {
        spec ready = @books()
        placed = @copy_part(holder, child)
        @walk.add(edit progress, child, placed)
        proof if is_valid_call {
          search.draft_grows(was, step, memory, root, placed)
          copy_is_placed(before, ready, @books(), holder.arena, draft, child, placed)
        }

        spec draft = draft.place(child, placed, layout.contents(memory, child))
        placed
      }

      prove if is_valid_call {
        draft.redirect(link, child_copy).follows(plain, memory, root)
      }

      spec unlinked = @books()
      proof if is_valid_call { chunks.valid_chunks(@chunks) }
      links.store(edit link_slot(edit @chunks, parent, index), child_copy)
      proof if is_valid_call {
        copy_is_linked(before, unlinked, @books(), holder.arena, draft, link, child_copy)
      }

      spec draft = draft.redirect(link, child_copy)
    }

    @walk.end()
  }

  @parts = proof_only(@parts + draft.copies)
  proof if is_valid_call {
    search.draft_ends(draft, plain, memory, root)
    copies_are_sound(old self, self, holder, root, draft)
  }

  root_copy
}

inline fn Arenas.copy_part(edit self, holder: Holder, original: Extent) -> Extent {
  spec before = (old self).books()
  spec is_valid_call = before.accepts(holder.arena) and is_allocated(before.chunks, original)

  claim layout.have_one_shape(original, result)
  claim if is_valid_call {
    @books().has_placed(before, holder.arena, result)
      and layout.contents(@chunks, result) == layout.contents(before.chunks, original)
  }

  (from, footprint) = (original.start(), original.footprint())
  id = @chunk_with_room(holder, footprint)
  spec ready = @books()
  start = @chunks.edit_two(id, original.chunk(), (edit target, edit source) => {
    target.append(zeros: 0, source.bytes[from..from + footprint])
  })

  placed = Extent(id, start, original.size(), original.link_count())
  proof if is_valid_call {
    appending_places(before, ready, @books(), holder.arena, placed)
    layout.same_bytes_read_alike(
      before.chunks.chunk(original.chunk()).bytes,
      original,
      @chunks.chunk(id).bytes,
      placed,
    )
  }

  placed
}

// The claims above are written in these terms.

spec fn Arenas.can_copy(self, holder: Holder, root: Extent) -> Bool {
  @accepts(holder) and @parts.has(root) and @groups.group_of(root.chunk()) != @group_of(holder)
}

// The holder's group has gained a copy of `root` and all that it links to, for just the forecast
// cost. No other group has changed.
spec fn Arenas.has_copied(
  self,
  before: Arenas,
  holder: Holder,
  root: Extent,
  root_copy: Extent,
) -> Bool {
  added = @usage().live_bytes - before.usage().live_bytes
  @is_valid()
    and @has_kept(before)
    and @books().has_grown(before.books(), holder.arena)
    and added == cost_of_copy(before.chunks, before.books().filling_of(holder.arena), root)
    and @parts.has(root_copy)
    and @groups.group_of(root_copy.chunk()) == before.group_of(holder)
    and @has_whole_copy(before, root, root_copy)
}

// Each part that was reached has a new one of its own, with the same bytes. Where the original
// links to a part, the new one links to that part's copy.
spec fn Arenas.has_whole_copy(self, before: Arenas, root: Extent, root_copy: Extent) -> Bool {
  originals = search.reached(before.chunks, root)
  copies = @parts[min(before.parts.size, @parts.size)..]
  originals.first() == root
    and copies.first() == root_copy
    and copies.size == originals.size
    and search.is_closed(before.chunks, originals)
    and layout.are_all_apart(copies)
    and (every earlier in before.parts {
      every part in copies { layout.are_apart(earlier, part) }
    })
    and every number, original in originals {
      layout.have_one_shape(original, copies[number])
        and layout.contents(@chunks, copies[number])
          == search.relinked(layout.contents(before.chunks, original), originals, copies)
    }
}

// Only free space has changed, so the same copy would still cost the same.
spec fn Arenas.has_scribbled(self, before: Arenas, holder: Holder) -> Bool {
  @is_valid()
    and @has_kept(before)
    and @parts == before.parts
    and identical(@groups, before.groups)
    and @usage() == before.usage()
    and @books().outlook(holder.arena) == before.books().outlook(holder.arena)
}
