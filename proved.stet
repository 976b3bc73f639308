// This file is only here for its proofs. It has no "pub module" line, so users can't import it.
//
// Most of the package's claims are only for a valid pool, and for its own holders and parts. A
// Session shows that this is no gap. It keeps all that one pool has returned, and it has a method
// for each call that changes a pool or returns a part. Nothing else gets past a call's `require`,
// as `pools_disown_each_other` shows. proved_terms.stet defines the terms that only this file uses.
import ./arenas { Arenas, Costs, Holder, Part, UnweighedAdoption }

// Whether a call is made by its plain form, or by the one that reports a refusal.
pub type Form = plain | trying

pub unique type Session {
  pool: Arenas,
  // Every holder that hasn't been released.
  holders: List<Holder> = [],
  // Every part that the pool has ever returned.
  parts: List<Part> = [],
}
  // The conditions of the package's claims always hold.
  claim @pool.is_valid() and every holder in @holders { @pool.has_holder(holder) }
  claim every part in @parts { @pool.has_part(part) or @pool.has_expired(part) }
  // All that the pool has returned has its id.
  claim every holder in @holders { @pool.owns(holder) }
  claim every part in @parts { @pool.has_made(part) }
  // A group's count is the number of holders that it really has.
  claim @pool.counts(@holders)
  // A part that has ended never comes back, whatever uses its memory next.
  claim every method {
    every part in old @parts {
      if (old @pool).has_expired(part) { @pool.has_expired(part) }
    }
  }
  // No other call ends a part, or changes its bytes or its links.
  claim every method except [release, reset, overwrite, link, unlink] {
    every part in old @parts { @pool.has_kept_part(old @pool, part) }
  }
  // No other call changes a budget, or takes one away.
  claim every method except [set_budget, remove_budget, fuse, reset] {
    every holder in @holders {
      if (old @pool).has_holder(holder) and (old @pool).budget_of(holder) is not none {
        @pool.budget_of(holder) == (old @pool).budget_of(holder)
      }
    }
  }
  // No other call puts a group that has several holders under a budget.
  claim every method except [set_budget, fuse] {
    every holder in @holders { @pool.has_left_unbudgeted(old @pool, holder) }
  }
  // No other call makes a setter of a guest, or a guest of a setter.
  claim every method except [set_budget, remove_budget] {
    every holder in old @holders { @pool.is_setter(holder) == (old @pool).is_setter(holder) }
  }
  // A call that's refused might as well not have been made.
  claim every method {
    if fails {
      @pool.is_same_but_for_walk_and_paths(old @pool)
        and identical(@holders, old @holders)
        and @parts == old @parts
    }
  }

pub fn Session.new(spare_limit: Size) -> Session { Session { pool: Arenas(spare_limit) } }

pub fn Session.open(edit self) { @holders.push(@pool.open()) }

pub fn Session.hold(edit self, holder: Size) { @holders.push(@pool.hold(@holders[holder])) }

pub fn Session.release(edit self, holder: Size) {
  require holder < @holders.size

  claim identical(@holders, (old @holders).without(holder))

  // A part ends if its group has no holder left. Otherwise it's still live, and as it was.
  claim @pool.has_kept_just_held_parts(old @pool, @parts, @holders)

  proof arenas.others_still_hold(@pool, @holders, holder)
  @pool.release(@holders.remove(holder))
  proof arenas.last_holder_ends_parts(old @pool, @pool, old @holders[holder])
}

pub fn Session.reset(edit self, holder: Size) -> Int {
  require holder < @holders.size

  spec others = (old @holders).without(holder)
  spec is_guest = not (old @pool).is_setter(old @holders[holder])

  claim @holders.size == old @holders.size and identical(@holders.without(holder), others)
  claim @pool.has_empty_arena(arenas.arena_of(@holders[holder]))
  claim result == @pool.bytes_returned_since(old @pool)

  // A guest is still one, and has no budget. Every other holder reads the budget that it did
  // before.
  claim @pool.is_setter(@holders[holder]) == not is_guest
  claim if is_guest { @pool.budget_of(@holders[holder]) is none }
  claim every at in 0..@holders.size {
    (at == holder and is_guest)
      or @pool.budget_of(@holders[at]) == (old @pool).budget_of((old @holders)[at])
  }

  // A part ends if its group has no other holder. Otherwise it's still live, and as it was.
  claim @pool.has_kept_just_held_parts(old @pool, @parts, others)

  proof arenas.others_still_hold(@pool, @holders, holder)
  returned = @pool.reset(edit @holders[holder])
  proof arenas.restart_ends_parts(old @pool, @pool, old @holders[holder])
  proof arenas.reset_keeps_count(old @pool, @pool, old @holders, @holders, holder)
  returned
}

// In these two, a guest never sets or removes a budget that another holder is already under.
pub fn Session.set_budget(edit self, holder: Size, ceiling: Size, mark: Size?) {
  require holder < @holders.size

  claim (old @pool).is_setter(@holders[holder])
    or @pool.has_kept_other_budgets(old @pool, @holders, but: holder)

  @pool.set_budget(@holders[holder], ceiling, mark)
}

pub fn Session.remove_budget(edit self, holder: Size) {
  require holder < @holders.size

  claim (old @pool).is_setter(@holders[holder])
    or @pool.has_kept_other_budgets(old @pool, @holders, but: holder)

  @pool.remove_budget(@holders[holder])
}

pub fn Session.fuse(edit self, a: Size, b: Size, form: Form) {
  require a < @holders.size, b < @holders.size

  claim succeeds == (@pool.group_of(@holders[a]) == @pool.group_of(@holders[b]))

  // Nobody's budget is lost or raised.
  claim every holder in @holders {
    if (old @pool).budget_of(holder) is some(before) {
      @pool.budget_of(holder) is some(now)
        and now.ceiling <= before.ceiling
        and now.mark <= before.mark
    }
  }

  match form {
    :plain => @pool.fuse(@holders[a], @holders[b])
    :trying => @pool.try_fuse(@holders[a], @holders[b])
  }

  proof arenas.joining_keeps_count(
    old @pool,
    @pool,
    @holders,
    arenas.arena_of(@holders[a]),
    arenas.arena_of(@holders[b]),
  )
}

// Returns what's read from the new part.
pub fn Session.allocate(
  edit self,
  holder: Size,
  size: Int,
  link_count: u32,
  form: Form,
) -> List<u8> {
  claim if succeeds {
    result.size == size and every byte in result { byte == 0 }
  }

  part = match form {
    :plain => @pool.allocate(@holders[holder], size, link_count)
    :trying => @pool.try_allocate(@holders[holder], size, link_count)
  }

  @parts.push(part)
  proof arenas.bytes_are_contents(@pool, part)
  copy @pool.bytes(part)
}

// Returns what's read from the new part.
pub fn Session.store(
  edit self,
  holder: Size,
  bytes: [u8],
  link_count: u32,
  form: Form,
) -> List<u8> {
  claim if succeeds { result == bytes and @parts.size == old @parts.size + 1 }

  part = match form {
    :plain => @pool.store(@holders[holder], bytes, link_count)
    :trying => @pool.try_store(@holders[holder], bytes, link_count)
  }

  @parts.push(part)
  proof arenas.bytes_are_contents(@pool, part)
  copy @pool.bytes(part)
}

// This stands for any write to a part's bytes, since it can leave them with any values.
pub fn Session.overwrite(edit self, number: Size, bytes: [u8]) {
  spec part = old @parts[number]

  require number < @parts.size, bytes.size == @parts[number].size()

  claim @pool.contents(part).bytes == bytes
    and @pool.contents(part).links == (old @pool).contents(part).links
  claim every other in @parts { other == part or @pool.has_kept_part(old @pool, other) }

  @pool.bytes(@parts[number]).copy_from(bytes)
  proof arenas.bytes_are_overwritten(old @pool, @pool, part, bytes)
}

pub fn Session.link(edit self, parent: Size, index: Int, child: Size) {
  require parent < @parts.size, child < @parts.size

  claim @pool.contents(@parts[parent]).link(index) == arenas.extent_of(@parts[child])
  claim every other in @parts {
    other == @parts[parent] or @pool.has_kept_part(old @pool, other)
  }

  @pool.link(@parts[parent], index, @parts[child])
}

pub fn Session.unlink(edit self, parent: Size, index: Int) {
  require parent < @parts.size

  claim @pool.contents(@parts[parent]).link(index).is_missing()
  claim every other in @parts {
    other == @parts[parent] or @pool.has_kept_part(old @pool, other)
  }

  @pool.unlink(@parts[parent], index)
}

pub fn Session.child(edit self, parent: Size, index: Int) {
  if @pool.child(@parts[parent], index) is some(child) { @parts.push(child) }
}

// Whether an adoption is made by `adopt` or by `adopt_unweighed`.
pub type Way = weighed | unweighed

// What a caller sees of an adoption.
pub data Seen {
  // What `weigh` said just before.
  weighed: Costs,
  // What the adoption reported. Only the weighed way has both costs.
  adoption: UnweighedAdoption,
  costs: Costs?,
  // How much `retained_bytes` really grew.
  growth: Int,
}

pub fn Session.adopt(
  edit self,
  holder: Size,
  part: Size,
  limit: Size,
  way: Way,
  form: Form,
) -> Seen {
  require holder < @holders.size

  claim fails == (old @pool).should_refuse(@holders[holder], old @parts[part], limit)
  claim if succeeds {
    @parts == old @parts + [result.adoption.part]
      and @pool.has_part(result.adoption.part)
      and @pool.group_of_part(result.adoption.part) == @pool.group_of(@holders[holder])
      and (result.adoption.choice == :fused)
        == (old @pool).should_fuse(@holders[holder], old @parts[part], limit)
      and (way == :unweighed or result.costs == result.weighed)
      and result.adoption.growth == result.growth
      and result.growth
        == if result.adoption.choice == :copied {
          result.weighed.if_copied
        } else {
          result.weighed.if_fused
        }
  }

  // Fusing never leaves the caller retaining more than it allowed.
  claim if succeeds and result.weighed.if_fused > limit { result.adoption.choice == :copied }
  claim if succeeds and result.adoption.choice == :fused { result.growth <= limit }

  // The limit also bounds what it adds to any other group that has several holders.
  claim @pool.has_grown_several_holders_by_at_most(old @pool, @holders, @holders[holder], limit)

  // It changes nobody's budget, and never grows a source that has one.
  claim @pool.has_kept_budgets(old @pool, @holders)
  claim @pool.has_grown_no_other_budgeted_group(old @pool, @holders, @holders[holder])

  before = @pool.retained_bytes(@holders[holder])
  weighed = @pool.weigh(@holders[holder], @parts[part])
  (adoption, costs) = adopt_by(edit @pool, way, form, @holders[holder], @parts[part], limit)
  spec (adopter, original) = (@holders[holder], @parts[part])
  proof arenas.holders_after_adoption(old @pool, @pool, @holders, adopter, original, limit)
  @parts.push(adoption.part)
  Seen { weighed, adoption, costs, growth: @pool.retained_bytes(@holders[holder]) - before }
}

// Makes one of the four calls, and returns both costs if it reports them.
fn adopt_by(
  edit pool: Arenas,
  way: Way,
  form: Form,
  holder: Holder,
  part: Part,
  limit: Size,
) -> (UnweighedAdoption, Costs?) {
  require pool.owns(holder), pool.is_live(part)

  claim if succeeds { pool.has_adopted(old pool, holder, part, limit, result.0) }

  if way == :unweighed {
    adoption = match form {
      :plain => pool.adopt_unweighed(holder, part, limit)
      :trying => pool.try_adopt_unweighed(holder, part, limit)
    }

    return (adoption, none)
  }

  adoption = match form {
    :plain => pool.adopt(holder, part, limit)
    :trying => pool.try_adopt(holder, part, limit)
  }

  costs = adoption.costs
  growth = if adoption.choice == :copied { costs.if_copied } else { costs.if_fused }
  (UnweighedAdoption { part: adoption.part, choice: adoption.choice, growth }, costs)
}

// From the same pool, both ways of adopting make the same choice, give the same part, and leave the
// same pool.
pub fn both_ways_agree(
  edit pool: Arenas,
  edit twin: Arenas,
  holder: Holder,
  part: Part,
  limit: Size,
) -> ProofOnly<Bool> {
  proved require identical(pool, twin), pool.accepts(holder), pool.has_part(part)

  claim result

  weighed = pool.adopt(holder, part, limit)
  unweighed = twin.adopt_unweighed(holder, part, limit)
  proof_only(
    weighed.choice == unweighed.choice
      and weighed.part == unweighed.part
      and pool.is_same_but_for_walk(twin)
  )
}

// Whatever calls have been made, through whichever holders, no group is over its ceiling.
pub proof fn ceilings_hold(session: Session, at: Size) {
  require at < session.holders.size

  spec holder = session.holders[at]

  claim if session.pool.budget(holder) is some(budget) {
    session.pool.retained_bytes(holder) <= budget.ceiling
  }
}

// `is_live` tells the two kinds of part apart.
pub proof fn live_parts_are_known(session: Session) {
  claim every part in session.parts { session.pool.is_live(part) == session.pool.has_part(part) }
}

// Whatever two pools have been through, one never takes the other's holder or part for its own.
pub proof fn pools_disown_each_other(ours: Session, theirs: Session) {
  require arenas.id_of(ours.pool) != arenas.id_of(theirs.pool)

  claim every holder in theirs.holders { not ours.pool.owns(holder) }
  claim every part in theirs.parts { not ours.pool.is_live(part) }
}

// A chunk is in use just while some holder is in its group.
pub proof fn chunks_last_while_held(session: Session) {
  claim every id: Int {
    session.pool.has_chunk(id) == any holder in session.holders {
      session.pool.group_of(holder) == session.pool.group_of_chunk(id)
    }
  }
}

// Once every holder has let go, as many chunks have returned as were taken.
pub proof fn nothing_leaks(session: Session) {
  require session.holders.is_empty()

  spec usage = session.pool.usage()

  claim usage.live_bytes == 0 and usage.chunks_returned == usage.chunks_taken

  arenas.no_chunks_no_bytes(session.pool)
}
