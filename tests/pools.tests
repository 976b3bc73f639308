// Pools number their chunks alike, so one pool's holders and parts look like another's.
import arenas { Arenas, Holder, Part }
import ./helpers { panic_of }

test "another pool's part isn't live, even where this pool has one just like it" {
  var ours = Arenas(), theirs = Arenas()
  our_arena = ours.open()
  their_arena = theirs.open()
  password = ours.store(our_arena, "password")
  greeting = theirs.store(their_arena, "greeting")
  expect not ours.is_live(greeting) and not ours.can_link(password, greeting)
  expect password != greeting
  ours.release(our_arena)
  theirs.release(their_arena)
}

test "a part that has ended doesn't come back when its pool is replaced" {
  var pool = Arenas()
  before = pool.open()
  greeting = pool.store(before, "greeting")
  pool.release(before)

  pool = Arenas()
  after = pool.open()
  _ = pool.store(after, "password")
  expect not pool.is_live(greeting)
  pool.release(after)
}

test "pools with ids of the caller's choosing know their own holders and parts" {
  var ours = Arenas.with_id(0), theirs = Arenas.with_id(each(1, -1, Int.min_value()))
  our_arena = ours.open()
  their_arena = theirs.open()
  note = ours.store(our_arena, "note")
  expect ours.owns(our_arena) and not ours.owns(their_arena)
  expect ours.is_live(note) and not theirs.is_live(note)
  ours.release(our_arena)
  theirs.release(their_arena)
}

// Each place where a call acts on a holder or a part.
type Argument =
  | hold
  | release
  | reset
  | fuse_first
  | fuse_second
  | try_fuse_first
  | try_fuse_second
  | are_fused_first
  | are_fused_second
  | allocate
  | try_allocate
  | store
  | try_store
  | retained_bytes
  | holder_count
  | budget
  | set_budget
  | remove_budget
  | read_bytes
  | write_bytes
  | link_parent
  | link_child
  | unlink
  | child
  | adopt_holder
  | adopt_part
  | adopt_unweighed_holder
  | adopt_unweighed_part
  | try_adopt_holder
  | try_adopt_part
  | try_adopt_unweighed_holder
  | try_adopt_unweighed_part
  | weigh_holder
  | weigh_part

type Message { arena: Holder, root: Part }

// Each size is that of an earlier message, which has come and gone.
fn new_message(edit pool: Arenas, earlier_sizes: [u16]) -> Message {
  for size in earlier_sizes {
    earlier = pool.open()
    _ = pool.allocate(earlier, size)
    pool.release(earlier)
  }

  arena = pool.open()
  root = pool.store(arena, "root", link_count: 1)
  Message { arena, root }
}

// Makes a call with one argument from `tried`, and any others from `own`. Returns the holder that
// was tried, unless the call used it up.
fn call(edit pool: Arenas, argument: Argument, own: Message, take tried: Message) -> Holder? {
  Message { arena, root } = take tried
  match argument {
    :hold => pool.release(pool.hold(arena))
    :release => {
      pool.release(arena)
      return none
    }
    :reset => {
      var holder = take arena
      _ = pool.reset(edit holder)
      return holder
    }
    :fuse_first => pool.fuse(arena, own.arena)
    :fuse_second => pool.fuse(own.arena, arena)
    :try_fuse_first => pool.try_fuse(arena, own.arena) catch e { panic("{e}") }
    :try_fuse_second => pool.try_fuse(own.arena, arena) catch e { panic("{e}") }
    :are_fused_first => _ = pool.are_fused(arena, own.arena)
    :are_fused_second => _ = pool.are_fused(own.arena, arena)
    :allocate => _ = pool.allocate(arena, 1)
    :try_allocate => _ = pool.try_allocate(arena, 1) catch e { panic("{e}") }
    :store => _ = pool.store(arena, "more")
    :try_store => _ = pool.try_store(arena, "more") catch e { panic("{e}") }
    :retained_bytes => _ = pool.retained_bytes(arena)
    :holder_count => _ = pool.holder_count(arena)
    :budget => _ = pool.budget(arena)
    :set_budget => pool.set_budget(arena, 4096) catch e { panic("{e}") }
    :remove_budget => pool.remove_budget(arena)
    :read_bytes => _ = pool.bytes(root)[0]
    :write_bytes => pool.bytes(root).fill(0)
    :link_parent => pool.link(root, 0, own.root)
    :link_child => pool.link(own.root, 0, root)
    :unlink => pool.unlink(root, 0)
    :child => _ = pool.child(root, 0)
    :adopt_holder => _ = pool.adopt(arena, own.root, limit: 0)
    :adopt_part => _ = pool.adopt(own.arena, root, limit: 0)
    :adopt_unweighed_holder => _ = pool.adopt_unweighed(arena, own.root, limit: 0)
    :adopt_unweighed_part => _ = pool.adopt_unweighed(own.arena, root, limit: 0)
    :try_adopt_holder => _ = pool.try_adopt(arena, own.root, 0) catch e { panic("{e}") }
    :try_adopt_part => _ = pool.try_adopt(own.arena, root, 0) catch e { panic("{e}") }
    :try_adopt_unweighed_holder => _ = pool.try_adopt_unweighed(arena, own.root, 0) catch e {
      panic("{e}")
    }
    :try_adopt_unweighed_part => _ = pool.try_adopt_unweighed(own.arena, root, 0) catch e {
      panic("{e}")
    }
    :weigh_holder => _ = pool.weigh(arena, own.root)
    :weigh_part => _ = pool.weigh(own.arena, root)
  }

  arena
}

// Returns "refused" if the call's `require` stops it, and "accepted" if it returns.
fn outcome(argument: Argument, is_foreign: Bool, our_sizes: [u16], their_sizes: [u16]) -> Text {
  stop = panic_of(() => {
    var ours = Arenas(), theirs = Arenas()
    own = new_message(edit ours, our_sizes)
    tried = if is_foreign {
      new_message(edit theirs, their_sizes)
    } else {
      Message { arena: ours.hold(own.arena), root: own.root }
    }

    _left = call(edit ours, argument, own, tried)

    // Releasing the holders could be refused too, and be mistaken for the call.
    panic("accepted")
  })

  if stop.kind == "Requires" { "refused" } else { stop.message }
}

test "every call accepts the pool's own holders and parts, and refuses any other's" (
  our_sizes: List<u16>,
  their_sizes: List<u16>?,
) {
  // Pools with the same history are the hardest to tell apart.
  other_sizes = their_sizes else our_sizes
  for argument in Argument.all {
    own = outcome(argument, is_foreign: false, our_sizes, other_sizes)
    foreign = outcome(argument, is_foreign: true, our_sizes, other_sizes)
    expect (argument, own, foreign) == (argument, "accepted", "refused")
  }
}
