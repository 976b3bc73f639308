// Pools number their chunks alike, so one pool's holders and parts look like another's.
import arenas { Arenas }

test "another pool's part isn't live, even where this pool has one just like it" {
  var ours = Arenas(), theirs = Arenas()
  our_arena = ours.open()
  their_arena = theirs.open()
  password = ours.store(our_arena, "password")
  greeting = theirs.store(their_arena, "greeting")
  expect not ours.is_live(greeting) and not ours.can_link(password, greeting)
  expect password != greeting
  ours.release(our_arena)
  theirs.release(their_arena)
}

test "a part that has ended doesn't come back when its pool is replaced" {
  var pool = Arenas()
  before = pool.open()
  greeting = pool.store(before, "greeting")
  pool.release(before)

  pool = Arenas()
  after = pool.open()
  _ = pool.store(after, "password")
  expect not pool.is_live(greeting)
  pool.release(after)
}
