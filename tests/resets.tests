// What a reset returns, ends and keeps, with and without other holders in its group.
import arenas { Arenas, Budget, Holder, OverBudget, Part, Usage }
import ./helpers { open_batch, open_request, open_with_budget, panic_of }

fn five_parts(edit pool: Arenas, arena: Holder) -> List<Part> {
  var parts = List<Part>()
  for _ in 0..4 { parts.push(pool.store(arena, [7; 200])) }
  parts.push(pool.allocate(arena, 100_000))
  parts
}

test "a reset keeps the first chunk, ends the parts, and lets the arena grow from the start" {
  var pool = Arenas()
  var arena = pool.open()
  parts = five_parts(edit pool, arena)
  expect pool.retained_bytes(arena) == 101_792

  expect pool.reset(edit arena) == 101_536
  expect pool.retained_bytes(arena) == 256 and pool.holder_count(arena) == 1
  expect pool.budget(arena) is none and not parts.any(part => pool.is_live(part))
  expect pool.usage()
    == Usage { live_bytes: 256, spare_bytes: 1536, chunks_taken: 4, chunks_returned: 3 }

  whole = pool.allocate(arena, 256)
  expect pool.retained_bytes(arena) == 256 and pool.bytes(whole) == [0; 256]
  _ = pool.allocate(arena, 1)
  expect pool.retained_bytes(arena) == 768 and not parts.any(part => pool.is_live(part))

  pool.release(arena)
  expect pool.usage() == Usage { spare_bytes: 1792, chunks_taken: 5, chunks_returned: 5 }
}

test "reading a part after its reset panics" {
  number = each(0..5)
  stop = panic_of(() => {
    var pool = Arenas()
    var arena = pool.open()
    parts = five_parts(edit pool, arena)
    _ = pool.reset(edit arena)
    _ = five_parts(edit pool, arena)
    _ = pool.bytes(parts[number])[0]
    pool.release(arena)
  })

  expect stop.kind == "Requires"
}

test "resetting a new arena leaves the pool's usage as it was" {
  var pool = Arenas()
  var arena = pool.open()
  before = pool.usage()
  expect pool.reset(edit arena) == 0
  expect pool.usage() == before
  pool.release(arena)
}

test "a reset keeps the budget, which then allows and refuses the same calls" {
  var pool = Arenas()
  var arena = open_with_budget(edit pool, 768, mark: 300)
  for _ in 0..2 {
    for _ in 0..2 { expect pool.try_store(arena, [7; 200]) succeeds }
    expect pool.try_allocate(arena, 313) fails OverBudget { ceiling: 768 }
    expect pool.reset(edit arena) == 512
    expect pool.budget(arena) == Budget { ceiling: 768, mark: 300 }
  }

  pool.release(arena)
}

test "a batch's reset returns what it fused with, and the next round is the same" {
  var pool = Arenas()
  var batch = open_batch(edit pool)
  for _ in 0..2 {
    for n in 0..10_000 {
      (request, field) = open_request(edit pool, n)
      expect pool.adopt(batch, field, limit: 4096).choice == if n < 227 { :fused } else { :copied }
      pool.release(request)
    }

    expect pool.retained_bytes(batch) == 784_896
    expect pool.reset(edit batch) == 784_640
    expect pool.usage().live_bytes == 256
  }

  pool.release(batch)
}

test "a copy outlives the reset of the arena that it came from" {
  var pool = Arenas()
  var source = pool.open()
  hello = pool.store(source, "hello")
  _ = pool.allocate(source, 1000)
  adopter = pool.open()
  copied = pool.adopt(adopter, hello, limit: 0).part

  expect pool.reset(edit source) == 1024
  expect not pool.is_live(hello) and pool.bytes(copied) == "hello".bytes
  expect pool.usage().live_bytes == 512
  pool.release(source)
  pool.release(adopter)
}

test "one holder serves 100,000 messages" {
  var pool = Arenas()
  var arena = pool.open()
  for _ in 0..100_000 {
    for _ in 0..100 { _ = pool.store(arena, "a field of 24 bytes, ok.") }
    expect pool.reset(edit arena) == 3584
  }

  expect pool.usage()
    == Usage { live_bytes: 256, spare_bytes: 3584, chunks_taken: 300_001, chunks_returned: 300_000 }
  pool.release(arena)
}

test "a part that a reset ended doesn't come back, whichever arena has its chunk next" {
  var pool = Arenas(each(0, 4096)), ended = List<Part>()
  for _ in 0..4 {
    var arena = pool.open()
    for _ in 0..3 {
      part = pool.store(arena, "password")
      expect not ended.any(earlier => pool.is_live(earlier))
      _ = pool.reset(edit arena)
      ended.push(part)
    }

    pool.release(arena)
  }
}

type Sharing = held | fused | adopted_from | adopted_into
type SetBy = nobody | itself | other

// Returns another holder in the arena's group, and a part that it keeps alive.
fn share(edit pool: Arenas, arena: Holder, sharing: Sharing) -> (Holder, Part) {
  other = if sharing == :held { pool.hold(arena) } else { pool.open() }
  note = pool.store(if sharing == :adopted_into { other } else { arena }, "note")
  match sharing {
    :held => {}
    :fused => pool.fuse(other, arena)
    :adopted_from => expect pool.adopt(other, note, limit: 4096).choice == :fused
    :adopted_into => expect pool.adopt(arena, note, limit: 4096).choice == :fused
  }

  (other, note)
}

test "a reset leaves a group's other holders its chunks, its parts and its budget" {
  var pool = Arenas()
  var arena = pool.open()
  _ = pool.allocate(arena, 1000)
  sharing = each(Sharing.all)
  (other, note) = share(edit pool, arena, sharing)
  retained = pool.retained_bytes(arena)

  // A group that's at its ceiling has no room for another chunk, but the reset still succeeds.
  set_by = each(SetBy.all)
  if set_by == :itself { expect pool.set_budget(arena, retained, mark: 300) succeeds }
  if set_by == :other { expect pool.set_budget(other, retained, mark: 300) succeeds }
  budget = pool.budget(arena)
  kept = if set_by == :itself or sharing == :held { budget } else { none }
  expect pool.reset(edit arena) == 0
  expect pool.usage().live_bytes == retained + 256 and pool.usage().chunks_returned == 0
  expect pool.budget(arena) == kept and pool.budget(other) == budget
  expect pool.holder_count(arena) == 1 and pool.holder_count(other) == 1

  next = pool.store(arena, [7; 256])
  expect pool.retained_bytes(arena) == 256 and pool.retained_bytes(other) == retained
  expect pool.bytes(note) == "note".bytes and not pool.can_link(next, note)

  pool.remove_budget(other)
  pool.release(other)
  expect not pool.is_live(note) and pool.bytes(next) == [7; 256]
  expect pool.usage().live_bytes == 256 and pool.budget(arena) == kept
  pool.release(arena)
}

test "once the others have let go, a reset keeps its own first chunk, whichever arena led" {
  var pool = Arenas(spare_limit: 0)
  var arena = pool.open()
  sharing = each(Sharing.all)
  (other, note) = share(edit pool, arena, sharing)
  _ = pool.allocate(other, 1000)
  set_by = each(SetBy.itself, SetBy.other)
  expect pool.set_budget(if set_by == :itself { arena } else { other }, 2000, mark: 0) succeeds
  kept: Budget? = if set_by == :itself or sharing == :held {
    Budget { ceiling: 2000, mark: 0 }
  } else {
    none
  }

  pool.release(other)

  before = pool.usage()
  expect pool.reset(edit arena) == before.live_bytes - 256
  expect pool.usage().live_bytes == 256 and pool.usage().chunks_taken == before.chunks_taken
  expect not pool.is_live(note) and pool.budget(arena) == kept
  pool.release(arena)
}
