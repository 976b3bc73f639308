// Times each operation on many items, and checks the answers. Its argument is how many.
import arenas { Arenas, Holder, Part }
import random

const field_text = "a field of 24 bytes, ok."
const fields_per_message = 50

fn timed(name: Str, count: Size, work: fn()) {
  start = Clock.monotonic()
  work()
  nanoseconds = F64((Clock.monotonic() - start).micros()) * 1000.0 / F64(count)
  Console.print("{name.pad_end(60)}{nanoseconds.to_fixed(1).pad_start(8)} ns")
}

fn check(is_right: Bool) {
  if not is_right { panic("wrong answer") }
}

// Builds and drops short messages, in arenas and then with a List for each field.
fn time_messages(edit pool: Arenas, count: Size) {
  messages = count.ceil_div(fields_per_message)
  var parts = List<Part>(), lists = List<List<u8>>(), arena_total = 0, list_total = 0
  timed("store and read a field", messages * fields_per_message, () => {
    for _ in 0..messages {
      arena = pool.open()
      for n in 0..fields_per_message { parts.push(pool.store(arena, field_text[n % 8..])) }
      for part in parts { arena_total += pool.bytes(part)[0] }
      parts.clear()
      pool.release(arena)
    }
  })

  timed("the same, with a List for each field", messages * fields_per_message, () => {
    for _ in 0..messages {
      for n in 0..fields_per_message { lists.push(copy field_text.bytes[n % 8..]) }
      for list in lists { list_total += list[0] }
      lists.clear()
    }
  })

  check(arena_total == list_total)
  timed("open and release an arena", count, () => {
    for _ in 0..count { pool.release(pool.open()) }
  })
}

fn time_fusing(edit pool: Arenas, count: Size) {
  var holders = List<Holder>(), rng = random.new(1)
  for _ in 0..count { holders.push(pool.open()) }

  timed("fuse two arenas at random", count, () => {
    for _ in 0..count {
      pool.fuse(holders[rng.below(count)], holders[rng.below(count)])
    }
  })

  timed("fuse each arena with the next", count, () => {
    for n in 1..count { pool.fuse(holders[n], holders[n - 1]) }
  })

  check(pool.holder_count(holders[0]) == count)
  timed("release them, for each arena", count, () => {
    while holders.pop() is some(holder) { pool.release(holder) }
  })

  holders.drop_empty()
}

// Builds a binary tree of `size` parts.
fn tree(edit pool: Arenas, arena: Holder, size: Size) -> Part {
  if size == 1 { return pool.store(arena, field_text) }
  root = pool.store(arena, field_text, link_count: 2)
  for index, child_size in [size / 2, (size - 1) / 2] {
    if child_size == 0 { continue }

    // allow(may-not-terminate): the size halves at each level.
    child = tree(edit pool, arena, child_size)
    pool.link(root, index, child)
  }

  root
}

// Builds messages of `size` parts, and adopts each one by copying and then by fusing.
fn time_adoption(edit pool: Arenas, count: Size, size: Size, is_weighed: Bool) {
  adopter = pool.open()
  var roots = List<Part>(), sources = List<Holder>()
  for n in 0..count.ceil_div(size) {
    sources.push(pool.open())
    roots.push(tree(edit pool, sources[n], size))
  }

  for choice in arenas.Choice.all {
    limit = if choice == :copied { 0 } else { 1 << 50 }
    call = if is_weighed { "adopt" } else { "adopt_unweighed" }
    timed("{call} a tree of {size}, {choice.name}, per part", roots.size * size, () => {
      if is_weighed {
        for root in roots { check(pool.adopt(adopter, root, limit).choice == choice) }
      } else {
        for root in roots {
          check(pool.adopt_unweighed(adopter, root, limit).choice == choice)
        }
      }
    })
  }

  for source in take sources { pool.release(source) }
  check(roots.all(root => pool.bytes(root) == field_text.bytes))
  pool.release(adopter)
}

// Has `count` arenas adopt one message of `size` parts by fusing, and then again from its group.
fn time_unweighed_fusing(edit pool: Arenas, count: Size, size: Size) {
  source = pool.open()
  root = tree(edit pool, source, size)
  var adopters = List<Holder>()
  for _ in 0..count { adopters.push(pool.open()) }

  for whose in ["another", "its own"] {
    timed("adopt_unweighed a tree of {size}, {whose} group, per call", count, () => {
      for adopter in adopters {
        check(pool.adopt_unweighed(adopter, root, 1 << 50).part == root)
      }
    })
  }

  check(pool.holder_count(source) == count + 1)
  for adopter in take adopters { pool.release(adopter) }
  pool.release(source)
}

// Builds a log in which each message adopts the one before.
fn time_log(edit pool: Arenas, count: Size) {
  var holder = pool.open()
  var last = pool.allocate(holder, 8, link_count: 1)
  timed("add a message to a log, by adopt_unweighed", count, () => {
    for n in 1..count {
      next = pool.open()
      root = pool.allocate(next, 8, link_count: 1)
      adoption = pool.adopt_unweighed(next, last, limit: 1 << 40)
      check(adoption.choice == :fused and adoption.growth == 256 * n)
      pool.link(root, 0, adoption.part)
      pool.release(replace(edit holder, next))
      last = root
    }
  })

  check(pool.retained_bytes(holder) == 256 * count)
  pool.release(holder)
}

fn set_ceiling(edit pool: Arenas, holder: Holder, ceiling: Size) {
  pool.set_budget(holder, ceiling) catch e { panic("{e}") }
}

// Has arenas with budgets refuse, copy and fuse with one message of `count` parts.
fn time_budgets(edit pool: Arenas, count: Size) {
  source = pool.open()
  root = tree(edit pool, source, count)
  bounded = pool.open()
  _ = pool.allocate(bounded, 256)
  set_ceiling(edit pool, bounded, 256)

  var refusals = 0
  timed("refuse a hostile size", count, () => {
    for n in 0..count {
      _ = pool.try_allocate(bounded, (1 << 40) + n) catch _ { refusals += 1 }
    }
  })

  timed("refuse to copy a tree of {count}", 1, () => {
    _ = pool.try_adopt_unweighed(bounded, root, limit: 0) catch _ { refusals += 1 }
  })

  check(refusals == count + 1)
  ceiling = 256 + pool.weigh(bounded, root).if_copied
  set_ceiling(edit pool, bounded, ceiling)
  timed("copy a tree of {count} under a budget, per part", count, () => {
    check(pool.adopt_unweighed(bounded, root, limit: 0).choice == :copied)
  })

  check(pool.retained_bytes(bounded) == ceiling)
  pool.release(bounded)

  before = pool.retained_bytes(source)
  timed("open, budget, fuse with a tree of {count}, release", count, () => {
    for _ in 0..count {
      adopter = pool.open()
      set_ceiling(edit pool, adopter, 1 << 50)
      check(pool.adopt_unweighed(adopter, root, 1 << 50).choice == :fused)
      pool.remove_budget(adopter)
      pool.release(adopter)
    }
  })

  check(pool.retained_bytes(source) == before + 256 * count)
  pool.release(source)
}

// Starts over after each message of `size` bytes, by a reset and then by hand.
fn time_resets(edit pool: Arenas, count: Size, size: Size) {
  var holder = pool.open()
  timed("allocate {size} bytes and reset", count, () => {
    for _ in 0..count {
      _ = pool.allocate(holder, size)
      check(pool.reset(edit holder) == if size > 256 { size } else { 0 })
    }
  })

  pool.release(holder)
  timed("the same, by releasing and opening", count, () => {
    for _ in 0..count {
      arena = pool.open()
      _ = pool.allocate(arena, size)
      pool.release(arena)
    }
  })
}

// Resets each holder of a group of `count` arenas. The last of them returns the group's chunks.
fn time_group_reset(edit pool: Arenas, count: Size) {
  var holders = List<Holder>(), returned = 0
  for _ in 0..count { holders.push(pool.open()) }
  for n in 1..count { pool.fuse(holders[n], holders[n - 1]) }

  timed("reset each of {count} fused arenas", count, () => {
    for edit holder in holders { returned += pool.reset(edit holder) }
  })

  check(returned == 256 * (count - 1))
  for holder in take holders { pool.release(holder) }
}

fn main() -> u8 {
  if Env.args() is [arg] and arg.to_int() is some(count) and 1 <= count < 1 << 32 {
    run(count)
    return 0
  }

  Log.line("usage: bench COUNT")
  2
}

fn run(count: Size) {
  var pool = Arenas()
  time_messages(edit pool, count)
  time_fusing(edit pool, count)
  for size in [1, 15, count] {
    for is_weighed in [true, false] { time_adoption(edit pool, count, size, is_weighed) }
  }

  for size in [1, count] { time_unweighed_fusing(edit pool, count, size) }
  time_log(edit pool, count)
  time_budgets(edit pool, count)
  for size in [24, 512] { time_resets(edit pool, count, size) }
  time_group_reset(edit pool, count)

  usage = pool.usage()
  check(usage.live_bytes == 0 and usage.chunks_returned == usage.chunks_taken)
  Console.print("all {usage.chunks_taken} chunks returned")
}
