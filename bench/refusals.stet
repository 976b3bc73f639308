// Has a batch refuse to copy a very large message, and fails if that's slow.
import arenas { Arenas, Holder, Part }

const part_count = 4_200_000
const refusal_count = 100
const time_limit = 3s

type Shape = chain | wide

// Returns the first of a chain of parts, each with one byte and one link.
fn chain(edit pool: Arenas, arena: Holder) -> Part {
  first = pool.allocate(arena, 1, link_count: 1)
  var last = first
  for _ in 1..part_count {
    next = pool.allocate(arena, 1, link_count: 1)
    pool.link(last, 0, next)
    last = next
  }

  check(pool.retained_bytes(arena) == 71_433_984)
  first
}

// Returns a part that links to all the others, which have one byte each.
fn wide(edit pool: Arenas, arena: Holder) -> Part {
  root = pool.allocate(arena, 0, link_count: part_count)
  for index in 0..part_count { pool.link(root, index, pool.allocate(arena, 1)) }
  root
}

fn check(is_right: Bool) {
  if not is_right { panic("wrong answer") }
}

fn is_refused(edit pool: Arenas, batch: Holder, root: Part, is_weighed: Bool) -> Bool {
  if is_weighed {
    _ = pool.try_adopt(batch, root, limit: 4096) catch _ { return true }
  } else {
    _ = pool.try_adopt_unweighed(batch, root, limit: 4096) catch _ { return true }
  }

  false
}

fn run(shape: Shape) {
  var pool = Arenas()
  message = pool.open()
  root = match shape {
    :chain => chain(edit pool, message)
    :wide => wide(edit pool, message)
  }

  batch = pool.open()
  pool.set_budget(batch, 1_048_576, mark: 524_288) catch e { panic("{e}") }
  for is_weighed in [true, false] {
    start = Clock.monotonic()
    for _ in 0..refusal_count {
      check(is_refused(edit pool, batch, root, is_weighed) and pool.retained_bytes(batch) == 256)
      if Clock.monotonic() - start >= time_limit { panic("the refusals took too long") }
    }

    call = if is_weighed { "try_adopt" } else { "try_adopt_unweighed" }
    Console.print("{refusal_count} refusals by {call} took {Clock.monotonic() - start}")
  }

  pool.release(message)
  pool.release(batch)
}

fn main() -> u8 {
  if Env.args() is [shape] and (shape == "chain" or shape == "wide") {
    run(if shape == "chain" { :chain } else { :wide })
    return 0
  }

  Log.line("usage: refusals chain|wide")
  2
}
