// What the tests in this folder share: the arenas and messages that they start from, and their ways
// to adopt and to catch a panic.
import arenas { Arenas, Budget, Holder, OverBudget, Part, UnweighedAdoption }
import runtime
import sim
import tasks

pub fn open_with_budget(edit pool: Arenas, ceiling: Size, mark: Size? = none) -> Holder {
  arena = pool.open()
  expect pool.set_budget(arena, ceiling, mark) succeeds
  arena
}

pub const batch_budget = Budget { ceiling: 1_048_576, mark: 524_288 }

pub fn open_batch(edit pool: Arenas) -> Holder {
  open_with_budget(edit pool, batch_budget.ceiling, batch_budget.mark)
}

// Opens an arena that has a field of 24 bytes and a body of 2,000, and returns it with the field.
pub fn open_request(edit pool: Arenas, number: Size) -> (Holder, Part) {
  request = pool.open()
  field = pool.store(request, number.zero_pad(24))
  _ = pool.allocate(request, 2000)
  expect pool.retained_bytes(request) == 2304
  (request, field)
}

// Stores two parts of 200 bytes, and returns the first. It links twice to the second, which links
// back to it.
pub fn store_cycle(edit pool: Arenas, arena: Holder) -> Part {
  x = pool.store(arena, "x".repeat(200), link_count: 2)
  y = pool.store(arena, "y".repeat(200), link_count: 1)
  pool.link(x, 0, y)
  pool.link(x, 1, y)
  pool.link(y, 0, x)
  x
}

// Expects a part to have the bytes and the links that `store_cycle` gives.
pub fn expect_cycle(pool: Arenas, x: Part) {
  y = pool.child(x, 0) else panic("a link was lost")
  expect pool.child(x, 1) == y and pool.child(y, 0) == x
  expect pool.bytes(x) == "x".repeat(200).bytes and pool.bytes(y) == "y".repeat(200).bytes
}

// Returns a part that links to 100,000 others.
pub fn allocate_wide_message(edit pool: Arenas, arena: Holder) -> Part {
  root = pool.allocate(arena, 0, link_count: 100_000)
  for index in 0..100_000 { pool.link(root, index, pool.allocate(arena, 24)) }
  root
}

pub type Way = weighed | unweighed
pub type Form = plain | trying

// Adopts by any of the four calls, which has to succeed, and reports the cost of the choice.
pub fn adopt(
  edit pool: Arenas,
  way: Way,
  form: Form,
  holder: Holder,
  part: Part,
  limit: Size,
) -> UnweighedAdoption {
  attempt(edit pool, way, form, holder, part, limit) catch e { panic("{e}") }
}

pub fn is_refused(edit pool: Arenas, way: Way, holder: Holder, part: Part, limit: Size) -> Bool {
  _ = attempt(edit pool, way, :trying, holder, part, limit) catch _ { return true }
  false
}

// The weighed way also has to report the same costs as `weigh`.
fn attempt(
  edit pool: Arenas,
  way: Way,
  form: Form,
  holder: Holder,
  part: Part,
  limit: Size,
) -> UnweighedAdoption fails OverBudget {
  if way == :unweighed {
    return match form {
      :plain => pool.adopt_unweighed(holder, part, limit)
      :trying => pool.try_adopt_unweighed(holder, part, limit)
    }
  }

  costs = pool.weigh(holder, part)
  adoption = match form {
    :plain => pool.adopt(holder, part, limit)
    :trying => pool.try_adopt(holder, part, limit)
  }

  expect adoption.costs == costs
  growth = if adoption.choice == :copied { costs.if_copied } else { costs.if_fused }
  UnweighedAdoption { part: adoption.part, choice: adoption.choice, growth }
}

// `kind` is "Requires" if a call's `require` wasn't met.
pub data Panic { kind: Text, message: Text }

// Runs something that has to panic, and returns the panic.
pub fn panic_of(work: fn()) -> Panic {
  sim.allow_panics(1)
  tasks.isolated(work) catch _ {
    stop = runtime.last_stop() else panic("a task that was stopped has a report")
    return Panic { kind: "{stop.kind}", message: "{stop.message}" }
  }

  panic("it didn't panic")
}
