// Which holders may change a budget, and which keep it through a reset.
import arenas { Arenas, Budget, Holder, OverBudget }
import ./helpers { Way, adopt, batch_budget, open_batch, open_with_budget }

// Opens a connection, and has the batch fuse with it by adopting its field.
fn connect(edit pool: Arenas, batch: Holder, way: Way) -> Holder {
  connection = pool.open()
  hello = pool.store(connection, "hello")
  expect adopt(edit pool, way, :plain, batch, hello, limit: 4096).choice == :fused
  connection
}

test "a source is bound by the batch's budget, and can't change it" {
  var pool = Arenas()
  var batch = open_batch(edit pool)
  connection = connect(edit pool, batch, each(Way.all))
  pool.remove_budget(connection)
  expect pool.budget(batch) == batch_budget and pool.budget(connection) == batch_budget

  expect pool.set_budget(connection, 65_536) fails :not_a_setter
  expect pool.set_budget(connection, 100, mark: 200) fails :not_a_setter
  expect pool.try_allocate(connection, 2_000_000) fails OverBudget { ceiling: 1_048_576 }

  pool.release(connection)
  expect pool.reset(edit batch) == 256 and pool.budget(batch) == batch_budget
  pool.release(batch)
}

test "a guest that's left alone can remove the budget, and so can a setter's second holder" {
  var pool = Arenas()
  var batch = open_batch(edit pool)
  connection = connect(edit pool, batch, each(Way.all))
  expect pool.reset(edit batch) == 0
  expect pool.holder_count(connection) == 1 and pool.budget(connection) == batch_budget

  pool.remove_budget(connection)
  expect pool.budget(connection) is none and pool.budget(batch) == batch_budget
  expect pool.try_allocate(connection, 2_000_000) succeeds

  second = pool.hold(batch)
  pool.remove_budget(second)
  expect pool.budget(batch) is none
  pool.release(second)
  pool.release(batch)
  pool.release(connection)
}

test "a source that has removed its own budget is a guest again" {
  var pool = Arenas()
  batch = open_batch(edit pool)
  connection = pool.open()
  expect pool.set_budget(connection, 65_536) succeeds
  pool.remove_budget(connection)
  expect pool.adopt(batch, pool.store(connection, "hello"), limit: 4096).choice == :fused

  pool.remove_budget(connection)
  expect pool.budget(batch) == batch_budget
  pool.release(connection)
  pool.release(batch)
}

test "a setter stays one when another removes their budget, until it removes it too" {
  var pool = Arenas()
  first = open_batch(edit pool)
  second = open_batch(edit pool)
  pool.fuse(first, second)
  pool.remove_budget(first)
  has_removed = each(false, true)
  if has_removed { pool.remove_budget(second) }

  expect pool.set_budget(first, 1024) succeeds
  if has_removed {
    expect pool.set_budget(second, 2048) fails :not_a_setter
  } else {
    expect pool.set_budget(second, 2048) succeeds
  }

  pool.release(first)
  pool.release(second)
}

test "a connection's reset leaves the batch's budget behind, so every adoption from it fuses" {
  var pool = Arenas()
  var batch = open_batch(edit pool), connection = pool.open()
  for round in 1..=10_000 {
    field = pool.allocate(connection, 2000)
    expect pool.adopt(batch, field, limit: 4096).choice == :fused
    expect pool.reset(edit connection) == 0
    expect pool.budget(connection) is none
    if round % 100 == 0 {
      expect pool.reset(edit batch) == 230_400 and pool.budget(batch) == batch_budget
    }
  }

  expect pool.try_allocate(connection, 2_000_000) succeeds
  pool.release(connection)
  pool.release(batch)
}

test "an arena that was fused with the batch has no budget after its reset" {
  var pool = Arenas()
  batch = open_batch(edit pool)
  var guest = pool.open()
  if each(true, false) { pool.fuse(batch, guest) } else { pool.fuse(guest, batch) }
  expect pool.reset(edit guest) == 0 and pool.budget(guest) is none
  expect pool.budget(batch) == batch_budget and pool.retained_bytes(batch) == 512
  pool.release(guest)
  pool.release(batch)
}

test "a guest that's fused outright lowers the batch's budget, which the batch's reset keeps" {
  var pool = Arenas()
  var batch = open_batch(edit pool)
  connection = connect(edit pool, batch, each(Way.all))
  small = open_with_budget(edit pool, 4096)
  pool.fuse(connection, small)

  lowered = Budget { ceiling: 4096, mark: 4096 }
  expect pool.retained_bytes(batch) == 768 and pool.budget(batch) == lowered
  expect pool.reset(edit batch) == 0 and pool.budget(batch) == lowered

  // The batch is still a setter, so it can put its own budget back.
  expect pool.set_budget(batch, batch_budget.ceiling, batch_budget.mark) succeeds
  pool.release(small)
  pool.release(connection)
  pool.release(batch)
}

test "guests can't change a departed setter's budget until only one of them is left" {
  var pool = Arenas()
  way = each(Way.all)
  batch = open_batch(edit pool)
  first = connect(edit pool, batch, way)
  var second = connect(edit pool, batch, way)
  pool.release(batch)

  pool.remove_budget(first)
  expect pool.budget(first) == batch_budget
  expect pool.set_budget(first, 4096) fails :not_a_setter

  expect pool.reset(edit second) == 0 and pool.budget(second) is none
  pool.remove_budget(first)
  expect pool.budget(first) is none and pool.retained_bytes(first) == 768
  pool.release(first)
  pool.release(second)
}
