// Which holders may change a budget, and which keep it through a reset.
import arenas { Arenas, Holder, OverBudget }
import ./batches { batch_budget, open_batch }

// Opens a connection, and has the batch fuse with it by adopting its field.
fn connect(edit pool: Arenas, batch: Holder) -> Holder {
  connection = pool.open()
  expect pool.adopt(batch, pool.store(connection, "hello"), limit: 4096).choice == :fused
  connection
}

test "a source is bound by the batch's budget, and can't change it" {
  var pool = Arenas()
  var batch = open_batch(edit pool)
  connection = connect(edit pool, batch)
  pool.remove_budget(connection)
  expect pool.budget(batch) == batch_budget and pool.budget(connection) == batch_budget

  expect pool.set_budget(connection, 65_536) fails _
  expect pool.set_budget(connection, 100, mark: 200) fails _
  expect pool.try_allocate(connection, 2_000_000) fails OverBudget { ceiling: 1_048_576 }

  pool.release(connection)
  expect pool.reset(edit batch) == 256 and pool.budget(batch) == batch_budget
  pool.release(batch)
}
