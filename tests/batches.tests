// The batch that the tests of sharing and of setters adopt into.
import arenas { Arenas, Budget, Holder }

pub const batch_budget = Budget { ceiling: 1_048_576, mark: 524_288 }

pub fn open_batch(edit pool: Arenas) -> Holder {
  batch = pool.open()
  expect pool.set_budget(batch, batch_budget.ceiling, batch_budget.mark) succeeds
  batch
}
