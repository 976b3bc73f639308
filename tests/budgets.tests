import arenas { Arenas, Budget }

test "any holder can set, replace, remove and read its group's budget" {
  var pool = Arenas()
  first = pool.open()
  second = pool.open()
  pool.fuse(first, second)
  expect pool.budget(first) is none

  expect pool.set_budget(second, 1 << 56, mark: 0) succeeds
  expect pool.budget(first) == Budget { ceiling: 1 << 56, mark: 0 }
  expect pool.set_budget(first, 512) succeeds
  expect pool.budget(second) == Budget { ceiling: 512, mark: 512 }

  expect pool.set_budget(first, 511) fails :ceiling_below_retained
  expect pool.set_budget(first, 800, mark: 801) fails :mark_above_ceiling
  expect pool.set_budget(first, 0, mark: 1) fails :mark_above_ceiling
  pool.release(first)
  expect pool.budget(second) == Budget { ceiling: 512, mark: 512 }

  for _ in 0..2 {
    pool.remove_budget(second)
    expect pool.budget(second) is none
  }

  pool.release(second)
}

test "a budget ends with its group, and is no other group's" {
  var pool = Arenas(each(0, 4096))
  earlier = pool.open()
  ended = pool.open()
  expect pool.set_budget(ended, 256) succeeds
  pool.release(ended)
  later = pool.open()
  expect pool.budget(earlier) is none and pool.budget(later) is none
  pool.release(earlier)
  pool.release(later)
}
