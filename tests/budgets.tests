// Setting a budget, and what it refuses. adoption/ has the tests of adopting under one.
import arenas { Arenas, Budget, Holder, OverBudget, UnweighedAdoption }
import ./helpers { Way, adopt, open_with_budget, panic_of }

test "any holder of one arena can set, replace, remove and read its group's budget" {
  var pool = Arenas()
  first = pool.open()
  second = pool.hold(first)
  other = pool.open()
  pool.fuse(other, first)
  expect pool.budget(first) is none

  expect pool.set_budget(second, 1 << 56, mark: 0) succeeds
  expect pool.budget(first) == Budget { ceiling: 1 << 56, mark: 0 }
  expect pool.set_budget(first, 512) succeeds
  expect pool.budget(second) == Budget { ceiling: 512, mark: 512 }

  expect pool.set_budget(first, 511) fails :ceiling_below_retained
  expect pool.set_budget(first, 800, mark: 801) fails :mark_above_ceiling
  expect pool.set_budget(first, 0, mark: 1) fails :mark_above_ceiling
  pool.release(first)
  expect pool.budget(second) == Budget { ceiling: 512, mark: 512 }

  for _ in 0..2 {
    pool.remove_budget(second)
    expect pool.budget(second) is none and pool.budget(other) is none
  }

  pool.release(other)
  pool.release(second)
}

test "a budget ends with its group, and is no other group's" {
  var pool = Arenas(each(0, 4096))
  earlier = pool.open()
  ended = pool.open()
  expect pool.set_budget(ended, 256) succeeds
  pool.release(ended)
  later = pool.open()
  expect pool.budget(earlier) is none and pool.budget(later) is none
  pool.release(earlier)
  pool.release(later)
}

test "fusing keeps the lower ceiling and the lower mark, and is refused over that ceiling" {
  var pool = Arenas()
  a = open_with_budget(edit pool, 2000, mark: 300)
  b = pool.open()
  part = pool.allocate(b, 1000)
  expect pool.retained_bytes(b) == 1280
  expect pool.set_budget(b, 1536) succeeds

  joined = Budget { ceiling: 1536, mark: 300 }
  is_a_first = each(true, false)
  for _ in 0..2 {
    if is_a_first {
      expect pool.try_fuse(a, b) succeeds
    } else {
      expect pool.try_fuse(b, a) succeeds
    }

    expect pool.budget(a) == joined and pool.budget(b) == joined
    expect pool.retained_bytes(a) == 1536 and pool.holder_count(a) == 2
  }

  adoption = adopt(edit pool, each(Way.all), :trying, a, part, limit: 0)
  expect adoption == UnweighedAdoption { part, choice: :fused, growth: 0 }

  c = pool.open()
  expect pool.try_fuse(a, c) fails OverBudget { ceiling: 1536 }
  expect pool.try_fuse(c, a) fails OverBudget { ceiling: 1536 }
  expect not pool.are_fused(a, c) and pool.budget(c) is none and pool.retained_bytes(c) == 256

  pool.release(b)
  expect pool.budget(a) == joined and pool.is_live(part)
  pool.release(a)
  var next: List<Holder> = [pool.open(), pool.open(), pool.open()]
  expect next.all(holder => pool.budget(holder) is none)
  for holder in take next { pool.release(holder) }
  pool.release(c)
}

test "fusing keeps the one budget that there is, whichever group leads" {
  var pool = Arenas()
  bounded = open_with_budget(edit pool, 1024, mark: 0)
  free = pool.open()
  _ = pool.allocate(if each(true, false) { bounded } else { free }, 512)
  if each(true, false) { pool.fuse(bounded, free) } else { pool.fuse(free, bounded) }
  expect pool.budget(free) == Budget { ceiling: 1024, mark: 0 }
  pool.release(bounded)
  pool.release(free)
}

test "allocating and storing may reach the ceiling, and are refused past it" {
  var pool = Arenas()
  arena = open_with_budget(edit pool, 768)
  expect pool.budget(arena)?.mark == 768
  for _ in 0..2 { expect pool.try_store(arena, [7; 200]) succeeds }
  expect pool.retained_bytes(arena) == 768

  full = pool.usage()
  expect pool.try_allocate(arena, 313) fails OverBudget { ceiling: 768 }
  expect pool.try_store(arena, [7; 313]) fails OverBudget { ceiling: 768 }
  expect pool.try_allocate(arena, 1 << 40) fails OverBudget { ceiling: 768 }
  expect pool.try_allocate(arena, 312) succeeds
  expect pool.try_allocate(arena, 0, link_count: 1) fails OverBudget { ceiling: 768 }
  expect pool.try_store(arena, "", link_count: 1) fails OverBudget { ceiling: 768 }
  expect pool.try_allocate(arena, 0) succeeds
  expect pool.try_store(arena, "") succeeds
  expect pool.usage() == full

  expect pool.set_budget(arena, 767) fails :ceiling_below_retained
  expect pool.set_budget(arena, 800, mark: 801) fails :mark_above_ceiling
  expect pool.budget(arena) == Budget { ceiling: 768, mark: 768 }

  pool.remove_budget(arena)
  expect pool.try_allocate(arena, 0, link_count: 1) succeeds
  expect pool.retained_bytes(arena) == 1792
  pool.release(arena)
}

type PlainCall = allocate | store | fuse | adopt | adopt_unweighed

test "a plain call panics where it would be refused, and names the budget" {
  call = each(PlainCall.all)
  stop = panic_of(() => {
    var pool = Arenas()
    full = open_with_budget(edit pool, 768)
    for size in [200, 200, 312] { _ = pool.allocate(full, size) }
    other = pool.open()
    part = pool.store(other, "part")
    match call {
      :allocate => _ = pool.allocate(full, 0, link_count: 1)
      :store => _ = pool.store(full, "", link_count: 1)
      :fuse => pool.fuse(other, full)
      :adopt => _ = pool.adopt(full, part, limit: 4096)
      :adopt_unweighed => _ = pool.adopt_unweighed(full, part, limit: 4096)
    }

    panic("accepted")
  })

  expect stop.message.contains("over its budget")
}

test "a size that no part could have is refused like any other" {
  var pool = Arenas()
  (ceiling, size) = each(
    (768, (1 << 47) - 1),
    (768, 1 << 47),
    ((1 << 47) + 255, 1 << 47),
    (1 << 56, 1 << 56),
    (1 << 56, Int.max_value()),
  )

  arena = open_with_budget(edit pool, ceiling)
  expect pool.try_allocate(arena, size, each(0, u32.max_value())) fails OverBudget { .. }
  expect pool.retained_bytes(arena) == 256
  pool.release(arena)
}

fn refusal_of_setting(edit pool: Arenas, holder: Holder, ceiling: Size, mark: Size?) -> Text {
  pool.set_budget(holder, ceiling, mark) catch e { return "{e}" }
  "accepted"
}

test "each refusal prints its reason" {
  var pool = Arenas(), refusal = "accepted"
  setter = open_with_budget(edit pool, 768, mark: 300)
  guest = pool.open()
  pool.fuse(setter, guest)

  _ = pool.try_allocate(setter, 1000) catch e { refusal = "{e}" }
  expect refusal == "the group would be over its budget of 768 bytes"
  expect refusal_of_setting(edit pool, setter, 800, mark: 801)
    == "the budget's mark is above its ceiling"
  expect refusal_of_setting(edit pool, setter, 511, mark: none)
    == "the budget's ceiling is below what the group retains"
  expect refusal_of_setting(edit pool, guest, 4096, mark: none)
    == "a guest can't replace a budget that another holder is under"
  pool.release(setter)
  pool.release(guest)
}
