// A refusal stops weighing partway through a message. Nothing else may notice that.
import arenas { Arenas, OverBudget, Part }

test "a large copy is refused until all of it fits, and weighing still reports the whole cost" {
  var pool = Arenas(), parts = List<Part>()
  message = pool.open()
  link_count = each(1, 2, 50)
  for n in 0..3000 {
    parts.push(pool.allocate(message, 1, u32(link_count)))
    if n > 0 {
      pool.link(parts[(n - 1) / link_count], (n - 1) % link_count, parts[n])
    }
  }

  adopter = pool.open()
  costs = pool.weigh(adopter, parts[0])
  (before, enough) = (pool.usage(), 256 + costs.if_copied)

  // The copy reaches the first three exactly, with more of it still to come.
  for ceiling in [256, 768, 32_512, enough - 1] {
    expect pool.set_budget(adopter, ceiling) succeeds
    expect pool.try_adopt(adopter, parts[0], limit: 4096) fails OverBudget { .. }
    expect pool.try_adopt_unweighed(adopter, parts[0], limit: 4096) fails OverBudget { .. }
    expect pool.usage() == before and pool.weigh(adopter, parts[0]) == costs
  }

  expect pool.set_budget(adopter, enough) succeeds
  expect pool.adopt(adopter, parts[0], limit: 4096).costs == costs
  expect pool.retained_bytes(adopter) == enough
  pool.release(message)
  pool.release(adopter)
}

test "an adoption that fuses reports the whole cost of a copy that the ceiling would refuse" {
  var pool = Arenas()
  message = pool.open()
  root = pool.allocate(message, 1, link_count: 1)
  pool.link(root, 0, pool.allocate(message, 70_000))

  // The adopter's chunk is full, so copying just the root would take one of 64 KiB.
  adopter = pool.open()
  for _ in 0..3 { _ = pool.allocate(adopter, 16_384) }
  expect pool.set_budget(adopter, pool.retained_bytes(adopter) + 70_256) succeeds

  adoption = pool.adopt(adopter, root, limit: 70_256)
  expect adoption.choice == :fused and adoption.costs.if_copied == 65_536 + 70_000
  pool.release(message)
  pool.release(adopter)
}
