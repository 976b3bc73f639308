import arenas { Arenas, Choice, Costs, UnweighedAdoption }
import ./helpers

// This test and the next would run out of time if fusing visited what a part links to.
test "a log in which each message adopts the one before fuses every time" {
  var pool = Arenas()
  var holder = pool.open()
  var last = pool.allocate(holder, 8, link_count: 1)
  for n in 1..40_000 {
    next = pool.open()
    root = pool.allocate(next, 8, link_count: 1)
    adoption = pool.adopt_unweighed(next, last, limit: 1 << 40)
    expect adoption == UnweighedAdoption { part: last, choice: :fused, growth: 256 * n }
    pool.link(root, 0, adoption.part)
    pool.release(replace(edit holder, next))
    last = root
  }

  expect pool.holder_count(holder) == 1 and pool.retained_bytes(holder) == 10_240_000
  pool.release(holder)
  expect pool.usage().live_bytes == 0
}

test "a large part of the adopter's own group is fused for nothing" {
  var pool = Arenas()
  arena = pool.open()
  root = helpers.allocate_wide_message(edit pool, arena)

  before = pool.usage()
  for _ in 0..100_000 {
    adoption = pool.adopt_unweighed(arena, root, limit: 0)
    expect adoption == UnweighedAdoption { part: root, choice: :fused, growth: 0 }
  }

  expect pool.usage() == before
  pool.release(arena)
}

test "it copies one byte past the limit and fuses at it, and `adopt` still reports both costs" {
  (limit, choice, growth, retained) =
    each((1279, Choice.copied, 1024, 1280), (1280, Choice.fused, 1280, 1536))
  var pool = Arenas()
  source = pool.open()
  part = pool.allocate(source, 1000)
  adopter = pool.open()
  if each(false, true) {
    adoption = pool.adopt_unweighed(adopter, part, limit)
    expect adoption.choice == choice and adoption.growth == growth
  } else {
    adoption = pool.adopt(adopter, part, limit)
    expect adoption.choice == choice and adoption.costs == Costs { if_copied: 1024, if_fused: 1280 }
  }

  expect pool.retained_bytes(adopter) == retained
  pool.release(source)
  pool.release(adopter)
}

test "its copy keeps a shared child and a cycle, and outlives the source" {
  var pool = Arenas()
  source = pool.open()
  x = helpers.store_cycle(edit pool, source)

  adopter = pool.open()
  adoption = pool.adopt_unweighed(adopter, x, limit: 0)
  expect adoption.choice == :copied and adoption.growth == 512
  pool.release(source)
  helpers.expect_cycle(pool, adoption.part)
  pool.release(adopter)
}

test "the limit doesn't count what the source's holder comes to keep alive" {
  (limit, choice, growth, retained) =
    each((4096, Choice.fused, 256, 100_000_512), (0, Choice.copied, 0, 256))
  var pool = Arenas()
  template = pool.open()
  header = pool.store(template, "header")
  large = pool.open()
  _ = pool.allocate(large, 100_000_000)

  adoption = pool.adopt_unweighed(large, header, limit)
  expect adoption.choice == choice and adoption.growth == growth
  pool.release(large)
  expect pool.retained_bytes(template) == retained
  pool.release(template)
}
