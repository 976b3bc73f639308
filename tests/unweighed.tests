import arenas { Arenas, Choice, Costs, Part, UnweighedAdoption }

// This test and the next would run out of time if fusing visited what a part links to.
test "a log in which each message adopts the one before fuses every time" {
  var pool = Arenas()
  var holder = pool.open()
  var last = pool.allocate(holder, 8, link_count: 1)
  for n in 1..40_000 {
    next = pool.open()
    root = pool.allocate(next, 8, link_count: 1)
    adoption = pool.adopt_unweighed(next, last, limit: 1 << 40)
    expect adoption == UnweighedAdoption { part: last, choice: :fused, growth: 256 * n }
    pool.link(root, 0, adoption.part)
    pool.release(replace(edit holder, next))
    last = root
  }

  expect pool.holder_count(holder) == 1 and pool.retained_bytes(holder) == 10_240_000
  pool.release(holder)
  expect pool.usage().live_bytes == 0
}

test "a large part of the adopter's own group is fused for nothing" {
  var pool = Arenas()
  arena = pool.open()
  root = pool.allocate(arena, 0, link_count: 100_000)
  for index in 0..100_000 { pool.link(root, index, pool.allocate(arena, 24)) }

  before = pool.usage()
  for _ in 0..100_000 {
    adoption = pool.adopt_unweighed(arena, root, limit: 0)
    expect adoption == UnweighedAdoption { part: root, choice: :fused, growth: 0 }
  }

  expect pool.usage() == before
  pool.release(arena)
}

test "it copies one byte past the limit and fuses at it, and `adopt` still reports both costs" {
  (limit, choice, growth, retained) =
    each((1279, Choice.copied, 1024, 1280), (1280, Choice.fused, 1280, 1536))
  var pool = Arenas()
  source = pool.open()
  part = pool.allocate(source, 1000)
  adopter = pool.open()
  if each(false, true) {
    adoption = pool.adopt_unweighed(adopter, part, limit)
    expect adoption.choice == choice and adoption.growth == growth
  } else {
    adoption = pool.adopt(adopter, part, limit)
    expect adoption.choice == choice and adoption.costs == Costs { if_copied: 1024, if_fused: 1280 }
  }

  expect pool.retained_bytes(adopter) == retained
  pool.release(source)
  pool.release(adopter)
}

test "its copy keeps a shared child and a cycle, and outlives the source" {
  var pool = Arenas()
  source = pool.open()
  (x_bytes, y_bytes) = ("x".repeat(200), "y".repeat(200))
  x = pool.store(source, x_bytes, link_count: 2)
  y = pool.store(source, y_bytes, link_count: 1)
  pool.link(x, 0, y)
  pool.link(x, 1, y)
  pool.link(y, 0, x)

  adopter = pool.open()
  adoption = pool.adopt_unweighed(adopter, x, limit: 0)
  expect adoption.choice == :copied and adoption.growth == 512
  pool.release(source)

  x_copy = adoption.part
  y_copy = pool.child(x_copy, 0) else panic("a link was lost")
  expect pool.child(x_copy, 1) == y_copy and pool.child(y_copy, 0) == x_copy
  expect pool.bytes(x_copy) == x_bytes.bytes and pool.bytes(y_copy) == y_bytes.bytes
  pool.release(adopter)
}

test "the limit doesn't count what the source's holder comes to keep alive" {
  (limit, choice, growth, retained) =
    each((4096, Choice.fused, 256, 100_000_512), (0, Choice.copied, 0, 256))
  var pool = Arenas()
  template = pool.open()
  header = pool.store(template, "header")
  large = pool.open()
  _ = pool.allocate(large, 100_000_000)

  adoption = pool.adopt_unweighed(large, header, limit)
  expect adoption.choice == choice and adoption.growth == growth
  pool.release(large)
  expect pool.retained_bytes(template) == retained
  pool.release(template)
}
