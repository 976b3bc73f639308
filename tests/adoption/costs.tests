// The costs that adoption reports, and what adoptions keep alive over time.
import arenas { Arenas, Choice, Costs, Holder }
import ../helpers { Form, Way, adopt, open_batch, open_request }

test "fusing costs the whole source group, and copying only the chunks that it adds" {
  var pool = Arenas()
  adopter = pool.open()
  source = pool.open()
  other = pool.open()
  small = pool.allocate(source, 256)
  medium = pool.allocate(source, 257)
  large = pool.allocate(source, 100_000)
  pool.fuse(source, other)

  if_fused = 256 + 512 + 100_000 + 256
  expect pool.weigh(adopter, small) == Costs { if_copied: 0, if_fused }
  expect pool.weigh(adopter, medium) == Costs { if_copied: 512, if_fused }
  expect pool.weigh(adopter, large) == Costs { if_copied: 100_000, if_fused }
  expect pool.weigh(other, large) == Costs { if_copied: 100_000, if_fused: 0 }
  pool.release(adopter)
  pool.release(source)
  pool.release(other)
}

test "a copy's cost counts each part that's reached once, even around a cycle" {
  var pool = Arenas()
  adopter = pool.open()
  source = pool.open()
  root = pool.allocate(source, 30_000, link_count: 4)
  leaf = pool.allocate(source, 50_000)
  _ = pool.allocate(source, 70_000)
  pool.link(root, 0, leaf)
  pool.link(root, 1, leaf)
  pool.link(root, 3, root)
  expect pool.weigh(adopter, root).if_copied == 30_000 + 4 * 16 + 50_000
  pool.release(adopter)
  pool.release(source)
}

test "a copy costs nothing if it just fits, whether or not its whole group would" {
  var pool = Arenas()
  adopter = pool.open()
  source = pool.open()
  part = pool.allocate(source, 256)
  expect pool.weigh(adopter, part).if_copied == 0
  _ = pool.allocate(source, 1)
  expect pool.weigh(adopter, part).if_copied == 0
  _ = pool.allocate(adopter, 1)
  expect pool.adopt(adopter, part, limit: 768).costs == Costs { if_copied: 512, if_fused: 768 }
  pool.release(adopter)
  pool.release(source)
}

test "a short field costs nothing to copy, whether its message is small or large" {
  (has_body, if_fused) = each((false, 256), (true, 3328))
  var pool = Arenas()
  message = pool.open()
  if has_body { _ = pool.allocate(message, 1000) }
  fields = List.filled_by(8, _ => pool.store(message, "hello"))

  adopter = pool.open()
  for field in fields {
    expect pool.weigh(adopter, field) == Costs { if_copied: 0, if_fused }
  }

  pool.release(message)
  pool.release(adopter)
}

test "a message of one full chunk is free to copy only while the adopter's chunk is empty" {
  var pool = Arenas()
  message = pool.open()
  part = pool.allocate(message, 256)
  adopter = pool.open()
  expect pool.weigh(adopter, part) == Costs { if_copied: 0, if_fused: 256 }

  _ = pool.allocate(adopter, 1)
  expect pool.weigh(adopter, part) == Costs { if_copied: 512, if_fused: 256 }
  expect pool.retained_bytes(adopter) == 256
  pool.release(message)
  pool.release(adopter)
}

test "an adoption that fuses reports the whole cost of a copy that the ceiling would refuse" {
  var pool = Arenas()
  message = pool.open()
  root = pool.allocate(message, 1, link_count: 1)
  pool.link(root, 0, pool.allocate(message, 70_000))

  // The adopter's chunk is full, so copying just the root would take one of 64 KiB.
  adopter = pool.open()
  for _ in 0..3 { _ = pool.allocate(adopter, 16_384) }
  expect pool.set_budget(adopter, pool.retained_bytes(adopter) + 70_256) succeeds

  adoption = pool.adopt(adopter, root, limit: 70_256)
  expect adoption.choice == :fused and adoption.costs.if_copied == 65_536 + 70_000
  pool.release(message)
  pool.release(adopter)
}

test "the limit doesn't count what the source's holder comes to keep alive" {
  (limit, choice, growth, retained) =
    each((4096, Choice.fused, 256, 100_000_512), (0, Choice.copied, 0, 256))
  var pool = Arenas()
  template = pool.open()
  header = pool.store(template, "header")
  large = pool.open()
  _ = pool.allocate(large, 100_000_000)

  adoption = pool.adopt_unweighed(large, header, limit)
  expect adoption.choice == choice and adoption.growth == growth
  pool.release(large)
  expect pool.retained_bytes(template) == retained
  pool.release(template)
}

test "two queues that adopt the same messages, and reset in turn, stay level" {
  var pool = Arenas(), peak = 0
  var queues: List<Holder> = [pool.open(), pool.open()]
  (way, form) = (each(Way.all), each(Form.all))
  for n in 0..each(1000, 1_000_000) {
    (message, field) = open_request(edit pool, n)
    for queue in [n % 2, 1 - n % 2] { _ = adopt(edit pool, way, form, queues[queue], field, 4096) }
    peak = max(peak, pool.usage().live_bytes)
    pool.release(message)
    if n % 100 == 49 { _ = pool.reset(edit queues[0]) }
    if n % 100 == 99 { _ = pool.reset(edit queues[1]) }
  }

  expect (peak, pool.usage().live_bytes) == (232_192, 58_624)
  for queue in take queues { pool.release(queue) }
}

type Cure = nothing | budgets | zero_limit

test "two long-lived arenas that adopt from each other keep each other alive, unless they copy" {
  var pool = Arenas(), pair = List<Holder>()
  cure = each(Cure.all)
  for _ in 0..2 {
    pair.push(if cure == :budgets { open_batch(edit pool) } else { pool.open() })
  }

  for round in 0..1000 {
    (source, adopter) = (round % 2, 1 - round % 2)
    field = pool.store(pair[source], "hello")
    _ = pool.adopt(pair[adopter], field, limit: if cure == :zero_limit { 0 } else { 4096 })
    _ = pool.reset(edit pair[adopter])
  }

  expect pool.usage().live_bytes == if cure == :nothing { 256_512 } else { 512 }
  for holder in take pair { pool.release(holder) }
}

test "the limit doesn't bound a copy, so fields that link to their parent each copy all of it" {
  var pool = Arenas()
  (way, form) = (each(Way.all), each(Form.all))
  message = pool.open()
  parent = pool.allocate(message, 0, link_count: 100)
  fields = List.filled_by(100, _ => pool.allocate(message, 24, link_count: 1))
  for index, field in fields {
    pool.link(parent, index, field)
    pool.link(field, 0, parent)
  }

  expect pool.retained_bytes(message) == 6400

  one_by_one = pool.open()
  for field in fields {
    expect adopt(edit pool, way, form, one_by_one, field, limit: 4096).choice == :copied
  }

  expect pool.retained_bytes(one_by_one) == 588_032

  at_once = pool.open()
  adoption = adopt(edit pool, way, form, at_once, parent, limit: 4096)
  expect adoption.choice == :copied and adoption.growth == 6144
  expect pool.retained_bytes(at_once) == 6400
  pool.release(message)
  pool.release(one_by_one)
  pool.release(at_once)
}

test "a batch's resets free nothing while its sources stay held, unless those reset first" {
  (do_sources_reset, returned, live_bytes) = each((false, 0, 10_005_376), (true, 1_000_256, 2816))
  (way, form) = (each(Way.all), each(Form.all))
  var pool = Arenas(), connections = List<Holder>()
  var batch = open_batch(edit pool)
  for n in 0..10 {
    connections.push(pool.open())
    hello = pool.store(connections[n], "hello")
    _ = adopt(edit pool, way, form, batch, hello, limit: 4096)
    if do_sources_reset { _ = pool.reset(edit connections[n]) }
    _ = pool.allocate(batch, 1_000_000)
    expect pool.reset(edit batch) == returned
  }

  expect pool.usage().live_bytes == live_bytes
  for connection in take connections { pool.release(connection) }
  pool.release(batch)
}
