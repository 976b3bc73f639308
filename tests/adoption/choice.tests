// When adoption fuses, and when it copies.
import arenas { Arenas, Budget, Choice, Costs, Holder, OverBudget, Part, UnweighedAdoption }
import ../helpers { Form, Way, adopt, is_refused, open_batch, open_request, open_with_budget }

test "adoption fuses at the limit, and the source's chunks then outlive its holder" {
  var pool = Arenas()
  adopter = pool.open()
  source = pool.open()
  _ = pool.allocate(source, 100_000)
  name = pool.store(source, "name")

  adoption = pool.adopt(adopter, name, limit: 100_256)
  expect adoption.choice == :fused and adoption.part == name
  pool.release(source)
  expect pool.bytes(name) == "name".bytes and pool.usage().live_bytes == 256 + 100_256
  pool.release(adopter)
}

test "adoption copies one byte past the limit, and the source's chunks return with its holder" {
  var pool = Arenas()
  adopter = pool.open()
  source = pool.open()
  _ = pool.allocate(source, 100_000)
  name = pool.store(source, "name")

  adoption = pool.adopt(adopter, name, limit: 100_255)
  expect adoption.choice == :copied and not pool.are_fused(adopter, source)
  expect adoption.costs == Costs { if_copied: 0, if_fused: 100_256 }
  pool.release(source)
  expect pool.bytes(adoption.part) == "name".bytes and pool.usage().live_bytes == 256
  pool.release(adopter)
}

test "both ways copy one byte past the limit and fuse at it, and `adopt` reports both costs" {
  (limit, choice, growth, retained) =
    each((1279, Choice.copied, 1024, 1280), (1280, Choice.fused, 1280, 1536))
  var pool = Arenas()
  source = pool.open()
  part = pool.allocate(source, 1000)
  adopter = pool.open()
  if each(false, true) {
    adoption = pool.adopt_unweighed(adopter, part, limit)
    expect adoption.choice == choice and adoption.growth == growth
  } else {
    adoption = pool.adopt(adopter, part, limit)
    expect adoption.choice == choice and adoption.costs == Costs { if_copied: 1024, if_fused: 1280 }
  }

  expect pool.retained_bytes(adopter) == retained
  pool.release(source)
  pool.release(adopter)
}

test "a part of the adopter's own group is never copied" {
  var pool = Arenas()
  arena = pool.open()
  name = pool.store(arena, "name")
  adoption = pool.adopt(arena, name, limit: 0)
  expect adoption.choice == :fused and adoption.part == name and pool.holder_count(arena) == 1
  pool.release(arena)
}

test "a source with a budget is copied from, until its budget is removed" {
  var pool = Arenas()
  way = each(Way.all)
  template = open_with_budget(edit pool, 4096)
  header = pool.store(template, "header")

  first = pool.open()
  copied = adopt(edit pool, way, :trying, first, header, limit: 4096)
  expect copied.choice == :copied and copied.growth == 0
  expect pool.bytes(copied.part) == "header".bytes and pool.weigh(first, header).if_fused == 256
  expect pool.budget(first) is none
  expect pool.try_allocate(first, 100_000_000) succeeds
  expect pool.retained_bytes(template) == 256

  pool.remove_budget(template)
  second = pool.open()
  expect adopt(edit pool, way, :trying, second, header, limit: 4096).choice == :fused
  pool.release(first)
  pool.release(second)
  pool.release(template)
}

test "a batch fuses up to its mark, then copies up to its ceiling, and then refuses" {
  way = each(Way.all)
  (budget, fused, copied, retained) = each(
    (none, 10_000, 0, 23_040_256),
    (some(helpers.batch_budget), 227, 9773, 784_896),
    (some(Budget { ceiling: 1_048_576, mark: 1_048_576 }), 455, 10, 1_048_576),
  )

  var pool = Arenas(), fields = List<Part>()
  batch = if budget is some(given) {
    open_with_budget(edit pool, given.ceiling, given.mark)
  } else {
    pool.open()
  }

  for n in 0..10_000 {
    (request, field) = open_request(edit pool, n)
    if n < fused + copied {
      adoption = adopt(edit pool, way, :trying, batch, field, limit: 4096)
      expect adoption.choice == if n < fused { :fused } else { :copied }
      fields.push(adoption.part)
    } else {
      expect is_refused(edit pool, way, batch, field, limit: 4096)
    }

    pool.release(request)
  }

  expect pool.retained_bytes(batch) == retained and pool.usage().live_bytes == retained
  for n, field in fields { expect pool.bytes(field) == n.zero_pad(24).bytes }
  pool.release(batch)
}

test "an adopter that's over the limit copies from several holders, but fuses with one" {
  (limit, is_released, choice, growth, retained) = each(
    (1279, false, Choice.copied, 0, 512),
    (1280, false, Choice.fused, 512, 1792),
    (1279, true, Choice.fused, 512, 1792),
  )

  var pool = Arenas()
  var message: List<Holder> = [pool.open()]
  hello = pool.store(message[0], "hello")
  reply = pool.open()
  expect pool.adopt(reply, hello, limit: 4096).choice == :fused
  if is_released { pool.release(message.remove(0)) }

  third = pool.open()
  _ = pool.allocate(third, 1000)
  expect pool.retained_bytes(third) == 1280 and pool.weigh(third, hello).if_fused == 512
  adoption = adopt(edit pool, each(Way.all), each(Form.all), third, hello, limit)
  expect adoption.choice == choice and adoption.growth == growth
  expect pool.retained_bytes(reply) == retained and pool.bytes(adoption.part) == "hello".bytes

  for holder in take message { pool.release(holder) }
  pool.release(reply)
  pool.release(third)
}

test "a batch leaves a log alone that adopted from the same message" {
  var pool = Arenas()
  (way, form) = (each(Way.all), each(Form.all))
  message = pool.open()
  hello = pool.store(message, "hello")
  log = pool.open()
  logged = adopt(edit pool, way, form, log, hello, 4096)
  expect logged.choice == :fused and logged.growth == 256

  batch = open_batch(edit pool)
  batched = adopt(edit pool, way, form, batch, hello, 4096)
  expect pool.budget(log) is none
  expect batched.choice == :copied and batched.growth == 0
  expect pool.try_allocate(log, 2_000_000) succeeds
  expect pool.retained_bytes(log) == 2_000_512

  pool.release(message)
  pool.release(log)
  pool.release(batch)
}

test "a batch fuses with that log if the message is released first, until the log resets" {
  var pool = Arenas()
  (way, form) = (each(Way.all), each(Form.all))
  message = pool.open()
  hello = pool.store(message, "hello")
  var log = pool.open()
  _ = adopt(edit pool, way, form, log, hello, limit: 4096)
  pool.release(message)

  batch = open_batch(edit pool)
  batched = adopt(edit pool, way, form, batch, hello, limit: 4096)
  expect batched.choice == :fused and batched.growth == 512
  expect pool.budget(log) == helpers.batch_budget
  expect pool.try_allocate(log, 2_000_000) fails OverBudget { ceiling: 1_048_576 }

  expect pool.reset(edit log) == 0 and pool.budget(log) is none
  expect pool.budget(batch) == helpers.batch_budget and pool.retained_bytes(batch) == 768
  pool.release(log)
  pool.release(batch)
}

test "a batch copies from a message while it has a second holder, and then fuses with it" {
  var pool = Arenas()
  (way, form) = (each(Way.all), each(Form.all))
  message = pool.open()
  hello = pool.store(message, "hello")
  second = pool.hold(message)
  batch = open_batch(edit pool)
  copied = adopt(edit pool, way, form, batch, hello, limit: 4096)
  expect copied.choice == :copied and copied.growth == 0 and pool.budget(message) is none

  pool.release(second)
  fused = adopt(edit pool, way, form, batch, hello, limit: 4096)
  expect fused.choice == :fused and fused.growth == 256
  pool.release(message)
  pool.release(batch)
}

// This test and the next two would run out of time if fusing visited what a part links to.
test "a log in which each message adopts the one before fuses every time" {
  var pool = Arenas()
  var holder = pool.open()
  var last = pool.allocate(holder, 8, link_count: 1)
  for n in 1..40_000 {
    next = pool.open()
    root = pool.allocate(next, 8, link_count: 1)
    adoption = pool.adopt_unweighed(next, last, limit: 1 << 40)
    expect adoption == UnweighedAdoption { part: last, choice: :fused, growth: 256 * n }
    pool.link(root, 0, adoption.part)
    pool.release(replace(edit holder, next))
    last = root
  }

  expect pool.holder_count(holder) == 1 and pool.retained_bytes(holder) == 10_240_000
  pool.release(holder)
  expect pool.usage().live_bytes == 0
}

test "a large part of the adopter's own group is fused for nothing" {
  var pool = Arenas()
  arena = pool.open()
  root = helpers.allocate_wide_message(edit pool, arena)

  before = pool.usage()
  for _ in 0..100_000 {
    adoption = pool.adopt_unweighed(arena, root, limit: 0)
    expect adoption == UnweighedAdoption { part: root, choice: :fused, growth: 0 }
  }

  expect pool.usage() == before
  pool.release(arena)
}

test "`adopt_unweighed` fuses a large message under a budget, without weighing it" {
  var pool = Arenas()
  source = pool.open()
  root = helpers.allocate_wide_message(edit pool, source)

  before = pool.retained_bytes(source)
  for _ in 0..100_000 {
    adopter = open_with_budget(edit pool, 1 << 40)
    expect adopt(edit pool, :unweighed, :trying, adopter, root, limit: 1 << 40).choice == :fused
    pool.remove_budget(adopter)
    pool.release(adopter)
  }

  expect pool.retained_bytes(source) == before + 25_600_000
  pool.release(source)
}
