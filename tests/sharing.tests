// Adopting from a group that has several holders.
import arenas { Arenas, Choice, Holder }
import ./helpers { Form, Way, adopt, open_batch, open_request }

test "two queues that adopt the same messages, and reset in turn, stay level" {
  var pool = Arenas(), peak = 0
  var queues: List<Holder> = [pool.open(), pool.open()]
  (way, form) = (each(Way.all), each(Form.all))
  for n in 0..each(1000, 1_000_000) {
    (message, field) = open_request(edit pool, n)
    for queue in [n % 2, 1 - n % 2] { _ = adopt(edit pool, way, form, queues[queue], field, 4096) }
    peak = max(peak, pool.usage().live_bytes)
    pool.release(message)
    if n % 100 == 49 { _ = pool.reset(edit queues[0]) }
    if n % 100 == 99 { _ = pool.reset(edit queues[1]) }
  }

  expect (peak, pool.usage().live_bytes) == (232_192, 58_624)
  for queue in take queues { pool.release(queue) }
}

test "an adopter that's over the limit copies from several holders, but fuses with one" {
  (limit, is_released, choice, growth, retained) = each(
    (1279, false, Choice.copied, 0, 512),
    (1280, false, Choice.fused, 512, 1792),
    (1279, true, Choice.fused, 512, 1792),
  )

  var pool = Arenas()
  var message: List<Holder> = [pool.open()]
  hello = pool.store(message[0], "hello")
  reply = pool.open()
  expect pool.adopt(reply, hello, limit: 4096).choice == :fused
  if is_released { pool.release(message.remove(0)) }

  third = pool.open()
  _ = pool.allocate(third, 1000)
  expect pool.retained_bytes(third) == 1280 and pool.weigh(third, hello).if_fused == 512
  adoption = adopt(edit pool, each(Way.all), each(Form.all), third, hello, limit)
  expect adoption.choice == choice and adoption.growth == growth
  expect pool.retained_bytes(reply) == retained and pool.bytes(adoption.part) == "hello".bytes

  for holder in take message { pool.release(holder) }
  pool.release(reply)
  pool.release(third)
}

test "a batch leaves a log alone that adopted from the same message" {
  var pool = Arenas()
  (way, form) = (each(Way.all), each(Form.all))
  message = pool.open()
  hello = pool.store(message, "hello")
  log = pool.open()
  logged = adopt(edit pool, way, form, log, hello, 4096)
  expect logged.choice == :fused and logged.growth == 256

  batch = open_batch(edit pool)
  batched = adopt(edit pool, way, form, batch, hello, 4096)
  expect pool.budget(log) is none
  expect batched.choice == :copied and batched.growth == 0
  expect pool.try_allocate(log, 2_000_000) succeeds
  expect pool.retained_bytes(log) == 2_000_512

  pool.release(message)
  pool.release(log)
  pool.release(batch)
}

type Cure = nothing | budgets | zero_limit

test "two long-lived arenas that adopt from each other keep each other alive, unless they copy" {
  var pool = Arenas(), pair = List<Holder>()
  cure = each(Cure.all)
  for _ in 0..2 {
    pair.push(if cure == :budgets { open_batch(edit pool) } else { pool.open() })
  }

  for round in 0..1000 {
    (source, adopter) = (round % 2, 1 - round % 2)
    field = pool.store(pair[source], "hello")
    _ = pool.adopt(pair[adopter], field, limit: if cure == :zero_limit { 0 } else { 4096 })
    _ = pool.reset(edit pair[adopter])
  }

  expect pool.usage().live_bytes == if cure == :nothing { 256_512 } else { 512 }
  for holder in take pair { pool.release(holder) }
}
