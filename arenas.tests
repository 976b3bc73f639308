test "parts keep their bytes while the arena grows, and can be changed in place" {
  var pool = Arenas()
  arena = pool.open()
  counter = pool.allocate(arena, 4)
  words = List.filled_by(20_000, n => pool.store(arena, "word {n}"))
  pool.bytes(counter).store_le32(0, 7)
  expect pool.bytes(counter) == [7, 0, 0, 0]
  for n, word in words { expect pool.bytes(word) == "word {n}".bytes }
  pool.release(arena)
}

test "a part that fills a chunk exactly takes no other, and nor does an empty one" {
  var pool = Arenas()
  arena = pool.open()
  _ = pool.allocate(arena, 256)
  empty = pool.store(arena, "")
  expect pool.bytes(empty).is_empty() and pool.retained_bytes(arena) == 256
  _ = pool.allocate(arena, 1)
  expect pool.retained_bytes(arena) == 256 + 512
  pool.release(arena)
}

test "a large part gets a chunk to itself, and the arena carries on with the old one" {
  var pool = Arenas()
  arena = pool.open()
  _ = pool.allocate(arena, 100_000)
  _ = pool.allocate(arena, 200)
  expect pool.retained_bytes(arena) == 256 + 100_000
  pool.release(arena)
  expect pool.usage() == Usage { spare_bytes: 256, chunks_taken: 2, chunks_returned: 2 }
}

test "an arena lasts until its last holder lets go" {
  var pool = Arenas()
  first = pool.open()
  second = pool.hold(first)
  note = pool.store(first, "note")
  expect pool.holder_count(first) == 2
  pool.release(first)
  expect pool.bytes(note) == "note".bytes and pool.usage().chunks_returned == 0
  pool.release(second)
  expect not pool.is_live(note) and pool.usage().chunks_returned == 1
}

test "reused memory shows nothing of its last use, and doesn't revive its old parts" {
  var pool = Arenas()
  before = pool.open()
  secret = pool.store(before, "secret")
  pool.release(before)

  after = pool.open()
  fresh = pool.allocate(after, 6)
  expect fresh.chunk == secret.chunk and fresh.start == secret.start
  expect pool.bytes(fresh) == [0; 6] and not pool.is_live(secret)
  pool.release(after)
}
