test "parts keep their bytes while the arena grows, and can be changed in place" {
  var pool = Arenas()
  arena = pool.open()
  counter = pool.allocate(arena, 4)
  words = List.filled_by(20_000, n => pool.store(arena, "word {n}"))
  pool.bytes(counter).store_le32(0, 7)
  expect pool.bytes(counter) == [7, 0, 0, 0]
  for n, word in words { expect pool.bytes(word) == "word {n}".bytes }
  pool.release(arena)
}

test "a part that fills a chunk exactly takes no other, and nor does an empty one" {
  var pool = Arenas()
  arena = pool.open()
  _ = pool.allocate(arena, 256)
  empty = pool.store(arena, "")
  expect pool.bytes(empty).is_empty() and pool.retained_bytes(arena) == 256
  _ = pool.allocate(arena, 1)
  expect pool.retained_bytes(arena) == 256 + 512
  pool.release(arena)
}

test "a large part gets a chunk to itself, and the arena carries on with the old one" {
  var pool = Arenas()
  arena = pool.open()
  _ = pool.allocate(arena, 100_000)
  _ = pool.allocate(arena, 200)
  expect pool.retained_bytes(arena) == 256 + 100_000
  pool.release(arena)
  expect pool.usage() == Usage { spare_bytes: 256, chunks_taken: 2, chunks_returned: 2 }
}

test "reused memory shows nothing of its last use, and doesn't revive its old parts" {
  var pool = Arenas()
  before = pool.open()
  secret = pool.store(before, "secret")
  pool.release(before)

  after = pool.open()
  fresh = pool.allocate(after, 6)
  expect fresh.extent == secret.extent
  expect pool.bytes(fresh) == [0; 6] and not pool.is_live(secret)
  pool.release(after)
}

// Fills the pool's spare chunks of up to 2 KiB with bytes that no new part should show.
fn soil(edit pool: Arenas) {
  arena = pool.open()
  for size in [256, 512, 1024, 2048] { pool.bytes(pool.allocate(arena, size)).fill(0xee) }
  pool.release(arena)
}

test "a stored part of any small shape is clean, and spares its neighbors, up to a chunk's end" {
  var pool = Arenas()
  room = each(0, 4, 20, 63, 64, 65, 127, 128, 200)
  link_count = u32(each(0..7))
  for size in 0..70 {
    soil(edit pool)
    arena = pool.open()
    bytes = List.filled_by(size, n => u8(n + 1))
    before = pool.store(arena, List.filled(256 - room, u8(0xaa)))
    part = pool.store(arena, bytes, link_count)
    after = pool.allocate(arena, size, link_count)
    expect pool.bytes(part) == bytes and pool.bytes(before).all(byte => byte == 0xaa)
    expect pool.bytes(after) == List.filled(size, u8(0))
    for index in 0..Int(link_count) {
      expect pool.child(part, index) is none and pool.child(after, index) is none
    }

    pool.release(arena)
  }
}
