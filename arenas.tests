test "parts keep their bytes while the arena grows, and can be changed in place" {
  var pool = Arenas()
  arena = pool.open()
  counter = pool.allocate(arena, 4)
  words = List.filled_by(20_000, n => pool.store(arena, "word {n}"))
  pool.bytes(counter).store_le32(0, 7)
  expect pool.bytes(counter) == [7, 0, 0, 0]
  for n, word in words { expect pool.bytes(word) == "word {n}".bytes }
  pool.release(arena)
}

test "a part that fills a chunk exactly takes no other, and nor does an empty one" {
  var pool = Arenas()
  arena = pool.open()
  _ = pool.allocate(arena, 256)
  empty = pool.store(arena, "")
  expect pool.bytes(empty).is_empty() and pool.retained_bytes(arena) == 256
  _ = pool.allocate(arena, 1)
  expect pool.retained_bytes(arena) == 256 + 512
  pool.release(arena)
}

test "a large part gets a chunk to itself, and the arena carries on with the old one" {
  var pool = Arenas()
  arena = pool.open()
  _ = pool.allocate(arena, 100_000)
  _ = pool.allocate(arena, 200)
  expect pool.retained_bytes(arena) == 256 + 100_000
  pool.release(arena)
  expect pool.usage() == Usage { spare_bytes: 256, chunks_taken: 2, chunks_returned: 2 }
}

test "an arena lasts until its last holder lets go" {
  var pool = Arenas()
  first = pool.open()
  second = pool.hold(first)
  note = pool.store(first, "note")
  expect pool.holder_count(first) == 2
  pool.release(first)
  expect pool.bytes(note) == "note".bytes and pool.usage().chunks_returned == 0
  pool.release(second)
  expect not pool.is_live(note) and pool.usage().chunks_returned == 1
}

test "reused memory shows nothing of its last use, and doesn't revive its old parts" {
  var pool = Arenas()
  before = pool.open()
  secret = pool.store(before, "secret")
  pool.release(before)

  after = pool.open()
  fresh = pool.allocate(after, 6)
  expect fresh.extent == secret.extent
  expect pool.bytes(fresh) == [0; 6] and not pool.is_live(secret)
  pool.release(after)
}

// Fills the pool's spare chunks of up to 2 KiB with bytes that no new part should show.
fn soil(edit pool: Arenas) {
  arena = pool.open()
  for size in [256, 512, 1024, 2048] { pool.bytes(pool.allocate(arena, size)).fill(0xee) }
  pool.release(arena)
}

test "a stored part of any small shape is clean, and spares its neighbors, up to a chunk's end" {
  var pool = Arenas()
  room = each(0, 4, 20, 63, 64, 65, 127, 128, 200)
  link_count = u32(each(0..7))
  for size in 0..70 {
    soil(edit pool)
    arena = pool.open()
    bytes = List.filled_by(size, n => u8(n + 1))
    before = pool.store(arena, List.filled(256 - room, u8(0xaa)))
    part = pool.store(arena, bytes, link_count)
    after = pool.allocate(arena, size, link_count)
    expect pool.bytes(part) == bytes and pool.bytes(before).all(byte => byte == 0xaa)
    expect pool.bytes(after) == List.filled(size, u8(0))
    for index in 0..Int(link_count) {
      expect pool.child(part, index) is none and pool.child(after, index) is none
    }

    pool.release(arena)
  }
}

test "fused arenas last until the last holder of any of them lets go" {
  var pool = Arenas()
  var holders: List<Holder> = [pool.open(), pool.open(), pool.open()]
  parts = List.filled_by(3, n => pool.store(holders[n], "part {n}"))
  pool.fuse(holders[0], holders[1])
  pool.fuse(holders[2], holders[1])
  expect pool.are_fused(holders[0], holders[2])

  pool.release(holders.remove(each(0..3)))
  pool.release(holders.remove(each(0..2)))
  for n, part in parts { expect pool.bytes(part) == "part {n}".bytes }
  expect pool.usage().chunks_returned == 0

  for holder in take holders { pool.release(holder) }
  expect not parts.any(part => pool.is_live(part))
  expect pool.usage() == Usage { spare_bytes: 768, chunks_taken: 3, chunks_returned: 3 }
}

test "fusing a joined pair, or an arena with itself, changes nothing" {
  var pool = Arenas()
  a = pool.open()
  b = pool.open()
  pool.fuse(a, b)
  before = copy pool.groups
  pool.fuse(a, b)
  pool.fuse(b, a)
  pool.fuse(a, a)
  expect groups.have_same_tables(pool.groups, before)
  expect pool.holder_count(a) == 2 and pool.retained_bytes(a) == 512
  pool.release(a)
  pool.release(b)
}

test "links start empty, and are kept apart from a part's bytes" {
  var pool = Arenas()
  arena = pool.open()
  mail = pool.store(arena, "mail", link_count: 2)
  body = pool.allocate(arena, 100_000, link_count: 1)
  expect pool.child(mail, 0) is none and pool.child(body, 0) is none

  pool.link(mail, 1, body)
  pool.link(body, 0, mail)
  pool.bytes(body).fill(0xff)
  expect pool.child(mail, 0) is none and pool.child(mail, 1) == body
  expect pool.child(body, 0) == mail and pool.bytes(mail) == "mail".bytes

  pool.unlink(mail, 1)
  expect pool.child(mail, 1) is none
  pool.release(arena)
}

test "a link can lead to an empty part at the very end of a full-size chunk" {
  var pool = Arenas()
  arena = pool.open()
  parent = pool.allocate(arena, 0, link_count: 1)
  for _ in 0..1 + 2 + 4 { _ = pool.allocate(arena, 16_384) }
  empty = pool.allocate(arena, 0)
  expect empty.extent.start() == 65_536
  pool.link(parent, 0, empty)
  expect pool.child(parent, 0) == empty
  pool.release(arena)
}

test "parts of two arenas can only be linked while they're fused and live" {
  var pool = Arenas()
  a = pool.open()
  b = pool.open()
  parent = pool.allocate(a, 0, link_count: 1)
  child = pool.store(b, "child")
  expect not pool.can_link(parent, child)

  pool.fuse(a, b)
  pool.link(parent, 0, child)
  pool.release(b)
  expect pool.child(parent, 0) == child and pool.bytes(child) == "child".bytes
  pool.release(a)
  expect not pool.can_link(parent, child)
}
