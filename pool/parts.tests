test "links start empty, and are kept apart from a part's bytes" {
  var pool = Arenas()
  arena = pool.open()
  mail = pool.store(arena, "mail", link_count: 2)
  body = pool.allocate(arena, 100_000, link_count: 1)
  expect pool.child(mail, 0) is none and pool.child(body, 0) is none

  pool.link(mail, 1, body)
  pool.link(body, 0, mail)
  pool.bytes(body).fill(0xff)
  expect pool.child(mail, 0) is none and pool.child(mail, 1) == body
  expect pool.child(body, 0) == mail and pool.bytes(mail) == "mail".bytes

  pool.unlink(mail, 1)
  expect pool.child(mail, 1) is none
  pool.release(arena)
}

test "a link can lead to an empty part at the very end of a full-size chunk" {
  var pool = Arenas()
  arena = pool.open()
  parent = pool.allocate(arena, 0, link_count: 1)
  for _ in 0..1 + 2 + 4 { _ = pool.allocate(arena, 16_384) }
  empty = pool.allocate(arena, 0)
  expect empty.extent.start() == 65_536
  pool.link(parent, 0, empty)
  expect pool.child(parent, 0) == empty
  pool.release(arena)
}

test "parts of two arenas can only be linked while they're fused and live" {
  var pool = Arenas()
  a = pool.open()
  b = pool.open()
  parent = pool.allocate(a, 0, link_count: 1)
  child = pool.store(b, "child")
  expect not pool.can_link(parent, child)

  pool.fuse(a, b)
  pool.link(parent, 0, child)
  pool.release(b)
  expect pool.child(parent, 0) == child and pool.bytes(child) == "child".bytes
  pool.release(a)
  expect not pool.can_link(parent, child)
}
