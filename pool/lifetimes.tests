test "an arena lasts until its last holder lets go" {
  var pool = Arenas()
  first = pool.open()
  second = pool.hold(first)
  note = pool.store(first, "note")
  expect pool.holder_count(first) == 2
  pool.release(first)
  expect pool.bytes(note) == "note".bytes and pool.usage().chunks_returned == 0
  pool.release(second)
  expect not pool.is_live(note) and pool.usage().chunks_returned == 1
}

test "fused arenas last until the last holder of any of them lets go" {
  var pool = Arenas()
  var holders: List<Holder> = [pool.open(), pool.open(), pool.open()]
  parts = List.filled_by(3, n => pool.store(holders[n], "part {n}"))
  pool.fuse(holders[0], holders[1])
  pool.fuse(holders[2], holders[1])
  expect pool.are_fused(holders[0], holders[2])

  pool.release(holders.remove(each(0..3)))
  pool.release(holders.remove(each(0..2)))
  for n, part in parts { expect pool.bytes(part) == "part {n}".bytes }
  expect pool.usage().chunks_returned == 0

  for holder in take holders { pool.release(holder) }
  expect not parts.any(part => pool.is_live(part))
  expect pool.usage() == Usage { spare_bytes: 768, chunks_taken: 3, chunks_returned: 3 }
}

test "fusing a joined pair, or an arena with itself, changes nothing" {
  var pool = Arenas()
  a = pool.open()
  b = pool.open()
  pool.fuse(a, b)
  before = copy pool.groups
  pool.fuse(a, b)
  pool.fuse(b, a)
  pool.fuse(a, a)
  expect groups.have_same_tables(pool.groups, before)
  expect pool.holder_count(a) == 2 and pool.retained_bytes(a) == 512
  pool.release(a)
  pool.release(b)
}
