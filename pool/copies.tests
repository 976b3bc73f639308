// The proofs would all hold if the tree copier always gave up, or the shortcut was never taken.
test "a plain tree takes the tree copier, and a small group takes the shortcut" {
  var pool = Arenas()
  adopter = pool.open()
  source = pool.open()
  _ = pool.allocate(adopter, 257)
  root = pool.store(source, "root", link_count: 2)
  pool.link(root, 1, pool.store(source, "leaf"))
  expect not pool.surely_fits(adopter, root)  // There's room for 255 bytes, and the group has 256.
  expect pool.try_copy_tree(adopter, root.extent) is not none

  _ = pool.allocate(adopter, 300)
  expect pool.surely_fits(adopter, root)
  pool.release(adopter)
  pool.release(source)
}

test "what the tree copier leaves in free space never shows, whether or not it gives up" {
  var pool = Arenas()
  adopter = pool.open()
  source = pool.open()
  neighbor = pool.store(adopter, "mine")
  root = pool.store(source, "root", link_count: 2)
  _ = pool.store(source, List.filled(200, u8(0xee)))
  is_cycle = each(false, true)
  if is_cycle { pool.link(root, 1, root) }

  expect (pool.try_copy_tree(adopter, root.extent) is none) == is_cycle
  chunk = copy pool.chunks.at(adopter.arena)

  // A block, less the root.
  expect chunk.bytes[chunk.used..].count(byte => byte == 0xee) == 128 - 36

  link_count = u32(each(0..6))
  bytes = List.filled(each(0, 3, 40), u8(0))
  fresh = if each(false, true) {
    pool.store(adopter, bytes, link_count)
  } else {
    pool.allocate(adopter, bytes.size, link_count)
  }

  expect pool.bytes(fresh) == bytes and pool.bytes(neighbor) == "mine".bytes
  for index in 0..Int(link_count) { expect pool.child(fresh, index) is none }
  pool.release(adopter)
  pool.release(source)
}
