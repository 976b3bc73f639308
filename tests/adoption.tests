import arenas { Arenas, Costs }

test "fusing costs the whole source group, and copying only the chunks that it adds" {
  var pool = Arenas()
  adopter = pool.open()
  source = pool.open()
  other = pool.open()
  small = pool.allocate(source, 256)
  medium = pool.allocate(source, 257)
  large = pool.allocate(source, 100_000)
  pool.fuse(source, other)

  if_fused = 256 + 512 + 100_000 + 256
  expect pool.weigh(adopter, small) == Costs { if_copied: 0, if_fused }
  expect pool.weigh(adopter, medium) == Costs { if_copied: 512, if_fused }
  expect pool.weigh(adopter, large) == Costs { if_copied: 100_000, if_fused }
  expect pool.weigh(other, large) == Costs { if_copied: 100_000, if_fused: 0 }
  pool.release(adopter)
  pool.release(source)
  pool.release(other)
}

test "a copy's cost counts each part that's reached once, even around a cycle" {
  var pool = Arenas()
  adopter = pool.open()
  source = pool.open()
  root = pool.allocate(source, 30_000, link_count: 4)
  leaf = pool.allocate(source, 50_000)
  _ = pool.allocate(source, 70_000)
  pool.link(root, 0, leaf)
  pool.link(root, 1, leaf)
  pool.link(root, 3, root)
  expect pool.weigh(adopter, root).if_copied == 30_000 + 4 * 16 + 50_000
  pool.release(adopter)
  pool.release(source)
}
