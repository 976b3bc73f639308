expect load([0; link_size]).is_missing()

test "a link reads back as it was stored, at the ends of every range" {
  chunk: ChunkId = each(0, 0xffff_ffff)
  link_count: u32 = each(0, 0xffff_ffff)
  start = each(0, chunks.largest, (1 << 17) - 2)
  size = each(0, (1 << 47) - 1)

  var slot = [u8(0xff); link_size]
  store(edit slot, Extent(chunk, start, size, link_count))
  extent = load(slot)
  expect extent.chunk() == chunk and extent.start() == start and not extent.is_missing()
  expect extent.size() == size and extent.link_count() == link_count
  store(edit slot, missing)
  expect load(slot).is_missing()
}
