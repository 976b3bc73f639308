expect load([0; link_size]) is none

test "a link reads back as it was stored, at the ends of every range" {
  extent = Extent {
    chunk: each(0, 0xffff_ffff),
    link_count: each(0, 0xffff_ffff),
    start: each(0, chunks.largest, (1 << 17) - 2),
    size: each(0, (1 << 47) - 1),
  }

  var slot = [u8(0xff); link_size]
  store(edit slot, extent)
  expect load(slot) == extent
  store(edit slot, none)
  expect load(slot) is none
}
