// Returns a root with a link to each of `count` leaves of one byte, all in one chunk.
fn wide_tree(edit memory: Chunks, count: Size) -> Extent {
  id = memory.take_chunk(chunks.largest, memory.fresh_stamp())
  edit chunk = memory.at(id)
  root = Extent(id, chunk.append(zeros: count * link_size, []), size: 0, u32(count))
  for index in 0..count {
    leaf = Extent(id, chunk.append(zeros: 0, [u8.wrap(index)]), size: 1, link_count: 0)
    links.store(edit chunk.bytes[index * link_size..][..link_size], leaf)
  }

  root
}

fn TreeCopier.end_of_copy(edit self, memory: Chunks, root: Extent, room: Size) -> Size? {
  var target = List.filled(5 + room, u8(0xee))
  end = @try_copy(memory, root, edit target, id: 9, start: 5)
  expect target[..5] == [0xee; 5]
  end
}

test "a tree is copied if it fits, with its leaves in order after the root" {
  var memory = Chunks.new(0), copier = TreeCopier()
  count = each(0, 1, 8, 9, 200)
  root = wide_tree(edit memory, count)
  var target = List.filled(count * 17 + each(0, block_size), u8(0xee))
  expect copier.try_copy(memory, root, edit target, id: 9, start: 0) == count * 17
  for index in 0..count {
    start = count * link_size + index
    expect links.load(target[index * link_size..][..link_size]) == Extent(9, start, 1, 0)
    expect target[start] == index
  }

  expect count == 0 or copier.end_of_copy(memory, root, room: count * 17 - 1) is none
}

test "it gives up on a shared child, a cycle or too many links" {
  var memory = Chunks.new(0), copier = TreeCopier()
  root = wide_tree(edit memory, 3)
  first_leaf = links.load(memory.at(0).bytes[..link_size])
  links.store(edit memory.at(0).bytes[link_size..][..link_size], each(first_leaf, root))
  expect copier.end_of_copy(memory, root, room: 1000) is none

  too_wide = wide_tree(edit memory, most_links + 1)
  expect copier.end_of_copy(memory, too_wide, room: 30_000) is none
}

test "it takes as many links as its queue holds" {
  var memory = Chunks.new(0), copier = TreeCopier()
  root = wide_tree(edit memory, most_links)
  expect copier.end_of_copy(memory, root, room: 30_000) == 5 + most_links * 17
}

test "one attempt's parts don't count in the next, even as the tags run out" {
  var memory = Chunks.new(0), copier = TreeCopier()
  root = wide_tree(edit memory, 3)
  expect copier.end_of_copy(memory, root, room: 1000) == 56
  copier.tag = last_tag - 2 * tag_step
  for _ in 0..4 { expect copier.end_of_copy(memory, root, room: 1000) == 56 }
  expect copier.tag == 2 * tag_step
}

test "a part isn't marked where the table is crowded" {
  var table = List.filled(table_size, tag_step)
  expect not mark(edit table, Extent(1, 2, 3, 4), tag_step)
  expect mark(edit table, Extent(1, 2, 3, 4), 2 * tag_step)
}
