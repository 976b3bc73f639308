test size_class {
  128     => none
  256     => 0
  300     => none
  512     => 1
  65_536  => 8
  131_072 => none
}

test "a chunk that has returned is reused empty, under a new stamp" {
  var chunks = Chunks.new(1024)
  id = chunks.take_chunk(512, chunks.fresh_stamp())
  expect chunks.at(id).append(zeros: 0, "secret") == 0
  stamp = chunks.at(id).stamp
  expect chunks.has_stamp(id, stamp) and chunks.at(id).room() == 506

  chunks.give_back(id)
  expect not chunks.has_stamp(id, stamp)
  expect chunks.usage == Usage { spare_bytes: 512, chunks_taken: 1, chunks_returned: 1 }

  expect chunks.take_chunk(512, chunks.fresh_stamp()) == id
  expect not chunks.has_stamp(id, stamp) and chunks.at(id).room() == 512
  expect chunks.usage == Usage { live_bytes: 512, chunks_taken: 2, chunks_returned: 1 }
}

test "a renewed chunk is empty, under a stamp that's never given out again" {
  var chunks = Chunks.new(1024)
  id = chunks.take_chunk(256, chunks.fresh_stamp())
  var stamps = [chunks.at(id).stamp].list()
  for _ in 0..3 {
    expect chunks.at(id).append(zeros: 0, "secret") == 0
    chunks.renew(id)
    expect chunks.at(id).room() == 256 and not stamps.has(chunks.at(id).stamp)
    stamps.push(chunks.at(id).stamp)
    expect not stamps.has(chunks.fresh_stamp())
  }

  expect chunks.usage == Usage { live_bytes: 256, chunks_taken: 1 }
}

test "a chunk is freed if it's an odd size or over the spare limit, and its slot is reused" {
  var chunks = Chunks.new(512)
  ids = [300, 256, 256, 256].map(capacity => chunks.take_chunk(capacity, chunks.fresh_stamp()))
  for id in ids { chunks.give_back(id) }
  expect chunks.usage.spare_bytes == 512 and chunks.vacant == [ids[0], ids[3]]

  id = chunks.take_chunk(1000, chunks.fresh_stamp())
  expect chunks.at(id).room() == 1000 and chunks.slots.size == 4
}

test "appending overwrites what's left over, and writes new memory only a little way ahead" {
  var chunks = Chunks.new(largest)
  id = chunks.take_chunk(largest, chunks.fresh_stamp())
  expect chunks.at(id).append(zeros: 0, List.filled(100, u8(0xee))) == 0
  expect chunks.at(id).bytes.size == 100 + prepared_size
  chunks.give_back(id)

  // The second part either fits in what has been written, or runs past its end.
  zeros = each(3, 100 + prepared_size - 4, 100 + prepared_size - 3, largest - 4)
  expect chunks.take_chunk(largest, chunks.fresh_stamp()) == id
  expect chunks.at(id).append(zeros: 1, [7]) == 0 and chunks.at(id).append(zeros, [8, 9]) == 2
  chunk = chunks.at(id)
  expect chunk.bytes[..chunk.used] == concat([[0, 7], List.filled(zeros, u8(0)), [8, 9]])
  expect chunk.bytes.size <= largest
}
