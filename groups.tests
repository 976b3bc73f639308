fn singletons(count: Size) -> Groups {
  var groups = Groups.new()
  for id in 0..count { groups.start(u32(id), bytes: id + 1, holders: 1) }
  groups
}

fn Groups.depth(self, member: ChunkId) -> Int {
  var at = member, links = 0
  while @nodes[at].parent != at {
    at = @nodes[at].parent
    links += 1
  }

  links
}

// Takes a holder from a group, and lists its chunks if it ended.
fn Groups.release_and_list(edit self, member: ChunkId) -> List<ChunkId> {
  leader = @release(member) else return []
  var ring = [leader].list()
  while @next(ring[ring.size - 1]) != leader { ring.push(@next(ring[ring.size - 1])) }
  ring
}

type Member = u32 where it < 12

test "groups agree with a list of labels, and end with their last holder" (
  pairs: List<(Member, Member)>,
) {
  var groups = singletons(12), labels = List.filled_by(12, id => id)
  for (a, b) in pairs {
    groups.join(a, b)
    (kept, absorbed) = (labels[a], labels[b])
    for edit label in labels {
      if label == absorbed { label = kept }
    }
  }

  ids = List.filled_by(12, id => u32(id))
  for id in ids {
    members = ids.filter(other => labels[other] == labels[id])
    expect ids.filter(other => groups.are_joined(id, other)) == members
    expect groups.bytes(id) == members.sum(member => Int(member) + 1)
    expect groups.holders(id) == members.count(member => member >= id)

    freed = groups.release_and_list(id)
    expect freed.sorted() == if members.last() == id { members } else { [] }
  }
}

test "an extra holder keeps a group alive" {
  var groups = singletons(1)
  groups.hold(0)
  expect groups.release_and_list(0).is_empty()
  expect groups.release_and_list(0) == [0]
}

test "adding a chunk is the same as starting and joining it" (
  pairs: List<(Member, Member)>,
  member: Member,
) {
  var added = singletons(12)
  for (a, b) in pairs { added.join(a, b) }
  var joined = copy added
  added.add(member, 12, bytes: 100)
  joined.start(12, bytes: 100, holders: 0)
  joined.join(member, 12)
  leader = joined.leader(12)
  expect added.nodes == joined.nodes and added.totals[leader] == joined.totals[leader]
}

test "joining in a chain makes no long path" {
  is_new_first = each(true, false)
  var groups = singletons(1000)
  for id in u32(1)..1000 {
    if is_new_first { groups.join(id, id - 1) } else { groups.join(id - 1, id) }
  }

  for id in u32(0)..1000 { expect groups.depth(id) <= 1 }
}

test "the worst order of joins makes a logarithmic path, which a search halves" {
  var groups = singletons(1024)
  for round in 0..10 {
    step = 1 << round
    for pair in 0..512 / step {
      groups.join(u32(2 * pair * step), u32((2 * pair + 1) * step))
    }
  }

  for id in u32(0)..1024 { expect groups.depth(id) <= 10 }
  expect groups.depth(1023) == 10
  groups.join(1023, 0)
  expect groups.depth(1023) == 5
}
