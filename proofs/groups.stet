// Why the union-find is right: each chunk's links agree with a plain label, which a join rewrites
// for the whole group.

part of groups

spec data Membership {
  group: Int,
  bytes: Int,
  // This falls along each link to a parent, so the links have no cycle.
  depth: Int = 0,
  // How far round the ring it is from the leader, and how many the ring has.
  position: Int = 0,
  ring_size: Int = 1,
}

spec fn member_at(members: [Membership], id: Int) -> Membership {
  if 0 <= id < members.size { members[id] } else { Membership { group: no_group, bytes: 0 } }
}

pub spec fn Groups.is_valid(self) -> Bool {
  opaque

  @nodes.size == @members.size
    and @totals.size == @members.size
    and has_leaders(@members)
    and has_paths(@nodes, @members)
    and has_rings(@nodes, @members)
    and has_positions(@members)
    and has_totals(@totals, @members)
    and has_budgets(@totals, @budgets, @members)
}

spec fn has_leaders(members: [Membership]) -> Bool {
  every member in members {
    if member.group != no_group {
      leader = member_at(members, member.group)
      leader.group == member.group
        and leader.depth == 0
        and leader.position == 0
        and leader.ring_size == member.ring_size
        and 0 <= member.depth
        and 0 <= member.position < member.ring_size
    }
  }
}

spec fn has_paths(nodes: [Node], members: [Membership]) -> Bool {
  every id, node in nodes {
    (member, parent) = (member_at(members, id), member_at(members, node.parent))
    if member.group == id {
      node.parent == id
    } else {
      member.group == no_group or (parent.group == member.group and parent.depth < member.depth)
    }
  }
}

spec fn has_rings(nodes: [Node], members: [Membership]) -> Bool {
  every id, node in nodes {
    (member, next) = (member_at(members, id), member_at(members, node.next))
    member.group == no_group
      or if member.position + 1 == member.ring_size {
        node.next == member.group
      } else {
        next.group == member.group and next.position == member.position + 1
      }
  }
}

spec fn has_positions(members: [Membership]) -> Bool {
  every i, a in members {
    every j, b in members {
      if a.group != no_group and a.group == b.group and a.position == b.position { i == j }
    }
  }
}

spec fn has_totals(totals: [Totals], members: [Membership]) -> Bool {
  every id, total in totals {
    if member_at(members, id).group == id {
      total.holders > 0 and 0 <= total.bytes == bytes_in(members, id)
    }
  }
}

// No group is over its ceiling.
spec fn has_budgets(totals: [Totals], given: [Budget], members: [Membership]) -> Bool {
  every id, total in totals {
    if member_at(members, id).group == id and total.has_budget {
      id < given.size and total.bytes <= given[id].ceiling
    }
  }
}

spec fn bytes_in(members: [Membership], group: Int) -> Int {
  members.sum(member => if member.group == group { member.bytes } else { 0 })
}

spec fn with_member(members: [Membership], id: Int, member: Membership) -> List<Membership> {
  if 0 <= id < members.size { members.with_item_at(id, member) } else { members + [member] }
}

spec fn after_start(members: [Membership], id: Int, bytes: Int) -> List<Membership> {
  with_member(members, id, Membership { group: id, bytes })
}

// The new chunk goes just after the leader in the ring.
spec fn after_add(members: [Membership], leader: Int, id: Int, bytes: Int) -> List<Membership> {
  ring_size = member_at(members, leader).ring_size + 1
  moved = members.map(member => if member.group == leader {
    Membership {
      ..member,
      position: if member.position == 0 { 0 } else { member.position + 1 },
      ring_size,
    }
  } else {
    member
  })

  with_member(moved, id, Membership { group: leader, bytes, depth: 1, position: 1, ring_size })
}

// The ring goes from the leader to the follower's others, the follower, and the leader's others.
spec fn after_join(members: [Membership], leader: Int, follower: Int) -> List<Membership> {
  added = member_at(members, follower).ring_size
  ring_size = member_at(members, leader).ring_size + added
  members.map(member => if member.group == leader {
    Membership {
      ..member,
      position: if member.position == 0 { 0 } else { member.position + added },
      ring_size,
    }
  } else if member.group == follower {
    position = if member.position == 0 { added } else { member.position }
    Membership { ..member, group: leader, depth: member.depth + 1, position, ring_size }
  } else {
    member
  })
}

proof fn join_is_valid(before: Groups, after: Groups, leader: ChunkId, follower: ChunkId) {
  require before.is_valid(), leader != follower
  require before.group_of(leader) == leader, before.group_of(follower) == follower
  require after.members == after_join(before.members, leader, follower)
  require after.nodes.size == before.nodes.size, after.totals.size == before.totals.size
  require every id, node in before.nodes {
    after.nodes[id].parent == if id == follower { leader } else { node.parent }
      and after.nodes[id].next
        == before.nodes[
          if id == leader { follower } else if id == follower { leader } else { id }
        ].next
  }

  require every id, totals in before.totals { id == leader or after.totals[id] == totals }
  require after.holders_of(leader) == before.holders_of(leader) + before.holders_of(follower)
  require after.bytes_of(leader) == before.bytes_of(leader) + before.bytes_of(follower)
  require after.budgets == before.budgets,
    after.totals[leader].has_budget == before.totals[leader].has_budget
  require before.can_grow(leader, before.bytes_of(follower))

  claim after.is_valid()

  prove has_leaders(after.members)
  prove has_paths(after.nodes, after.members)
  prove has_rings(after.nodes, after.members)
  prove has_totals(after.totals, after.members) by {
    join_adds_bytes(before.members, leader, follower)
  }
}

proof fn join_adds_bytes(members: [Membership], leader: Int, follower: Int) {
  require leader != follower

  claim every group: Int {
    bytes_in(after_join(members, leader, follower), group)
      == if group == leader {
        bytes_in(members, leader) + bytes_in(members, follower)
      } else if group == follower {
        0
      } else {
        bytes_in(members, group)
      }
  }
}

spec fn after_end(members: [Membership], group: Int) -> List<Membership> {
  members.map(member => if member.group == group {
    Membership { ..member, group: no_group }
  } else {
    member
  })
}

pub proof fn bytes_are_sizes(groups: Groups, id: Int) {
  require groups.is_valid(), groups.has(id)

  spec group = groups.group_of(id)

  claim groups.bytes_of(group) == range_list(0, groups.id_count()).sum(other => {
    if groups.group_of(other) == group { groups.size_of(other) } else { 0 }
  })
}

pub proof fn size_is_within_group_and_ceiling(groups: Groups, id: Int) {
  require groups.is_valid(), groups.has(id)
  require every other: Int {
    if groups.has(other) { groups.size_of(other) >= 0 }
  }

  claim groups.size_of(id) <= groups.bytes_of(groups.group_of(id))
  claim groups.can_grow(groups.group_of(id), 0)
}

pub spec fn Groups.position_of(self, id: Int) -> Int { member_at(@members, id).position }

// The bytes of the chunks that a group's ring has before this position.
pub spec fn Groups.bytes_before(self, group: Int, position: Int) -> Int {
  opaque

  @members.sum(member => if member.group == group and member.position < position {
    member.bytes
  } else {
    0
  })
}

pub proof fn ring_starts(groups: Groups, id: Int) {
  require groups.is_valid(), groups.has(id)

  spec group = groups.group_of(id)

  claim groups.position_of(group) == 0 and groups.bytes_before(group, 0) == 0
  claim every other: Int {
    if groups.group_of(other) == group { groups.position_of(other) >= 0 }
  }
}

// Going round a ring meets each of the group's chunks once, and then comes back to the leader.
pub proof fn ring_goes_on(groups: Groups, id: ChunkId) {
  require groups.is_valid(), groups.has(id)

  spec group = groups.group_of(id)
  spec position = groups.position_of(id)

  claim id < groups.nodes.size
  claim groups.bytes_before(group, position + 1)
    == groups.bytes_before(group, position) + groups.size_of(id)
  claim every other: Int {
    if groups.group_of(other) == group and groups.position_of(other) == position { other == id }
  }

  claim if groups.next(id) == group {
    groups.bytes_before(group, position + 1) == groups.bytes_of(group) and every other: Int {
      if groups.group_of(other) == group { groups.position_of(other) <= position }
    }
  } else {
    groups.group_of(groups.next(id)) == group
      and groups.position_of(groups.next(id)) == position + 1
  }

  unfold groups.is_valid()
  sum_differs_at(
    groups.members,
    id,
    member => if member.group == group and member.position < position + 1 {
      member.bytes
    } else {
      0
    },
    member => if member.group == group and member.position < position { member.bytes } else { 0 },
  )
}
