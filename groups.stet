// Tracks which chunks are freed together, by union-find. Each chunk links to another in its group,
// and the links end at the group's leader, which has its totals. Linking by rank and halving paths
// make a search nearly constant in time, and at worst logarithmic.

part proofs/groups

import ./budgets { Budget, OverBudget }
import ./chunks { ChunkId }

// Every search and every release goes through these, so they're kept small enough to stay in the
// cache.
type Node {
  // A leader is its own parent.
  parent: ChunkId,
  // A group's members also form a ring, so that they can be listed, and two rings joined in a step.
  next: ChunkId,
}

// These are only kept up to date for a leader. No path to it has more than `rank` links.
type Totals { rank: u8, has_budget: Bool = false, holders: Int, bytes: Int }

pub type Groups {
  nodes: List<Node> = [],
  totals: List<Totals> = [],
  // The budget of each leader that `has_budget`. They're apart from the totals, and only reach as
  // far as they've been needed, so that a group without one has no more memory to go through.
  budgets: List<Budget> = [],
  // What the links and the totals stand for. `is_valid` says that they agree with it.
  members: ProofOnly<List<Membership>> = proof_only([]),
}

pub fn Groups.new() -> Groups {
  claim result.is_valid() and result.id_count() == 0

  Groups {}
}

// Puts a chunk in a group of its own. Here and in `add`, its id has to be the next new one, or from
// a group that ended.
pub fn Groups.start(edit self, id: ChunkId, bytes: Size, holders: Size) {
  claim if (old self).is_valid() and not (old self).has(id) and holders > 0 {
    @is_valid()
      and @has_gained(old self, id, bytes, group: id)
      and @holders_of(id) == holders
      and @bytes_of(id) == bytes
      and @budget_of(id) is none
      and @has_totals_of(old self, but: id)
  }

  @set_node(id, Node { parent: id, next: id })
  @totals[id] = Totals { rank: 0, holders, bytes }
  @members = proof_only(after_start(@members, id, bytes))
}

// Puts a chunk in a member's group, as if it were started with no holders and then joined.
pub fn Groups.add(edit self, member: ChunkId, id: ChunkId, bytes: Size) {
  spec group = (old self).group_of(member)

  claim if (old self).is_valid()
      and (old self).has(member)
      and not (old self).has(id)
      and (old self).can_grow(group, bytes) {
    @is_valid()
      and @has_gained(old self, id, bytes, group)
      and @holders_of(group) == (old self).holders_of(group)
      and @bytes_of(group) == (old self).bytes_of(group) + bytes
      and @budget_of(group) == (old self).budget_of(group)
      and @has_totals_of(old self, but: group)
  }

  leader = @find(member)
  @set_node(id, Node { parent: leader, next: @nodes[leader].next })
  @nodes[leader].next = id
  edit totals = @totals[leader]
  totals.rank = max(totals.rank, 1)
  totals.bytes += bytes
  @members = proof_only(after_add(@members, leader, id, bytes))
}

inline fn Groups.set_node(edit self, id: ChunkId, node: Node) {
  if id == @nodes.size {
    @nodes.push(node)
    @totals.push(Totals { rank: 0, holders: 0, bytes: 0 })
  } else {
    @nodes[id] = node
  }
}

// Finds the leader without shortening the path, for callers that can only read.
pub fn Groups.leader(self, member: ChunkId) -> ChunkId {
  claim if @is_valid() and @has(member) { result == @group_of(member) }

  var at = member
  while @nodes[at].parent != at { at = @nodes[at].parent }

  at
}

// Finds the leader, and links every second node on the way to its grandparent.
fn Groups.find(edit self, member: ChunkId) -> ChunkId {
  spec is_valid_call = (old self).is_valid() and (old self).has(member)

  claim @is_same_but_for_paths(old self)
  claim if is_valid_call { @is_valid() and result == @group_of(member) }

  var at = member
  while @nodes[at].parent != at {
    invariant if is_valid_call { @is_valid() and @group_of(at) == @group_of(member) }

    grandparent = @nodes[@nodes[at].parent].parent
    @nodes[at].parent = grandparent
    at = grandparent
  }

  at
}

pub fn Groups.are_joined(self, a: ChunkId, b: ChunkId) -> Bool { @leader(a) == @leader(b) }

pub fn Groups.bytes(self, member: ChunkId) -> Int { @totals[@leader(member)].bytes }

pub fn Groups.holders(self, member: ChunkId) -> Int { @totals[@leader(member)].holders }

pub fn Groups.budget(self, member: ChunkId) -> Budget? {
  claim if @is_valid() and @has(member) { result == @budget_of(@group_of(member)) }

  @budget_at(@leader(member))
}

// These three save a search, for a caller that has found the leader.
pub inline fn Groups.bytes_at(self, leader: ChunkId) -> Int { @totals[leader].bytes }

pub inline fn Groups.holders_at(self, leader: ChunkId) -> Int { @totals[leader].holders }

pub inline fn Groups.budget_at(self, leader: ChunkId) -> Budget? {
  if @totals[leader].has_budget { @budgets[leader] } else { none }
}

// Fails unless a group's budget lets it grow by `added` bytes.
pub inline fn Groups.check_growth(self, member: ChunkId, added: i128) fails OverBudget {
  claim if @is_valid() and @has(member) { fails == not @can_grow(@group_of(member), added) }

  leader = @leader(member)
  budgets.check_growth(@budget_at(leader), @totals[leader].bytes, added)
}

// Replaces a group's budget, or removes it.
pub fn Groups.set_budget(edit self, member: ChunkId, budget: Budget?) {
  spec group = (old self).group_of(member)

  claim if (old self).is_valid()
      and (old self).has(member)
      and budgets.allows(budget, (old self).bytes_of(group)) {
    @is_valid() and @has_set_budget(old self, group, budget)
  }

  leader = @find(member)
  @set_budget_at(leader, budget)
}

inline fn Groups.set_budget_at(edit self, leader: ChunkId, budget: Budget?) {
  @totals[leader].has_budget = budget is not none
  if budget is some(given) {
    @budgets.grow_to(Int(leader) + 1, given)
    @budgets[leader] = given
  }
}

// Makes two groups into one. If they already are, it at most shortens paths, and so it does if
// their budgets refuse.
pub fn Groups.join(edit self, a: ChunkId, b: ChunkId) fails OverBudget {
  spec is_valid_call = (old self).is_valid() and (old self).has(a) and (old self).has(b)

  claim if is_valid_call { @is_valid() and succeeds == (old self).can_join(a, b) }
  claim if is_valid_call and succeeds { @has_joined(old self, a, b) }
  claim if fails { @is_same_but_for_paths(old self) }

  var leader = @find(a), follower = @find(b)
  if leader == follower { return }
  if @totals[leader].rank < @totals[follower].rank { swap(edit leader, edit follower) }

  // Budgets have a path of their own, so that other joins needn't save registers for it.
  if @totals[leader].has_budget | @totals[follower].has_budget {
    @join_budgets(leader, follower)
    return @absorb(leader, follower)
  }

  @absorb(leader, follower)
}

inline fn Groups.absorb(edit self, leader: ChunkId, follower: ChunkId) {
  spec is_valid_call =
    @is_valid() and @are_two_leaders(leader, follower) and @can_grow(leader, @bytes_of(follower))
  spec before = self
  @nodes[follower].parent = leader
  (@nodes[leader].next, @nodes[follower].next) = (@nodes[follower].next, @nodes[leader].next)
  absorbed = copy @totals[follower]
  edit kept = @totals[leader]
  if kept.rank == absorbed.rank { kept.rank += 1 }
  kept.holders += absorbed.holders
  kept.bytes += absorbed.bytes
  @members = proof_only(after_join(@members, leader, follower))
  proof if is_valid_call { join_is_valid(before, self, leader, follower) }
}

fn Groups.join_budgets(edit self, leader: ChunkId, follower: ChunkId) fails OverBudget {
  spec is_valid_call = (old self).is_valid() and (old self).are_two_leaders(leader, follower)

  claim if fails { identical(self, old self) }
  claim if is_valid_call { succeeds == (old self).can_join(leader, follower) }
  claim if is_valid_call and succeeds {
    @is_valid()
      and @has_set_budget(old self, leader, @budget_of(leader))
      and budgets.is_joined(
        @budget_of(leader),
        (old self).budget_of(leader),
        (old self).budget_of(follower),
      )
  }

  budget = budgets.joined(@budget_at(leader), @budget_at(follower))
  budgets.check_growth(budget, @totals[leader].bytes, added: @totals[follower].bytes)
  @set_budget_at(leader, budget)
}

pub fn Groups.hold(edit self, member: ChunkId) {
  claim if (old self).is_valid() and (old self).has(member) {
    @is_valid() and @has_holders_changed(old self, member, change: 1)
  }

  leader = @find(member)
  @totals[leader].holders += 1
}

// Takes one holder from a group. If that was the last, the group ends, and this returns its leader.
// Its chunks can then be listed by `next`, until one of their ids is used again.
pub fn Groups.release(edit self, member: ChunkId) -> ChunkId? {
  spec group = (old self).group_of(member)

  claim @has_rings_of(old self)
  claim if (old self).is_valid() and (old self).has(member) {
    @is_valid()
      and if (old self).holders_of(group) == 1 {
        result is some(leader) and leader == group and @has_ended(old self, group)
      } else {
        result is none and @has_holders_changed(old self, member, change: -1)
      }
  }

  leader = @find(member)
  if @totals[leader].holders == 0 { panic("a group was released more often than it was held") }
  @totals[leader].holders -= 1
  if @totals[leader].holders > 0 { return none }
  @members = proof_only(after_end(@members, leader))
  leader
}

// The chunk that follows this one in its group's ring.
pub fn Groups.next(self, member: ChunkId) -> ChunkId { @nodes[member].next }

// The claims above are written in these terms.

pub const no_group = -1

pub spec fn Groups.id_count(self) -> Int { @members.size }

// A group is known by its leader. A chunk has none before it's taken, and after its group ends.
pub spec fn Groups.group_of(self, id: Int) -> Int { member_at(@members, id).group }

pub spec fn Groups.has(self, id: Int) -> Bool { @group_of(id) != no_group }

// The bytes that one chunk was added with.
pub spec fn Groups.size_of(self, id: Int) -> Int { member_at(@members, id).bytes }

pub spec fn Groups.holders_of(self, group: Int) -> Int {
  if 0 <= group < @totals.size { @totals[group].holders } else { 0 }
}

pub spec fn Groups.bytes_of(self, group: Int) -> Int {
  if 0 <= group < @totals.size { @totals[group].bytes } else { 0 }
}

pub spec fn Groups.budget_of(self, group: Int) -> Budget? {
  if 0 <= group < @totals.size and @totals[group].has_budget { @budgets.get(group) } else { none }
}

spec fn Groups.are_two_leaders(self, a: Int, b: Int) -> Bool {
  a != b and @group_of(a) == a and @group_of(b) == b
}

pub spec fn Groups.can_grow(self, group: Int, added: Int) -> Bool {
  budgets.allows(@budget_of(group), @bytes_of(group) + added)
}

pub spec fn Groups.can_join(self, a: Int, b: Int) -> Bool {
  (first, second) = (@group_of(a), @group_of(b))
  first == second or (@can_grow(first, @bytes_of(second)) and @can_grow(second, @bytes_of(first)))
}

// Only the lengths of paths may differ, which no answer depends on.
pub spec fn Groups.is_same_but_for_paths(self, before: Groups) -> Bool {
  @members == before.members
    and @totals == before.totals
    and @budgets == before.budgets
    and @has_rings_of(before)
}

pub spec fn Groups.has_rings_of(self, before: Groups) -> Bool {
  @nodes.size == before.nodes.size
    and every id in 0..@nodes.size { @nodes[id].next == before.nodes[id].next }
}

pub spec fn Groups.has_totals_of(self, before: Groups, but: Int) -> Bool {
  every group: Int {
    if group != but and before.group_of(group) == group and @group_of(group) == group {
      @holders_of(group) == before.holders_of(group)
        and @bytes_of(group) == before.bytes_of(group)
        and @budget_of(group) == before.budget_of(group)
    }
  }
}

pub spec fn Groups.has_gained(self, before: Groups, id: Int, bytes: Int, group: Int) -> Bool {
  @id_count() == max(before.id_count(), id + 1)
    and @group_of(id) == group
    and @size_of(id) == bytes
    and every other: Int {
      if other != id {
        @group_of(other) == before.group_of(other) and @size_of(other) == before.size_of(other)
      }
    }
}

pub spec fn Groups.has_joined(self, before: Groups, a: Int, b: Int) -> Bool {
  (first, second, joined) = (before.group_of(a), before.group_of(b), @group_of(a))
  if first == second { return @is_same_but_for_paths(before) }

  (joined == first or joined == second)
    and @holders_of(joined) == before.holders_of(first) + before.holders_of(second)
    and @bytes_of(joined) == before.bytes_of(first) + before.bytes_of(second)
    and budgets.is_joined(@budget_of(joined), before.budget_of(first), before.budget_of(second))
    and @has_totals_of(before, but: joined)
    and @id_count() == before.id_count()
    and every id: Int {
      was = before.group_of(id)
      @size_of(id) == before.size_of(id)
        and @group_of(id) == if was == first or was == second { joined } else { was }
    }
}

pub spec fn Groups.has_holders_changed(self, before: Groups, member: Int, change: Int) -> Bool {
  group = before.group_of(member)
  @members == before.members
    and @holders_of(group) == before.holders_of(group) + change
    and @bytes_of(group) == before.bytes_of(group)
    and @budget_of(group) == before.budget_of(group)
    and @has_totals_of(before, but: group)
}

pub spec fn Groups.has_set_budget(self, before: Groups, group: Int, budget: Budget?) -> Bool {
  @members == before.members
    and @holders_of(group) == before.holders_of(group)
    and @bytes_of(group) == before.bytes_of(group)
    and @budget_of(group) == budget
    and @has_totals_of(before, but: group)
}

pub spec fn Groups.has_ended(self, before: Groups, group: Int) -> Bool {
  @id_count() == before.id_count() and @has_totals_of(before, but: group) and every id: Int {
    @size_of(id) == before.size_of(id)
      and @group_of(id) == if before.group_of(id) == group { no_group } else { before.group_of(id) }
  }
}
