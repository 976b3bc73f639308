// Tracks which chunks are freed together, by union-find. Each chunk links to another in its group,
// and the links end at the group's leader, which has its totals. Linking by rank and halving paths
// make a search nearly constant in time, and at worst logarithmic.
import ./chunks { ChunkId }

// Every search and every release goes through these, so they're kept small enough to stay in the
// cache.
type Node {
  // A leader is its own parent.
  parent: ChunkId,
  // A group's members also form a ring, so that they can be listed, and two rings joined in a step.
  next: ChunkId,
}

// These are only kept up to date for a leader. No path to it has more than `rank` links.
type Totals { rank: u8, holders: Int, bytes: Int }

pub type Groups { nodes: List<Node> = [], totals: List<Totals> = [] }

pub fn Groups.new() -> Groups { Groups {} }

// Puts a chunk in a group of its own. Here and in `add`, its id has to be the next new one, or from
// a group that ended.
pub fn Groups.start(edit self, id: ChunkId, bytes: Size, holders: Size) {
  @set_node(id, Node { parent: id, next: id })
  @totals[id] = Totals { rank: 0, holders, bytes }
}

// Puts a chunk in a member's group, as if it were started with no holders and then joined.
pub fn Groups.add(edit self, member: ChunkId, id: ChunkId, bytes: Size) {
  leader = @find(member)
  @set_node(id, Node { parent: leader, next: @nodes[leader].next })
  @nodes[leader].next = id
  edit totals = @totals[leader]
  totals.rank = max(totals.rank, 1)
  totals.bytes += bytes
}

inline fn Groups.set_node(edit self, id: ChunkId, node: Node) {
  if id == @nodes.size {
    @nodes.push(node)
    @totals.push(Totals { rank: 0, holders: 0, bytes: 0 })
  } else {
    @nodes[id] = node
  }
}

// Finds the leader without shortening the path, for callers that can only read.
pub fn Groups.leader(self, member: ChunkId) -> ChunkId {
  var at = member
  while @nodes[at].parent != at { at = @nodes[at].parent }
  at
}

// Finds the leader, and links every second node on the way to its grandparent.
fn Groups.find(edit self, member: ChunkId) -> ChunkId {
  var at = member
  while @nodes[at].parent != at {
    grandparent = @nodes[@nodes[at].parent].parent
    @nodes[at].parent = grandparent
    at = grandparent
  }

  at
}

pub fn Groups.are_joined(self, a: ChunkId, b: ChunkId) -> Bool { @leader(a) == @leader(b) }

pub fn Groups.bytes(self, member: ChunkId) -> Int { @totals[@leader(member)].bytes }

pub fn Groups.holders(self, member: ChunkId) -> Int { @totals[@leader(member)].holders }

// Makes two groups into one. If they already are, it at most shortens paths.
pub fn Groups.join(edit self, a: ChunkId, b: ChunkId) {
  var leader = @find(a), follower = @find(b)
  if leader == follower { return }
  if @totals[leader].rank < @totals[follower].rank { swap(edit leader, edit follower) }

  @nodes[follower].parent = leader
  (@nodes[leader].next, @nodes[follower].next) = (@nodes[follower].next, @nodes[leader].next)
  absorbed = copy @totals[follower]
  edit kept = @totals[leader]
  if kept.rank == absorbed.rank { kept.rank += 1 }
  kept.holders += absorbed.holders
  kept.bytes += absorbed.bytes
}

pub fn Groups.hold(edit self, member: ChunkId) {
  leader = @find(member)
  @totals[leader].holders += 1
}

// Takes one holder from a group. If that was the last, the group ends, and each of its chunks is
// passed to `free` once.
pub fn Groups.release(edit self, member: ChunkId, free: fn(ChunkId)) {
  leader = @find(member)
  if @totals[leader].holders == 0 { panic("a group was released more often than it was held") }
  @totals[leader].holders -= 1
  if @totals[leader].holders > 0 { return }

  var at = leader
  loop {
    free(at)
    at = @nodes[at].next
    if at == leader { return }
  }
}
