// A plain model of the pool, in which a group is a label and fusing relabels everything. It shares
// no code with the package, and predicts every answer.
import ./ledger { Chunk, Filling, Group, Ledger }

pub data ModelPart { group: Int, bytes: List<u8>, children: List<Int?> }
pub data ModelBudget { ceiling: Int, mark: Int }

// The two lists for holders are in the same order as the real holders, and `parts` as the real
// parts. A group's label is the number of one of its arenas.
pub data Model {
  ledger: Ledger,
  arenas: List<Filling> = [],
  first_chunks: List<Chunk> = [],
  groups: List<Group> = [],
  budgets: Map<Int, ModelBudget> = Map(),
  // The arenas whose holders are setters.
  setters: Set<Int> = Set(),
  holder_arenas: List<Int> = [],
  holder_groups: List<Int> = [],
  parts: List<ModelPart> = [],
}

pub fn Model.is_held(self, group: Int) -> Bool { @holder_groups.has(group) }

fn Model.has_several_holders(self, group: Int) -> Bool {
  @holder_groups.count(other => other == group) > 1
}

pub fn Model.held_total(self, amount: fn(Group) -> Int) -> Int {
  var total = 0
  for label, group in @groups {
    if @is_held(label) { total += amount(group) }
  }

  total
}

// Starts an arena in a group of its own, and returns the number of both.
fn Model.start(edit self, first_chunk: Chunk) -> Int {
  @arenas.push(Filling {})
  @first_chunks.push(first_chunk)
  @groups.push(Group { chunks: [first_chunk] })
  @arenas.size - 1
}

pub fn Model.open(edit self) {
  arena = @start(@ledger.take_chunk(256).chunks[0])
  @holder_groups.push(arena)
  @holder_arenas.push(arena)
}

pub fn Model.hold(edit self, holder: Int) {
  @holder_arenas.push(@holder_arenas[holder])
  @holder_groups.push(@holder_groups[holder])
}

pub fn Model.release(edit self, holder: Int) {
  @holder_arenas.remove(holder)
  group = @holder_groups.remove(holder)
  if not @is_held(group) { @ledger.give_back(@groups[group].chunks) }
}

// The holder leaves its group for a new arena, which has the old first chunk if the group ends.
// Returns the bytes of the chunks that return.
pub fn Model.reset(edit self, holder: Int) -> Int {
  group = @holder_groups[holder]
  var first_chunk = @first_chunks[@holder_arenas[holder]], returned = List<Chunk>()
  if @has_several_holders(group) {
    first_chunk = @ledger.take_chunk(256).chunks[0]
  } else {
    returned = @groups[group].chunks.filter(chunk => chunk != first_chunk)
  }

  @ledger.give_back(returned)
  arena = @start(first_chunk)
  if not @is_guest(holder) {
    @setters.add(arena)
    if @budgets.get(group) is some(budget) { @budgets[arena] = budget }
  }

  @holder_groups[holder] = arena
  @holder_arenas[holder] = arena
  returned.sum(chunk => chunk.capacity)
}

fn Model.is_guest(self, holder: Int) -> Bool { not @setters.has(@holder_arenas[holder]) }

pub fn Model.is_locked_out(self, holder: Int) -> Bool {
  group = @holder_groups[holder]
  @is_guest(holder) and @budgets.has(group) and @has_several_holders(group)
}

pub fn Model.set_budget(edit self, holder: Int, budget: ModelBudget) {
  @budgets[@holder_groups[holder]] = budget
  @setters.add(@holder_arenas[holder])
}

pub fn Model.remove_budget(edit self, holder: Int) {
  if @is_locked_out(holder) { return }
  _ = @budgets.swap_remove(@holder_groups[holder])
  _ = @setters.swap_remove(@holder_arenas[holder])
}

pub fn Model.may_retain(self, group: Int, bytes: Int) -> Bool {
  budget = @budgets.get(group) else return true
  bytes <= budget.ceiling
}

pub fn Model.may_place(self, holder: Int, size: Int, link_count: Int) -> Bool {
  var filling = @arenas[@holder_arenas[holder]]
  capacity = filling.place(size, link_count) else return true
  group = @holder_groups[holder]
  @may_retain(group, @groups[group].bytes() + capacity)
}

pub fn Model.may_fuse(self, a: Int, b: Int) -> Bool {
  together = @groups[a].bytes() + @groups[b].bytes()
  a == b or (@may_retain(a, together) and @may_retain(b, together))
}

pub fn Model.adoption_fuses(self, adopter: Int, source: Int, limit: Int) -> Bool {
  if adopter == source { return true }
  if @groups[source].bytes() > limit or @budgets.has(source) { return false }
  if @has_several_holders(source) and (@budgets.has(adopter) or @groups[adopter].bytes() > limit) {
    return false
  }

  budget = @budgets.get(adopter) else return true
  @groups[adopter].bytes() + @groups[source].bytes() <= budget.mark
}

pub fn Model.place(edit self, holder: Int, size: Int, link_count: Int) {
  capacity = @arenas[@holder_arenas[holder]].place(size, link_count) else return
  group = @holder_groups[holder]
  @groups[group] = ledger.joined(@groups[group], @ledger.take_chunk(capacity))
}

// The parts that a copy needs, in the order that it places them, which is breadth first.
pub fn Model.reached(self, root: Int) -> List<Int> {
  var found = [root].list(), visited = 0
  while visited < found.size {
    for child in @parts[found[visited]].children {
      if child is some(number) { found.push_unique(number) }
    }

    visited += 1
  }

  found
}

pub fn Model.copy_cost(self, holder: Int, root: Int) -> Int {
  var filling = @arenas[@holder_arenas[holder]], added = 0
  for number in @reached(root) {
    added += filling.place(@parts[number].bytes.size, @parts[number].children.size) else 0
  }

  added
}

pub fn Model.fuse(edit self, kept: Int, absorbed: Int) {
  if kept == absorbed { return }
  @groups[kept] = ledger.joined(@groups[kept], @groups[absorbed])
  if @budgets.swap_remove(absorbed) is some(theirs) {
    edit ours = @budgets.get_or_insert(kept, theirs)
    ours = ModelBudget {
      ceiling: min(ours.ceiling, theirs.ceiling),
      mark: min(ours.mark, theirs.mark),
    }
  }

  for edit group in @holder_groups {
    if group == absorbed { group = kept }
  }

  for edit part in @parts {
    if part.group == absorbed { part.group = kept }
  }
}
