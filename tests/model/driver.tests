// Takes each step on both the package and the model, and compares them. It sees only what a user
// does.
import arenas { Arenas, Holder, Part }
import random
import ../helpers { Form, Way }
import ./ledger { Ledger }
import ./model { Model, ModelBudget, ModelPart }

// A pick chooses among the current holders or the live parts, counting round.
type Pick = u8
type Length = Int where 0 <= it <= 20_000
type LinkCount = u32 where it <= 10

// A limit is set against what fusing would cost, or what the adopter retains, so that many
// adoptions are at a boundary.
pub type Limit = zero | just_under | exact | just_under_adopter | exactly_adopter | huge

// A ceiling or a mark is set against what the group retains. Most chunks are multiples of 256
// bytes, so many calls then reach it exactly, or pass it by one byte.
pub data Headroom { blocks: u8, is_short: Bool }

fn Headroom.bytes(self) -> Int { 256 * Int(@blocks) - Int(@is_short) }

pub type Step =
  | open
  | hold(Pick)
  | release(Pick)
  | reset(Pick)
  | fuse(Pick, Pick)
  | allocate(Pick, Length, LinkCount)
  | store(Pick, Length, LinkCount)
  | decode(Pick, Int)
  | overwrite(Pick)
  | link(Pick, Pick)
  | unlink(Pick)
  | adopt(Pick, Pick, Limit, Way)
  | set_budget(Pick, Headroom, Headroom?)
  | remove_budget(Pick)
  | switch_forms

pub type World {
  pool: Arenas,
  holders: List<Holder> = [],
  pub readonly parts: List<Part> = [],
  model: Model,
  // How a call that should succeed is made. One that shouldn't is always made by its `try_` form.
  form: Form = :plain,
}

pub fn World.new(spare_limit: Size) -> World {
  World { pool: Arenas(spare_limit), model: Model { ledger: Ledger { spare_limit } } }
}

fn World.pick_holder(self, pick: Pick) -> Int { Int(pick) % @holders.size }

fn World.pick_part(self, pick: Pick) -> Int? {
  live = List.filled_by(@parts.size, n => n).filter(n => @model.is_held(@model.parts[n].group))
  if live.is_empty() { none } else { live[Int(pick) % live.size] }
}

pub fn World.open(edit self) {
  @holders.push(@pool.open())
  @model.open()
}

fn World.hold(edit self, holder: Int) {
  @holders.push(@pool.hold(@holders[holder]))
  @model.hold(holder)
}

pub fn World.release(edit self, holder: Int) {
  @pool.release(@holders.remove(holder))
  @model.release(holder)
}

fn World.reset(edit self, holder: Int) {
  expect @pool.reset(edit @holders[holder]) == @model.reset(holder)
}

fn World.record(edit self, holder: Int, part: Part, bytes: [u8], link_count: Size) {
  group = @model.holder_groups[holder]
  @parts.push(part)
  @model.parts.push(ModelPart { group, bytes, children: List<Int?>.filled(link_count, none) })
}

pub fn World.set_budget(edit self, holder: Int, to_ceiling: Headroom, to_mark: Headroom?) {
  group = @model.holder_groups[holder]
  retained = @model.groups[group].bytes()
  ceiling = retained + to_ceiling.bytes()
  mark: Size? = if to_mark is some(headroom) { retained + headroom.bytes() } else { none }
  if @model.is_locked_out(holder) {
    expect @pool.set_budget(@holders[holder], ceiling, mark) fails :not_a_setter
  } else if (mark else ceiling) > ceiling {
    expect @pool.set_budget(@holders[holder], ceiling, mark) fails :mark_above_ceiling
  } else if ceiling < retained {
    expect @pool.set_budget(@holders[holder], ceiling, mark) fails :ceiling_below_retained
  } else {
    expect @pool.set_budget(@holders[holder], ceiling, mark) succeeds
    @model.set_budget(holder, ModelBudget { ceiling, mark: mark else ceiling })
  }
}

fn World.remove_budget(edit self, holder: Int) {
  @pool.remove_budget(@holders[holder])
  @model.remove_budget(holder)
}

fn World.fuse(edit self, a: Int, b: Int) {
  (kept, absorbed) = (@model.holder_groups[a], @model.holder_groups[b])
  if not @model.may_fuse(kept, absorbed) {
    expect @pool.try_fuse(@holders[a], @holders[b]) fails _
    return
  }

  if @form == :trying {
    expect @pool.try_fuse(@holders[a], @holders[b]) succeeds
  } else {
    @pool.fuse(@holders[a], @holders[b])
  }

  @model.fuse(kept, absorbed)
}

fn World.allocate(edit self, holder: Int, size: Length, link_count: u32) {
  if not @model.may_place(holder, size, link_count) {
    expect @pool.try_allocate(@holders[holder], size, link_count) fails _
    return
  }

  part = if @form == :trying {
    @pool.try_allocate(@holders[holder], size, link_count) catch e { panic("{e}") }
  } else {
    @pool.allocate(@holders[holder], size, link_count)
  }

  @model.place(holder, size, link_count)
  @record(holder, part, List.filled(size, u8(0)), link_count)
}

fn World.store(edit self, holder: Int, size: Size, link_count: u32) {
  bytes = List.filled_by(size, n => u8.wrap(n + @parts.size))
  if not @model.may_place(holder, size, link_count) {
    expect @pool.try_store(@holders[holder], bytes, link_count) fails _
    return
  }

  part = if @form == :trying {
    @pool.try_store(@holders[holder], bytes, link_count) catch e { panic("{e}") }
  } else {
    @pool.store(@holders[holder], bytes, link_count)
  }

  @model.place(holder, size, link_count)
  @record(holder, part, bytes, link_count)
}

// Builds a message like the gateway's: a tree of 10 to 200 parts, each of 4 to 64 bytes.
pub fn World.decode(edit self, holder: Int, seed: Int) {
  var rng = random.new(seed), empty_links = List<(Int, Int)>()
  for n in 0..rng.between(10, 200) {
    child = @parts.size
    link_count = if empty_links.size <= 1 { 6 } else { rng.below(3) }
    @store(holder, rng.between(4, 64), u32(link_count))
    if @parts.size == child { return }  // It was refused.
    if n > 0 {
      (parent, index) = empty_links.swap_remove(rng.below(empty_links.size))
      @pool.link(@parts[parent], index, @parts[child])
      @model.parts[parent].children[index] = child
    }

    for index in 0..link_count { empty_links.push((child, index)) }
  }
}

// Points each link of one part at a part of its own group.
fn World.link(edit self, first: Pick, second: Pick) {
  parent = @pick_part(first) else return
  group = @model.parts[parent].group
  for n, part in @parts {
    expect @pool.can_link(@parts[parent], part) == (@model.parts[n].group == group)
  }

  kin = List.filled_by(@parts.size, n => n).filter(n => @model.parts[n].group == group)
  for index in 0..@model.parts[parent].children.size {
    child = kin[(Int(second) >> index) % kin.size]
    @pool.link(@parts[parent], index, @parts[child])
    @model.parts[parent].children[index] = child
  }
}

pub fn World.adopt(edit self, holder: Int, original: Int, limit: Limit, way: Way) {
  (group, source) = (@model.holder_groups[holder], @model.parts[original].group)
  extra = if group == source { 0 } else { @model.groups[source].bytes() }
  limit_bytes = match limit {
    :zero => 0
    :just_under => max(extra - 1, 0)
    :exact => extra
    :just_under_adopter => @model.groups[group].bytes() - 1
    :exactly_adopter => @model.groups[group].bytes()
    :huge => 1 << 56
  }

  before = @pool.retained_bytes(@holders[holder])
  part = @parts[original]
  costs = @pool.weigh(@holders[holder], part)
  expect costs.if_fused == extra and costs.if_copied == @model.copy_cost(holder, original)

  is_copied = not @model.adoption_fuses(group, source, limit_bytes)
  if is_copied and not @model.may_retain(group, before + costs.if_copied) {
    expect helpers.is_refused(edit @pool, way, @holders[holder], part, limit_bytes)
    return
  }

  adoption = helpers.adopt(edit @pool, way, @form, @holders[holder], part, limit_bytes)
  growth = @pool.retained_bytes(@holders[holder]) - before
  expect adoption.growth == growth

  if is_copied {
    expect adoption.choice == :copied and growth == costs.if_copied
    for number in @model.reached(original) {
      @model.place(holder, @model.parts[number].bytes.size, @model.parts[number].children.size)
    }

    var copies = Map<Int, Int>()
    _ = @record_copy(holder, original, adoption.part, edit copies)
  } else {
    expect adoption.choice == :fused and growth == extra and adoption.part == @parts[original]
    @model.fuse(group, source)
  }
}

// Adds the parts that a copy should have to the model, and returns the first one's number. The real
// links are only followed to learn each new part's handle, and `expect_agreement` judges them.
fn World.record_copy(
  edit self,
  holder: Int,
  original: Int,
  part: Part,
  edit copies: Map<Int, Int>,
) -> Int {
  if copies.get(original) is some(number) { return number }
  number = @parts.size
  copies[original] = number
  expected = copy @model.parts[original]
  @record(holder, part, expected.bytes, expected.children.size)
  for index, child in expected.children {
    original_child = child else continue
    copied_child = @pool.child(part, index) else panic("the copy lost a link")
    recorded = @record_copy(holder, original_child, copied_child, edit copies)
    @model.parts[number].children[index] = recorded
  }

  number
}

fn World.apply(edit self, step: Step) {
  if @holders.is_empty() { @open() }

  match step {
    :open => @open()
    :hold(pick) => @hold(@pick_holder(pick))
    :release(pick) => @release(@pick_holder(pick))
    :reset(pick) => @reset(@pick_holder(pick))
    :fuse(first, second) => @fuse(@pick_holder(first), @pick_holder(second))
    :allocate(pick, size, link_count) => @allocate(@pick_holder(pick), size, link_count)
    :store(pick, size, link_count) => @store(@pick_holder(pick), size, link_count)
    :decode(pick, seed) => @decode(@pick_holder(pick), seed)
    :overwrite(pick) => if @pick_part(pick) is some(part) {
      @pool.bytes(@parts[part]).fill(pick)
      @model.parts[part].bytes.fill(pick)
    }
    :adopt(holder, pick, limit, way) => if @pick_part(pick) is some(part) {
      @adopt(@pick_holder(holder), part, limit, way)
    }
    :link(first, second) => @link(first, second)
    :unlink(pick) => if @pick_part(pick) is some(part) and @parts[part].link_count() > 0 {
      @pool.unlink(@parts[part], 0)
      @model.parts[part].children[0] = none
    }
    :set_budget(pick, to_ceiling, to_mark) => @set_budget(@pick_holder(pick), to_ceiling, to_mark)
    :remove_budget(pick) => @remove_budget(@pick_holder(pick))
    :switch_forms => @form = if @form == :plain { :trying } else { :plain }
  }
}

pub fn World.expect_agreement(self) {
  usage = @pool.usage()
  expect usage == @model.ledger.usage
  chunks_held = @model.held_total(group => group.chunks.size)
  expect usage.chunks_returned == usage.chunks_taken - chunks_held
  expect usage.live_bytes == @model.held_total(group => group.bytes())

  for n, group in @model.holder_groups {
    expect @pool.retained_bytes(@holders[n]) == @model.groups[group].bytes()
    expect @pool.holder_count(@holders[n]) == @model.holder_groups.count(other => other == group)
    budget = @pool.budget(@holders[n])
    expect budget.map(given => ModelBudget { ceiling: given.ceiling, mark: given.mark })
      == @model.budgets.get(group)
    if budget is some(given) { expect @pool.retained_bytes(@holders[n]) <= given.ceiling }
    for m in 0..n {
      expect @pool.are_fused(@holders[n], @holders[m]) == (@model.holder_groups[m] == group)
    }
  }

  for n, expected in @model.parts {
    expect @pool.is_live(@parts[n]) == @model.is_held(expected.group)
    if not @model.is_held(expected.group) { continue }
    expect @pool.bytes(@parts[n]) == expected.bytes
    expect @parts[n].link_count() == expected.children.size
    for index, child in expected.children {
      expect @pool.child(@parts[n], index) == child.map(number => @parts[number])
    }
  }
}

pub fn run(steps: [Step], spare_limit: Size) {
  var world = World(spare_limit)
  for step in steps {
    world.apply(step)
    world.expect_agreement()
    expect world.pool.usage().spare_bytes <= spare_limit
  }

  world.finish()
}

pub fn World.finish(take self) {
  var world = take self
  while not world.holders.is_empty() {
    world.release(0)
    world.expect_agreement()
  }

  World { pool, holders, .. } = take world
  holders.drop_empty()
  expect pool.usage().live_bytes == 0 and pool.usage().chunks_returned == pool.usage().chunks_taken
}
