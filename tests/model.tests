// Runs the same steps on the package and on a plain model, in which a group is a label and fusing
// relabels everything. It sees only what a user does.
import arenas { Arenas, Holder, Part }
import random

// The spec doesn't say how large chunks are, so a group is charged for what the pool takes while
// that group is allocating.
data ModelGroup { chunks: Int = 0, bytes: Int = 0 }
data ModelPart { group: Int, bytes: List<u8>, children: List<Int?> }

// `holder_groups` is in the same order as the real holders, and `parts` as the real parts.
type Model {
  groups: List<ModelGroup> = [],
  holder_groups: List<Int> = [],
  parts: List<ModelPart> = [],
  chunks_taken: Int = 0,
}

fn Model.is_held(self, group: Int) -> Bool { @holder_groups.has(group) }

fn Model.held_total(self, amount: fn(ModelGroup) -> Int) -> Int {
  var total = 0
  for label, group in @groups {
    if @is_held(label) { total += amount(group) }
  }

  total
}

fn Model.charge(edit self, group: Int, usage: arenas.Usage) {
  @groups[group].chunks += usage.chunks_taken - @chunks_taken
  @groups[group].bytes += usage.live_bytes - @held_total(held => held.bytes)
  @chunks_taken = usage.chunks_taken
}

fn Model.fuse(edit self, kept: Int, absorbed: Int) {
  if kept == absorbed { return }
  @groups[kept].chunks += @groups[absorbed].chunks
  @groups[kept].bytes += @groups[absorbed].bytes
  for edit group in @holder_groups {
    if group == absorbed { group = kept }
  }

  for edit part in @parts {
    if part.group == absorbed { part.group = kept }
  }
}

// A pick chooses among the current holders or the live parts, counting round.
type Pick = u8
type Length = Int where 0 <= it <= 20_000
type LinkCount = u32 where it <= 3

// A limit is set against what fusing would cost, so that many adoptions are at the boundary.
type Limit = zero | just_under | exact | huge

type Step =
  | open
  | hold(Pick)
  | release(Pick)
  | fuse(Pick, Pick)
  | allocate(Pick, Length, LinkCount)
  | store(Pick, Length, LinkCount)
  | overwrite(Pick)
  | link(Pick, Pick)
  | unlink(Pick)
  | adopt(Pick, Pick, Limit)

type World {
  pool: Arenas,
  holders: List<Holder> = [],
  parts: List<Part> = [],
  model: Model = Model {},
}

fn World.pick_holder(self, pick: Pick) -> Int { Int(pick) % @holders.size }

fn World.pick_part(self, pick: Pick) -> Int? {
  live = List.filled_by(@parts.size, n => n).filter(n => @model.is_held(@model.parts[n].group))
  if live.is_empty() { none } else { live[Int(pick) % live.size] }
}

fn World.open(edit self) {
  @holders.push(@pool.open())
  @model.holder_groups.push(@model.groups.size)
  @model.groups.push(ModelGroup {})
  @model.charge(@model.groups.size - 1, @pool.usage())
}

fn World.release(edit self, holder: Int) {
  @pool.release(@holders.remove(holder))
  @model.holder_groups.remove(holder)
}

fn World.record(edit self, holder: Int, part: Part, bytes: [u8], link_count: Size) {
  group = @model.holder_groups[holder]
  @parts.push(part)
  @model.parts.push(ModelPart { group, bytes, children: List<Int?>.filled(link_count, none) })
  @model.charge(group, @pool.usage())
}

// Points each link of one part at a part of its own group.
fn World.link(edit self, first: Pick, second: Pick) {
  parent = @pick_part(first) else return
  group = @model.parts[parent].group
  for n, part in @parts {
    expect @pool.can_link(@parts[parent], part) == (@model.parts[n].group == group)
  }

  kin = List.filled_by(@parts.size, n => n).filter(n => @model.parts[n].group == group)
  for index in 0..@model.parts[parent].children.size {
    child = kin[(Int(second) >> index) % kin.size]
    @pool.link(@parts[parent], index, @parts[child])
    @model.parts[parent].children[index] = child
  }
}

fn World.adopt(edit self, holder: Int, original: Int, limit: Limit) {
  (group, source) = (@model.holder_groups[holder], @model.parts[original].group)
  extra = if group == source { 0 } else { @model.groups[source].bytes }
  limit_bytes = match limit {
    :zero => 0
    :just_under => max(extra - 1, 0)
    :exact => extra
    :huge => 1 << 56
  }

  before = @pool.retained_bytes(@holders[holder])
  costs = @pool.weigh(@holders[holder], @parts[original])
  adoption = @pool.adopt(@holders[holder], @parts[original], limit_bytes)
  growth = @pool.retained_bytes(@holders[holder]) - before
  expect adoption.costs == costs and costs.if_fused == extra

  if extra > limit_bytes {
    expect adoption.choice == :copied and growth == costs.if_copied
    var copies = Map<Int, Int>()
    _ = @record_copy(holder, original, adoption.part, edit copies)
  } else {
    expect adoption.choice == :fused and growth == extra and adoption.part == @parts[original]
    @model.fuse(group, source)
  }
}

// Adds the parts that a copy should have to the model, and returns the first one's number. The real
// links are only followed to learn each new part's handle, and `expect_agreement` judges them.
fn World.record_copy(
  edit self,
  holder: Int,
  original: Int,
  part: Part,
  edit copies: Map<Int, Int>,
) -> Int {
  if copies.get(original) is some(number) { return number }
  number = @parts.size
  copies[original] = number
  expected = copy @model.parts[original]
  @record(holder, part, expected.bytes, expected.children.size)
  for index, child in expected.children {
    original_child = child else continue
    copied_child = @pool.child(part, index) else panic("the copy lost a link")
    recorded = @record_copy(holder, original_child, copied_child, edit copies)
    @model.parts[number].children[index] = recorded
  }

  number
}

fn World.apply(edit self, step: Step) {
  if @holders.is_empty() { @open() }

  match step {
    :open => @open()
    :hold(pick) => {
      holder = @pick_holder(pick)
      @holders.push(@pool.hold(@holders[holder]))
      @model.holder_groups.push(@model.holder_groups[holder])
    }
    :release(pick) => @release(@pick_holder(pick))
    :fuse(first, second) => {
      (a, b) = (@pick_holder(first), @pick_holder(second))
      @pool.fuse(@holders[a], @holders[b])
      @model.fuse(@model.holder_groups[a], @model.holder_groups[b])
    }
    :allocate(pick, size, link_count) => {
      holder = @pick_holder(pick)
      part = @pool.allocate(@holders[holder], size, link_count)
      @record(holder, part, List.filled(size, u8(0)), link_count)
    }
    :store(pick, size, link_count) => {
      holder = @pick_holder(pick)
      bytes = List.filled_by(size, n => u8.wrap(n + @parts.size))
      part = @pool.store(@holders[holder], bytes, link_count)
      @record(holder, part, bytes, link_count)
    }
    :overwrite(pick) => if @pick_part(pick) is some(part) {
      @pool.bytes(@parts[part]).fill(pick)
      @model.parts[part].bytes.fill(pick)
    }
    :adopt(holder, pick, limit) => if @pick_part(pick) is some(part) {
      @adopt(@pick_holder(holder), part, limit)
    }
    :link(first, second) => @link(first, second)
    :unlink(pick) => if @pick_part(pick) is some(part) and @parts[part].link_count() > 0 {
      @pool.unlink(@parts[part], 0)
      @model.parts[part].children[0] = none
    }
  }
}

fn World.expect_agreement(self) {
  usage = @pool.usage()
  expect usage.chunks_taken == @model.chunks_taken
  expect usage.chunks_returned == usage.chunks_taken - @model.held_total(group => group.chunks)
  expect usage.live_bytes == @model.held_total(group => group.bytes)

  for n, group in @model.holder_groups {
    expect @pool.retained_bytes(@holders[n]) == @model.groups[group].bytes
    expect @pool.holder_count(@holders[n]) == @model.holder_groups.count(other => other == group)
    for m in 0..n {
      expect @pool.are_fused(@holders[n], @holders[m]) == (@model.holder_groups[m] == group)
    }
  }

  for n, expected in @model.parts {
    expect @pool.is_live(@parts[n]) == @model.is_held(expected.group)
    if not @model.is_held(expected.group) { continue }
    expect @pool.bytes(@parts[n]) == expected.bytes
    expect @parts[n].link_count() == expected.children.size
    for index, child in expected.children {
      expect @pool.child(@parts[n], index) == child.map(number => @parts[number])
    }
  }
}

fn run(steps: [Step], spare_limit: Size) {
  var world = World { pool: Arenas(spare_limit) }
  for step in steps {
    world.apply(step)
    world.expect_agreement()
    expect world.pool.usage().spare_bytes <= spare_limit
  }

  while not world.holders.is_empty() {
    world.release(0)
    world.expect_agreement()
  }

  World { pool, holders, .. } = take world
  holders.drop_empty()
  expect pool.usage().live_bytes == 0 and pool.usage().chunks_returned == pool.usage().chunks_taken
}

test "short runs agree with the model" (steps: List<Step>, spare_limit: u16) {
  run(steps, spare_limit)
}

fn random_step(edit rng: random.Rng) -> Step {
  (a, b) = (u8(rng.below(256)), u8(rng.below(256)))
  size = rng.below(if rng.below(30) == 0 { 20_000 } else { 200 })
  link_count = u32(rng.below(4))
  match rng.below(18) {
    0 | 1 => :open
    2 => :hold(a)
    3 | 4 | 5 => :release(a)
    6 => :fuse(a, b)
    7 => :allocate(a, size, link_count)
    8 | 9 => :store(a, size, link_count)
    10 => :overwrite(a)
    11 => :unlink(a)
    12 | 13 => :adopt(a, b, Limit.all[rng.below(Limit.all.size)])
    else => :link(a, b)
  }
}

test "long runs agree with the model" (seed: Int) {
  var rng = random.new(seed)
  run(List.filled_by(200, _ => random_step(edit rng)), spare_limit: 4096)
}
