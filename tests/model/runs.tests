// Runs of generated steps, in which the package has to agree with the model.
import random
import ../helpers { Way }
import ./driver { Headroom, Limit, Step, World, run }

test "short runs agree with the model" (steps: List<Step>, spare_limit: u16) {
  run(steps, spare_limit)
}

// How often each kind of step is drawn, in each of the long runs below.
table Kind      | plain: Int | with_budgets: Int | with_resets: Int {
  open          | 20         | 20                | 20
  hold          | 10         | 10                | 10
  release       | 30         | 30                | 30
  fuse          | 10         | 10                | 10
  allocate      | 10         | 10                | 10
  store         | 20         | 20                | 20
  overwrite     | 10         | 10                | 10
  link          | 40         | 40                | 40
  unlink        | 10         | 10                | 10
  adopt         | 20         | 20                | 20
  switch_forms  | 0          | 9                 | 6
  set_budget    | 0          | 18                | 12
  remove_budget | 0          | 18                | 12
  reset         | 0          | 0                 | 30
}

fn random_steps(seed: Int, count: Size, weight: fn(Kind) -> Int) -> List<Step> {
  var rng = random.new(seed)
  kinds = Kind.all.flat_map(kind => List.filled(weight(kind), kind))
  List.filled_by(count, _ => {
    kind = kinds[rng.below(kinds.size)]
    random_step(edit rng, kind)
  })
}

fn random_step(edit rng: random.Rng, kind: Kind) -> Step {
  (a, b) = (u8(rng.below(256)), u8(rng.below(256)))
  size = rng.below(if rng.below(30) == 0 { 20_000 } else { 200 })
  link_count = u32(rng.below(if rng.below(10) == 0 { 11 } else { 4 }))
  match kind {
    :open => :open
    :hold => :hold(a)
    :release => :release(a)
    :fuse => :fuse(a, b)
    :allocate => :allocate(a, size, link_count)
    :store => :store(a, size, link_count)
    :overwrite => :overwrite(a)
    :link => :link(a, b)
    :unlink => :unlink(a)
    :adopt => :adopt(a, b, Limit.all[rng.below(Limit.all.size)], Way.all[rng.below(Way.all.size)])
    :switch_forms => :switch_forms
    :set_budget => {
      to_ceiling = Headroom { blocks: u8(rng.below(9)), is_short: rng.below(2) == 0 }
      to_mark = Headroom { blocks: u8(rng.below(5)), is_short: rng.below(2) == 0 }
      :set_budget(a, to_ceiling, if rng.below(2) == 0 { to_mark } else { none })
    }
    :remove_budget => :remove_budget(a)
    :reset => :reset(a)
  }
}

test "long runs agree with the model" (seed: Int) {
  run(random_steps(seed, 200, kind => kind.plain), spare_limit: 4096)
}

test "long runs with budgets agree with the model" (seed: Int) {
  run(random_steps(seed, 250, kind => kind.with_budgets), spare_limit: 4096)
}

test "long runs with resets agree with the model" (seed: Int, spare_blocks: u8) {
  run(random_steps(seed, 250, kind => kind.with_resets), spare_limit: 256 * Int(spare_blocks))
}

// A batch takes from messages as the gateway's do. The first part of each message is its root.
test "a batch of messages agrees with the model" (seed: Int, way: Way, to_ceiling: Headroom?) {
  var rng = random.new(seed)
  var world = World(spare_limit: 10_000)
  world.open()
  if to_ceiling is some(headroom) { world.set_budget(0, headroom, to_mark: none) }
  for _ in 0..6 {
    root = world.parts.size
    world.open()
    world.decode(1, rng.below(1 << 32))
    for subtree in [root + rng.below(10), root, root + 1] {
      world.adopt(0, subtree, Limit.all[rng.below(Limit.all.size)], way)
    }

    world.release(1)
    world.expect_agreement()
  }

  world.finish()
}
