// A copy is whole, or else it's refused and none of it is made.
import arenas { Arenas, OverBudget, Part }
import random
import ../helpers { Way, adopt, is_refused, open_with_budget }

test "a copy keeps shared children and cycles, and is separate from the original" {
  var pool = Arenas()
  adopter = pool.open()
  source = pool.open()
  root = pool.store(source, "root", link_count: 5)
  empty = pool.store(source, "")  // This starts at the same place as the leaf.
  leaf = pool.store(source, "leaf")
  for index, child in [leaf, leaf, root, empty] { pool.link(root, index, child) }

  copied = pool.adopt(adopter, root, limit: 0).part
  pool.bytes(leaf).fill(0)
  pool.release(source)
  expect pool.child(copied, 0) is some(child) and pool.bytes(child) == "leaf".bytes
  expect pool.child(copied, 1) == pool.child(copied, 0) and pool.child(copied, 2) == copied
  expect pool.child(copied, 3)?.size() == 0 and pool.child(copied, 4) is none
  pool.release(adopter)
}

test "an unweighed copy keeps a shared child and a cycle, and outlives the source" {
  var pool = Arenas()
  source = pool.open()
  x = helpers.store_cycle(edit pool, source)

  adopter = pool.open()
  adoption = pool.adopt_unweighed(adopter, x, limit: 0)
  expect adoption.choice == :copied and adoption.growth == 512
  pool.release(source)
  helpers.expect_cycle(pool, adoption.part)
  pool.release(adopter)
}

test "a chain that spans many chunks is copied whole, for the bytes that were reported" {
  var pool = Arenas()
  adopter = pool.open()
  source = pool.open()
  var head = pool.store(source, "0", link_count: 1)
  for n in 1..20_000 {
    next = pool.store(source, "{n}", link_count: 1)
    pool.link(next, 0, head)
    head = next
  }

  adoption = pool.adopt(adopter, head, limit: 0)
  pool.release(source)
  expect pool.retained_bytes(adopter) == 256 + adoption.costs.if_copied

  var at = some(adoption.part), left = 20_000
  while at is some(part) {
    left -= 1
    expect pool.bytes(part) == "{left}".bytes
    at = pool.child(part, 0)
  }

  expect left == 0
  pool.release(adopter)
}

test "parts of any small shape are copied whole, up to the end of either chunk" {
  var pool = Arenas()
  (source_room, adopter_room) = (each(100, 127, 128, 129, 256), each(0, 127, 128, 129, 256))
  for size in 0..150 {
    adopter = pool.open()
    source = pool.open()
    neighbor = pool.store(adopter, List.filled(256 - adopter_room, u8(0xaa)))
    _ = pool.allocate(source, 256 - source_room)
    bytes = List.filled_by(size, n => u8(n + 1))
    part = pool.store(source, bytes, link_count: 1)
    _ = pool.store(source, "a secret that follows the part")

    copied = pool.adopt(adopter, part, limit: 0).part
    fresh = pool.allocate(adopter, 30)
    expect pool.bytes(copied) == bytes and pool.child(copied, 0) is none
    expect pool.bytes(fresh) == [0; 30] and pool.bytes(neighbor).all(byte => byte == 0xaa)
    pool.release(source)
    pool.release(adopter)
  }
}

test "a tree is copied whole wherever it falls near the end of a full-size chunk" {
  var pool = Arenas()
  source = pool.open()
  root = pool.store(source, "root", link_count: 7)
  for index in 0..7 {
    child = pool.store(source, "child {index}", link_count: 1)
    pool.link(root, index, child)
    pool.link(child, 0, pool.store(source, "leaf {index}"))
  }

  // The tree takes 319 bytes.
  room = each(0, 116, 127, 128, 129, 318, 319, 320, 440, 441, 442)
  adopter = pool.open()
  for _ in 0..1 + 2 + 3 { _ = pool.allocate(adopter, 16_384) }
  _ = pool.allocate(adopter, 16_384 - room)
  adoption = pool.adopt(adopter, root, limit: 0)
  pool.release(source)
  expect adoption.costs.if_copied == if room < 319 { 65_536 } else { 0 }
  for index in 0..7 {
    child = pool.child(adoption.part, index) else panic("a link was lost")
    expect pool.bytes(child) == "child {index}".bytes
    expect pool.child(child, 0) is some(leaf) and pool.bytes(leaf) == "leaf {index}".bytes
  }

  pool.release(adopter)
}

type PartCount = Int where 1 <= it <= 150

// The root links to every part, and their own links go anywhere. Many of them are empty, and so
// start where another does. The sizes are on both sides of where the search's tables grow.
test "a copy of a tangled message has the original's shape" (count: PartCount, seed: Int) {
  var pool = Arenas(), rng = random.new(seed), parts = List<Part>()
  adopter = pool.open()
  source = pool.open()
  root = pool.allocate(source, 0, link_count: u32(count))
  for n in 0..count {
    parts.push(pool.store(source, "{n}".repeat(rng.below(2)), link_count: u32(rng.below(3))))
    pool.link(root, n, parts[n])
  }

  for part in parts {
    for index in 0..part.link_count() { pool.link(part, index, parts[rng.below(count)]) }
  }

  adoption = pool.adopt(adopter, root, limit: 0)
  expect pool.retained_bytes(adopter) == 256 + adoption.costs.if_copied
  copies = List.filled_by(count, n => pool.child(adoption.part, n) else panic("a link was lost"))
  for n, part in parts {
    expect pool.can_link(adoption.part, copies[n])
    expect pool.bytes(copies[n]) == pool.bytes(part) and copies[n].link_count() == part.link_count()
    for index in 0..part.link_count() {
      target = parts.find_where(other => pool.child(part, index) == other)
      expect pool.child(copies[n], index) == target.map(position => copies[position])
    }
  }

  pool.release(adopter)
  pool.release(source)
}

test "a copy is refused whole, though its root would fit" {
  var pool = Arenas()
  way = each(Way.all)
  source = pool.open()
  x = helpers.store_cycle(edit pool, source)

  small = open_with_budget(edit pool, 767)
  before = pool.usage()
  expect is_refused(edit pool, way, small, x, limit: 0)
  expect pool.usage() == before
  expect pool.try_store(small, [7; 256]) succeeds
  expect pool.retained_bytes(small) == 256

  enough = open_with_budget(edit pool, 768)
  adoption = adopt(edit pool, way, :trying, enough, x, limit: 0)
  expect adoption.choice == :copied and adoption.growth == 512
  pool.release(source)
  helpers.expect_cycle(pool, adoption.part)
  pool.release(small)
  pool.release(enough)
}

test "a copy is refused though fusing would fit, and fusing puts the source under the budget" {
  var pool = Arenas()
  way = each(Way.all)
  adopter = open_with_budget(edit pool, 20_000)
  expect pool.try_allocate(adopter, 16_384) succeeds
  expect pool.retained_bytes(adopter) == 16_640
  source = pool.open()
  field = pool.allocate(source, 24)

  expect is_refused(edit pool, way, adopter, field, limit: 255)
  expect pool.weigh(adopter, field).if_copied == 32_768 and pool.budget(source) is none
  expect adopt(edit pool, way, :trying, adopter, field, limit: 256).choice == :fused
  expect pool.retained_bytes(adopter) == 16_896 and pool.budget(source)?.ceiling == 20_000

  expect pool.try_allocate(source, 3000) fails OverBudget { ceiling: 20_000 }
  expect pool.try_allocate(source, 2000) succeeds
  expect pool.retained_bytes(adopter) == 18_944
  pool.release(adopter)
  pool.release(source)
}

// A refusal stops weighing partway through a message. Nothing else may notice that.
test "a large copy is refused until all of it fits, and weighing still reports the whole cost" {
  var pool = Arenas(), parts = List<Part>()
  message = pool.open()
  link_count = each(1, 2, 50)
  for n in 0..3000 {
    parts.push(pool.allocate(message, 1, u32(link_count)))
    if n > 0 {
      pool.link(parts[(n - 1) / link_count], (n - 1) % link_count, parts[n])
    }
  }

  adopter = pool.open()
  costs = pool.weigh(adopter, parts[0])
  (before, enough) = (pool.usage(), 256 + costs.if_copied)

  // The copy reaches the first three exactly, with more of it still to come.
  for ceiling in [256, 768, 32_512, enough - 1] {
    expect pool.set_budget(adopter, ceiling) succeeds
    expect pool.try_adopt(adopter, parts[0], limit: 4096) fails OverBudget { .. }
    expect pool.try_adopt_unweighed(adopter, parts[0], limit: 4096) fails OverBudget { .. }
    expect pool.usage() == before and pool.weigh(adopter, parts[0]) == costs
  }

  expect pool.set_budget(adopter, enough) succeeds
  expect pool.adopt(adopter, parts[0], limit: 4096).costs == costs
  expect pool.retained_bytes(adopter) == enough
  pool.release(message)
  pool.release(adopter)
}
