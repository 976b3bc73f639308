import arenas { Arenas, Costs, Part }
import random

test "fusing costs the whole source group, and copying only the chunks that it adds" {
  var pool = Arenas()
  adopter = pool.open()
  source = pool.open()
  other = pool.open()
  small = pool.allocate(source, 256)
  medium = pool.allocate(source, 257)
  large = pool.allocate(source, 100_000)
  pool.fuse(source, other)

  if_fused = 256 + 512 + 100_000 + 256
  expect pool.weigh(adopter, small) == Costs { if_copied: 0, if_fused }
  expect pool.weigh(adopter, medium) == Costs { if_copied: 512, if_fused }
  expect pool.weigh(adopter, large) == Costs { if_copied: 100_000, if_fused }
  expect pool.weigh(other, large) == Costs { if_copied: 100_000, if_fused: 0 }
  pool.release(adopter)
  pool.release(source)
  pool.release(other)
}

test "a copy's cost counts each part that's reached once, even around a cycle" {
  var pool = Arenas()
  adopter = pool.open()
  source = pool.open()
  root = pool.allocate(source, 30_000, link_count: 4)
  leaf = pool.allocate(source, 50_000)
  _ = pool.allocate(source, 70_000)
  pool.link(root, 0, leaf)
  pool.link(root, 1, leaf)
  pool.link(root, 3, root)
  expect pool.weigh(adopter, root).if_copied == 30_000 + 4 * 16 + 50_000
  pool.release(adopter)
  pool.release(source)
}

test "adoption fuses at the limit, and the source's chunks then outlive its holder" {
  var pool = Arenas()
  adopter = pool.open()
  source = pool.open()
  _ = pool.allocate(source, 100_000)
  name = pool.store(source, "name")

  adoption = pool.adopt(adopter, name, limit: 100_256)
  expect adoption.choice == :fused and adoption.part == name
  pool.release(source)
  expect pool.bytes(name) == "name".bytes and pool.usage().live_bytes == 256 + 100_256
  pool.release(adopter)
}

test "adoption copies one byte past the limit, and the source's chunks return with its holder" {
  var pool = Arenas()
  adopter = pool.open()
  source = pool.open()
  _ = pool.allocate(source, 100_000)
  name = pool.store(source, "name")

  adoption = pool.adopt(adopter, name, limit: 100_255)
  expect adoption.choice == :copied and not pool.are_fused(adopter, source)
  expect adoption.costs == Costs { if_copied: 0, if_fused: 100_256 }
  pool.release(source)
  expect pool.bytes(adoption.part) == "name".bytes and pool.usage().live_bytes == 256
  pool.release(adopter)
}

test "a part of the adopter's own group is never copied" {
  var pool = Arenas()
  arena = pool.open()
  name = pool.store(arena, "name")
  adoption = pool.adopt(arena, name, limit: 0)
  expect adoption.choice == :fused and adoption.part == name and pool.holder_count(arena) == 1
  pool.release(arena)
}

test "a copy keeps shared children and cycles, and is separate from the original" {
  var pool = Arenas()
  adopter = pool.open()
  source = pool.open()
  root = pool.store(source, "root", link_count: 5)
  empty = pool.store(source, "")  // This starts at the same place as the leaf.
  leaf = pool.store(source, "leaf")
  for index, child in [leaf, leaf, root, empty] { pool.link(root, index, child) }

  copied = pool.adopt(adopter, root, limit: 0).part
  pool.bytes(leaf).fill(0)
  pool.release(source)
  expect pool.child(copied, 0) is some(child) and pool.bytes(child) == "leaf".bytes
  expect pool.child(copied, 1) == pool.child(copied, 0) and pool.child(copied, 2) == copied
  expect pool.child(copied, 3)?.size() == 0 and pool.child(copied, 4) is none
  pool.release(adopter)
}

test "a chain that spans many chunks is copied whole, for the bytes that were reported" {
  var pool = Arenas()
  adopter = pool.open()
  source = pool.open()
  var head = pool.store(source, "0", link_count: 1)
  for n in 1..20_000 {
    next = pool.store(source, "{n}", link_count: 1)
    pool.link(next, 0, head)
    head = next
  }

  adoption = pool.adopt(adopter, head, limit: 0)
  pool.release(source)
  expect pool.retained_bytes(adopter) == 256 + adoption.costs.if_copied

  var at = some(adoption.part), left = 20_000
  while at is some(part) {
    left -= 1
    expect pool.bytes(part) == "{left}".bytes
    at = pool.child(part, 0)
  }

  expect left == 0
  pool.release(adopter)
}

test "parts of any small shape are copied whole, up to the end of either chunk" {
  var pool = Arenas()
  (source_room, adopter_room) = (each(100, 127, 128, 129, 256), each(0, 127, 128, 129, 256))
  for size in 0..150 {
    adopter = pool.open()
    source = pool.open()
    neighbor = pool.store(adopter, List.filled(256 - adopter_room, u8(0xaa)))
    _ = pool.allocate(source, 256 - source_room)
    bytes = List.filled_by(size, n => u8(n + 1))
    part = pool.store(source, bytes, link_count: 1)
    _ = pool.store(source, "a secret that follows the part")

    copied = pool.adopt(adopter, part, limit: 0).part
    fresh = pool.allocate(adopter, 30)
    expect pool.bytes(copied) == bytes and pool.child(copied, 0) is none
    expect pool.bytes(fresh) == [0; 30] and pool.bytes(neighbor).all(byte => byte == 0xaa)
    pool.release(source)
    pool.release(adopter)
  }
}

test "a tree is copied whole wherever it falls near the end of a full-size chunk" {
  var pool = Arenas()
  source = pool.open()
  root = pool.store(source, "root", link_count: 7)
  for index in 0..7 {
    child = pool.store(source, "child {index}", link_count: 1)
    pool.link(root, index, child)
    pool.link(child, 0, pool.store(source, "leaf {index}"))
  }

  // The tree takes 319 bytes.
  room = each(0, 116, 127, 128, 129, 318, 319, 320, 440, 441, 442)
  adopter = pool.open()
  for _ in 0..1 + 2 + 3 { _ = pool.allocate(adopter, 16_384) }
  _ = pool.allocate(adopter, 16_384 - room)
  adoption = pool.adopt(adopter, root, limit: 0)
  pool.release(source)
  expect adoption.costs.if_copied == if room < 319 { 65_536 } else { 0 }
  for index in 0..7 {
    child = pool.child(adoption.part, index) else panic("a link was lost")
    expect pool.bytes(child) == "child {index}".bytes
    expect pool.child(child, 0) is some(leaf) and pool.bytes(leaf) == "leaf {index}".bytes
  }

  pool.release(adopter)
}

test "a copy costs nothing if it just fits, whether or not its whole group would" {
  var pool = Arenas()
  adopter = pool.open()
  source = pool.open()
  part = pool.allocate(source, 256)
  expect pool.weigh(adopter, part).if_copied == 0
  _ = pool.allocate(source, 1)
  expect pool.weigh(adopter, part).if_copied == 0
  _ = pool.allocate(adopter, 1)
  expect pool.adopt(adopter, part, limit: 768).costs == Costs { if_copied: 512, if_fused: 768 }
  pool.release(adopter)
  pool.release(source)
}

type PartCount = Int where 1 <= it <= 150

// The root links to every part, and their own links go anywhere. Many of them are empty, and so
// start where another does. The sizes are on both sides of where the search's tables grow.
test "a copy of a tangled message has the original's shape" (count: PartCount, seed: Int) {
  var pool = Arenas(), rng = random.new(seed), parts = List<Part>()
  adopter = pool.open()
  source = pool.open()
  root = pool.allocate(source, 0, link_count: u32(count))
  for n in 0..count {
    parts.push(pool.store(source, "{n}".repeat(rng.below(2)), link_count: u32(rng.below(3))))
    pool.link(root, n, parts[n])
  }

  for part in parts {
    for index in 0..part.link_count() { pool.link(part, index, parts[rng.below(count)]) }
  }

  adoption = pool.adopt(adopter, root, limit: 0)
  expect pool.retained_bytes(adopter) == 256 + adoption.costs.if_copied
  copies = List.filled_by(count, n => pool.child(adoption.part, n) else panic("a link was lost"))
  for n, part in parts {
    expect pool.can_link(adoption.part, copies[n])
    expect pool.bytes(copies[n]) == pool.bytes(part) and copies[n].link_count() == part.link_count()
    for index in 0..part.link_count() {
      target = parts.find_where(other => pool.child(part, index) == other)
      expect pool.child(copies[n], index) == target.map(position => copies[position])
    }
  }

  pool.release(adopter)
  pool.release(source)
}
