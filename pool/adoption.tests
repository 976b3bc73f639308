// Where there are two ways to do something, they have to leave the same bytes in the pool.
import random

// Builds a message whose links mostly make a tree. A few are empty, or lead to any part at all.
fn random_message(edit pool: Arenas, arena: Holder, edit rng: random.Rng) -> Part {
  var parts = List<Part>(), empty_links = List<(Part, Int)>()
  for n in 0..rng.between(1, 200) {
    size = rng.below(if rng.below(20) == 0 { 300 } else { 65 })
    link_count = if empty_links.size <= 1 { rng.between(1, 12) } else { rng.below(3) }
    parts.push(pool.store(arena, rng.bytes(size), u32(link_count)))
    if n > 0 {
      (parent, index) = empty_links.swap_remove(rng.below(empty_links.size))
      pool.link(parent, index, parts[if rng.below(300) == 0 { rng.below(n) } else { n }])
    }

    for index in 0..link_count { empty_links.push((parts[n], index)) }
  }

  parts[0]
}

// Copies a message, and returns all that's in use of every chunk.
fn chunks_after_copy(seed: Int, tries_tree: Bool) -> List<List<u8>> {
  var pool = Arenas(), rng = random.new(seed)
  adopter = pool.open()
  source = pool.open()
  root = random_message(edit pool, source, edit rng).extent

  // The adopter's chunk has been written before, so that all of it is open to the tree copier.
  earlier = pool.open()
  pool.bytes(pool.allocate(earlier, 16_384)).fill(0xee)
  pool.release(earlier)
  _ = pool.allocate(adopter, 8193 + rng.below(2000))

  tree_copy = if tries_tree { pool.try_copy_tree(adopter, root) } else { none }
  copied = tree_copy else pool.copy_all(adopter, root)
  expect copied.size() == root.size() and copied.link_count() == root.link_count()
  contents = List.filled_by(pool.usage().chunks_taken - 1, id => {
    chunk = pool.chunks.at(u32(id))
    copy chunk.bytes[..chunk.used]
  })

  pool.release(adopter)
  pool.release(source)
  contents
}

test "the tree copier leaves the same bytes as the general copy" (seed: Int) {
  expect chunks_after_copy(seed, tries_tree: true) == chunks_after_copy(seed, tries_tree: false)
}

// All that a pool has after some adoptions, apart from the tables that its searches use.
type Outcome {
  adopted: List<(Part, Choice)>,
  usage: Usage,
  filling: List<ChunkId>,
  contents: List<List<u8>>,
  groups: Groups,
}

// Any arena adopts any message, or what was adopted before, with limits on both sides of the cost.
fn after_adoptions(seed: Int, is_weighed: Bool) -> Outcome {
  var pool = Arenas.with_id(1), rng = random.new(seed)
  var holders = List<Holder>(), parts = List<Part>(), adopted = List<(Part, Choice)>()
  for n in 0..6 {
    holders.push(pool.open())
    parts.push(random_message(edit pool, holders[n], edit rng))
  }

  for _ in 0..12 {
    (adopter, part) = (rng.below(holders.size), parts[rng.below(parts.size)])
    limit = max(pool.weigh(holders[adopter], part).if_fused - rng.below(3), 0)
    (result, choice) = if is_weighed {
      adoption = pool.adopt(holders[adopter], part, limit)
      (adoption.part, adoption.choice)
    } else {
      adoption = pool.adopt_unweighed(holders[adopter], part, limit)
      (adoption.part, adoption.choice)
    }

    adopted.push((result, choice))
    parts.push(result)
  }

  usage = pool.usage()
  contents = List.filled_by(usage.chunks_taken, id => {
    chunk = pool.chunks.at(u32(id))
    copy chunk.bytes[..chunk.used]
  })

  outcome = Outcome { adopted, usage, filling: pool.filling, contents, groups: pool.groups }
  for holder in take holders { pool.release(holder) }
  outcome
}

test "both ways of adopting give the same parts, and leave the same pool" (seed: Int) {
  weighed = after_adoptions(seed, is_weighed: true)
  unweighed = after_adoptions(seed, is_weighed: false)
  expect weighed.adopted == unweighed.adopted and weighed.usage == unweighed.usage
  expect weighed.filling == unweighed.filling and weighed.contents == unweighed.contents
  expect groups.have_same_tables(weighed.groups, unweighed.groups)
}
