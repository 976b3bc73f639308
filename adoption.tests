import random

// Builds a message whose links mostly make a tree. A few are empty, or lead to any part at all.
fn random_message(edit pool: Arenas, arena: Holder, edit rng: random.Rng) -> Part {
  var parts = List<Part>(), empty_links = List<(Part, Int)>()
  for n in 0..rng.between(1, 200) {
    size = rng.below(if rng.below(20) == 0 { 300 } else { 65 })
    link_count = if empty_links.size <= 1 { rng.between(1, 12) } else { rng.below(3) }
    parts.push(pool.store(arena, rng.bytes(size), u32(link_count)))
    if n > 0 {
      (parent, index) = empty_links.swap_remove(rng.below(empty_links.size))
      pool.link(parent, index, parts[if rng.below(300) == 0 { rng.below(n) } else { n }])
    }

    for index in 0..link_count { empty_links.push((parts[n], index)) }
  }

  parts[0]
}

// Copies a message, and returns all that's in use of every chunk.
fn chunks_after_copy(seed: Int, tries_tree: Bool) -> List<List<u8>> {
  var pool = Arenas(), rng = random.new(seed)
  adopter = pool.open()
  source = pool.open()
  root = random_message(edit pool, source, edit rng).extent

  // The adopter's chunk has been written before, so that all of it is open to the quick copy.
  earlier = pool.open()
  pool.bytes(pool.allocate(earlier, 16_384)).fill(0xee)
  pool.release(earlier)
  _ = pool.allocate(adopter, 8193 + rng.below(2000))

  quick = if tries_tree { pool.try_copy_tree(adopter, root) } else { none }
  copied = quick else pool.copy_all(adopter, root)
  expect copied.size() == root.size() and copied.link_count() == root.link_count()
  contents = List.filled_by(pool.usage().chunks_taken - 1, id => {
    chunk = pool.chunks.at(u32(id))
    copy chunk.bytes[..chunk.used]
  })

  pool.release(adopter)
  pool.release(source)
  contents
}

test "the quick copy leaves the same bytes as the general one" (seed: Int) {
  expect chunks_after_copy(seed, tries_tree: true) == chunks_after_copy(seed, tries_tree: false)
}
