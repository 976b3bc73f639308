fn part(number: Size) -> Extent {
  Extent(u32(number / 100), start: number % 100 * 50, size: 2, link_count: u32(number % 4))
}

test "a walk finds only its own parts, and follows each of their links in order" (
  counts: List<u8>,
) {
  var walk = Walk()

  // The first is large enough for the tables to be freed.
  for count in [largest_kept_table + 1].list() + counts.map(count => Int(count) + 1) {
    var progress = walk.begin(part(0), part(1))
    for n in 1..count {
      expect walk.find(part(n)) is none
      walk.add(edit progress, part(n), part(n + 1))
    }

    for n in 0..count {
      expect walk.find(part(n)) == part(n + 1)
      for index in 0..(n + 1) % 4 { expect walk.next_link(edit progress) == (part(n + 1), index) }
    }

    expect walk.next_link(edit progress) is none
    walk.end()
    expect walk.visits.size <= largest_kept_table
  }
}

test "an empty part isn't mistaken for the one that starts at the same place" {
  var walk = Walk()
  (empty, full) = (Extent(7, 16, 0, 0), Extent(7, 16, 4, 0))
  _ = walk.begin(empty, part(1))
  expect walk.find(empty) == part(1) and walk.find(full) is none
}
