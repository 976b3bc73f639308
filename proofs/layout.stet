// What a part's bytes stand for, and why writing in one place leaves the parts elsewhere alone.
import ../chunks { Chunks }
import ../links { Extent, link_size }

pub spec data Contents { links: List<Extent>, bytes: List<u8> }

pub spec fn Contents.with_link(self, index: Int, target: Extent) -> Contents {
  if 0 <= index < @links.size {
    Contents { ..self, links: @links.with_item_at(index, target) }
  } else {
    self
  }
}

pub spec fn Contents.link(self, index: Int) -> Extent {
  if 0 <= index < @links.size { @links[index] } else { links.missing }
}

// What a new part has.
pub spec fn unlinked(bytes: [u8], link_count: Int) -> Contents {
  Contents { links: range_list(0, link_count).map(_ => links.missing), bytes }
}

pub spec fn contents(memory: Chunks, part: Extent) -> Contents {
  read(memory.chunk(part.chunk()).bytes, part)
}

pub spec fn read(bytes: [u8], part: Extent) -> Contents {
  opaque

  claim result.links.size == part.link_count()

  Contents {
    links: range_list(0, part.link_count()).map(index => link_at(bytes, slot_of(part, index))),
    bytes: if fits(part, bytes.size) {
      bytes[slot_of(part, part.link_count())..part.end()]
    } else {
      []
    },
  }
}

pub spec fn slot_of(part: Extent, index: Int) -> Int { part.start() + index * link_size }

pub spec fn link_at(bytes: [u8], at: Int) -> Extent {
  if 0 <= at <= bytes.size - link_size {
    links.decode(bytes[at..at + link_size])
  } else {
    links.missing
  }
}

pub spec fn fits(part: Extent, size: Int) -> Bool { 0 <= part.start() and part.end() <= size }

pub spec fn are_apart(a: Extent, b: Extent) -> Bool {
  a.chunk() != b.chunk() or a.end() <= b.start() or b.end() <= a.start()
}

pub spec fn are_all_apart(parts: [Extent]) -> Bool {
  every j in 0..parts.size {
    every i in 0..j { are_apart(parts[i], parts[j]) }
  }
}

pub spec fn total_footprint(parts: [Extent]) -> Int { parts.sum(part => part.footprint()) }

pub spec fn have_one_shape(a: Extent, b: Extent) -> Bool {
  a.size() == b.size() and a.link_count() == b.link_count()
}

pub proof fn link_is_read(bytes: [u8], part: Extent, index: Int) {
  require 0 <= index < part.link_count()

  claim read(bytes, part).link(index) == link_at(bytes, slot_of(part, index))
}

pub proof fn zeros_are_unlinked(bytes: [u8], part: Extent) {
  spec links_end = slot_of(part, part.link_count())

  require fits(part, bytes.size), every at in part.start()..links_end { bytes[at] == 0 }

  claim read(bytes, part) == unlinked(bytes[links_end..part.end()], part.link_count())
}

pub proof fn same_bytes_read_alike(from: [u8], original: Extent, to: [u8], twin: Extent) {
  require have_one_shape(original, twin), fits(original, from.size), fits(twin, to.size)
  require to[twin.start()..twin.end()] == from[original.start()..original.end()]

  claim read(to, twin) == read(from, original)
}

// Whether the bytes only differ in `from..to`.
pub spec fn only_differ_in(before: [u8], after: [u8], from: Int, to: Int) -> Bool {
  after.size == before.size
    and every at in 0..before.size { from <= at < to or after[at] == before[at] }
}

pub proof fn rest_is_spared(before: [u8], after: [u8], from: Int, to: Int) {
  require only_differ_in(before, after, from, to)

  claim every part: Extent {
    if fits(part, before.size) and (part.end() <= from or to <= part.start()) {
      read(after, part) == read(before, part)
    }
  }
}

pub proof fn link_is_written(before: [u8], after: [u8], part: Extent, index: Int) {
  spec slot = slot_of(part, index)

  require fits(part, before.size), 0 <= index < part.link_count()
  require only_differ_in(before, after, slot, slot + link_size)

  claim read(after, part) == read(before, part).with_link(index, link_at(after, slot))
}

pub proof fn bytes_are_written(before: [u8], after: [u8], part: Extent) {
  require fits(part, before.size)
  require only_differ_in(before, after, slot_of(part, part.link_count()), part.end())

  claim read(after, part).links == read(before, part).links
}
