// Goes through a part and all that it links to, breadth first, so that a long chain can't overflow
// the stack. It meets each part once, however many links lead to it. A Walk keeps its tables from
// one use to the next, and never has to clear them.

part proofs/walk

import ./links { Extent }

// A part that has been met, and where it was put.
type Visit {
  original: Extent,
  placed: Extent,
  // The number of the last visit before this one in the same bucket.
  earlier: Int,
}

const no_visit = Visit { original: links.missing, placed: links.missing, earlier: -1 }

const smallest_table = 8

// A larger table is freed when its walk ends.
const largest_kept_table = 1024

// A small table has more buckets than visits, since sharing a bucket costs a mispredicted branch.
const spread = 4

pub type Walk {
  // Each has the number of the last visit that fell in it. Visits are numbered on from one walk to
  // the next, so a number below `first` is as good as none.
  buckets: List<Int> = [],
  first: Int = 0,
  // Turns a hash into a bucket.
  shift: Shift = 63,
  // These two have the same size, and only their fronts are in use.
  visits: List<Visit> = [],
  // The parts that have links, where they were put.
  parents: List<Extent> = [],
  // The parts that this walk has met, in order, and where each was put.
  pub readonly originals: ProofOnly<List<Extent>> = proof_only([]),
  pub readonly placements: ProofOnly<List<Extent>> = proof_only([]),
}
  // So no walk mistakes an earlier one's visit for its own.
  claim @first >= 0 and every number in @buckets { number < @first + @visits.size }

type Shift = Int where 0 <= it < 64

// How far a walk has got. It's apart from the tables so that it can stay in registers.
pub type Progress { visited: Size, queued: Size, parent: Size, index: Size }

pub fn Walk.new() -> Walk { Walk {} }

pub inline fn Walk.begin(edit self, root: Extent, placed: Extent) -> Progress {
  claim @is_at(result) and @originals == [root] and @placements == [placed]
  claim @pending(result) == slots_of(placed)

  @first += @visits.size
  (@originals, @placements) = (proof_only([]), proof_only([]))
  var progress = Progress { visited: 0, queued: 0, parent: 0, index: 0 }
  @add(edit progress, root, placed)
  progress
}

// Returns the next link to follow, as a part where it was put and the link's index in it.
pub inline fn Walk.next_link(self, edit progress: Progress) -> (Extent, Int)? {
  claim if @is_at(old progress) {
    @is_at(progress)
      and if result is some((parent, index)) {
        @pending(old progress) == [Slot { part: parent, index }] + @pending(progress)
      } else {
        @pending(old progress).is_empty()
      }
  }

  if progress.parent == progress.queued { return none }
  parent = @parents[progress.parent]
  index = progress.index

  // This is arithmetic and not an `if`, since the end of a part's links can't be predicted.
  has_more = Int(index + 1 < parent.link_count())
  progress.parent += 1 - has_more
  progress.index = (index + 1) * has_more
  proof if @is_at(old progress) { cursor_moves(@parents, old progress, progress) }
  (parent, index)
}

// Where a part was put, if it has been met.
pub inline fn Walk.find(self, original: Extent) -> Extent? {
  claim if @is_indexed() {
    if result is some(placed) {
      any at in 0..@originals.size { @originals[at] == original and @placements[at] == placed }
    } else {
      not @originals.has(original)
    }
  }

  var number = @buckets[@bucket(original)]
  while number >= @first {
    invariant if @is_indexed() {
      number - @first < @originals.size
        and (number < @first
          or bucket_of(@shift, @visits[number - @first].original) == bucket_of(@shift, original))
        and every at in max(number - @first + 1, 0)..@originals.size { @originals[at] != original }
    }

    visit = @visits[number - @first]
    if visit.original == original { return visit.placed }
    number = visit.earlier
  }

  none
}

// Records a new part, whose links will be followed in their turn.
pub inline fn Walk.add(edit self, edit progress: Progress, original: Extent, placed: Extent) {
  spec is_valid_call = (old self).is_at(old progress)

  claim @originals == old @originals + [original] and @placements == old @placements + [placed]
  claim if is_valid_call {
    @is_at(progress) and @pending(progress) == (old self).pending(old progress) + slots_of(placed)
  }

  if progress.visited == @visits.size { @grow() }
  spec ready = self
  bucket = @bucket(original)
  @visits[progress.visited] = Visit { original, placed, earlier: @buckets[bucket] }
  @buckets[bucket] = @first + progress.visited
  progress.visited += 1

  // A part without links is overwritten by the next, which saves another branch.
  @parents[progress.queued] = placed
  progress.queued += Int(placed.link_count() > 0)
  (@originals, @placements) =
    (proof_only(@originals + [original]), proof_only(@placements + [placed]))
  proof if is_valid_call {
    visit_is_chained(
      ready.buckets,
      @buckets,
      @first,
      @shift,
      ready.visits,
      @visits,
      old progress.visited,
    )
    queue_grows(old @parents, old progress, @parents, progress, placed)
  }
}

pub inline fn Walk.end(edit self) {
  if @visits.size > largest_kept_table { self = Walk {} }
}

inline fn Walk.bucket(self, extent: Extent) -> Int {
  claim result == bucket_of(@shift, extent)

  Int(extent.hash() >> @shift)
}

fn Walk.grow(edit self) {
  claim @parents.size >= old @parents.size and @parents[..old @parents.size] == old @parents
  claim if (old self).is_indexed() and old @originals.size == old @visits.size { @is_indexed() }

  visited = @visits.size
  size = max(2 * visited, smallest_table)
  @visits.grow_to(size, no_visit)
  @parents.grow_to(size, links.missing)
  bucket_count = if size <= largest_kept_table { spread * size } else { size }
  @buckets = List.filled(bucket_count, -1)
  @shift = 64 - bucket_count.trailing_zeros()
  for position in 0..visited {
    invariant are_chained(@buckets, @first, @shift, @visits, position)

    bucket = @bucket(@visits[position].original)
    @visits[position].earlier = @buckets[bucket]
    @buckets[bucket] = @first + position
  }
}

// One link of a part.
pub spec data Slot { part: Extent, index: Int }

pub spec fn slots_of(part: Extent) -> List<Slot> {
  range_list(0, part.link_count()).map(index => Slot { part, index })
}
