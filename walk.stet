// Goes through a part and all that it links to, breadth first, so that a long chain can't overflow
// the stack. It meets each part once, however many links lead to it. A Walk keeps its tables from
// one use to the next, and never has to clear them.
import ./links { Extent }

// A part that has been met, and where it was put.
type Visit {
  original: Extent,
  placed: Extent,
  // The number of the last visit before this one in the same bucket.
  earlier: Int,
}

const no_visit = Visit { original: links.missing, placed: links.missing, earlier: -1 }

const smallest_table = 8

// A larger table is freed when its walk ends.
const largest_kept_table = 1024

// A small table has more buckets than visits, since sharing a bucket costs a mispredicted branch.
const spread = 4

pub type Walk {
  // Each has the number of the last visit that fell in it. Visits are numbered on from one walk to
  // the next, so a number below `first` is as good as none.
  buckets: List<Int> = [],
  first: Int = 0,
  // Turns a hash into a bucket.
  shift: Shift = 63,
  // These two have the same size, and only their fronts are in use.
  visits: List<Visit> = [],
  // The parts that have links, where they were put.
  parents: List<Extent> = [],
}

type Shift = Int where 0 <= it < 64

// How far a walk has got. It's apart from the tables so that it can stay in registers.
pub type Progress { visited: Size, queued: Size, parent: Size, index: Size }

pub fn Walk.new() -> Walk { Walk {} }

pub inline fn Walk.begin(edit self, root: Extent, placed: Extent) -> Progress {
  @first += @visits.size
  var progress = Progress { visited: 0, queued: 0, parent: 0, index: 0 }
  @add(edit progress, root, placed)
  progress
}

// Returns the next link to follow, as a part where it was put and the link's index in it.
pub inline fn Walk.next_link(self, edit progress: Progress) -> (Extent, Int)? {
  if progress.parent == progress.queued { return none }
  parent = @parents[progress.parent]
  index = progress.index

  // This is arithmetic and not an `if`, since the end of a part's links can't be predicted.
  has_more = Int(index + 1 < parent.link_count())
  progress.parent += 1 - has_more
  progress.index = (index + 1) * has_more
  (parent, index)
}

// Where a part was put, if it has been met.
pub inline fn Walk.find(self, original: Extent) -> Extent? {
  var number = @buckets[@bucket(original)]
  while number >= @first {
    visit = @visits[number - @first]
    if visit.original == original { return visit.placed }
    number = visit.earlier
  }

  none
}

// Records a new part, whose links will be followed in their turn.
pub inline fn Walk.add(edit self, edit progress: Progress, original: Extent, placed: Extent) {
  if progress.visited == @visits.size { @grow() }
  bucket = @bucket(original)
  @visits[progress.visited] = Visit { original, placed, earlier: @buckets[bucket] }
  @buckets[bucket] = @first + progress.visited
  progress.visited += 1

  // A part without links is overwritten by the next, which saves another branch.
  @parents[progress.queued] = placed
  progress.queued += Int(placed.link_count() > 0)
}

pub inline fn Walk.end(edit self) {
  if @visits.size > largest_kept_table { self = Walk {} }
}

inline fn Walk.bucket(self, extent: Extent) -> Int { Int(extent.hash() >> @shift) }

fn Walk.grow(edit self) {
  visited = @visits.size
  size = max(2 * visited, smallest_table)
  @visits.grow_to(size, no_visit)
  @parents.grow_to(size, links.missing)
  bucket_count = if size <= largest_kept_table { spread * size } else { size }
  @buckets = List.filled(bucket_count, -1)
  @shift = 64 - bucket_count.trailing_zeros()
  for position in 0..visited {
    bucket = @bucket(@visits[position].original)
    @visits[position].earlier = @buckets[bucket]
    @buckets[bucket] = @first + position
  }
}
