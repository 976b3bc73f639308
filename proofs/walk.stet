// Why a walk's tables behave as a list of the parts that it has met, and a queue of their links.

part of walk

pub spec fn Walk.is_at(self, progress: Progress) -> Bool {
  @is_indexed() and progress.visited == @originals.size and is_cursor(@parents, progress)
}

// The links that are still to be followed, in order.
pub spec fn Walk.pending(self, progress: Progress) -> List<Slot> { slots_from(@parents, progress) }

spec fn slots_from(parents: [Extent], progress: Progress) -> List<Slot> {
  opaque

  if not (progress.parent <= progress.queued <= parents.size) { return [] }
  all = parents[progress.parent..progress.queued].flat_map(parent => slots_of(parent))
  all[min(progress.index, all.size)..]
}

spec fn is_cursor(parents: [Extent], progress: Progress) -> Bool {
  progress.parent <= progress.queued <= parents.size
    and (every at in 0..progress.queued { parents[at].link_count() > 0 })
    and if progress.parent == progress.queued {
      progress.index == 0
    } else {
      progress.index < parents[progress.parent].link_count()
    }
}

proof fn cursor_moves(parents: [Extent], before: Progress, now: Progress) {
  require is_cursor(parents, before), before.parent < before.queued, now.queued == before.queued
  require if before.index + 1 < parents[before.parent].link_count() {
    now.parent == before.parent and now.index == before.index + 1
  } else {
    now.parent == before.parent + 1 and now.index == 0
  }

  claim slots_from(parents, before)
    == [Slot { part: parents[before.parent], index: before.index }] + slots_from(parents, now)

  prove parents[before.parent..before.queued]
    == [parents[before.parent]] + parents[before.parent + 1..before.queued]
}

proof fn queue_grows(
  was: [Extent],
  before: Progress,
  parents: [Extent],
  now: Progress,
  placed: Extent,
) {
  require is_cursor(was, before), now.parent == before.parent, now.index == before.index
  require before.queued < parents.size, parents[..before.queued] == was[..before.queued]
  require parents[before.queued] == placed,
    now.queued == before.queued + Int(placed.link_count() > 0)

  claim is_cursor(parents, now)
  claim slots_from(parents, now) == slots_from(was, before) + slots_of(placed)

  waiting = was[before.parent..before.queued]
  prove waiting.size == 0 or waiting == [waiting[0]] + waiting[1..]
  if placed.link_count() > 0 {
    prove parents[now.parent..now.queued] == waiting + [placed]
  } else {
    prove parents[now.parent..now.queued] == waiting
  }
}

spec fn bucket_of(shift: Shift, extent: Extent) -> Int {
  opaque

  Int(extent.hash() >> shift)
}

pub spec fn Walk.is_indexed(self) -> Bool {
  are_listed(@visits, @originals, @placements)
    and are_chained(@buckets, @first, @shift, @visits, @originals.size)
}

spec fn are_listed(visits: [Visit], originals: [Extent], placements: [Extent]) -> Bool {
  originals.size == placements.size
    and originals.size <= visits.size
    and every at in 0..originals.size {
      visits[at].original == originals[at] and visits[at].placed == placements[at]
    }
}

// Each bucket's chain has just those of the first `count` visits that fall in it, latest first.
spec fn are_chained(buckets: [Int], first: Int, shift: Shift, visits: [Visit], count: Int) -> Bool {
  opaque

  count <= visits.size
    and (every bucket, number in buckets {
      is_latest(number - first, bucket, shift, visits, count)
    })
    and every at in 0..count {
      is_latest(
        visits[at].earlier - first,
        bucket_of(shift, visits[at].original),
        shift,
        visits,
        at,
      )
    }
}

// Whether `at` is the last visit before `end` that falls in a bucket, or is negative if none does.
spec fn is_latest(at: Int, bucket: Int, shift: Shift, visits: [Visit], end: Int) -> Bool {
  at < end <= visits.size
    and (at < 0 or bucket_of(shift, visits[at].original) == bucket)
    and every later in max(at + 1, 0)..end { bucket_of(shift, visits[later].original) != bucket }
}

proof fn visit_is_chained(
  was: [Int],
  buckets: [Int],
  first: Int,
  shift: Shift,
  before: [Visit],
  visits: [Visit],
  at: Int,
) {
  require 0 <= at < before.size, are_chained(was, first, shift, before, at)
  require visits.size == before.size, every other in 0..at { visits[other] == before[other] }

  spec bucket = bucket_of(shift, visits[at].original)

  require 0 <= bucket < was.size,
    visits[at].earlier == was[bucket],
    buckets == was.with_item_at(bucket, first + at)

  claim are_chained(buckets, first, shift, visits, at + 1)
}
