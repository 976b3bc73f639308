// Why a chunk that's in use is never handed out again, and why the pool's totals are right.

part of chunks

pub spec fn Chunks.is_valid(self) -> Bool {
  opaque

  (every chunk in @slots { chunk.is_valid() and 0 <= chunk.stamp <= @last_stamp() })
    and @usage.chunks_taken >= 0
    and @renewals >= 0
    and @usage.live_bytes == bytes_in_use(@slots)
    and @usage.chunks_taken - @usage.chunks_returned == count_in_use(@slots)
    and has_free_lists(@slots, @spare, @vacant)
}

spec fn bytes_in_use(slots: [Chunk]) -> Int {
  slots.sum(chunk => if chunk.stamp == not_in_use { 0 } else { chunk.capacity })
}

spec fn count_in_use(slots: [Chunk]) -> Int { slots.count(chunk => chunk.stamp != not_in_use) }

spec fn has_free_lists(slots: [Chunk], spare: [List<ChunkId>], vacant: [ChunkId]) -> Bool {
  is_free_list(slots, vacant) and every class, ids in spare {
    is_free_list(slots, ids) and every id in ids {
      slots[id].used == 0 and size_class(slots[id].capacity) == class and not vacant.has(id)
    }
  }
}

spec fn is_free_list(slots: [Chunk], ids: [ChunkId]) -> Bool {
  (every id in ids { id < slots.size and slots[id].stamp == not_in_use })
    and every j in 0..ids.size {
      every i in 0..j { ids[i] != ids[j] }
    }
}

pub proof fn valid_chunks(memory: Chunks) {
  require memory.is_valid()

  claim memory.usage.chunks_taken >= 0
  claim every id: Int {
    memory.chunk(id).is_valid() and 0 <= memory.chunk(id).stamp <= memory.last_stamp()
  }
}

// Whether they only differ in the bytes and the bump pointer of one chunk that's in use.
pub spec fn Chunks.has_replaced(self, before: Chunks, id: Int) -> Bool {
  before.has(id)
    and @chunk(id).stamp == before.chunk(id).stamp
    and @chunk(id).capacity == before.chunk(id).capacity
    and identical(self, Chunks { ..before, slots: before.slots.with_item_at(id, @chunk(id)) })
}

pub spec fn Chunks.has_written(self, before: Chunks, id: Int) -> Bool {
  @has_replaced(before, id) and @chunk(id).is_valid()
}
