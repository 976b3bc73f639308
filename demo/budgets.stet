// Decodes messages that may be hostile, and gathers their fields in batches of a bounded size.
import arenas { Arenas, Holder, Part }

type Message { arena: Holder, field: Part }
type Batch { arena: Holder, fields: List<Part> = [] }
type BadMessage = malformed | too_large

fn open_with_budget(edit pool: Arenas, ceiling: Size, mark: Size? = none) -> Holder {
  arena = pool.open()
  pool.set_budget(arena, ceiling, mark) catch e { panic("{e}") }
  arena
}

// A message has its field's size in four bytes, and then the field without its trailing zeros.
fn decode(edit pool: Arenas, wire: [u8]) -> Message fails BadMessage {
  size = wire.be32(0) else fail :malformed
  if wire.size - 4 > size { fail :malformed }

  arena = open_with_budget(edit pool, ceiling: 65_536)
  field = pool.try_allocate(arena, size) catch _ {
    pool.release(arena)
    fail :too_large
  }

  pool.bytes(field)[..wire.size - 4].copy_from(wire[4..])
  pool.remove_budget(arena)  // Otherwise adoption would always copy from it.
  Message { arena, field }
}

fn Batch.new(edit pool: Arenas) -> Batch {
  Batch { arena: open_with_budget(edit pool, ceiling: 1_048_576, mark: 524_288) }
}

// Sends the batch first if it's full. This only fails if the field is too large for an empty one.
fn Batch.add(edit self, edit pool: Arenas, field: Part) {
  adoption = pool.try_adopt_unweighed(@arena, field, limit: 4096) catch refusal {
    if @fields.is_empty() { fail refusal }
    @send(edit pool)
    pool.try_adopt_unweighed(@arena, field, limit: 4096)
  }

  @fields.push(adoption.part)
}

// Leaves the batch empty, with the same budget.
fn Batch.send(edit self, edit pool: Arenas) {
  Console.print("sent {@fields.size} fields, which retained {pool.retained_bytes(@arena)} bytes")
  @fields.clear()
  _ = pool.reset(edit @arena)
}

fn main() {
  var pool = Arenas()
  var batch = Batch(edit pool)
  for n in 0..1000 {
    size: u32 = if n == 500 { u32.max_value() } else { 2000 }
    Message { arena, field } = decode(edit pool, concat([size.be_bytes(), "hello"])) catch e {
      Console.print("message {n} is {e.name}")
      continue
    }

    batch.add(edit pool, field) catch e { Console.print("message {n} was dropped: {e}") }
    pool.release(arena)
  }

  batch.send(edit pool)
  Batch { arena, .. } = take batch
  pool.release(arena)
  Console.print("{pool.usage().live_bytes} bytes are still live")
}
