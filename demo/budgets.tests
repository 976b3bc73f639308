import system { FakeLog, FakeStdout }

test "a hostile message is skipped, and every other is sent in a batch within the ceiling" {
  var stdout = FakeStdout.new()
  with Console = edit stdout, Log = FakeLog.new() { main() }
  expect stdout.out.utf8_lossy().lines() == [
    "sent 482 fields, which retained 1045504 bytes",
    "message 500 is too_large",
    "sent 482 fields, which retained 1045504 bytes",
    "sent 35 fields, which retained 80896 bytes",
    "0 bytes are still live",
  ]
}

test "no message stops the decoder, or makes it retain more than its ceiling" (
  wire: List<u8>,
  size: u16?,
) {
  var pool = Arenas()
  header = if size is some(small) { copy u32(small).be_bytes()[..] } else { List<u8>() }
  Message { arena, .. } = decode(edit pool, header + wire) catch _ {
    expect pool.usage().live_bytes == 0
    return
  }

  expect pool.retained_bytes(arena) <= 65_536
  pool.release(arena)
}

test "a field that's too large for any batch is refused, and no empty batch is sent" {
  var pool = Arenas(), stdout = FakeStdout.new()
  var batch = Batch(edit pool)
  source = pool.open()
  large = pool.allocate(source, 1_048_576)
  with Console = edit stdout {
    expect batch.add(edit pool, pool.store(source, "small")) succeeds
    for _ in 0..2 { expect batch.add(edit pool, large) fails _ }
  }

  expect stdout.out.utf8_lossy().lines().size == 1
  Batch { arena, .. } = take batch
  pool.release(arena)
  pool.release(source)
}

test "sending a batch spares a message that it fused with, and that's still held" {
  var pool = Arenas()
  var batch = Batch(edit pool)
  source = pool.open()
  field = pool.store(source, "hello")
  with Console = FakeStdout.new() {
    expect batch.add(edit pool, field) succeeds
    expect pool.are_fused(batch.arena, source)
    batch.send(edit pool)
  }

  expect pool.bytes(field) == "hello".bytes
  expect pool.retained_bytes(batch.arena) == 256 and pool.budget(batch.arena)?.mark == 524_288
  Batch { arena, .. } = take batch
  pool.release(arena)
  pool.release(source)
}
