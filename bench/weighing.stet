// Times `weigh`, and checks its answers. All that a small message retains would fit in the
// adopter's current chunk, and a large one has the same fields after a body that wouldn't.
import arenas { Arenas, Costs }

const weighing_count = 20_000_000
const field_count = 8

table Message | retained_bytes: Int {
  small       | 256
  large       | 3328
}

fn run(message: Message) {
  var pool = Arenas()
  source = pool.open()
  if message == :large { _ = pool.allocate(source, 1000) }
  fields = List.filled_by(field_count, _ => pool.store(source, "hello"))

  adopter = pool.open()
  expected = Costs { if_copied: 0, if_fused: message.retained_bytes }
  start = Clock.monotonic()
  for n in 0..weighing_count {
    if pool.weigh(adopter, fields[n % field_count]) != expected { panic("wrong answer") }
  }

  elapsed = Clock.monotonic() - start
  Console.print("{weighing_count} weighings of a {message.name} message took {elapsed}")
  pool.release(source)
  pool.release(adopter)
}

fn main() -> u8 {
  if Env.args() is [size] and (size == "small" or size == "large") {
    run(if size == "small" { :small } else { :large })
    return 0
  }

  Log.line("usage: weighing small|large")
  2
}
