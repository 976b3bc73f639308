// A message gateway's traffic through one pool. Messages are decoded into their own arenas, and
// batches fuse with them or adopt parts of them. It prints totals that depend on every answer.
import arenas { Arenas, Holder, Part }
import random

const messages_alive = 1000
const second_holders_alive = 150
const open_batches = 64
const messages_per_batch = 100
const max_subtrees = 3
const max_levels = 5
const adoption_limit = 4096
const max_attachment = 200_000

// Messages are drawn from this many shapes, which is too many for a branch predictor to learn.
const shape_count = 1024

// A shape lists a message's parts, each before its children.
data Field { size: u8, child_count: u8 }

// What has arrived and isn't decoded yet. Each part's bytes are the next ones of the payload.
type Wire { fields: [Field], payload: [u8], next_field: Size = 0, next_byte: Size = 0 }

type Message { arena: Holder, root: Part }
type Batch { arena: Holder, index: Part, links_used: Size = 0, messages: Size = 0 }

data Totals {
  fused: Int = 0,
  copied: Int = 0,
  if_fused: Int = 0,
  if_copied: Int = 0,
  retained: Int = 0,
  parts_read: Int = 0,
  checksum: Int = 0,
}

type Gateway {
  pool: Arenas,
  rng: random.Rng,
  batches: List<Batch> = [],
  totals: Totals = Totals {},
}

// Makes a tree of 10 to 200 parts, by hanging each on an earlier one that isn't at the last level.
fn random_shape(edit rng: random.Rng) -> List<Field> {
  var children = [List<Int>()].list(), levels = [1].list()
  for _ in 1..rng.between(10, 200) {
    var parent = rng.below(levels.size)
    while levels[parent] == max_levels { parent = rng.below(levels.size) }
    children[parent].push(levels.size)
    children.push([])
    levels.push(levels[parent] + 1)
  }

  var fields = List<Field>(), pending = [0].list()
  while pending.pop() is some(part) {
    fields.push(Field { size: u8(rng.between(4, 64)), child_count: u8(children[part].size) })
    pending.extend(children[part])
  }

  fields
}

// The part gets `extra_links` empty links after those to its children.
fn decode(edit pool: Arenas, arena: Holder, edit wire: Wire, extra_links: u32) -> Part {
  field = wire.fields[wire.next_field]
  bytes = wire.payload[wire.next_byte..wire.next_byte + field.size]
  wire.next_field += 1
  wire.next_byte += field.size
  part = pool.store(arena, bytes, link_count: u32(field.child_count) + extra_links)
  for index in 0..Int(field.child_count) {
    // allow(may-not-terminate): each call uses up a field.
    child = decode(edit pool, arena, edit wire, extra_links: 0)
    pool.link(part, index, child)
  }

  part
}

fn Gateway.receive(edit self, fields: [Field], payload: [u8]) -> Message {
  arena = @pool.open()
  has_attachment = @rng.below(200) == 0
  var wire = Wire { fields, payload, next_byte: @rng.below(4096) }
  root = decode(edit @pool, arena, edit wire, extra_links: u32(has_attachment))
  if has_attachment {
    attachment = @pool.store(arena, payload[..@rng.between(20_000, max_attachment)])
    @pool.link(root, root.link_count() - 1, attachment)
  }

  Message { arena, root }
}

// Goes down a random number of levels, so the subtree is anything from a field to the message.
fn Gateway.pick_subtree(edit self, root: Part) -> Part {
  var part = root
  for _ in 0..@rng.below(max_levels) {
    if part.link_count() == 0 { break }
    part = @pool.child(part, @rng.below(part.link_count())) else panic("a link was lost")
  }

  part
}

fn open_batch(edit pool: Arenas) -> Batch {
  arena = pool.open()
  index = pool.allocate(arena, 0, link_count: messages_per_batch * max_subtrees)
  Batch { arena, index }
}

fn Batch.add(edit self, edit pool: Arenas, part: Part) {
  pool.link(@index, @links_used, part)
  @links_used += 1
}

// Gives a message, or some of it, to one of the batches.
fn Gateway.route(edit self, message: Message) {
  number = @rng.below(open_batches)
  if @rng.below(10) == 0 {
    @pool.fuse(@batches[number].arena, message.arena)
    @batches[number].add(edit @pool, message.root)
  } else {
    for _ in 0..@rng.between(1, max_subtrees) {
      subtree = @pick_subtree(message.root)
      adoption = @pool.adopt(@batches[number].arena, subtree, adoption_limit)
      @batches[number].add(edit @pool, adoption.part)
      if adoption.choice == :fused { @totals.fused += 1 } else { @totals.copied += 1 }
      @totals.if_fused += adoption.costs.if_fused
      @totals.if_copied += adoption.costs.if_copied
    }
  }

  @batches[number].messages += 1
  if @batches[number].messages == messages_per_batch {
    fresh = open_batch(edit @pool)
    @send(replace(edit @batches[number], fresh))
  }
}

fn read_through(pool: Arenas, part: Part, edit totals: Totals) {
  bytes = pool.bytes(part)
  totals.parts_read += 1
  if not bytes.is_empty() {
    totals.checksum += bytes.size + bytes[0] + bytes[bytes.size - 1]
  }

  for index in 0..part.link_count() {
    // allow(may-not-terminate): messages are trees.
    if pool.child(part, index) is some(child) { read_through(pool, child, edit totals) }
  }
}

fn Gateway.send(edit self, take batch: Batch) {
  Batch { arena, index, .. } = take batch
  read_through(@pool, index, edit @totals)
  @totals.retained += @pool.retained_bytes(arena)
  @pool.release(arena)
}

// A message is routed either as it arrives, while it's in the cache, or just before it's released.
fn run(count: Size, is_routed_on_arrival: Bool) {
  var rng = random.new(1)
  payload = rng.bytes(max_attachment)
  shapes = List.filled_by(min(shape_count, count), _ => random_shape(edit rng))
  var gateway = Gateway { pool: Arenas(), rng }
  for _ in 0..open_batches { gateway.batches.push(open_batch(edit gateway.pool)) }

  var alive = List<Message>(), second_holders = List<Holder>(), seconds_made = 0
  for n in 0..count {
    message = gateway.receive(shapes[gateway.rng.below(shapes.size)], payload)
    if is_routed_on_arrival { gateway.route(message) }
    if gateway.rng.below(10) == 0 {
      second = gateway.pool.hold(message.arena)
      if second_holders.size < second_holders_alive {
        second_holders.push(second)
      } else {
        oldest = seconds_made % second_holders_alive
        gateway.pool.release(replace(edit second_holders[oldest], second))
      }

      seconds_made += 1
    }

    if alive.size < messages_alive {
      alive.push(message)
    } else {
      gateway.retire(replace(edit alive[n % messages_alive], message), is_routed_on_arrival)
    }
  }

  for message in take alive { gateway.retire(message, is_routed_on_arrival) }
  for holder in take second_holders { gateway.pool.release(holder) }
  while gateway.batches.pop() is some(batch) { gateway.send(batch) }

  Gateway { pool, batches, totals, .. } = take gateway
  batches.drop_empty()
  Console.print("{totals}")
  Console.print("{pool.usage()}")
}

fn Gateway.retire(edit self, take message: Message, is_routed: Bool) {
  if not is_routed { @route(message) }
  Message { arena, .. } = take message
  @pool.release(arena)
}

fn main() -> u8 {
  if Env.args() is [arg, when]
      and arg.to_int() is some(count)
      and 1 <= count < 1 << 32
      and (when == "early" or when == "late") {
    run(count, is_routed_on_arrival: when == "early")
    return 0
  }

  Log.line("usage: gateway MESSAGES early|late")
  2
}
