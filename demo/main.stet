// Builds a digest of three mails. Each mail is decoded into its own arena, and the digest adopts
// its headers. Small mails are fused with it, but one with a large attachment isn't kept alive.
import arenas { Arenas, Holder, Part }

// The most that one mail may add to the digest's memory by fusing.
const limit = 4096

// A mail links to its headers and its attachment. The headers hold the subject, and link to the
// sender.
const headers_link = 0
const attachment_link = 1
const sender_link = 0

data Incoming { sender: Text, subject: Text, attachment_size: Size }

const inbox: List<Incoming> = [
  Incoming { sender: "ann", subject: "Lunch?", attachment_size: 0 },
  Incoming { sender: "bo", subject: "Holiday photos", attachment_size: 5_000_000 },
  Incoming { sender: "cy", subject: "Minutes", attachment_size: 900 },
]

fn decode(edit pool: Arenas, arena: Holder, incoming: Incoming) -> Part {
  mail = pool.allocate(arena, 0, link_count: 2)
  headers = pool.store(arena, incoming.subject, link_count: 1)
  sender = pool.store(arena, incoming.sender)
  attachment = pool.allocate(arena, incoming.attachment_size)
  pool.link(headers, sender_link, sender)
  pool.link(mail, headers_link, headers)
  pool.link(mail, attachment_link, attachment)
  mail
}

fn field(pool: Arenas, parent: Part, index: Int) -> Part {
  pool.child(parent, index) else panic("every link was set when its message was built")
}

fn main() {
  var pool = Arenas()
  digest_arena = pool.open()
  digest = pool.allocate(digest_arena, 0, link_count: u32(inbox.size))

  for index, incoming in inbox {
    mail_arena = pool.open()
    mail = decode(edit pool, mail_arena, incoming)
    adoption = pool.adopt(digest_arena, field(pool, mail, headers_link), limit)
    pool.link(digest, index, adoption.part)
    pool.release(mail_arena)

    costs = adoption.costs
    Console.print(
      "{adoption.choice.name}: a copy retains {costs.if_copied} bytes, and fusing {costs.if_fused}"
    )
  }

  for index in 0..digest.link_count() {
    headers = field(pool, digest, index)
    sender = field(pool, headers, sender_link)
    Console.print("{pool.bytes(sender).utf8_lossy()}: {pool.bytes(headers).utf8_lossy()}")
  }

  Console.print("the digest retains {pool.retained_bytes(digest_arena)} bytes")
  pool.release(digest_arena)
  Console.print("{pool.usage().chunks_returned} of {pool.usage().chunks_taken} chunks returned")
}
