// A claim says nothing about a call that panics, so this shows that each of a session's returns.
test "a session can make every call, and ends with nothing live" {
  var session = Session.new(1024)
  make_every_call(edit session, each(Form.all)) catch e { panic("{e}") }
  Session { pool, holders, .. } = take session
  holders.drop_empty()
  expect pool.usage().live_bytes == 0
}

fn make_every_call(edit session: Session, form: Form) {
  session.open()
  session.open()
  session.hold(1)
  expect session.store(1, "root", link_count: 2, form) == "root".bytes
  expect session.allocate(1, 300, link_count: 0, form) == [0; 300]
  session.overwrite(0, "ROOT")
  session.link(0, 0, 1)
  session.link(0, 1, 0)
  session.unlink(0, 1)

  session.set_budget(0, 256, mark: none)
  expect session.set_budget(0, 255, mark: none) fails _
  expect session.allocate(0, 257, link_count: 0, :trying) fails _
  expect session.store(0, [0; 257], link_count: 0, :trying) fails _
  expect session.fuse(0, 1, :trying) fails _
  for way in Way.all { expect session.adopt(0, 0, 768, way, :trying) fails _ }
  session.remove_budget(0)

  limit = each(767, 768)
  seen = session.adopt(0, 0, limit, :weighed, form)
  expect seen.weighed == Costs { if_copied: 512, if_fused: 768 }
  expect seen.growth == if limit == 767 { 512 } else { 768 }
  session.child(2, 0)
  expect session.adopt(0, 1, limit, :unweighed, form).growth == if limit == 767 { 1024 } else { 0 }
  session.fuse(1, 2, form)
  session.release(1)
  session.release(1)
  expect session.pool.is_live(session.parts[0]) == (limit == 768)
  expect session.pool.bytes(session.parts[2]) == "ROOT".bytes and session.parts[3].size() == 300
  session.hold(0)
  expect session.reset(0) == 0 and session.pool.is_live(session.parts[2])
  expect session.reset(1) == if limit == 767 { 1536 } else { 768 }
  expect not session.pool.is_live(session.parts[2])
  session.release(1)
  session.release(0)
}
