import ../fixtures { north, worked_on }
import ../protocol { Exam }

test "a save is answered with what's on disk" {
  var server = Server(north())
  sheet = worked_on(server.ledger.records[1].sheet, :c)
  outbox = server.handle(50, :report(1, Report { boot: 0, term: 1, sent_at: 7, sheet }))
  reply = Reply { boot: 0, term: 1, sent_at: 7, exam: Exam { candidate: 1, sheet } }
  expect outbox == Outbox { messages: [:reply(1, reply)] }
  expect server.ledger.records[1].sheet == sheet
}

test "a silent row is given up after its leases end, and moved to desks that suit" {
  var server = Server(north())
  live = [3, 4, 5, 6, 7, 8]
  expect server.run(0, 19, live).notices.is_empty()
  expect server.run(20, 22, live).notices == [:interrupted(0), :interrupted(1), :interrupted(2)]

  // No spare takes Charu's wheelchair, so she waits until her own desk is back.
  expect server.run(23, 60, live).notices == [:seated(0, 3), :seated(1, 4)]
  expect server.run(61, 70, [2, 3, 4]).notices == [:seated(2, 2)]
}

test "a spare that has gone quiet isn't chosen" {
  var server = Server(north())
  _ = server.run(0, 10, [1, 2, 3, 6])
  expect server.run(11, 30, [1, 2, 6]).notices == [:interrupted(0), :seated(0, 6)]
}

test "a late copy of a report doesn't make a dead desk look alive" {
  var server = Server(north())
  _ = server.run(0, 10, [0, 1, 2, 3, 6])
  _ = server.run(11, 29, [1, 2, 6])
  for desk in [0, 3] {
    _ = server.handle(29_500, :report(desk, heartbeat(each(9000, 10_000))))
  }

  expect server.run(30, 33, [1, 2, 6]).notices == [:interrupted(0), :seated(0, 6)]
}

test "after a restart, a spare counts only once it has answered the new server" {
  var server = Server(north())
  expect server.run(0, 20, [1, 2]).notices == [:interrupted(0)]
  server.restart()
  for second in 0..10 {
    now = second * 1000
    _ = server.handle(now, :report(6, heartbeat(now, boot: second / 5)))
    expect server.handle(now, :timer).notices.is_empty()
  }

  answer = Report { ..heartbeat(10_000, boot: 1), server_boot: 1 }
  expect server.handle(10_000, :report(6, answer)).messages
    is [:reply(6, Reply { server_boot: 1, .. })]

  // It forgets that if it restarts, but it has run since the server started all the same.
  _ = server.handle(10_000, :report(6, heartbeat(0, boot: 2)))
  expect server.handle(10_000, :timer).notices == [:seated(0, 6)]
}

test "a desk that restarts quickly reloads its exam, and its old boot is ignored" {
  var server = Server(north())
  outbox = server.handle(5000, :report(0, heartbeat(0, boot: 1)))
  expect outbox.notices == [:reloaded(0)]
  expect outbox.messages is [:reply(0, Reply { boot: 1, term: 2, exam: some(_), .. })]
  expect server.handle(5001, :report(0, heartbeat(1, boot: 1))).notices.is_empty()
  expect server.handle(5002, :report(0, heartbeat(4000, boot: 0))) == Outbox {}
}
