import ../fixtures { north, small_center, worked_on }
import ../protocol { Exam }

// The north room's server, at second 30, with Charu waiting after some work.
fn north_with_charu_waiting() -> Server {
  var server = Server(north())
  sheet = worked_on(server.ledger.records[2].sheet, :d)
  _ = server.handle(0, :report(2, Report { boot: 0, term: 1, sent_at: 0, sheet }))
  messages = server.run(0, 30, [0, 1, 8]).messages
  expect messages.has(:to_other_rooms(seeking([2], sought_for: 10_000)))
  server
}

test "an exam goes to one other room, once, through lost letters and a restart" {
  var first = north_with_charu_waiting(), second = Server(small_center().opening_ledgers[1])
  charu = first.ledger.records[2]
  expect second.ask(0, 0, seeking([2])) is none

  _ = second.run(0, 30, [0, 1])
  expect second.ask(30, 0, seeking([2])) == :vacancy(2, true)
  handover = first.ask(30, 1, :vacancy(2, true)) else panic("the first vacancy is taken")
  expect first.ask(30, 1, :vacancy(2, true)) is none
  expect first.ask(30, 5, :vacancy(2, true)) == :declined(2)

  // Her own desk is back, but the other room may have her exam by now.
  first.restart()
  expect first.run(0, 4, [0, 1, 2]) == Outbox { messages: List.filled(5, :letter(1, handover)) }

  expect second.ask(30, 0, handover) == :received(2, 1)
  expect second.run(31, 35, [0, 1]).notices == [:seated(2, 1)]
  expect second.ask(35, 0, handover) == :received(2, 1)
  expect second.ledger.exam_at(1) == Exam { candidate: 2, sheet: charu.sheet }

  expect first.ask(5, 1, :received(2, 1)) is none
  expect first.run(5, 9, [0, 1, 2]) == Outbox {}
}

test "a desk that's offered is kept from others until the offer is declined" {
  var south = Server(small_center().opening_ledgers[1])
  _ = south.run(0, 30, [0, 1])
  (asha, charu) = (0, 2)
  expect south.ask(30, 0, seeking([charu, asha])) == :vacancy(2, true)
  expect south.ask(30, 5, seeking([asha])) is none
  expect south.ask(30, 5, esha_seeks()) is none
  expect south.ask(30, 0, :declined(2)) is none
  expect south.ask(30, 5, esha_seeks()) == :vacancy(9, true)
}

test "an exam can come back, and the letters of its first trip then change nothing" {
  var first = north_with_charu_waiting(), second = Server(small_center().opening_ledgers[1])
  there = first.ask(30, 1, :vacancy(2, true)) else panic("Charu is waiting")
  receipt = second.ask(0, 0, there) else panic("a handover is acknowledged")
  back = second.ask(0, 0, :vacancy(2, true)) else panic("no desk there is working")
  expect first.ask(30, 1, back) == :received(2, 2)

  _ = first.ask(30, 1, receipt)
  _ = second.ask(0, 0, there)
  expect first.ledger.records[2].custody is :queued(_)
  expect second.ledger.records[2].custody == :leaving(0)

  // Nor does the old receipt end a second trip.
  _ = first.ask(30, 1, :vacancy(2, true))
  _ = first.ask(30, 1, receipt)
  expect first.ledger.records[2].custody == :leaving(1)
}
