// Who is given an access desk, and when.
import ../fixtures { north, small_center }

// Asha's and Charu's desks were given up at second 20. Charu's exam has left, and her desk, which
// takes a wheelchair, is the only spare from second 21.
fn north_with_asha_waiting() -> Server {
  var server = Server(north())
  expect server.run(0, 20, [1]).notices == [:interrupted(0), :interrupted(2)]
  expect server.ask(20, 1, :vacancy(2, true)) is some(:handover(_))
  server
}

test "someone with no needs is given an access desk after 60 seconds, and no sooner" {
  var server = north_with_asha_waiting()
  expect server.run(21, 79, [1, 2]).notices.is_empty()
  expect server.run(80, 80, [1, 2]).notices == [:seated(0, 2)]

  // Her next wait is counted afresh.
  expect server.run(81, 100, [1]).notices == [:interrupted(0)]
  expect server.run(101, 159, [1, 2]).notices.is_empty()
  expect server.run(160, 160, [1, 2]).notices == [:seated(0, 2)]
}

test "a server's restart starts the 60 seconds again" {
  var server = north_with_asha_waiting()
  server.restart()
  expect server.run(0, 59, [1, 2]).notices.is_empty()
  expect server.run(60, 60, [1, 2]).notices == [:seated(0, 2)]
}

test "another room offers its access desk to someone with no needs only after 60 seconds" {
  var south = Server(small_center().opening_ledgers[1])
  _ = south.run(0, 90, [0, 1])
  expect south.ask(90, 0, seeking([0], sought_for: 59_999)) is none
  expect south.ask(90, 0, seeking([0], sought_for: 60_000)) == :vacancy(0, true)
}

test "within the 60 seconds, an offer of an access desk is declined, and a plain one is taken" {
  var server = north_with_asha_waiting()
  _ = server.run(21, 79, [1, 2])
  expect server.ask(79, 1, :vacancy(0, true)) == :declined(0)
  expect server.ask(79, 1, :vacancy(0, false)) is some(:handover(_))
}

test "an exam that changes rooms takes its count of the 60 seconds with it" {
  var first = north_with_asha_waiting(), second = Server(small_center().opening_ledgers[1])
  handover = first.ask(45, 1, :vacancy(0, false)) else panic("a plain desk is taken at once")
  _ = second.run(0, 100, [0, 1])
  _ = second.ask(100, 0, handover)
  expect second.run(101, 134, [0, 1]).notices.is_empty()
  expect second.run(135, 135, [0, 1]).notices == [:seated(0, 1)]
}

test "an access desk that comes back is kept for 20 seconds after word of someone who needs it" {
  var server = north_with_asha_waiting()
  _ = server.run(21, 100, [1])
  expect server.ask(100, 1, esha_seeks()) is none

  // Neither an old letter without her nor a refusal shows that she has a desk.
  _ = server.ask(100, 1, each(seeking([3]), Letter.declined(9)))
  expect server.run(101, 119, [1, 2]).notices.is_empty()
  expect server.run(120, 120, [1, 2]).notices == [:seated(0, 2)]
}

test "a desk is offered to someone with needs before the room's own queue, but only if it suits" {
  var server = north_with_asha_waiting()
  _ = server.run(21, 79, [1, 2])

  // Bilal is at the next desk, with variant B.
  suits = each(true, false)
  expect (server.ask(80, 1, esha_seeks(if suits { "c" } else { "b" })) is not none) == suits
  expect server.run(80, 80, [1, 2]).notices.is_empty() == suits
}

test "an offer to someone with no needs gives way to someone with needs, and isn't made again" {
  var south = Server(small_center().opening_ledgers[1])
  _ = south.run(0, 30, [0, 1])
  expect south.ask(30, 0, seeking([0])) == :vacancy(0, true)
  expect south.ask(30, 5, esha_seeks()) == :vacancy(9, true)
  expect south.ask(30, 0, seeking([0])) is none
}

test "someone with needs who is handed over goes before one with none who came for the desk" {
  var first = north_with_asha_waiting(), south = Server(small_center().opening_ledgers[1])
  _ = south.run(0, 90, [0, 1])
  expect south.ask(90, 0, seeking([0])) == :vacancy(0, true)
  _ = south.ask(90, 0, first.ask(90, 1, :vacancy(0, true)) else panic("Asha has waited enough"))
  _ = south.ask(90, 0, :handover(first.ledger.records[2].as_transfer()))
  expect south.run(91, 120, [0, 1]).notices == [:seated(2, 1)]
}
