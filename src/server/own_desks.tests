import ../fixtures { north_with_wait, small_center }
import ../layouts { small_layout }

// Asha's desk was given up at second 20, and she waits for it until second 140. Desk 6 is a spare
// that would suit her.
fn north_with_asha_waiting_for_her_desk() -> Server {
  var server = Server(north_with_wait(120))
  expect server.run(0, 20, [1, 2, 6]) == Outbox { notices: [:interrupted(0)] }
  server
}

test "no other desk is sought during the wait, and the usual rules apply after it" {
  var server = north_with_asha_waiting_for_her_desk()
  live = each([1, 2, 6], [1, 2, 4])
  expect server.run(21, 142, live) == Outbox {}
  expect server.run(143, 143, live)
    == if live[2] == 6 {
      Outbox { notices: [:seated(0, 6)] }
    } else {
      Outbox { messages: [:to_other_rooms(seeking([0], sought_for: 3000))] }
    }
}

test "she's sent back as soon as her desk is heard, up to the wait's last second" {
  var server = north_with_asha_waiting_for_her_desk()
  second = each(21, 80, 140)
  expect server.run(21, second - 1, [1, 2, 6]) == Outbox {}
  expect server.run(second, second, [0, 1, 2, 6]) == Outbox { notices: [:seated(0, 0)] }

  // Her next wait is a whole one too.
  expect server.run(second + 1, second + 142, [1, 2, 6]).notices == [:interrupted(0)]
  expect server.run(second + 143, second + 143, [1, 2, 6]).notices == [:seated(0, 6)]
}

test "a late offer from another room is declined during the wait" {
  var server = north_with_asha_waiting_for_her_desk()
  _ = server.run(21, 139, [1, 2])
  expect server.ask(139, 1, :vacancy(0, each(true, false))) == :declined(0)
  _ = server.run(140, 140, [1, 2])
  expect server.ask(140, 1, :vacancy(0, false)) is some(:handover(_))
}

test "a restart starts an unfinished wait again, but not one that has run out" {
  var server = north_with_asha_waiting_for_her_desk()
  (crashes_at, seated_at) = each((139, 123), (140, 3))
  _ = server.run(21, crashes_at, [1, 2])
  server.restart()
  expect server.run(0, seated_at - 1, [1, 2, 6]).notices.is_empty()
  expect server.run(seated_at, seated_at, [1, 2, 6]).notices == [:seated(0, 6)]
}

test "arriving from another room begins no wait" {
  var server = Server(north_with_wait(120))
  dev = small_center().opening_ledgers[1].records[3].as_transfer()
  expect server.ask(0, 1, :handover(Transfer { ..dev, hops: 1 })) == :received(3, 1)
  expect server.run(0, 3, [0, 1, 2, 6]).notices == [:seated(3, 6)]
}

test "nobody is sent back beside someone with their variant who was seated meanwhile" {
  var server = Server(north_with_wait(60))

  // Charu's desk works throughout. Dev has Bilal's variant, and comes while Bilal's desk is down.
  expect server.run(0, 20, [0, 2, 4]).notices == [:interrupted(1)]
  dev = small_center().opening_ledgers[1].records[3].as_transfer()
  _ = server.ask(20, 1, :handover(Transfer { ..dev, hops: 1 }))
  expect server.run(21, 30, [0, 2, 4]).notices == [:seated(3, 4)]
  expect server.run(31, 200, [0, 1, 2, 4]).notices.is_empty()
}

// Their own desk is kept for them.

test "a desk that comes back goes to its own candidate, and not to someone ahead in the queue" {
  var server = Server(north_with_wait(120))
  _ = server.run(0, 100, [1, 2])
  expect server.run(101, 150, [2]).notices == [:interrupted(1)]
  expect server.run(151, 160, [1, 2]).notices == [:seated(1, 1)]
}

test "a desk that has just come back isn't offered to another room, nor one that would spoil it" {
  var server = north_with_asha_waiting_for_her_desk()
  _ = server.run(21, 30, [1, 2])
  for desk in [0, 3] { _ = server.handle(30_000, :report(desk, heartbeat(30_000))) }

  // Both desks would suit someone with her variant.
  twin = Seeker { candidate: Candidate { id: 9, variant: "a" }, sought_for: 0 }
  expect server.ask(30, 1, :seeking([twin])) is none
  expect server.run(31, 31, [0, 1, 2, 3]).notices == [:seated(0, 0)]
}

test "an offer that was made while her desk was down doesn't keep her from it" {
  var server = north_with_asha_waiting_for_her_desk()
  _ = server.run(21, 30, [1, 2, 3])
  twin = Seeker { candidate: Candidate { id: 9, variant: "a" }, sought_for: 0 }
  expect server.ask(30, 1, :seeking([twin])) == :vacancy(9, false)
  expect server.run(31, 31, [0, 1, 2, 3]).notices == [:seated(0, 0)]
}

// Bilal starts at the wheelchair desk, and Charu at another. Asha's wait has run out when Bilal's
// desk is given up, at second 220.
fn north_with_bilal_waiting_for_an_access_desk(wait: Int) -> Server {
  layout = small_layout().with_wait(wait).with_start("Charu", "S2").with_start("Bilal", "N3")
  var server = Server(layout.plan().opening_ledgers[0])
  expect server.run(0, 200, [2]).notices == [:interrupted(0)]
  expect server.run(201, 220, []).notices == [:interrupted(1)]
  server
}

test "his own access desk is kept for him through the 60 seconds, but not after his wait" {
  (wait, second, id) = each((120, 280, 1), (30, 253, 0))
  var server = north_with_bilal_waiting_for_an_access_desk(wait)
  expect server.run(221, second - 1, [2]).notices.is_empty()
  expect server.run(second, second, [2]).notices == [:seated(id, 2)]
}

test "his own access desk gives way to someone who needs it" {
  var server = north_with_bilal_waiting_for_an_access_desk(120)
  _ = server.run(221, 279, [2])
  expect server.ask(279, 1, esha_seeks()) == :vacancy(9, true)
  expect server.run(280, 298, [2]).notices.is_empty()
  expect server.run(299, 299, [2]).notices == [:seated(1, 2)]
}

// So is one in reserve, if they have needs.

test "no spare is kept for someone with no needs who is waiting for their own desk" {
  var server = north_with_asha_waiting_for_her_desk()
  expect server.ask(20, 1, seeking([3])) == :vacancy(3, false)
}

// Esha is in another room, and is waiting for her own wheelchair desk.
fn esha_waits(variant: Str = "c") -> Letter { :waiting_for_own_desks([esha(variant)]) }

// The north room with a wait of 120, and these spares for a wheelchair too.
fn north_with_wheelchair_spares(desks: [Int]) -> Server {
  var layout = small_layout().with_wait(120)
  for desk in desks { layout = layout.with_access("N{desk + 1}", ["wheelchair"]) }
  Server(layout.plan().opening_ledgers[0])
}

test "other rooms are told of someone's wait only while her own room has no desk to keep" {
  var server = north_with_wheelchair_spares([8])
  charu = small_center().entrants[2].candidate
  expect server.run(0, 20, [0, 1]).messages == [:to_other_rooms(:waiting_for_own_desks([charu]))]
  expect server.run(21, 139, [0, 1, 8]) == Outbox {}
}

test "a desk is kept for 20 seconds after word of her wait, but isn't offered to her" {
  var server = north_with_wheelchair_spares([8])
  _ = server.run(0, 10, [0, 1, 2, 8])
  expect server.ask(10, 1, esha_waits()) is none
  _ = server.run(11, 29, [0, 1, 2, 8])
  expect server.ask(29, 5, seeking([3])) is none
  expect server.ask(30, 5, seeking([3])) == :vacancy(3, true)
}

test "once a desk is sought for her, a late letter about her wait frees none" {
  var server = north_with_wheelchair_spares([6, 8])
  _ = server.run(0, 10, [0, 1, 2, 6, 8])
  is_sought = each(true, false)
  if is_sought { _ = server.ask(10, 1, esha_seeks()) }
  _ = server.ask(10, 1, :declined(9))
  _ = server.ask(10, 1, esha_waits())
  expect (server.ask(10, 5, seeking([3])) is none) == is_sought
}

test "of two desks side by side, one doesn't go to someone who would spoil the other for her" {
  var server = north_with_wheelchair_spares([6, 7])
  _ = server.run(0, 10, [0, 1, 2, 6, 7])

  // Dev has variant B.
  is_twin = each(true, false)
  _ = server.ask(10, 1, esha_waits(if is_twin { "b" } else { "c" }))
  expect (server.ask(10, 5, seeking([3])) is none) == is_twin
}

test "a desk in reserve can go to someone else with needs" {
  var server = north_with_wheelchair_spares([8])
  expect server.run(0, 20, [0, 1, 8]) == Outbox { notices: [:interrupted(2)] }
  expect server.ask(20, 1, esha_seeks()) == :vacancy(9, true)
  expect server.run(21, 21, [0, 1, 8]).messages is [:to_other_rooms(:waiting_for_own_desks(_))]
}

test "someone with her variant is seated away from her desk in reserve, if that's as good" {
  has_choice = each(true, false)
  live: List<Int> = if has_choice { [1, 2, 6, 7, 8] } else { [1, 2, 6, 7] }
  var server = north_with_wheelchair_spares([6])
  _ = server.run(0, 141, [1, 2])
  _ = server.ask(141, 1, esha_waits("a"))
  expect server.run(142, 143, live).notices == [:seated(0, if has_choice { 8 } else { 7 })]
}
