import ./fixtures { north, north_with_wait, small_center, worked_on }
import ./layouts { small_layout }
import ./protocol { Exam }

fn heartbeat(sent_at: Millis, boot: Int = 0) -> Report {
  Report { boot, term: 0, sent_at, sheet: none }
}

// Runs the server through these seconds, in each of which the `live` desks report.
fn Server.run(edit self, from: Int, to: Int, live: [Int]) -> Outbox {
  var all = Outbox {}
  for second in from..=to {
    report = Report { ..heartbeat(second * 1000), server_boot: @ledger.server_boot }
    for desk in live {
      all.notices += @handle(second * 1000, :report(desk, report)).notices
    }

    ticked = @handle(second * 1000, :timer)
    all.notices += ticked.notices
    all.messages += ticked.messages
  }

  all
}

test "a save is answered with what's on disk" {
  var server = Server(north())
  sheet = worked_on(server.ledger.records[1].sheet, :c)
  outbox = server.handle(50, :report(1, Report { boot: 0, term: 1, sent_at: 7, sheet }))
  reply = Reply { boot: 0, term: 1, sent_at: 7, exam: Exam { candidate: 1, sheet } }
  expect outbox == Outbox { messages: [:reply(1, reply)] }
  expect server.ledger.records[1].sheet == sheet
}

test "a silent row is given up after its leases end, and moved to desks that suit" {
  var server = Server(north())
  live = [3, 4, 5, 6, 7, 8]
  expect server.run(0, 19, live).notices.is_empty()
  expect server.run(20, 22, live).notices == [:interrupted(0), :interrupted(1), :interrupted(2)]

  // No spare takes Charu's wheelchair, so she waits until her own desk is back.
  expect server.run(23, 60, live).notices == [:seated(0, 3), :seated(1, 4)]
  expect server.run(61, 70, [2, 3, 4]).notices == [:seated(2, 2)]
}

test "a spare that has gone quiet isn't chosen" {
  var server = Server(north())
  _ = server.run(0, 10, [1, 2, 3, 6])
  expect server.run(11, 30, [1, 2, 6]).notices == [:interrupted(0), :seated(0, 6)]
}

test "a late copy of a report doesn't make a dead desk look alive" {
  var server = Server(north())
  _ = server.run(0, 10, [0, 1, 2, 3, 6])
  _ = server.run(11, 29, [1, 2, 6])
  for desk in [0, 3] {
    _ = server.handle(29_500, :report(desk, heartbeat(each(9000, 10_000))))
  }

  expect server.run(30, 33, [1, 2, 6]).notices == [:interrupted(0), :seated(0, 6)]
}

test "after a restart, a spare counts only once it has answered the new server" {
  var server = Server(north())
  expect server.run(0, 20, [1, 2]).notices == [:interrupted(0)]
  server.restart()
  for second in 0..10 {
    now = second * 1000
    _ = server.handle(now, :report(6, heartbeat(now, boot: second / 5)))
    expect server.handle(now, :timer).notices.is_empty()
  }

  answer = Report { ..heartbeat(10_000, boot: 1), server_boot: 1 }
  expect server.handle(10_000, :report(6, answer)).messages
    is [:reply(6, Reply { server_boot: 1, .. })]

  // It forgets that if it restarts, but it has run since the server started all the same.
  _ = server.handle(10_000, :report(6, heartbeat(0, boot: 2)))
  expect server.handle(10_000, :timer).notices == [:seated(0, 6)]
}

test "a desk that restarts quickly reloads its exam, and its old boot is ignored" {
  var server = Server(north())
  outbox = server.handle(5000, :report(0, heartbeat(0, boot: 1)))
  expect outbox.notices == [:reloaded(0)]
  expect outbox.messages is [:reply(0, Reply { boot: 1, term: 2, exam: some(_), .. })]
  expect server.handle(5001, :report(0, heartbeat(1, boot: 1))).notices.is_empty()
  expect server.handle(5002, :report(0, heartbeat(4000, boot: 0))) == Outbox {}
}

// Delivers a letter from a room, and returns the answer.
fn Server.ask(edit self, second: Int, room: Int, letter: Letter) -> Letter? {
  [:letter(_, answer)] = @handle(second * 1000, :letter(room, letter)).messages else return none
  answer
}

// By default, they can have any desk by now.
fn seeking(ids: [Int], sought_for: Millis = 60_000) -> Letter {
  :seeking(ids.map(id => Seeker { candidate: small_center().entrants[id].candidate, sought_for }))
}

// The north room's server, at second 30, with Charu waiting after some work.
fn north_with_charu_waiting() -> Server {
  var server = Server(north())
  sheet = worked_on(server.ledger.records[2].sheet, :d)
  _ = server.handle(0, :report(2, Report { boot: 0, term: 1, sent_at: 0, sheet }))
  messages = server.run(0, 30, [0, 1, 8]).messages
  expect messages.has(:to_other_rooms(seeking([2], sought_for: 10_000)))
  server
}

test "an exam goes to one other room, once, through lost letters and a restart" {
  var first = north_with_charu_waiting(), second = Server(small_center().opening_ledgers[1])
  charu = first.ledger.records[2]
  expect second.ask(0, 0, seeking([2])) is none

  _ = second.run(0, 30, [0, 1])
  expect second.ask(30, 0, seeking([2])) == :vacancy(2, true)
  handover = first.ask(30, 1, :vacancy(2, true)) else panic("the first vacancy is taken")
  expect first.ask(30, 1, :vacancy(2, true)) is none
  expect first.ask(30, 5, :vacancy(2, true)) == :declined(2)

  // Her own desk is back, but the other room may have her exam by now.
  first.restart()
  expect first.run(0, 4, [0, 1, 2]) == Outbox { messages: List.filled(5, :letter(1, handover)) }

  expect second.ask(30, 0, handover) == :received(2, 1)
  expect second.run(31, 35, [0, 1]).notices == [:seated(2, 1)]
  expect second.ask(35, 0, handover) == :received(2, 1)
  expect second.ledger.exam_at(1) == Exam { candidate: 2, sheet: charu.sheet }

  expect first.ask(5, 1, :received(2, 1)) is none
  expect first.run(5, 9, [0, 1, 2]) == Outbox {}
}

test "a desk that's offered is kept from others until the offer is declined" {
  var south = Server(small_center().opening_ledgers[1])
  _ = south.run(0, 30, [0, 1])
  (asha, charu) = (0, 2)
  expect south.ask(30, 0, seeking([charu, asha])) == :vacancy(2, true)
  expect south.ask(30, 5, seeking([asha])) is none
  expect south.ask(30, 5, esha_seeks()) is none
  expect south.ask(30, 0, :declined(2)) is none
  expect south.ask(30, 5, esha_seeks()) == :vacancy(9, true)
}

test "an exam can come back, and the letters of its first trip then change nothing" {
  var first = north_with_charu_waiting(), second = Server(small_center().opening_ledgers[1])
  there = first.ask(30, 1, :vacancy(2, true)) else panic("Charu is waiting")
  receipt = second.ask(0, 0, there) else panic("a handover is acknowledged")
  back = second.ask(0, 0, :vacancy(2, true)) else panic("no desk there is working")
  expect first.ask(30, 1, back) == :received(2, 2)

  _ = first.ask(30, 1, receipt)
  _ = second.ask(0, 0, there)
  expect first.ledger.records[2].custody is :queued(_)
  expect second.ledger.records[2].custody == :leaving(0)

  // Nor does the old receipt end a second trip.
  _ = first.ask(30, 1, :vacancy(2, true))
  _ = first.ask(30, 1, receipt)
  expect first.ledger.records[2].custody == :leaving(1)
}

// Asha's and Charu's desks were given up at second 20. Charu's exam has left, and her desk, which
// takes a wheelchair, is the only spare from second 21.
fn north_with_asha_waiting() -> Server {
  var server = Server(north())
  expect server.run(0, 20, [1]).notices == [:interrupted(0), :interrupted(2)]
  expect server.ask(20, 1, :vacancy(2, true)) is some(:handover(_))
  server
}

test "someone with no needs is given an access desk after 60 seconds, and no sooner" {
  var server = north_with_asha_waiting()
  expect server.run(21, 79, [1, 2]).notices.is_empty()
  expect server.run(80, 80, [1, 2]).notices == [:seated(0, 2)]

  // Her next wait is counted afresh.
  expect server.run(81, 100, [1]).notices == [:interrupted(0)]
  expect server.run(101, 159, [1, 2]).notices.is_empty()
  expect server.run(160, 160, [1, 2]).notices == [:seated(0, 2)]
}

test "a server's restart starts the 60 seconds again" {
  var server = north_with_asha_waiting()
  server.restart()
  expect server.run(0, 59, [1, 2]).notices.is_empty()
  expect server.run(60, 60, [1, 2]).notices == [:seated(0, 2)]
}

test "another room offers its access desk to someone with no needs only after 60 seconds" {
  var south = Server(small_center().opening_ledgers[1])
  _ = south.run(0, 90, [0, 1])
  expect south.ask(90, 0, seeking([0], sought_for: 59_999)) is none
  expect south.ask(90, 0, seeking([0], sought_for: 60_000)) == :vacancy(0, true)
}

test "within the 60 seconds, an offer of an access desk is declined, and a plain one is taken" {
  var server = north_with_asha_waiting()
  _ = server.run(21, 79, [1, 2])
  expect server.ask(79, 1, :vacancy(0, true)) == :declined(0)
  expect server.ask(79, 1, :vacancy(0, false)) is some(:handover(_))
}

test "an exam that changes rooms takes its count of the 60 seconds with it" {
  var first = north_with_asha_waiting(), second = Server(small_center().opening_ledgers[1])
  handover = first.ask(45, 1, :vacancy(0, false)) else panic("a plain desk is taken at once")
  _ = second.run(0, 100, [0, 1])
  _ = second.ask(100, 0, handover)
  expect second.run(101, 134, [0, 1]).notices.is_empty()
  expect second.run(135, 135, [0, 1]).notices == [:seated(0, 1)]
}

// Someone from another room, who needs a wheelchair desk.
fn esha(variant: Str) -> Candidate { Candidate { id: 9, variant, needs: ["wheelchair"] } }

fn esha_seeks(variant: Str = "c") -> Letter {
  :seeking([Seeker { candidate: esha(variant), sought_for: 0 }])
}

test "an access desk that comes back is kept for 20 seconds after word of someone who needs it" {
  var server = north_with_asha_waiting()
  _ = server.run(21, 100, [1])
  expect server.ask(100, 1, esha_seeks()) is none

  // Neither an old letter without her nor a refusal shows that she has a desk.
  _ = server.ask(100, 1, each(seeking([3]), Letter.declined(9)))
  expect server.run(101, 119, [1, 2]).notices.is_empty()
  expect server.run(120, 120, [1, 2]).notices == [:seated(0, 2)]
}

test "a desk is offered to someone with needs before the room's own queue, but only if it suits" {
  var server = north_with_asha_waiting()
  _ = server.run(21, 79, [1, 2])

  // Bilal is at the next desk, with variant B.
  suits = each(true, false)
  expect (server.ask(80, 1, esha_seeks(if suits { "c" } else { "b" })) is not none) == suits
  expect server.run(80, 80, [1, 2]).notices.is_empty() == suits
}

test "an offer to someone with no needs gives way to someone with needs, and isn't made again" {
  var south = Server(small_center().opening_ledgers[1])
  _ = south.run(0, 30, [0, 1])
  expect south.ask(30, 0, seeking([0])) == :vacancy(0, true)
  expect south.ask(30, 5, esha_seeks()) == :vacancy(9, true)
  expect south.ask(30, 0, seeking([0])) is none
}

test "someone with needs who is handed over goes before one with none who came for the desk" {
  var first = north_with_asha_waiting(), south = Server(small_center().opening_ledgers[1])
  _ = south.run(0, 90, [0, 1])
  expect south.ask(90, 0, seeking([0])) == :vacancy(0, true)
  _ = south.ask(90, 0, first.ask(90, 1, :vacancy(0, true)) else panic("Asha has waited enough"))
  _ = south.ask(90, 0, :handover(first.ledger.records[2].as_transfer()))
  expect south.run(91, 120, [0, 1]).notices == [:seated(2, 1)]
}

// Asha's desk was given up at second 20, and she waits for it until second 140. Desk 6 is a spare
// that would suit her.
fn north_with_asha_waiting_for_her_desk() -> Server {
  var server = Server(north_with_wait(120))
  expect server.run(0, 20, [1, 2, 6]) == Outbox { notices: [:interrupted(0)] }
  server
}

test "no other desk is sought during the wait, and the usual rules apply after it" {
  var server = north_with_asha_waiting_for_her_desk()
  live = each([1, 2, 6], [1, 2, 4])
  expect server.run(21, 142, live) == Outbox {}
  expect server.run(143, 143, live)
    == if live[2] == 6 {
      Outbox { notices: [:seated(0, 6)] }
    } else {
      Outbox { messages: [:to_other_rooms(seeking([0], sought_for: 3000))] }
    }
}

test "she's sent back as soon as her desk is heard, up to the wait's last second" {
  var server = north_with_asha_waiting_for_her_desk()
  second = each(21, 80, 140)
  expect server.run(21, second - 1, [1, 2, 6]) == Outbox {}
  expect server.run(second, second, [0, 1, 2, 6]) == Outbox { notices: [:seated(0, 0)] }

  // Her next wait is a whole one too.
  expect server.run(second + 1, second + 142, [1, 2, 6]).notices == [:interrupted(0)]
  expect server.run(second + 143, second + 143, [1, 2, 6]).notices == [:seated(0, 6)]
}

test "a late offer from another room is declined during the wait" {
  var server = north_with_asha_waiting_for_her_desk()
  _ = server.run(21, 139, [1, 2])
  expect server.ask(139, 1, :vacancy(0, each(true, false))) == :declined(0)
  _ = server.run(140, 140, [1, 2])
  expect server.ask(140, 1, :vacancy(0, false)) is some(:handover(_))
}

test "a spare isn't kept for someone who is waiting for their own desk" {
  var server = north_with_asha_waiting_for_her_desk()
  expect server.ask(20, 1, seeking([3])) == :vacancy(3, false)
}

test "a restart starts an unfinished wait again, but not one that has run out" {
  var server = north_with_asha_waiting_for_her_desk()
  (crashes_at, seated_at) = each((139, 123), (140, 3))
  _ = server.run(21, crashes_at, [1, 2])
  server.restart()
  expect server.run(0, seated_at - 1, [1, 2, 6]).notices.is_empty()
  expect server.run(seated_at, seated_at, [1, 2, 6]).notices == [:seated(0, 6)]
}

test "arriving from another room begins no wait" {
  var server = Server(north_with_wait(120))
  dev = small_center().opening_ledgers[1].records[3].as_transfer()
  expect server.ask(0, 1, :handover(protocol.Transfer { ..dev, hops: 1 })) == :received(3, 1)
  expect server.run(0, 3, [0, 1, 2, 6]).notices == [:seated(3, 6)]
}

test "nobody is sent back beside someone with their variant who was seated meanwhile" {
  var server = Server(north_with_wait(60))

  // Charu's desk works throughout. Dev has Bilal's variant, and comes while Bilal's desk is down.
  expect server.run(0, 20, [0, 2, 4]).notices == [:interrupted(1)]
  dev = small_center().opening_ledgers[1].records[3].as_transfer()
  _ = server.ask(20, 1, :handover(protocol.Transfer { ..dev, hops: 1 }))
  expect server.run(21, 30, [0, 2, 4]).notices == [:seated(3, 4)]
  expect server.run(31, 200, [0, 1, 2, 4]).notices.is_empty()
}

test "a desk that comes back goes to its own candidate, and not to someone ahead in the queue" {
  var server = Server(north_with_wait(120))
  _ = server.run(0, 100, [1, 2])
  expect server.run(101, 150, [2]).notices == [:interrupted(1)]
  expect server.run(151, 160, [1, 2]).notices == [:seated(1, 1)]
}

test "a desk that has just come back isn't offered to another room, nor one that would spoil it" {
  var server = north_with_asha_waiting_for_her_desk()
  _ = server.run(21, 30, [1, 2])
  for desk in [0, 3] { _ = server.handle(30_000, :report(desk, heartbeat(30_000))) }

  // Both desks would suit someone with her variant.
  twin = Seeker { candidate: seating.Candidate { id: 9, variant: "a" }, sought_for: 0 }
  expect server.ask(30, 1, :seeking([twin])) is none
  expect server.run(31, 31, [0, 1, 2, 3]).notices == [:seated(0, 0)]
}

test "an offer that was made while her desk was down doesn't keep her from it" {
  var server = north_with_asha_waiting_for_her_desk()
  _ = server.run(21, 30, [1, 2, 3])
  twin = Seeker { candidate: seating.Candidate { id: 9, variant: "a" }, sought_for: 0 }
  expect server.ask(30, 1, :seeking([twin])) == :vacancy(9, false)
  expect server.run(31, 31, [0, 1, 2, 3]).notices == [:seated(0, 0)]
}

// Bilal starts at the wheelchair desk, and Charu at another. Asha's wait has run out when Bilal's
// desk is given up, at second 220.
fn north_with_bilal_waiting_for_an_access_desk(wait: Int) -> Server {
  layout = small_layout().with_wait(wait).with_start("Charu", "S2").with_start("Bilal", "N3")
  var server = Server(layout.plan().opening_ledgers[0])
  expect server.run(0, 200, [2]).notices == [:interrupted(0)]
  expect server.run(201, 220, []).notices == [:interrupted(1)]
  server
}

test "his own access desk is kept for him through the 60 seconds, but not after his wait" {
  (wait, second, id) = each((120, 280, 1), (30, 253, 0))
  var server = north_with_bilal_waiting_for_an_access_desk(wait)
  expect server.run(221, second - 1, [2]).notices.is_empty()
  expect server.run(second, second, [2]).notices == [:seated(id, 2)]
}

test "his own access desk gives way to someone who needs it" {
  var server = north_with_bilal_waiting_for_an_access_desk(120)
  _ = server.run(221, 279, [2])
  expect server.ask(279, 1, esha_seeks()) == :vacancy(9, true)
  expect server.run(280, 298, [2]).notices.is_empty()
  expect server.run(299, 299, [2]).notices == [:seated(1, 2)]
}

// Esha is in another room, and is waiting for her own wheelchair desk.
fn esha_waits(variant: Str = "c") -> Letter { :waiting_for_own_desks([esha(variant)]) }

// The north room with a wait of 120, and these spares for a wheelchair too.
fn north_with_wheelchair_spares(desks: [Int]) -> Server {
  var layout = small_layout().with_wait(120)
  for desk in desks { layout = layout.with_access("N{desk + 1}", ["wheelchair"]) }
  Server(layout.plan().opening_ledgers[0])
}

test "other rooms are told of someone's wait only while her own room has no desk to keep" {
  var server = north_with_wheelchair_spares([8])
  charu = small_center().entrants[2].candidate
  expect server.run(0, 20, [0, 1]).messages == [:to_other_rooms(:waiting_for_own_desks([charu]))]
  expect server.run(21, 139, [0, 1, 8]) == Outbox {}
}

test "a desk is kept for 20 seconds after word of her wait, but isn't offered to her" {
  var server = north_with_wheelchair_spares([8])
  _ = server.run(0, 10, [0, 1, 2, 8])
  expect server.ask(10, 1, esha_waits()) is none
  _ = server.run(11, 29, [0, 1, 2, 8])
  expect server.ask(29, 5, seeking([3])) is none
  expect server.ask(30, 5, seeking([3])) == :vacancy(3, true)
}

test "once a desk is sought for her, a late letter about her wait frees none" {
  var server = north_with_wheelchair_spares([6, 8])
  _ = server.run(0, 10, [0, 1, 2, 6, 8])
  is_sought = each(true, false)
  if is_sought { _ = server.ask(10, 1, esha_seeks()) }
  _ = server.ask(10, 1, :declined(9))
  _ = server.ask(10, 1, esha_waits())
  expect (server.ask(10, 5, seeking([3])) is none) == is_sought
}

test "of two desks side by side, one doesn't go to someone who would spoil the other for her" {
  var server = north_with_wheelchair_spares([6, 7])
  _ = server.run(0, 10, [0, 1, 2, 6, 7])

  // Dev has variant B.
  is_twin = each(true, false)
  _ = server.ask(10, 1, esha_waits(if is_twin { "b" } else { "c" }))
  expect (server.ask(10, 5, seeking([3])) is none) == is_twin
}

test "a desk in reserve can go to someone else with needs" {
  var server = north_with_wheelchair_spares([8])
  expect server.run(0, 20, [0, 1, 8]) == Outbox { notices: [:interrupted(2)] }
  expect server.ask(20, 1, esha_seeks()) == :vacancy(9, true)
  expect server.run(21, 21, [0, 1, 8]).messages is [:to_other_rooms(:waiting_for_own_desks(_))]
}

test "someone with her variant is seated away from her desk in reserve, if that's as good" {
  has_choice = each(true, false)
  live: List<Int> = if has_choice { [1, 2, 6, 7, 8] } else { [1, 2, 6, 7] }
  var server = north_with_wheelchair_spares([6])
  _ = server.run(0, 141, [1, 2])
  _ = server.ask(141, 1, esha_waits("a"))
  expect server.run(142, 143, live).notices == [:seated(0, if has_choice { 8 } else { 7 })]
}
