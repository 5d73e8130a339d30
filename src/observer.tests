import ./fixtures { small_center }
import ./protocol { Transfer }

fn north_desk(desk: Int) -> DeskId { DeskId { room: 0, desk } }

// The working screen of Asha, who starts at desk 0, before she has answered anything.
fn asha_at(used: Millis) -> Screen {
  answers = List.filled(10, ShownAnswer { choice: none, is_saved: true })
  Screen { candidate: 0, mode: :working, answers, closed: 0, used, remaining: 600_000 - used }
}

fn breach_of(notices: [Notice]) -> Breach? {
  center = small_center()
  var observer = Observer(center)
  for notice in notices {
    observer.hear(center, 0, 0, notice) catch e { return e.breach }
  }

  none
}

test "a move is credited from the last work that was kept until work resumes" {
  center = small_center()
  var observer = Observer(center)
  observer.see(0, north_desk(0), asha_at(0))
  observer.see_go_dark(10_000, north_desk(0))
  observer.hear(center, 29_000, 0, :interrupted(0))
  observer.hear(center, 32_000, 0, :seated(0, 6))
  observer.see(62_000, north_desk(6), asha_at(9000))

  resumed = Resumption { at: 62_000, screen: asha_at(9000), answers_to_redo: 0, credited: 53_000 }
  expect observer.moves
    == [Move { candidate: 0, at: 29_000, from: north_desk(0), to: north_desk(6), resumed }]

  // Her old desk may come back with her exam on it, but not working.
  observer.see(63_000, north_desk(0), Screen { ..asha_at(10_000), mode: :paused })
  expect observer.see(63_000, north_desk(0), asha_at(10_000)) fails BrokenRule {
    at: 63_000,
    candidate: 0,
    breach: :second_desk,
  }

  expect observer.hear(center, 64_000, 0, :interrupted(0)) fails BrokenRule {
    breach: :second_desk,
    ..,
  }
}

test "a bad seating is a breach" {
  expect breach_of([:interrupted(0), :seated(0, 3)]) is none
  expect breach_of([:interrupted(0), :seated(0, each(4, 5))]) == :same_variant
  expect breach_of([:interrupted(0), :seated(0, 1)]) == :desk_shared
  expect breach_of([:interrupted(2), :seated(2, 8)]) == :needs_unmet
  expect breach_of([:seated(0, 6)]) == :second_desk
}

test "an exam has to end up with exactly one room" {
  center = small_center()
  observer = Observer(center)
  var ledgers = copy center.opening_ledgers
  expect observer.outcome(0, 0, ledgers) is Outcome { is_finished: false, credited: 0, .. }
  expect observer.outcome(0, 0, ledgers[1..]) fails BrokenRule { breach: :custody, .. }

  expect ledgers[1].enroll(Transfer { ..ledgers[0].records[0].as_transfer(), hops: 1 })
  expect observer.outcome(0, 0, ledgers) fails BrokenRule { breach: :custody, .. }
}
