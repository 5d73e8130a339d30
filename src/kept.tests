import ./fixtures { north, north_with_wait, working }

// The desk that's found for the candidate at once, if just the `live` ones are working.
pub fn desk_found(kept: KeptDesks, ledger: Ledger, candidate: Candidate, live: [Int]) -> Int? {
  health = working(ledger.seating, live)
  (clocks, news) = (Clocks(), News())
  var refusals = Refusals()
  room = RoomView { now: 0, ledger, health, clocks, news }
  kept.find(room, Seeker { candidate, sought_for: 0 }, edit refusals)
}

const newcomer = Candidate { id: 8, variant: "c" }
const esha = Candidate { id: 9, variant: "d", needs: ["wheelchair"] }

test "an access desk is barred for the first of four reasons that holds" {
  // Charu's exam has left, so her wheelchair desk is free.
  var ledger = north(), news = News(), kept = KeptDesks()
  ledger.interrupt(2)
  ledger.hand_over(2, 1, 0)
  health = working(ledger.seating, [2])
  clocks = Clocks()

  reasons = each(0..=4)
  if reasons >= 1 { news.hear_waiting(0, [esha]) }
  if reasons >= 2 {
    news.hear_seeking(0, [Seeker { candidate: esha, sought_for: 0 }])
  }

  room = RoomView { now: 0, ledger, health, clocks, news }
  if reasons >= 3 { kept.renew(room) }
  elapsed = if reasons >= 4 { 59_999 } else { 60_000 }

  bars: List<Bar?> = [none, :last_for_waiter, :wanted_by_seeker, :in_reserve, :too_soon]
  expect kept.access_bar(room, 2, newcomer, elapsed) == bars[reasons]
  expect kept.access_bar(room, 2, esha, elapsed) is none
}

test "someone's own desk is kept until it's rechecked, even if it has stopped working" {
  var ledger = north_with_wait(120), kept = KeptDesks()
  ledger.interrupt(0)
  (clocks, news) = (Clocks(), News())
  (up, down) = (working(ledger.seating, [0]), working(ledger.seating, []))
  kept.renew(RoomView { now: 0, ledger, health: up, clocks, news })
  kept.renew(RoomView { now: 0, ledger, health: down, clocks, news })
  expect desk_found(kept, ledger, newcomer, [0]) is none

  kept.recheck_own_desks(RoomView { now: 0, ledger, health: down, clocks, news })
  expect desk_found(kept, ledger, newcomer, [0]) == 0
}
