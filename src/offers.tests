// In the north room, desks 6 and 8 are spares that adjoin nobody, and desk 7 is between them.
import ./clocks { Clocks }
import ./fixtures { north, working }
import ./kept { desk_found }
import ./ledger { Ledger }
import ./news { News }
import ./seating { Candidate }
import ./sheet { Millis }

fn seekers(ids: [Int]) -> List<Seeker> {
  ids.map(id => Seeker { candidate: Candidate { id, variant: "C" }, sought_for: 0 })
}

// Those in the queue who are offered a desk, if just the `live` ones are working.
fn offered(
  edit kept: KeptDesks,
  now: Millis,
  queue: [Seeker],
  live: [Int],
  ledger: Ledger = north(),
) -> List<Int> {
  health = working(ledger.seating, live)
  (clocks, news) = (Clocks(), News())
  make(edit kept, RoomView { now, ledger, health, clocks, news }, queue).map(letter => {
    :vacancy(id, _) = letter else panic("each letter is an offer")
    id
  })
}

test "desks are offered from the front of the queue, to those who can have them together" {
  var kept = KeptDesks()
  unsuited = Candidate { id: 10, variant: "C", needs: ["wheelchair"] }
  queue = [Seeker { candidate: unsuited, sought_for: 0 }] + seekers([13, 12, 11])
  expect offered(edit kept, 0, queue, [6, 7, 8]) == [13, 12]
  expect offered(edit kept, 1000, queue, [6, 7]) == [13]
}

test "one candidate's refusal doesn't cost another their offer, or a desk that has just been freed" {
  var kept = KeptDesks()
  expect offered(edit kept, 0, seekers([10]), [7]) == [10]
  expect offered(edit kept, 1000, seekers([11, 10]), [7]) == [10]

  // The offer moves to desk 6, so desk 8 no longer adjoins it.
  expect offered(edit kept, 2000, seekers([11, 10, 12]), [6, 7, 8]) == [10, 12]
}

test "a room's own queue comes first" {
  var ledger = north(), kept = KeptDesks()
  ledger.interrupt(0)
  expect offered(edit kept, 0, seekers([10, 11]), [6], ledger).is_empty()
  expect offered(edit kept, 0, seekers([10, 11]), [6, 8], ledger) == [10]
}

test "an offered desk is kept for its candidate, and so are those beside it from their variant" {
  var kept = KeptDesks()
  expect offered(edit kept, 0, seekers([10]), [6]) == [10]
  expect desk_found(kept, north(), Candidate { id: 10, variant: "C" }, [6, 7]) == 6
  expect desk_found(kept, north(), Candidate { id: 11, variant: "D" }, [6, 7]) == 7
  expect desk_found(kept, north(), Candidate { id: 11, variant: "C" }, [6, 7]) is none
}

test "a late letter gets no second desk for someone who is here" {
  var kept = KeptDesks()
  expect offered(edit kept, 0, seekers([0, 10]), [6]) == [10]
}

test "an offer stands until it's withdrawn, or 20 seconds after it was last made" {
  var kept = KeptDesks()
  expect offered(edit kept, 0, seekers([10]), [6]) == [10]
  expect offered(edit kept, 5000, seekers([11, 10]), [6]) == [10]
  kept.expire_offers(24_999)
  expect offered(edit kept, 24_999, seekers([11]), [6]).is_empty()
  kept.expire_offers(25_000)
  expect offered(edit kept, 25_000, seekers([11]), [6]) == [11]

  kept.release(11)
  expect offered(edit kept, 25_000, seekers([12]), [6]) == [12]
}

test "an offer that has given way keeps nobody with needs from the desks beside it" {
  var places = copy north().seating.places
  for desk in [6, 7] { places[desk].access = ["ramp"] }
  var ledger = Ledger(places, Set.of(["ramp"])), kept = KeptDesks()
  patient = Seeker { ..seekers([10])[0], sought_for: 60_000 }
  expect offered(edit kept, 0, [patient], [6], ledger) == [10]

  first = Candidate { id: 11, variant: "D", needs: ["ramp"] }
  expect desk_found(kept, ledger, first, [6, 7]) == 6
  expect ledger.enroll(protocol.Transfer { ..north().records[0].as_transfer(), candidate: first })
  ledger.seat(11, 6)
  expect desk_found(kept, ledger, Candidate { ..first, id: 12, variant: "C" }, [7]) == 7
}
