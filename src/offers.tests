import ./fixtures { north }

// In the north room, desks 6 and 8 are spares that adjoin nobody, and desk 7 is between them.
fn working(desks: [Int]) -> Health {
  Health { is_working: List.filled_by(9, desk => desks.has(desk)), failed_circuits: Set() }
}

fn seekers(ids: [Int]) -> List<Seeker> {
  ids.map(id => Seeker { candidate: Candidate { id, variant: "C" }, waited: 0 })
}

test "desks are offered from the front of the queue, to those who can have them together" {
  var offers = Offers()
  unsuited = Candidate { id: 10, variant: "C", needs: ["wheelchair"] }
  queue = [Seeker { candidate: unsuited, waited: 0 }] + seekers([13, 12, 11])
  expect offers.make(0, queue, north(), Waits(), working([6, 7, 8])) == [13, 12]
  expect offers.make(1000, queue, north(), Waits(), working([6, 7])) == [13]
}

test "one candidate's refusal doesn't cost another their offer, or a desk that has just been freed" {
  var offers = Offers()
  expect offers.make(0, seekers([10]), north(), Waits(), working([7])) == [10]
  expect offers.make(1000, seekers([11, 10]), north(), Waits(), working([7])) == [10]

  // The offer moves to desk 6, so desk 8 no longer adjoins it.
  expect offers.make(2000, seekers([11, 10, 12]), north(), Waits(), working([6, 7, 8])) == [10, 12]
}

test "a room's own queue comes first" {
  var ledger = north(), offers = Offers()
  ledger.interrupt(0)
  expect offers.make(0, seekers([10, 11]), ledger, Waits(), working([6])).is_empty()
  expect offers.make(0, seekers([10, 11]), ledger, Waits(), working([6, 8])) == [10]
}

test "an offered desk is kept for its candidate, and so are those beside it from their variant" {
  var offers = Offers()
  expect offers.make(0, seekers([10]), north(), Waits(), working([6])) == [10]

  seating = north().seating
  expect offers.choose(seating, Candidate { id: 10, variant: "C" }, none, working([6, 7])) == 6
  expect offers.choose(seating, Candidate { id: 11, variant: "D" }, none, working([6, 7])) == 7
  expect offers.choose(seating, Candidate { id: 11, variant: "C" }, none, working([6, 7])) is none
}

test "a late letter gets no second desk for someone who is here" {
  var offers = Offers()
  expect offers.make(0, seekers([0, 10]), north(), Waits(), working([6])) == [10]
}

test "an offer stands until it's withdrawn, or 20 seconds after it was last made" {
  var offers = Offers()
  one_desk = working([6])
  expect offers.make(0, seekers([10]), north(), Waits(), one_desk) == [10]
  expect offers.make(5000, seekers([11, 10]), north(), Waits(), one_desk) == [10]
  offers.expire(24_999)
  expect offers.make(24_999, seekers([11]), north(), Waits(), one_desk).is_empty()
  offers.expire(25_000)
  expect offers.make(25_000, seekers([11]), north(), Waits(), one_desk) == [11]

  offers.withdraw(11)
  expect offers.make(25_000, seekers([12]), north(), Waits(), one_desk) == [12]
}

test "an offer that has given way keeps nobody with needs from the desks beside it" {
  var places = copy north().seating.places
  for desk in [6, 7] { places[desk].access = ["ramp"] }
  var ledger = Ledger(places, Set.of(["ramp"])), offers = Offers()
  patient = Seeker { ..seekers([10])[0], waited: 60_000 }
  expect offers.make(0, [patient], ledger, Waits(), working([6])) == [10]

  first = Candidate { id: 11, variant: "D", needs: ["ramp"] }
  expect offers.choose(ledger.seating, first, none, working([6, 7])) == 6
  var room = copy ledger.seating
  room.seat(6, first)
  expect offers.choose(room, Candidate { ..first, id: 12, variant: "C" }, none, working([7])) == 7
}
