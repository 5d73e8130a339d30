import ./fixtures { working }

// Desks 0 to 3 are the front row, 4 to 7 the middle and 8 to 11 the back, each on its own circuit.
// Desk 11 takes a wheelchair.
fn three_rows() -> Seating {
  places = List.filled_by(12, desk => Place {
    name: "D{desk}",
    row: desk / 4 + 1,
    column: desk % 4 + 1,
    circuit: "row {desk / 4 + 1}",
    access: if desk == 11 { ["wheelchair"] } else { [] },
  })

  Seating(places, Set.of(["wheelchair"]))
}

const asha = Candidate { id: 0, variant: "A" }
const bilal = Candidate { id: 1, variant: "A" }
const charu = Candidate { id: 2, variant: "B", needs: ["wheelchair"] }

test "the same paper is kept from all eight desks around, and no further" {
  var room = three_rows()
  room.seat(5, asha)
  expect room.objection(5, bilal) == :taken
  expect room.objection(each(0, 1, 2, 4, 6, 8, 9, 10), bilal) == :same_variant_at(5)
  expect room.objection(each(3, 7, 11), bilal) is none
  expect room.objection(6, Candidate { id: 3, variant: "B" }) is none

  room.vacate(5)
  expect room.objection(6, bilal) is none
}

test "a desk has to meet every need" {
  room = three_rows()
  expect room.objection(10, charu) == :lacks("wheelchair")
  expect room.objection(11, charu) is none
  expect room.objection(11, Candidate { ..charu, needs: ["wheelchair", "large print"] })
    == :lacks("large print")
  expect room.choose(charu, 10, working(room, [9, 10])) is none
}

test "the choice spares access desks, then avoids failed circuits, then keeps the walk short" {
  room = three_rows()
  expect room.choose(asha, 7, working(room, [0, 2, 4])) == 2
  expect room.choose(asha, 7, working(room, [2, 4], ["row 1"])) == 4
  expect room.choose(asha, 7, working(room, [0, 11], ["row 1"])) == 0
  expect room.choose(asha, 7, working(room, [11])) == 11
  expect room.choose(asha, none, working(room, [3, 8])) == 3
  expect room.choose(asha, 7, working(room, [])) is none
}

test "a plain desk is chosen before an access desk, however much it offers that nobody needs" {
  room = three_rows()
  var places = copy room.places
  places[0].access = ["lamp", "footrest"]
  expect Seating(places, Set.of(["wheelchair"])).choose(asha, 7, working(room, [0, 11])) == 0
  expect Seating(places, Set()).choose(asha, 7, working(room, [0, 11])) == 11
}
