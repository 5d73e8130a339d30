import ./seating { Place }

// One row of desks, with this many columns from each to the next.
fn row_of(desks: Int, apart: Int) -> Seating {
  places = List.filled_by(desks, desk => {
    Place { name: "D{desk}", row: 1, column: 1 + desk * apart, circuit: "all" }
  })

  Seating(places, Set())
}

// The most candidates who can each have a desk of their own, found by trying every way.
fn most_served(suits: [[Bool; 5]], desks: [Int]) -> Int {
  first = suits.first() else return 0
  var most = most_served(suits[1..], desks)
  for desk in desks {
    if not first[desk] { continue }
    most = max(most, 1 + most_served(suits[1..], desks.filter(other => other != desk)))
  }

  most
}

const five_desks: List<Int> = [0, 1, 2, 3, 4]

test "as many as can be have a desk each, the earlier ones first, and as cheap as can be" (
  suits: [[Bool; 5]; 4],
  rivals: [Rival; 5],
) {
  desks = five_desks.sorted_by(desk => Int(rivals[desk]))
  wishes = List.filled_by(4, id => Wish {
    candidate: Candidate { id, variant: "A" },
    options: desks
      .filter(desk => suits[id][desk])
      .map(desk => Option { desk, rival: rivals[desk] }),
  })

  granted = grant(wishes, row_of(5, apart: 2))
  expect granted.all((desk, holder) => suits[holder.id][desk])
  for id in 0..4 {
    expect granted.count((_, holder) => holder.id <= id) == most_served(suits[..id + 1], desks)
  }

  for dearest in Rival.all {
    cheap = desks.filter(desk => Int(rivals[desk]) <= Int(dearest))
    expect cheap.count(desk => granted.has(desk)) == most_served(suits, cheap)
  }
}

test "desks that adjoin aren't kept for two candidates with one variant" {
  options = [0, 1, 2].map(desk => Option { desk, rival: :nobody })
  (variant, desk) = each(("A", 2), ("B", 1))
  wishes = [Candidate { id: 0, variant: "A" }, Candidate { id: 1, variant }].map(candidate => Wish {
    candidate,
    options: copy options,
  })

  expect grant(wishes, row_of(3, apart: 1)).get(desk)?.id == 1
}
