// Rules 8 and 9 of NOTES.md: who is given an access desk, and when. Asha needs a ramp, and Ben
// doesn't.
import ../drill { Conditions, Drill }
import ../fixtures { fault }
import ../layouts { asha_and_ben, h1, h2, h3, l1, l2, n1 }
import ../report
import ../seating { Place }
import ../simulation
import ./harness { finish, sit }

test "Ben takes another room's plain desk, and leaves the ramp for when Asha needs it" {
  script = Drill { faults: [fault(300, :desk_crash, "H2"), fault(900, :desk_crash, "H1")] }
  expect finish(asha_and_ben([[h1, h2, h3], [l1]]), script).timed_routes()
    == ["Ben H2 L1 7:26", "Asha H1 H3 15:54"]
}

test "Asha gets the only spare when her desk dies ten seconds after Ben's" {
  script = Drill { faults: [fault(300, :desk_crash, "H2", 600), fault(310, :desk_crash, "H1")] }
  expect finish(asha_and_ben([[h1, h2, h3]]), script).timed_routes()
    == ["Ben H2 H2 15:35", "Asha H1 H3 6:04"]
}

test "Asha gets the ramp when both lose power on a lossy network" {
  script = Drill {
    network: Conditions { loss_percent: 30 },
    faults: [fault(300, :power_cut, "front")],
  }

  expect finish(asha_and_ben([[h1, h2, h3], [l1]]), script, 3).timed_routes()
    == ["Ben H2 L1 7:24", "Asha H1 H3 5:54"]
  expect finish(asha_and_ben([[h1, h2, h3], [l1]]), script, each(1..=20))
    .timed_routes()
    .any(move => move.starts_with("Asha H1 H3"))
}

test "a ramp desk that comes back in Ben's room goes to Asha, who waits in another" {
  script = Drill {
    faults: [
      fault(200, :desk_crash, "L2", 400),
      fault(300, :desk_crash, "H1"),
      fault(400, :desk_crash, "L1", 800),
    ],
  }

  expect finish(asha_and_ben([[h1], [l1, l2]], ben_at: "L1"), script).timed_routes()
    == ["Asha H1 L2 12:05", "Ben L1 L1 20:35"]
}

test "Ben isn't offered another room's ramp desk while a plain one is briefly out of reach" {
  script = Drill { faults: [fault(290, :room_cut_off, "Annex", 50), fault(300, :desk_crash, "H2")] }
  expect finish(asha_and_ben([[h1, h2], [l2], [n1]]), script).timed_routes() == ["Ben H2 N1 7:44"]
}

test "Asha isn't held back" {
  expect finish(asha_and_ben([[h1, h2, h3], [l1]]), Drill {
    faults: [fault(300, :desk_crash, "H1")],
  }).timed_routes() == ["Asha H1 H3 5:52"]
}

test "Ben gets a ramp desk after 60 seconds, if his room is the only one or is cut off" {
  dead = fault(300, :desk_crash, "H2")
  expect finish(asha_and_ben([[h1, h2, h3]]), Drill { faults: [dead] }).timed_routes()
    == ["Ben H2 H3 6:50"]
  expect finish(asha_and_ben([[h1, h2, h3], [l1]]), Drill {
    faults: [dead, fault(0, :room_cut_off, "Hall")],
  }).timed_routes() == ["Ben H2 H3 6:50"]
}

test "Ben gets another room's ramp desk after 60 seconds, and doesn't wait them out again there" {
  expect finish(asha_and_ben([[h1, h2], [l2]]), Drill { faults: [fault(300, :desk_crash, "H2")] })
      .timed_routes()
    == ["Ben H2 L2 8:24"]
}

test "if nobody has needs, no desk is kept back" {
  center = asha_and_ben([[h1, h2, h3], [l1]]).with_needs("Asha", []).plan()
  script = Drill { faults: [fault(300, :desk_crash, "H2")] }
  expect report.describe(center, script, simulation.run(center, script, 1)) == """
    Faults
      0:05:00  desk crash: H2, for good

    Moves
      0:05:19  Ben: Hall H2 -> Hall H3
               resumed at 0:05:52 with 0:04:58 used and 0:55:02 left, 53 s credited
               2 answers recovered: Maths C......A..

    Candidates
      Name  Desk  Moves  Answers  Closed     Used     Left  Allowed  Credited  Status
      Asha  H1        0    10/10     1/1  0:55:46  0:04:14  1:00:00       0 s  submitted
      Ben   H3        1    10/10     1/1  0:48:05  0:11:55  1:00:00      53 s  submitted

    Messages: 10376 sent, 0 lost, 0 repeated, 0 stopped by a fault.
    2 of 2 finished by 0:55:46. No rule was broken.

    """
}

test "Ben gets his own ramp desk back only after 60 seconds, and a shorter wait moves him" {
  script = Drill { faults: [fault(300, :desk_crash, "H3", 30)] }
  rooms: List<List<Place>> = [[h1, h2, h3]]
  expect finish(asha_and_ben(rooms, ben_at: "H3", wait: each(60, 900)), script).timed_routes()
    == ["Ben H3 H3 6:49"]
  expect finish(asha_and_ben(rooms, ben_at: "H3", wait: 59), script).timed_routes()
    == ["Ben H3 H2 6:52"]
}

test "when a row's waits run out, Asha still gets another room's only ramp" {
  layout = asha_and_ben([[h1, h2], [l2]], wait: 120)
  script = Drill { faults: [fault(300, :desk_crash, "H2", 600), fault(302, :desk_crash, "H1")] }
  expect finish(layout, script, each(1..=10))
    .timed_routes()
    .any(move => move.starts_with("Asha H1 L2 9:"))
}

test "after a wait too, Ben takes another room's plain desk and leaves the ramp for Asha" {
  script = Drill { faults: [fault(300, :desk_crash, "H2"), fault(900, :desk_crash, "H1")] }
  expect finish(asha_and_ben([[h1, h2, h3], [l1]], wait: 120), script).timed_routes()
    == ["Ben H2 L1 9:26", "Asha H1 H3 17:54"]
}

test "after a wait, a third room's plain desk comes before the second room's ramp" {
  layout = asha_and_ben([[h1, h2], [l2], [n1]], wait: 900)
  script = Drill { faults: [fault(300, :desk_crash, "H2"), fault(1500, :desk_crash, "H1")] }
  expect finish(layout, script, each(1..=10)).routes() == ["Ben H2 N1", "Asha H1 L2"]
}

// Ben's desk dies for good. The one spare of each kind is in any room, and the plain one starts
// work this long after his wait has ended.
data Choice {
  wait: WaitSeconds,
  ramp_in: RoomNumber,
  plain_in: RoomNumber,
  plain_is_late: Lateness,
}

type WaitSeconds = Int where 0 <= it <= 900
type RoomNumber = Int where 0 <= it <= 2
type Lateness = Int where 0 <= it <= 120

test "whatever his wait, Ben has a minute to find a plain desk, and then gets a ramp desk" (
  choice: Choice,
  seed: Int,
) {
  set_time_limit(120s)
  var rooms: List<List<Place>> = [[h1, h2], [], []]
  rooms[choice.ramp_in].push(h3)
  rooms[choice.plain_in].push(Place { ..l1, row: 5 })

  // His desk is given up by second 320.
  wait_ends = 320 + choice.wait
  faults = [
    fault(300, :desk_crash, "H2"),
    fault(0, :desk_crash, "L1", wait_ends + choice.plain_is_late),
  ]
  done = sit(asha_and_ben(rooms, wait: choice.wait), Drill { faults }, seed)
  [move] = done.moves else panic("only Ben moves")
  (some(to), some(resumed)) = (move.to, move.resumed) else panic("he resumes")
  if choice.plain_is_late <= 50 { expect done.center.place(to).name == "L1" }
  if choice.plain_is_late >= 70 { expect done.center.place(to).name == "H3" }

  walk = if to.room == 0 { 30 } else { 120 }
  expect resumed.at <= (wait_ends + 60 + walk + 10) * 1000
}
