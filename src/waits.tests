// Whole exams, in which Asha needs a ramp and Ben needs nothing.
import ./drill { Conditions, Drill }
import ./fixtures { fault }
import ./plan { Plan }
import ./report
import ./simulation

const h1 = `{"name": "H1", "row": 1, "column": 1, "circuit": "front", "access": ["ramp"]}`
const h2 = `{"name": "H2", "row": 1, "column": 3, "circuit": "front"}`
const h3 = `{"name": "H3", "row": 3, "column": 1, "circuit": "back", "access": ["ramp"]}`
const l1 = `{"name": "L1", "row": 1, "column": 1, "circuit": "lab"}`
const l2 = `{"name": "L2", "row": 1, "column": 3, "circuit": "lab-2", "access": ["ramp"]}`
const n1 = `{"name": "N1", "row": 1, "column": 1, "circuit": "annex"}`

// The rooms are Hall, Lab and Annex, in that order. Asha starts at H1.
fn center(
  rooms: [List<Text>],
  ben_at: Str = "H2",
  asha_needs: Str = `["ramp"]`,
  wait: Int = 0,
) -> Plan {
  written = List.filled_by(rooms.size, room => {
    `{"name": "#", "desks": [%]}`
      .replace("#", ["Hall", "Lab", "Annex"][room])
      .replace("%", rooms[room].join(","))
  })

  Plan.read(
    `{"minutes": 60, "wait_seconds": #,`.replace("#", "{wait}")
      + `"sections": [{"name": "Maths", "questions": 10}], "rooms": [`
      + written.join(",")
      + `], "candidates": [`
      + `{"name": "Asha", "variant": "A", "desk": "H1", "needs": #},`.replace("#", asha_needs)
      + `{"name": "Ben", "variant": "B", "desk": "#"}]}`.replace("#", ben_at)
  )
}

fn hall_and_lab() -> Plan { center([[h1, h2, h3], [l1]]) }

// Each move as "Ben H2 L1 7:26", which ends with when they resumed. Everyone has to finish.
fn moves(exam: Plan, script: Drill, seed: Int = 1) -> List<Text> {
  run = simulation.run(exam, script, seed)
  expect run.outcomes.all(outcome => outcome.is_finished)
  run.moves.map(move => {
    (some(to), some(resumed)) = (move.to, move.resumed) else panic("everyone resumes")
    route = "{exam.place(move.from).name} {exam.place(to).name}"
    second = resumed.at / 1000
    "{exam.entrants[move.candidate].name} {route} {second / 60}:{(second % 60).zero_pad(2)}"
  })
}

// The same without the times.
fn routes(exam: Plan, script: Drill, seed: Int = 1) -> List<Text> {
  moves(exam, script, seed).map(move => Text(move.cut_last(' ').0))
}

test "Ben takes another room's plain desk, and leaves the ramp for when Asha needs it" {
  script = Drill { faults: [fault(300, :desk_crash, "H2"), fault(900, :desk_crash, "H1")] }
  expect moves(hall_and_lab(), script) == ["Ben H2 L1 7:26", "Asha H1 H3 15:54"]
}

test "Asha gets the only spare when her desk dies ten seconds after Ben's" {
  script = Drill { faults: [fault(300, :desk_crash, "H2", 600), fault(310, :desk_crash, "H1")] }
  expect moves(center([[h1, h2, h3]]), script) == ["Ben H2 H2 15:35", "Asha H1 H3 6:04"]
}

test "Asha gets the ramp when both lose power on a lossy network" {
  script = Drill {
    network: Conditions { loss_percent: 30 },
    faults: [fault(300, :power_cut, "front")],
  }

  expect moves(hall_and_lab(), script, 3) == ["Ben H2 L1 7:24", "Asha H1 H3 5:54"]
  expect moves(hall_and_lab(), script, each(1..=20)).any(move => move.starts_with("Asha H1 H3"))
}

test "a ramp desk that comes back in Ben's room goes to Asha, who waits in another" {
  script = Drill {
    faults: [
      fault(200, :desk_crash, "L2", 400),
      fault(300, :desk_crash, "H1"),
      fault(400, :desk_crash, "L1", 800),
    ],
  }

  expect moves(center([[h1], [l1, l2]], ben_at: "L1"), script)
    == ["Asha H1 L2 12:05", "Ben L1 L1 20:35"]
}

test "Ben isn't offered another room's ramp desk while a plain one is briefly out of reach" {
  script = Drill { faults: [fault(290, :room_cut_off, "Annex", 50), fault(300, :desk_crash, "H2")] }
  expect moves(center([[h1, h2], [l2], [n1]]), script) == ["Ben H2 N1 7:44"]
}

test "Asha isn't held back" {
  expect moves(hall_and_lab(), Drill { faults: [fault(300, :desk_crash, "H1")] })
    == ["Asha H1 H3 5:52"]
}

test "Ben gets a ramp desk after 60 seconds, if his room is the only one or is cut off" {
  dead = fault(300, :desk_crash, "H2")
  expect moves(center([[h1, h2, h3]]), Drill { faults: [dead] }) == ["Ben H2 H3 6:50"]
  expect moves(hall_and_lab(), Drill { faults: [dead, fault(0, :room_cut_off, "Hall")] })
    == ["Ben H2 H3 6:50"]
}

test "Ben gets another room's ramp desk after 60 seconds, and doesn't wait them out again there" {
  expect moves(center([[h1, h2], [l2]]), Drill { faults: [fault(300, :desk_crash, "H2")] })
    == ["Ben H2 L2 8:24"]
}

test "if nobody has needs, no desk is kept back" {
  exam = center([[h1, h2, h3], [l1]], asha_needs: "[]")
  script = Drill { faults: [fault(300, :desk_crash, "H2")] }
  expect report.describe(exam, script, simulation.run(exam, script, 1)) == """
    Faults
      0:05:00  desk crash: H2, for good

    Moves
      0:05:19  Ben: Hall H2 -> Hall H3
               resumed at 0:05:52 with 0:04:58 used and 0:55:02 left, 53 s credited
               2 answers recovered: Maths C......A..

    Candidates
      Name  Desk  Moves  Answers  Closed     Used     Left  Allowed  Credited  Status
      Asha  H1        0    10/10     1/1  0:55:46  0:04:14  1:00:00       0 s  submitted
      Ben   H3        1    10/10     1/1  0:48:05  0:11:55  1:00:00      53 s  submitted

    Messages: 10376 sent, 0 lost, 0 repeated, 0 stopped by a fault.
    2 of 2 finished by 0:55:46. No rule was broken.

    """
}

test "Ben gets his own ramp desk back only after 60 seconds, and a shorter wait moves him" {
  script = Drill { faults: [fault(300, :desk_crash, "H3", 30)] }
  rooms: List<List<Text>> = [[h1, h2, h3]]
  expect moves(center(rooms, ben_at: "H3", wait: each(60, 900)), script) == ["Ben H3 H3 6:49"]
  expect moves(center(rooms, ben_at: "H3", wait: 59), script) == ["Ben H3 H2 6:52"]
}

test "Ben's own ramp desk isn't given back while it would suit Asha, who waits for hers" {
  exam = center([[h1, h2, h3]], ben_at: "H3", wait: 300)
  brief = fault(300, :desk_crash, "H3", 30)
  expect moves(exam, Drill { faults: [brief, fault(290, :desk_crash, "H1", 200)] })
    == ["Asha H1 H1 8:43", "Ben H3 H3 8:43"]
  expect moves(exam, Drill { faults: [brief, fault(290, :desk_crash, "H1")] })
    == ["Asha H1 H3 10:43", "Ben H3 H2 10:52"]
}

test "when a row's waits run out, Asha still gets another room's only ramp" {
  exam = center([[h1, h2], [l2]], wait: 120)
  script = Drill { faults: [fault(300, :desk_crash, "H2", 600), fault(302, :desk_crash, "H1")] }
  expect moves(exam, script, each(1..=10)).any(move => move.starts_with("Asha H1 L2 9:"))
}

test "after a wait too, Ben takes another room's plain desk and leaves the ramp for Asha" {
  script = Drill { faults: [fault(300, :desk_crash, "H2"), fault(900, :desk_crash, "H1")] }
  expect moves(center([[h1, h2, h3], [l1]], wait: 120), script)
    == ["Ben H2 L1 9:26", "Asha H1 H3 17:54"]
}

test "after a wait, a third room's plain desk comes before the second room's ramp" {
  exam = center([[h1, h2], [l2], [n1]], wait: 900)
  script = Drill { faults: [fault(300, :desk_crash, "H2"), fault(1500, :desk_crash, "H1")] }
  expect routes(exam, script, each(1..=10)) == ["Ben H2 N1", "Asha H1 L2"]
}

// Ben's desk dies for good. The one spare of each kind is in any room, and the plain one starts
// work this long after his wait has ended.
data Choice {
  wait: WaitSeconds,
  ramp_in: RoomNumber,
  plain_in: RoomNumber,
  plain_is_late: Lateness,
}

type WaitSeconds = Int where 0 <= it <= 900
type RoomNumber = Int where 0 <= it <= 2
type Lateness = Int where 0 <= it <= 120

test "whatever his wait, Ben has a minute to find a plain desk, and then gets a ramp desk" (
  choice: Choice,
  seed: Int,
) {
  set_time_limit(120s)
  var rooms: List<List<Text>> = [[h1, h2], [], []]
  rooms[choice.ramp_in].push(h3)
  rooms[choice.plain_in].push(l1.replace(`"row": 1`, `"row": 5`))

  // His desk is given up by second 320.
  wait_ends = 320 + choice.wait
  faults = [
    fault(300, :desk_crash, "H2"),
    fault(0, :desk_crash, "L1", wait_ends + choice.plain_is_late),
  ]
  exam = center(rooms, wait: choice.wait)
  [move] = simulation.run(exam, Drill { faults }, seed).moves else panic("only Ben moves")
  (some(to), some(resumed)) = (move.to, move.resumed) else panic("he resumes")
  if choice.plain_is_late <= 50 { expect exam.place(to).name == "L1" }
  if choice.plain_is_late >= 70 { expect exam.place(to).name == "H3" }

  walk = if to.room == 0 { 30 } else { 120 }
  expect resumed.at <= (wait_ends + 60 + walk + 10) * 1000
}

const h4 = `{"name": "H4", "row": 3, "column": 3, "circuit": "back", "access": ["ramp"]}`
const l3 = `{"name": "L3", "row": 3, "column": 1, "circuit": "lab-3", "access": ["ramp"]}`

test "another room keeps the only ramp desk for Asha while she waits for her own" {
  script = Drill { faults: [fault(300, :desk_crash, "H2", 600), fault(400, :desk_crash, "H1")] }
  expect routes(center([[h1, h2], [l2]], wait: 120), script) == ["Ben H2 H2", "Asha H1 L2"]
}

test "it's released when she goes back to her own" {
  script = Drill { faults: [fault(300, :desk_crash, "H2"), fault(400, :desk_crash, "H1", 110)] }
  expect routes(center([[h1, h2], [l2]], wait: 120), script) == ["Ben H2 L2", "Asha H1 H1"]
}

test "a spare is kept for Asha if there's one, and else Ben's own desk" {
  script = Drill { faults: [fault(300, :desk_crash, "H3", 30), fault(310, :desk_crash, "H1")] }
  expect routes(center([[h1, h2, h3, h4]], ben_at: "H3", wait: 120), script)
    == ["Ben H3 H3", "Asha H1 H4"]
  expect routes(center([[h1, h2, h3]], ben_at: "H3", wait: 120), script)
    == ["Ben H3 H2", "Asha H1 H3"]
}

test "another room keeps a spare for her too, and not Ben's own desk" {
  script = Drill { faults: [fault(300, :desk_crash, "L2", 30), fault(310, :desk_crash, "H1")] }
  expect routes(center([[h1], [l1, l2, l3]], ben_at: "L2", wait: 120), script)
    == ["Ben L2 L2", "Asha H1 L3"]
}

// A full room with four variants and a wait of 900, in which just the candidate at desk `needy`
// needs a ramp. The power is cut for 30 seconds at second 300, and that desk dies for good.
fn blackout(columns: Int, has_ramp: [Bool], needy: Int) -> simulation.Run {
  var desks = List<Text>(), candidates = List<Text>()
  for desk in 0..has_ramp.size {
    (row, column) = (desk / columns + 1, desk % columns + 1)
    access = if has_ramp[desk] or desk == needy { `["ramp"]` } else { "[]" }
    needs = if desk == needy { `["ramp"]` } else { "[]" }
    desks.push(
      "\{\"name\": \"D{desk}\", \"row\": {row}, \"column\": {column}, \"circuit\": \"all\", \"access\": {access}}"
    )
    candidates.push(
      "\{\"name\": \"C{desk}\", \"desk\": \"D{desk}\", \"variant\": \"{row % 2}{column % 2}\", \"needs\": {needs}}"
    )
  }

  exam = Plan.read(
    `{"minutes": 30, "wait_seconds": 900, "sections": [{"name": "Maths", "questions": 10}],`
      + `"rooms": [{"name": "Hall", "desks": [#]}],`.replace("#", desks.join(","))
      + `"candidates": [#]}`.replace("#", candidates.join(","))
  )

  faults: List<drill.Fault> = [
    fault(300, :power_cut, "all", 30),
    fault(300, :desk_crash, "D{needy}"),
  ]
  simulation.run(exam, Drill { faults }, 1)
}

fn back_within_two_minutes(run: simulation.Run) -> Int {
  run.moves.count(
    move => move.to == move.from and move.resumed is some(resumed) and resumed.at <= 420_000
  )
}

fn is_seated_after_her_wait(run: simulation.Run, needy: Int) -> Bool {
  run.moves.any(
    move => move.candidate == needy and move.resumed is some(resumed) and resumed.at <= 1_260_000
  )
}

test "in a full room of 50 ramp desks, one that's dead keeps just one other candidate waiting" {
  needy = each(0, 24)
  run = blackout(10, [true; 50], needy)
  expect back_within_two_minutes(run) == 48 and is_seated_after_her_wait(run, needy)
}

type SmallRoomDesk = Int where 0 <= it < 16

test "wherever the ramps are, one candidate at most is kept out, and from a desk that will suit" (
  has_ramp: [Bool; 16],
  needy: SmallRoomDesk,
) {
  set_time_limit(120s)

  // A desk will suit her if hers is the only one beside it that has her variant.
  is_twin = List.filled_by(16, desk => desk % 2 == needy % 2 and desk / 4 % 2 == needy / 4 % 2)
  all = List.filled_by(16, desk => desk).filter(desk => desk != needy)
  has_desk = all.any(desk => {
    has_ramp[desk] and not all.any(other => {
      other != desk
        and is_twin[other]
        and (other % 4 - desk % 4).abs() < 2
        and (other / 4 - desk / 4).abs() < 2
    })
  })

  run = blackout(4, has_ramp, needy)
  expect back_within_two_minutes(run) == if has_desk { 14 } else { 15 }
  if has_desk { expect is_seated_after_her_wait(run, needy) }
}

test "if her wait ends in Ben's first 60 seconds, Asha still takes the spare and not his desk" {
  script = Drill { faults: [fault(200, :desk_crash, "H1"), fault(300, :desk_crash, "H3", 30)] }
  expect routes(center([[h1, h2, h3, h4]], ben_at: "H3", wait: 120), script)
    == ["Asha H1 H4", "Ben H3 H3"]
}
