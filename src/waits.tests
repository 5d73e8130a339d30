// Whole exams, in which Asha needs a ramp and Ben needs nothing.
import ./drill { Conditions, Drill }
import ./fixtures { fault }
import ./plan { Plan }
import ./simulation

const h1 = `{"name": "H1", "row": 1, "column": 1, "circuit": "front", "access": ["ramp"]}`
const h2 = `{"name": "H2", "row": 1, "column": 3, "circuit": "front"}`
const h3 = `{"name": "H3", "row": 3, "column": 1, "circuit": "back", "access": ["ramp"]}`
const l1 = `{"name": "L1", "row": 1, "column": 1, "circuit": "lab"}`
const l2 = `{"name": "L2", "row": 1, "column": 3, "circuit": "lab-2", "access": ["ramp"]}`
const n1 = `{"name": "N1", "row": 1, "column": 1, "circuit": "annex"}`

// The rooms are Hall, Lab and Annex, in that order. Asha starts at H1.
fn center(
  rooms: [List<Text>],
  ben_at: Str = "H2",
  asha_needs: Str = `["ramp"]`,
  wait: Int = 0,
) -> Plan {
  written = List.filled_by(rooms.size, room => {
    `{"name": "#", "desks": [%]}`
      .replace("#", ["Hall", "Lab", "Annex"][room])
      .replace("%", rooms[room].join(","))
  })

  Plan.read(
    `{"minutes": 60, "wait_seconds": #,`.replace("#", "{wait}")
      + `"sections": [{"name": "Maths", "questions": 10}], "rooms": [`
      + written.join(",")
      + `], "candidates": [`
      + `{"name": "Asha", "variant": "A", "desk": "H1", "needs": #},`.replace("#", asha_needs)
      + `{"name": "Ben", "variant": "B", "desk": "#"}]}`.replace("#", ben_at)
  )
}

fn hall_and_lab() -> Plan { center([[h1, h2, h3], [l1]]) }

// Each move as "Ben H2 L1 7:26", which ends with when they resumed. Everyone has to finish.
fn moves(exam: Plan, script: Drill, seed: Int = 1) -> List<Text> {
  run = simulation.run(exam, script, seed)
  expect run.outcomes.all(outcome => outcome.is_finished)
  run.moves.map(move => {
    (some(to), some(resumed)) = (move.to, move.resumed) else panic("everyone resumes")
    route = "{exam.place(move.from).name} {exam.place(to).name}"
    second = resumed.at / 1000
    "{exam.entrants[move.candidate].name} {route} {second / 60}:{(second % 60).zero_pad(2)}"
  })
}

// The same without the times.
fn routes(exam: Plan, script: Drill, seed: Int = 1) -> List<Text> {
  moves(exam, script, seed).map(move => Text(move.cut_last(' ').0))
}

test "Ben's own ramp desk isn't given back while it would suit Asha, who waits for hers" {
  exam = center([[h1, h2, h3]], ben_at: "H3", wait: 300)
  brief = fault(300, :desk_crash, "H3", 30)
  expect moves(exam, Drill { faults: [brief, fault(290, :desk_crash, "H1", 200)] })
    == ["Asha H1 H1 8:43", "Ben H3 H3 8:43"]
  expect moves(exam, Drill { faults: [brief, fault(290, :desk_crash, "H1")] })
    == ["Asha H1 H3 10:43", "Ben H3 H2 10:52"]
}

const h4 = `{"name": "H4", "row": 3, "column": 3, "circuit": "back", "access": ["ramp"]}`
const l3 = `{"name": "L3", "row": 3, "column": 1, "circuit": "lab-3", "access": ["ramp"]}`

test "another room keeps the only ramp desk for Asha while she waits for her own" {
  script = Drill { faults: [fault(300, :desk_crash, "H2", 600), fault(400, :desk_crash, "H1")] }
  expect routes(center([[h1, h2], [l2]], wait: 120), script) == ["Ben H2 H2", "Asha H1 L2"]
}

test "it's released when she goes back to her own" {
  script = Drill { faults: [fault(300, :desk_crash, "H2"), fault(400, :desk_crash, "H1", 110)] }
  expect routes(center([[h1, h2], [l2]], wait: 120), script) == ["Ben H2 L2", "Asha H1 H1"]
}

test "a spare is kept for Asha if there's one, and else Ben's own desk" {
  script = Drill { faults: [fault(300, :desk_crash, "H3", 30), fault(310, :desk_crash, "H1")] }
  expect routes(center([[h1, h2, h3, h4]], ben_at: "H3", wait: 120), script)
    == ["Ben H3 H3", "Asha H1 H4"]
  expect routes(center([[h1, h2, h3]], ben_at: "H3", wait: 120), script)
    == ["Ben H3 H2", "Asha H1 H3"]
}

test "another room keeps a spare for her too, and not Ben's own desk" {
  script = Drill { faults: [fault(300, :desk_crash, "L2", 30), fault(310, :desk_crash, "H1")] }
  expect routes(center([[h1], [l1, l2, l3]], ben_at: "L2", wait: 120), script)
    == ["Ben L2 L2", "Asha H1 L3"]
}

// A full room with four variants and a wait of 900, in which just the candidate at desk `needy`
// needs a ramp. The power is cut for 30 seconds at second 300, and that desk dies for good.
fn blackout(columns: Int, has_ramp: [Bool], needy: Int) -> simulation.Run {
  var desks = List<Text>(), candidates = List<Text>()
  for desk in 0..has_ramp.size {
    (row, column) = (desk / columns + 1, desk % columns + 1)
    access = if has_ramp[desk] or desk == needy { `["ramp"]` } else { "[]" }
    needs = if desk == needy { `["ramp"]` } else { "[]" }
    desks.push(
      "\{\"name\": \"D{desk}\", \"row\": {row}, \"column\": {column}, \"circuit\": \"all\", \"access\": {access}}"
    )
    candidates.push(
      "\{\"name\": \"C{desk}\", \"desk\": \"D{desk}\", \"variant\": \"{row % 2}{column % 2}\", \"needs\": {needs}}"
    )
  }

  exam = Plan.read(
    `{"minutes": 30, "wait_seconds": 900, "sections": [{"name": "Maths", "questions": 10}],`
      + `"rooms": [{"name": "Hall", "desks": [#]}],`.replace("#", desks.join(","))
      + `"candidates": [#]}`.replace("#", candidates.join(","))
  )

  faults: List<drill.Fault> = [
    fault(300, :power_cut, "all", 30),
    fault(300, :desk_crash, "D{needy}"),
  ]
  simulation.run(exam, Drill { faults }, 1)
}

fn back_within_two_minutes(run: simulation.Run) -> Int {
  run.moves.count(
    move => move.to == move.from and move.resumed is some(resumed) and resumed.at <= 420_000
  )
}

fn is_seated_after_her_wait(run: simulation.Run, needy: Int) -> Bool {
  run.moves.any(
    move => move.candidate == needy and move.resumed is some(resumed) and resumed.at <= 1_260_000
  )
}

test "in a full room of 50 ramp desks, one that's dead keeps just one other candidate waiting" {
  needy = each(0, 24)
  run = blackout(10, [true; 50], needy)
  expect back_within_two_minutes(run) == 48 and is_seated_after_her_wait(run, needy)
}

type SmallRoomDesk = Int where 0 <= it < 16

test "wherever the ramps are, one candidate at most is kept out, and from a desk that will suit" (
  has_ramp: [Bool; 16],
  needy: SmallRoomDesk,
) {
  set_time_limit(120s)

  // A desk will suit her if hers is the only one beside it that has her variant.
  is_twin = List.filled_by(16, desk => desk % 2 == needy % 2 and desk / 4 % 2 == needy / 4 % 2)
  all = List.filled_by(16, desk => desk).filter(desk => desk != needy)
  has_desk = all.any(desk => {
    has_ramp[desk] and not all.any(other => {
      other != desk
        and is_twin[other]
        and (other % 4 - desk % 4).abs() < 2
        and (other / 4 - desk / 4).abs() < 2
    })
  })

  run = blackout(4, has_ramp, needy)
  expect back_within_two_minutes(run) == if has_desk { 14 } else { 15 }
  if has_desk { expect is_seated_after_her_wait(run, needy) }
}

test "if her wait ends in Ben's first 60 seconds, Asha still takes the spare and not his desk" {
  script = Drill { faults: [fault(200, :desk_crash, "H1"), fault(300, :desk_crash, "H3", 30)] }
  expect routes(center([[h1, h2, h3, h4]], ben_at: "H3", wait: 120), script)
    == ["Asha H1 H4", "Ben H3 H3"]
}
