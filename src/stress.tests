import json
import ./fixtures { Spot, small_center, small_plan, spots_plan, with_standby, with_wait }

// Three rooms of three desks, with one spare between them, so that exams race for it and are passed
// from room to room.
fn crowded_plan() -> Text {
  rooms = ["X", "Y", "Z"].map(room => {
    desks = [1, 2, 3].map(column => {
      `{"name": "#%", "row": 1, "column": %, "circuit": "#"}`.replace("%", "{column}")
    })

    (`{"name": "#", "desks": [` + desks.join(",") + "]}").replace("#", room)
  })

  candidates = ["X1", "X2", "X3", "Y1", "Y2", "Y3", "Z1", "Z2"].map(desk => {
    `{"name": "#", "desk": "#", "variant": "%"}`.replace("#", desk).replace("%", desk[1..])
  })

  `{"minutes": 4, "sections": [{"name": "A", "questions": 20}, {"name": "B", "questions": 20}],`
    + `"rooms": [`
    + rooms.join(",")
    + `], "candidates": [`
    + candidates.join(",")
    + "]}"
}

fn crowded_center() -> Plan { Plan.read(crowded_plan()) }

// X and Y stand by for each other, and X for Z too.
fn crowded_with_standbys(wait: Int = 0) -> Plan {
  mutual = with_standby(with_standby(crowded_plan(), "X", "Y"), "Y", "X")
  Plan.read(with_wait(with_standby(mutual, "Z", "X"), wait))
}

test "invented drills break no rule, and reach every kind of move" {
  set_time_limit(120s)
  totals = search(each(small_center(), crowded_center()), 300, 1)
  expect totals.moves > 60 and totals.between_rooms > 10 and totals.restarts > 10
}

test "invented drills break no rule with standbys either, and reach takeovers" {
  set_time_limit(120s)
  center = each(Plan.read(with_standby(small_plan, "North", "South")), crowded_with_standbys())
  var rng = random.new(1), takeovers = 0
  for seed in 0..200 {
    takeovers += try_drill(center, invent(center, edit rng), seed).takeovers.size
  }

  expect takeovers > 40
}

// Every spare has a ramp, and three of the six candidates need one.
fn ramps_center(wait: Int = 0) -> Plan {
  seated = List.filled_by(6, number => Spot { room: number / 2, has_ramp: number % 2 == 0 })
  spares = [0, 3].map(room => Spot { room, is_spare: true, has_ramp: true })
  Plan.read(with_wait(spots_plan(seated + spares), wait))
}

test "everyone finishes, though access desks are kept back" {
  set_time_limit(120s)
  totals = search(ramps_center(), 300, 1)
  expect totals.moves > 60 and totals.between_rooms > 10
}

test "invented drills break no rule with a wait, and reach both of its endings" {
  set_time_limit(120s)
  wait = each(1, 90)
  center = each(crowded_with_standbys(wait), ramps_center(wait))
  var rng = random.new(1), returns = 0, departures = 0
  for seed in 0..150 {
    for move in try_drill(center, invent(center, edit rng), seed).moves {
      if move.is_restart { continue }
      if move.to == move.from { returns += 1 } else { departures += 1 }
    }
  }

  expect returns > 10 and departures > 10
}

test "a drill that leaves someone unfinished is a finding" {
  script = Drill { faults: [Fault { at: 5, kind: :server_crash, target: "South" }] }
  expect try_drill(small_center(), script, 7) fails Finding { seed: 7, problem: :unfinished(3), .. }
}

test "an invented drill can be saved, and run again" (seed: Int) {
  center = small_center()
  var rng = random.new(seed)
  script = invent(center, edit rng)
  expect Drill.read(json.encode(script), center) == script
}

test "an empty center has nothing to break" {
  empty =
    `{"minutes": 1, "sections": [{"name": "A", "questions": 1}], "rooms": [], "candidates": []}`
  expect search(Plan.read(empty), 3, 1) == Totals { runs: 3 }
}

type EarlySecond = Int where 0 <= it <= 300
data Blow { at: EarlySecond, kind: Kind, target: u8, lasts: EarlySecond? }

// Unlike the invented drills, these may never end, and their network may be useless.
test "no rule is broken even when nobody can finish" (
  network: Conditions,
  blows: [Blow; 5],
  seed: Int,
) {
  set_time_limit(120s)
  center = each(crowded_center(), crowded_with_standbys(), crowded_with_standbys(wait: 45))
  faults = blows.map(blow => {
    names = targets(center, blow.kind)
    lasts = blow.lasts.map(seconds => drill.Seconds(seconds))
    Fault { at: blow.at, kind: blow.kind, target: names[Int(blow.target) % names.size], lasts }
  })

  _ = simulation.run(center, Drill { network, faults }, seed)
}
