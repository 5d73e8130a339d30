import json
import ./fixtures { fault, small_center }
import ./layouts { Layout, entry, place, small_layout, three_pairs }
import ./plan { Room, Section }

// Three rooms of three desks, with one spare between them, so that exams race for it and are passed
// from room to room.
fn crowded() -> Layout {
  desks = ["X1", "X2", "X3", "Y1", "Y2", "Y3", "Z1", "Z2"]
  Layout {
    minutes: 4,
    sections: ["A", "B"].map(name => Section { name, questions: 20 }),
    rooms: ["X", "Y", "Z"].map(name => Room {
      name,
      desks: [1, 2, 3].map(column => place("{name}{column}", 1, column, name)),
    }),
    candidates: desks.map(desk => entry(desk, desk[1..], desk)),
  }
}

fn crowded_with_standbys() -> Layout {
  crowded().with_standby("X", "Y").with_standby("Y", "X").with_standby("Z", "X")
}

test "invented drills break no rule, and reach every kind of move" {
  set_time_limit(120s)
  totals = search(each(small_layout(), crowded()).plan(), 300, 1)
  expect totals.moves > 60 and totals.between_rooms > 10 and totals.restarts > 10
}

test "invented drills break no rule with standbys either, and reach takeovers" {
  set_time_limit(120s)
  center = each(small_layout().with_standby("North", "South"), crowded_with_standbys()).plan()
  var rng = random.new(1), takeovers = 0
  for seed in 0..200 {
    takeovers += try_drill(center, invent(center, edit rng), seed).takeovers.size
  }

  expect takeovers > 40
}

test "everyone finishes, though access desks are kept back" {
  set_time_limit(120s)
  totals = search(three_pairs(spare_ramps_in: [0, 3]).plan(), 300, 1)
  expect totals.moves > 60 and totals.between_rooms > 10
}

test "invented drills break no rule with a wait, and reach both of its endings" {
  set_time_limit(120s)
  layout = each(crowded_with_standbys(), three_pairs(spare_ramps_in: [0, 3]))
  center = layout.with_wait(each(1, 90)).plan()
  var rng = random.new(1), returns = 0, departures = 0
  for seed in 0..150 {
    for move in try_drill(center, invent(center, edit rng), seed).moves {
      if move.is_restart { continue }
      if move.to == move.from { returns += 1 } else { departures += 1 }
    }
  }

  expect returns > 10 and departures > 10
}

test "a drill that leaves someone unfinished is a finding" {
  script = Drill { faults: [Fault { at: 5, kind: :server_crash, target: "South" }] }
  expect try_drill(small_center(), script, 7) fails Finding { seed: 7, problem: :unfinished(3), .. }
}

test "an invented drill can be saved, and run again" (seed: Int) {
  center = small_center()
  var rng = random.new(seed)
  script = invent(center, edit rng)
  expect Drill.read(json.encode(script), center) == script
}

test "an empty center has nothing to break" {
  expect search(Layout { minutes: 1 }.plan(), 3, 1) == Totals { runs: 3 }
}

// A fault that tests can generate for any center.
pub data Blow { at: EarlySecond, kind: Kind, target: u8, lasts: EarlySecond? }
type EarlySecond = Int where 0 <= it <= 300

pub fn Blow.fault(self, center: Plan) -> Fault {
  names = targets(center, @kind)
  fault(@at, @kind, names[Int(@target) % names.size], @lasts.map(seconds => Int(seconds)))
}

// Unlike the invented drills, these may never end, and their network may be useless.
test "no rule is broken even when nobody can finish" (
  network: Conditions,
  blows: [Blow; 5],
  seed: Int,
) {
  set_time_limit(120s)
  center = each(crowded(), crowded_with_standbys(), crowded_with_standbys().with_wait(45)).plan()
  faults = blows.map(blow => blow.fault(center))
  _ = simulation.run(center, Drill { network, faults }, seed)
}
