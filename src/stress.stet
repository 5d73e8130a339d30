// Invents drills for a plan, to look for one that breaks a rule.
import random
import ./drill { Conditions, Drill, Fault, Kind }
import ./observer { BrokenRule }
import ./plan { Plan }
import ./simulation { Run }

// Every fault in an invented drill ends, so a candidate who doesn't finish is a failure too.
pub type Problem = broken(BrokenRule) | unfinished(candidate: Int)

// Running this drill with this seed shows the problem again.
pub data Finding { script: Drill, seed: Int, problem: Problem }

pub data Totals {
  runs: Int = 0,
  faults: Int = 0,
  moves: Int = 0,
  between_rooms: Int = 0,
  restarts: Int = 0,
}

// Fails with the first Finding.
pub fn search(center: Plan, runs: Int, seed: Int) -> Totals {
  var totals = Totals {}, rng = random.new(seed)
  for _ in 0..runs {
    script = invent(center, edit rng)
    run = try_drill(center, script, rng.below(1_000_000))
    totals.runs += 1
    totals.faults += script.faults.size
    totals.restarts += run.moves.count(move => move.is_restart)
    totals.moves += run.moves.count(move => not move.is_restart)
    totals.between_rooms += run.moves.count(
      move => move.to is some(to) and to.room != move.from.room
    )
  }

  totals
}

fn try_drill(center: Plan, script: Drill, seed: Int) -> Run {
  run = simulation.run(center, script, seed) catch broken {
    fail Finding { script, seed, problem: :broken(broken) }
  }

  if run.outcomes.find_where(outcome => not outcome.is_finished) is some(candidate) {
    fail Finding { script, seed, problem: :unfinished(candidate) }
  }

  run
}

// Faults come in bursts, since the hard cases are those that strike in the middle of a move.
fn invent(center: Plan, edit rng: random.Rng) -> Drill {
  network = Conditions {
    loss_percent: rng.between(0, 40),
    repeat_percent: rng.between(0, 30),
    max_delay_ms: [20, 300, 2000, 6000][rng.below(4)],
  }

  var faults = List<Fault>()
  longest = center.entrants.map(entrant => entrant.allowance).max() else return Drill { network }
  for _ in 0..rng.between(1, 4) {
    burst = rng.below(longest / 1000)
    for _ in 0..rng.between(1, 6) {
      kind = Kind.all[rng.below(Kind.all.size)]
      target = rng.choice(targets(center, kind)) else panic("a plan with a candidate has a desk")
      lasts = rng.between(0, [5, 40, 600][rng.below(3)])
      faults.push(Fault { at: burst + rng.below(40), kind, target, lasts })
    }
  }

  Drill { network, faults }
}

fn targets(center: Plan, kind: Kind) -> List<Text> {
  places = center.rooms.flat_map(room => room.desks)
  match kind {
    :power_cut =>
      places.map(place => place.circuit) + center.rooms.filter_map(room => room.server_circuit)
    :desk_crash | :desk_unplugged => places.map(place => place.name)
    :server_crash | :room_cut_off => center.rooms.map(room => room.name)
  }
}
