// Rule 11 of NOTES.md: a server that has just started sends nobody to a desk that's dead.
import server/scenarios
import ../drill { Conditions, Drill, Fault }
import ../fixtures { fault }
import ../layouts { Layout, alone, entry, l1, place }
import ../main { run_layout, with_tool }
import ../observer { Move }
import ../plan { DeskId, Room }
import ./harness { sit }

// C0 is the only candidate, at D0. The next room has two spares.
fn moves_near_restart(wait: Int, faults: [Fault], seed: Int) -> List<Move> {
  layout = alone(spares_in: [1, 1]).with_wait(wait)
  sit(layout, Drill { network: Conditions { repeat_percent: 5 }, faults: copy faults }, seed).moves
}

test "nobody is sent to a spare that lost its power as its server restarted" {
  faults = [
    fault(300, :desk_crash, "D0"),
    fault(1200, :power_cut, "D1", lasts: 400),
    fault(1200, :server_crash, "R1", lasts: 5),
  ]

  [move] = moves_near_restart(900, faults, each(1..=40)) else panic("there's one move")
  expect move.to == DeskId { room: 1, desk: 1 }
  expect move.resumed is some(resumed) and resumed.at < 1_350_000
}

test "nobody is sent back to their own desk, if it died as their server restarted" {
  faults = [fault(300, :power_cut, "D0"), fault(300, :server_crash, "R0", lasts: 5)]
  expect moves_near_restart(120, faults, each(1..=100)).map(move => move.to?.room else 0) == [1]
}

// The server seats C0 at D1 at second 122, but can't reach its standby, and holds that back.
test "a seating that was held back doesn't send anyone to a desk that died with the server" {
  layout = alone(spares_in: [0, 0, 1])
  faults = [
    fault(100, :desk_crash, "D0"),
    fault(121, :room_cut_off, "R0"),
    fault(125, :desk_crash, "D1"),
    fault(125, :server_crash, "R0", lasts: 5),
  ]

  done = sit(layout.with_standby("R0", "R1"), Drill { faults })
  expect done.moves.map(move => move.to?.desk else 0) == [2] and done.all_finished()
}

// C0 loses their desk at second 100. Soon afterwards some spares die, and so does a server.
data Outage {
  wait: OutageSecond,
  has_standby: Bool,
  is_slow: Bool,
  dead_spares: [Bool; 3],
  room: OutageRoom,
  at: OutageSecond,
  lasts: OutageSecond,
}

type OutageRoom = Int where 0 <= it <= 1
type OutageSecond = Int where 0 <= it <= 70

test "however late the old reports come, nobody is sent to a desk that died with its server" (
  outage: Outage,
  seed: Int,
) {
  set_time_limit(120s)
  var layout = alone(spares_in: [0, 1, 1]).with_wait(outage.wait)
  if outage.has_standby {
    layout = layout.with_standby("R0", "R1").with_standby("R1", "R0")
  }

  var faults: List<Fault> = [fault(100, :desk_crash, "D0", 200)]
  for number, is_dead in outage.dead_spares {
    if is_dead {
      faults.push(fault(100 + outage.at, :desk_crash, "D{number + 1}", 200))
    }
  }

  faults.push(fault(100 + outage.at, :server_crash, "R{outage.room}", outage.lasts))
  network = Conditions { repeat_percent: 50, max_delay_ms: if outage.is_slow { 3000 } else { 20 } }
  expect sit(layout, Drill { network, faults }, seed).all_finished()
}

test "a late repeat sends nobody to a desk that died as its server restarted" with scenarios {
  layout = Layout {
    wait_seconds: 900,
    rooms: [
      Room { name: "Hall", desks: [place("H1", 1, 1, "front")] },
      Room { name: "Lab", desks: [l1, place("L2", 3, 1, "back")] },
    ],
    candidates: [entry("Asha", "A", "H1")],
  }

  script = Drill {
    network: Conditions { repeat_percent: 5 },
    faults: [
      fault(300, :desk_crash, "H1"),
      fault(1200, :power_cut, "lab", lasts: 400),
      fault(1200, :server_crash, "Lab", lasts: 5),
    ],
  }

  with_tool(() => {
    expect run_layout(layout, script, "--brief --seed 2").stdout.contains("Asha: L2, finished\n")
    expect run_layout(layout, script, "--seed 2").stdout.contains("resumed at 0:22:26")
  })
}
