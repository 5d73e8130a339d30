// With `wait_seconds`, people wait for their own desks before they're moved.
import server/scenarios { CommandResult, run_command, write_file }
import ../drill { Drill, Fault }
import ../fixtures { fault }
import ../layouts { Layout, Spot, alone, far_apart, hall_and_lab }
import ../main { all_finish, run_layout, with_tool }
import ../plan { DeskId }
import ../sheet { Millis }
import ./harness { Storm, sit }

test "the wait is credited in full, whether it ends at their own desk or another" {
  (lasts, desk, resumes_at) = each((800, 0, 930_000), (1000, 1, 1_052_000))
  script = Drill { faults: [fault(100, :desk_crash, "D0", lasts)] }
  done = sit(alone(spares_in: [0, 1]).with_wait(900), script, each(1..=3))
  [move] = done.moves else panic("there's one move")
  resumed = move.resumed else panic("they resume")
  expect move.to == DeskId { room: 0, desk } and not move.is_restart and done.all_finished()
  expect resumes_at <= resumed.at <= resumes_at + 5000
  expect 98_000 - 200 <= resumed.screen.used <= 100_000
  expect 0 <= resumed.at - resumed.screen.used - resumed.credited < 200
}

test "a run outlasts the longest wait, even if nobody else is working" {
  layout = alone(spares_in: [0, 1]).with_wait(900).with_standby("R0", "R1")
  next =
    each(fault(0, :desk_crash, "D1"), fault(0, :desk_crash, "D2"), fault(1000, :server_crash, "R0"))
  faults: List<Fault> = [fault(100, :desk_crash, "D0"), next]
  expect sit(layout, Drill { faults }).all_finished()
}

test "a run still ends if there's no desk after the wait" {
  faults = ["D0", "D1", "D2"].map(desk => fault(100, :desk_crash, desk))
  done = sit(alone(spares_in: [0, 1]).with_wait(900), Drill { faults })
  expect done.finishers() == [false] and done.ended_at == 100_000 + 900_000 + 600_000
}

// C0's desk dies for good at second 100, in a room with a standby and a wait of 200 seconds.
fn move_with_standby(faults: [Fault]) -> (Millis, Millis) {
  layout = alone(spares_in: [0, 1]).with_wait(200).with_standby("R0", "R1")
  [move] = sit(layout, Drill { faults: [fault(100, :desk_crash, "D0")] + faults }).moves
    else panic("there's one move")
  (move.at, move.resumed?.at else panic("they resume"))
}

test "the wait for their own desk counts from telling the invigilator, even if that's held back" {
  (given_up_at, resumed_at) = move_with_standby([fault(115, :room_cut_off, "R1")])
  expect given_up_at == 126_000 and 359_000 <= resumed_at <= 362_000
}

test "a takeover starts an unfinished wait again, and so does taking the room back" {
  (_, taken_over) = move_with_standby([fault(300, :server_crash, "R0")])
  expect 593_000 <= taken_over <= 597_000
  (_, taken_back) = move_with_standby([fault(300, :server_crash, "R0", lasts: 200)])
  expect 733_000 <= taken_back <= 739_000
}

test "a takeover doesn't repeat a wait that has run out" {
  no_spares = ["D1", "D2"].map(desk => fault(0, :desk_crash, desk, lasts: 400))
  (_, resumed_at) = move_with_standby(no_spares + [fault(330, :server_crash, "R0")])
  expect 433_000 <= resumed_at <= 439_000
}

test "if every fault ends within the wait, nobody changes desks" (storm: Storm, seed: Int) {
  set_time_limit(120s)
  seated = List.filled_by(6, number => Spot { room: number / 2 })
  var layout = far_apart(seated + [Spot { room: 2, is_spare: true }]).with_wait(500)
  for room in 0..2 { layout = layout.with_standby("R{room}", "R{room + 1}") }
  done = sit(layout, storm.drill(layout), seed)
  expect done.all_finished() and done.moves.all(move => move.to == move.from)
}

// These go through the command.

// The center has no access desks, and Hall's server has a battery.
fn plain_desks(wait: Int) -> Layout {
  var layout = hall_and_lab().with_access("H1", []).with_access("H3", []).with_needs("Asha", [])
  layout.rooms[0].server_circuit = none
  layout.with_wait(wait)
}

fn desks_are(desks: [Str; 4]) -> CommandResult { all_finish("Hall", "Lab", desks) }

test "after a short power cut, those who wait go back to their own desks" with scenarios {
  script = Drill { faults: [fault(300, :power_cut, "front", lasts: 60)] }
  with_tool(() => {
    expect run_layout(plain_desks(wait: 120), script) == desks_are(["H1", "H2", "H4", "L2"])
    expect run_layout(plain_desks(wait: 120), script, "").stdout
      .contains("Asha: Hall H1 -> Hall H1\n")
  })
}

test "a wait of 0 is no wait" with scenarios {
  script = Drill { faults: [fault(300, :desk_crash, "H1", lasts: 60)] }
  with_tool(() => {
    expect run_layout(plain_desks(wait: 0), script) == desks_are(["H3", "H2", "H4", "L2"])

    unsaid = plain_desks(wait: 0).text().replace(`"wait_seconds":0,`, "")
    expect not unsaid.contains("wait_seconds")
    write_file("unsaid", unsaid)
    expect run_layout(plain_desks(wait: 0), script, "") == run_command("run unsaid drill")
  })
}

test "only someone whose wait runs out is moved" with scenarios {
  script = Drill {
    faults: [
      fault(300, :desk_crash, "H1", lasts: 300),
      fault(310, :desk_unplugged, "H2", lasts: 60),
    ],
  }

  with_tool(() => {
    expect run_layout(plain_desks(wait: 120), script) == desks_are(["H3", "H2", "H4", "L2"])
  })
}

test "the wait counts from when the desk is given up, and not from its failure" with scenarios {
  script = Drill {
    faults: [fault(300, :desk_crash, "H1", lasts: 67), fault(600, :desk_crash, "H2", lasts: 100)],
  }

  with_tool(() => {
    expect run_layout(plain_desks(wait: 60), script) == desks_are(["H1", "H3", "H4", "L2"])
  })
}

test "each loss has its own wait, which can end in another room" with scenarios {
  script = Drill {
    faults: [
      fault(300, :desk_crash, "H1"),
      fault(900, :desk_crash, "H3", lasts: 50),
      fault(1500, :desk_crash, "H2"),
    ],
  }

  with_tool(() => {
    expect run_layout(plain_desks(wait: 60), script) == desks_are(["H3", "L1", "H4", "L2"])
  })
}

test "a server's restart starts the wait again" with scenarios {
  script = Drill {
    faults: [
      fault(300, :desk_crash, "H1", lasts: 190),
      fault(400, :server_crash, "Hall", lasts: 10),
    ],
  }

  with_tool(() => {
    expect run_layout(plain_desks(wait: 120), script) == desks_are(["H1", "H2", "H4", "L2"])
  })
}

test "with a wait, a standby that's briefly cut off sends nobody elsewhere" with scenarios {
  script = Drill {
    faults: [fault(300, :server_crash, "Hall"), fault(900, :room_cut_off, "Hall", lasts: 60)],
  }

  with_tool(() => {
    expect run_layout(plain_desks(wait: 120).with_standby("Hall", "Lab"), script)
      == all_finish("Hall, then Lab", "Lab", ["H1", "H2", "H4", "L2"])
  })
}
