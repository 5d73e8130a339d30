// A room's standby takes it over, falls out of step and catches up.
import server/scenarios { run_command }
import ../drill { Conditions, Drill, Fault, Kind }
import ../fixtures { fault }
import ../layouts { Layout, Spot, far_apart, hall_and_lab, small_layout, three_pairs }
import ../main { all_finish, printed, run_layout, with_tool }
import ../observer { Move }
import ../plan { DeskId, Section }
import ../sheet { Millis }
import ../simulation { Running }
import ./harness { ExamDay, Storm, sit }

// Each takeover as (second, room, the room whose server took it).
fn ExamDay.turns(self) -> List<(Int, Int, Int)> {
  @takeovers.map(takeover => (takeover.at / 1000, takeover.room, takeover.by))
}

fn run_with_standby(faults: [Fault], seed: Int = 1) -> ExamDay {
  sit(small_layout().with_standby("North", "South"), Drill { faults: copy faults }, seed)
}

test "when a server dies for good, its standby serves the same desks within 90 seconds" {
  done = run_with_standby([fault(100, :server_crash, "North")], each(1..=5))
  expect done.turns() == [(160, 0, 1)]
  expect done.moves.is_empty() and done.all_finished()

  // They work on for the rest of their lease, and their desks save that to the standby.
  expect done.outcomes[..3].all(outcome => 45_000 <= outcome.credited <= 51_000)
}

test "those whose desks die with the server are moved, in their own room first" {
  faults = [fault(100, :power_cut, "back"), fault(100, :power_cut, "front")]
  done = run_with_standby(faults, each(1..=5))
  expect done.routes().sorted() == ["Asha N1 N4", "Bilal N2 N5", "Charu N3 S2"]
    and done.all_finished()
}

// Dev's desk dies, and the only other that he can reach is an access desk.
fn dev_moves(faults: [Fault]) -> Move {
  layout = small_layout().with_standby("South", "North")
  dead = ["S1", "N4", "N5", "N6", "N7", "N8", "N9"].map(desk => fault(100, :desk_crash, desk))
  done = sit(layout, Drill { faults: dead + faults })
  [move] = done.moves else panic("only Dev moves")
  move
}

test "the 60 seconds for an access desk count from telling the invigilator, even if that's held back" {
  move = dev_moves([fault(115, :room_cut_off, "South")])
  expect move.at == 126_000 and move.resumed is some(resumed) and 216_000 <= resumed.at <= 219_000
}

test "a takeover starts the 60 seconds for an access desk again" {
  move = dev_moves([fault(150, :server_crash, "South")])
  expect move.resumed is some(resumed) and 300_000 <= resumed.at <= 303_000
}

test "with 20% loss, a standby costs nobody a minute in an hour, however many sections there are" {
  sections = List.filled(each(1, 200), Section { name: "Maths", questions: 1 })
  layout = Layout { ..hall_and_lab(), sections }
  script = Drill { network: Conditions { loss_percent: 20 } }
  seed = each(1..=3)
  without = sit(layout, script, seed)
  done = sit(layout.with_standby("Hall", "Lab"), script, seed)
  expect done.takeovers.is_empty() and done.moves.is_empty() and done.all_finished()
  for id in 0..3 {
    expect done.outcomes[id].credited <= without.outcomes[id].credited + 60_000
  }
}

// The longest time for which any of the north room's candidates is paused, up to that second.
fn Running.longest_pause(edit self, end: Int) -> Millis {
  var worked_at = [@now(); 3], longest = 0
  while @now() < end * 1000 {
    @run_until(@now() + 1)
    for desk, edit at in worked_at {
      if not @is_paused(DeskId { room: 0, desk }) { at = @now() }
      longest = max(longest, @now() - at)
    }
  }

  longest
}

// Sections close every few seconds, since it's a close that has to wait for the other server.
fn busy_exam(faults: [Fault], seed: Int) -> Running {
  var layout = small_layout()
  layout.sections.truncate(1)
  layout.sections.grow_by(40, Section { name: "Maths", questions: 1 })
  Running(layout.with_standby("North", "South"), Drill { faults: copy faults }, seed)
}

test "losing the standby pauses nobody over 20 seconds, and it catches up when it's back" {
  (kind, room) =
    each((Kind.server_crash, "South"), (:room_cut_off, "South"), (:room_cut_off, "North"))
  var exam = busy_exam([fault(200, kind, room, lasts: 100)], each(1..=3))
  expect 5000 < exam.longest_pause(299) <= 20_000 and not exam.duty(0).is_in_step
  expect exam.longest_pause(360) < 1000 and exam.duty(0).is_in_step
  expect exam.takeovers().is_empty() and exam.moves().all(move => move.candidate == 3)
}

test "taking a room back pauses nobody over 20 seconds, even if the standby dies in the middle" {
  faults = [
    fault(100, :server_crash, "North", lasts: 100),
    fault(each(202..=204), :server_crash, "South"),
  ]
  var exam = busy_exam(faults, each(1..=3))
  exam.run_until(190_000)
  expect exam.duty(0).serving == :standby
  expect exam.longest_pause(260) <= 20_000 and exam.duty(0).serving == :own
  expect exam.moves().is_empty()
}

test "a standby that's cut off from the room that it serves sends its candidates elsewhere" {
  faults = [fault(100, :server_crash, "North"), fault(200, :room_cut_off, each("North", "South"))]
  done = run_with_standby(faults)
  expect done.turns() == [(160, 0, 1)] and done.all_finished()
  expect done.moves.size == 3 and done.moves.all(move => move.to?.room == 1)
}

test "a standby's crash stops it for both of its rooms, and it serves both when it's back" {
  faults = [fault(100, :server_crash, "North"), fault(200, :server_crash, "South", lasts: 100)]
  done = run_with_standby(faults)
  expect done.turns() == [(160, 0, 1)] and done.moves.is_empty() and done.all_finished()
  expect done.outcomes[0].credited > 130_000 and done.outcomes[3].credited > 85_000
}

test "the duty never passes to a third server" {
  var layout = far_apart([0, 1, 2].map(room => Spot { room })).with_standby("R0", "R1")
  layout = layout.with_standby("R1", "R2")
  faults = [fault(100, :server_crash, "R0"), fault(200, :server_crash, "R1")]
  done = sit(layout, Drill { faults })
  expect done.turns() == [(160, 0, 1), (260, 1, 2)] and done.finishers() == [false, true, true]
}

test "an exam on its way between rooms carries on, whichever server dies at whatever second" {
  set_time_limit(120s)
  layout = small_layout().with_standby("North", "South").with_standby("South", "North")
  death = fault(each(115..=130), :server_crash, each("North", "South"))
  done = sit(layout, Drill { faults: [fault(100, :desk_crash, "N3"), death] })
  expect done.routes() == ["Charu N3 S2"] and done.all_finished()
}

fn Running.has_only_good_copy(self, host: Int) -> Bool {
  [0, 1, 2].any(room => {
    duty = @duty(room)
    serving_host = if duty.serving == :own { some(room) } else { @center().standbys[room] }
    serving_host == host and not duty.is_in_step
  })
}

type RoomNumber = Int where 0 <= it <= 2
type StormSecond = Int where 0 <= it <= 200

test "if a server dies for good while the other is in step, everyone finishes" (
  storm: Storm,
  doomed: RoomNumber,
  dies_at: StormSecond,
  seed: Int,
) {
  set_time_limit(120s)
  var layout = three_pairs(spare_ramps_in: [2])
  for room in 0..3 { layout = layout.with_standby("R{room}", "R{(room + 1) % 3}") }
  var exam = Running(layout, storm.drill(layout), seed)
  exam.run_until(dies_at * 1000)
  while exam.has_only_good_copy(doomed) { exam.run_until(exam.now() + 1) }
  exam.kill_server(doomed)
  while not exam.has_ended() and exam.now() < 7_200_000 { exam.run_until(exam.now() + 1) }
  expect exam.wind_up().outcomes.all(outcome => outcome.is_finished)
}

// These go through the command.

fn lab_stands_by() -> Layout { hall_and_lab().with_standby("Hall", "Lab") }

const front_dies = fault(300, :power_cut, "front")

const hall_is_stranded: List<Str> = [
  "Hall: served by Hall",
  "Lab: served by Lab",
  "Asha: H1, unfinished",
  "Ben: H2, unfinished",
  "Chitra: H4, unfinished",
  "Dev: L2, finished",
  "1 of 4 finished. No rule was broken.",
]

test "a room whose server loses its power for good finishes only with a standby" with scenarios {
  with_tool(() => {
    expect run_layout(hall_and_lab(), Drill { faults: [front_dies] }) == printed(hall_is_stranded)
    expect run_layout(lab_stands_by(), Drill { faults: [front_dies] })
      == all_finish("Hall, then Lab", "Lab", ["H3", "L1", "H4", "L2"])
  })
}

test "a short crash, or the standby's, brings no takeover" with scenarios {
  script = Drill {
    faults: [
      fault(300, :server_crash, "Hall", lasts: 40),
      fault(900, :server_crash, "Lab", lasts: 300),
    ],
  }

  with_tool(() => {
    expect run_layout(lab_stands_by(), script)
      == all_finish("Hall", "Lab", ["H1", "H2", "H4", "L2"])
  })
}

test "a standby that was cut off catches up with the moves that it missed" with scenarios {
  script = Drill {
    faults: [
      fault(300, :room_cut_off, "Hall", lasts: 600),
      fault(400, :desk_crash, "H1"),
      fault(1200, :server_crash, "Hall"),
    ],
  }

  with_tool(() => {
    expect run_layout(lab_stands_by(), script)
      == all_finish("Hall, then Lab", "Lab", ["H3", "H2", "H4", "L2"])
  })
}

test "a standby that's out of step leaves the room waiting" with scenarios {
  script = Drill {
    faults: [fault(300, :server_crash, "Lab", lasts: 300), fault(500, :server_crash, "Hall")],
  }

  with_tool(() => {
    expect run_layout(lab_stands_by(), script) == printed(hall_is_stranded)
  })
}

test "rooms stand by for each other, and one that returns takes its room back" with scenarios {
  layout = lab_stands_by().with_standby("Lab", "Hall")
  script = Drill {
    faults: [
      fault(300, :server_crash, "Hall", lasts: 600),
      fault(600, :desk_crash, "H1"),
      fault(1200, :server_crash, "Lab"),
    ],
  }

  with_tool(() => {
    expect run_layout(layout, script)
      == all_finish("Hall, then Lab, then Hall", "Lab, then Hall", ["H3", "H2", "H4", "L2"])
    expect run_layout(layout, script, "").stdout.contains("""
      server crash: Lab, for good

      Takeovers
        0:06:00  Lab's server took over Hall
        0:15:02  Hall's server took over Hall
        0:21:00  Hall's server took over Lab

      Moves
      """)
  })
}

test "a standby serves someone who had just come from its own room" with scenarios {
  script = Drill {
    network: Conditions { loss_percent: 10, repeat_percent: 20, max_delay_ms: 200 },
    faults: [fault(300, :power_cut, "lab"), fault(420, :server_crash, "Hall")],
  }

  with_tool(() => {
    expect run_layout(lab_stands_by(), script)
      == all_finish("Hall, then Lab", "Lab", ["H1", "H2", "H4", "H3"])
  })
}

test "a plan with a standby reports that there was no takeover, and can be stressed"
    with scenarios {
  with_tool(() => {
    expect run_layout(lab_stands_by(), Drill {}, "").stdout
      .starts_with("Faults\n  none\n\nTakeovers\n  none\n\nMoves\n  none\n")
    expect run_command("stress plan --runs 3").exit_code == 0
  })
}
