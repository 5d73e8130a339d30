// A desk fails, and its exam carries on with its answers and its clock.
import ../drill { Drill }
import ../fixtures { fault }
import ../layouts { Layout, entry, h2, place, small_layout }
import ../plan { Room }
import ../seating { Place }
import ./harness { finish, sit }

test "with no faults, everyone finishes where they began" {
  done = sit(small_layout(), Drill {}, each(1..=3))
  expect done.all_finished() and done.moves.is_empty()
  expect done.outcomes.all(outcome => outcome.credited < 200)
}

test "when a row dies, its candidates move, to another room if they have to" {
  done = sit(small_layout(), Drill { faults: [fault(400, :power_cut, "front")] })
  expect done.routes().sorted() == ["Asha N1 N4", "Bilal N2 N5", "Charu N3 S2"]
  expect done.all_finished()
  for move in done.moves {
    resumed = move.resumed else panic("everyone resumes")

    // The exam ran from time 0, so what wasn't charged of the time since then was credited.
    expect 398_000 - 200 <= resumed.screen.used <= 400_000
    expect 0 <= resumed.at - resumed.screen.used - resumed.credited < 200
    expect resumed.screen.answers.any(answer => answer.choice is not none)
  }

  expect done.moves.any(move => move.resumed?.screen.closed == 1)
}

test "an unplugged desk that comes back doesn't disturb the exam that left it" {
  done = sit(small_layout(), Drill {
    faults: [fault(100, :desk_unplugged, "N1", lasts: each(25, 60, 200))],
  })

  expect done.routes() == ["Asha N1 N4"] and done.all_finished()
}

test "a flicker restarts exams where they are" {
  done = sit(small_layout(), Drill { faults: [fault(100, :power_cut, "front", lasts: each(0, 5))] })
  expect done.routes().sorted() == ["Asha N1 N1", "Bilal N2 N2", "Charu N3 N3"]
  expect done.moves.all(move => move.is_restart) and done.all_finished()
}

test "a server's crash pauses its room, and the pause is credited" {
  done = sit(small_layout(), Drill { faults: [fault(100, :server_crash, "North", lasts: 75)] })
  expect done.moves.is_empty() and done.all_finished()
  expect done.outcomes[..3].all(outcome => 60_000 <= outcome.credited <= 64_200)
}

test "a replacement that dies during the walk leads to another move" {
  done = sit(small_layout(), Drill {
    faults: [fault(100, :desk_crash, "N1"), fault(130, :power_cut, "middle")],
  })

  expect done.routes() == ["Asha N1 N4", "Asha N4 N7"]
  expect done.moves[0].resumed is none and done.all_finished()
}

test "one candidate's two moves, restart and pause are each credited, and add up" {
  faults = [
    fault(40, :desk_crash, "N1"),
    fault(120, :desk_crash, "N4", lasts: 6),
    fault(160, :server_crash, "North", lasts: 75),
    fault(270, :desk_unplugged, "N4"),
  ]

  done = sit(small_layout(), Drill { faults }, each(1..=5))
  moves = done.moves.filter(move => move.candidate == 0)
  expect done.routes() == ["Asha N1 N4", "Asha N4 N4", "Asha N4 N7"] and done.all_finished()

  // Her last save before each fault is at most a report's interval, and its journey, before it.
  var credited = 0
  for number, struck_at in [40_000, 120_000, 270_000] {
    resumed = moves[number].resumed else panic("she resumes each time")
    expect struck_at - 2020 <= resumed.at - resumed.credited <= struck_at
    credited += resumed.credited
  }

  // The rest is the pause, from her lease's end until she's next answered, and a few round trips.
  expect 60_000 <= done.outcomes[0].credited - credited <= 64_200
}

test "with no suitable desk, a candidate waits with the clock stopped" {
  lost = [fault(100, :desk_crash, "N3")]
  waited =
    sit(small_layout(), Drill { faults: lost + [fault(0, :room_cut_off, "South", lasts: 1000)] })
  expect waited.routes() == ["Charu N3 S2"] and waited.all_finished()
  expect waited.outcomes[2].credited > 1_000_000

  stranded = sit(small_layout(), Drill { faults: lost + [fault(0, :desk_crash, "S2")] })
  expect stranded.routes() == ["Charu N3 nowhere"]
  expect stranded.finishers() == [true, true, false, true]
  expect 97_800 <= stranded.outcomes[2].kept.used <= 100_000
}

test "a spare beside someone with the same variant is passed over, however that's spelled" {
  desks: List<Place> = [
    place("H1", 1, 1, "front"),
    place("H2", 3, 3, "back"),
    place("H3", 2, 2, "middle"),
    place("H4", 2, 7, "middle"),
  ]
  layout = Layout {
    rooms: [Room { name: "Hall", desks }],
    candidates: [entry("Asha", "A", "H1"), entry("Ben", "a ", "H2")],
  }

  expect finish(layout, Drill { faults: [fault(300, :desk_crash, "H2")] }).routes() == ["Ben H2 H4"]
}

test "the new desk is the nearest on a circuit where none has failed" {
  desks: List<Place> = [
    h2,
    place("H3", 1, 4, "front"),
    place("H4", 5, 3, "back"),
    place("H5", 3, 3, "back"),
  ]
  layout = Layout { rooms: [Room { name: "Hall", desks }], candidates: [entry("Ben", "B", "H2")] }
  expect finish(layout, Drill { faults: [fault(300, :desk_crash, "H2")] }).routes() == ["Ben H2 H5"]
}
