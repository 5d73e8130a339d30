import ./desk { Mode }
import ./observer { Resumption }

fn at_desk(desk: Int) -> DeskId { DeskId { room: 0, desk } }

fn clock_at(used: Millis, mode: Mode = :working) -> Screen {
  Screen { candidate: 0, mode, answers: [], closed: 0, used, remaining: 600_000 - used }
}

// The desk pauses from second 16 to 30, and is cut off with 25 seconds on its clock. The exam
// resumes at second 100 from the save that had 15, and runs for 5 more.
fn one_move() -> Auditor {
  var auditor = Auditor(1)
  auditor.see(1000, at_desk(0), clock_at(0))
  auditor.see(16_000, at_desk(0), clock_at(15_000, :paused))
  auditor.see(30_000, at_desk(0), clock_at(15_000))
  auditor.see(40_000, at_desk(0), clock_at(25_000, :paused))
  auditor.hear(:interrupted(0))
  auditor.see(70_000, at_desk(1), clock_at(15_000, :awaiting_sign_in))
  auditor.see(100_000, at_desk(1), clock_at(15_000))
  auditor.see(101_000, at_desk(0), clock_at(25_000, :paused))
  auditor.see(105_000, at_desk(1), clock_at(20_000))
  auditor
}

fn move_with(credited: Millis) -> Move {
  resumed = Resumption { at: 100_000, screen: clock_at(15_000), answers_to_redo: 0, credited }
  Move { candidate: 0, at: 45_000, from: at_desk(0), to: at_desk(1), resumed }
}

fn ending(credited: Millis, used: Millis = 20_000) -> Outcome {
  Outcome { kept: clock_at(used), is_finished: false, credited }
}

test "only the exact credits pass" {
  auditor = one_move()
  expect auditor.check(200_000, [move_with(84_000)], [ending(85_000)]) succeeds

  (moves, outcome): (List<Move>, Outcome) = match each(0..6) {
    0 => ([move_with(each(83_999, 84_001, 70_000))], ending(85_000))
    1 => ([move_with(84_000)], ending(each(84_999, 85_001, 84_000)))
    2 => ([], ending(85_000))
    3 => ([move_with(84_000), move_with(84_000)], ending(85_000))
    4 => ([Move { ..move_with(84_000), resumed: none }], ending(85_000))
    // That time was only ever on the old desk.
    else => ([move_with(84_000)], ending(76_000, used: 25_000))
  }

  expect auditor.check(200_000, moves, [outcome]) fails BrokenRule {
    at: 200_000,
    candidate: 0,
    breach: :credit_wrong,
  }
}
