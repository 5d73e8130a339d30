import ./desk { Mode, ShownAnswer }

// A one-minute exam with two sections of one question each. `first` is the first answer.
fn showing(
  used: Millis,
  first: Choice?,
  is_saved: Bool = true,
  closed: Int = 0,
  mode: Mode = :working,
) -> Screen {
  answers = [ShownAnswer { choice: first, is_saved }, ShownAnswer { choice: none, is_saved: true }]
  Screen { candidate: 0, mode, answers, closed, used, remaining: 60_000 - used }
}

// The candidate starts at second 1. A is shown as saved, and then B is still being saved when the
// desk goes dark at second 31.
fn interrupted() -> Witness {
  var witness = Witness(["A", "B"].map(name => Section { name, questions: 1 }), 60_000)
  witness.watch(1000, showing(0, none))
  witness.note_answer(0, :a)
  witness.watch(11_000, showing(10_000, :a))
  witness.note_answer(0, :b)
  witness.watch(30_000, showing(29_000, :b, is_saved: false))
  witness.stop(31_000)
  witness
}

test "a move may bring the saved answer or a later one, and nothing else" {
  witness = interrupted()
  expect witness.judge(showing(28_000, :a)) == Setback { stopped_at: 29_000, answers_to_redo: 1 }
  expect witness.judge(showing(29_000, :b)) == Setback { stopped_at: 30_000, answers_to_redo: 0 }
  expect witness.judge(showing(28_000, each(none, some(:c)))) fails Breach.answer_lost
}

test "a move may give back up to 15 seconds, and may charge nothing" {
  witness = interrupted()
  expect witness.judge(showing(15_000, :a)).stopped_at == 16_000
  expect witness.judge(showing(30_000, :a)).stopped_at == 31_000
  expect witness.judge(showing(14_999, :a)) fails Breach.undercharged
  expect witness.judge(showing(30_001, :a)) fails Breach.overcharged
  expect witness.judge(Screen {
    ..showing(28_000, :a),
    remaining: 31_000,
  }) fails Breach.allowance_wrong
}

test "the clock has to keep pace with a working screen, and stop with a paused one" {
  var witness = interrupted()
  _ = witness.resume(90_000, showing(28_000, :a))
  expect witness.watch(91_000, showing(28_999, :a, mode: :paused)) fails Breach.undercharged
  expect witness.watch(95_000, showing(29_001, :a)) fails Breach.overcharged
}

test "a second failure before any save goes back only to the first move" {
  var witness = interrupted()
  _ = witness.resume(90_000, showing(28_000, :a))
  witness.stop(91_000)
  expect witness.judge(showing(28_000, :a)).stopped_at == 90_000
  expect witness.judge(showing(27_000, :a)) fails Breach.undercharged
  expect witness.judge(showing(28_000, :b)) fails Breach.answer_lost
}

test "a section closes only when asked, and then stays as it was" {
  var witness = interrupted()
  _ = witness.resume(90_000, showing(28_000, :a))
  expect witness.judge(showing(28_000, :a, closed: 1)) fails Breach.section_closed

  witness.note_close()
  witness.watch(90_000, showing(28_000, :a, closed: 1))
  witness.note_answer(0, :d)
  expect witness.judge(showing(28_000, :a)) fails Breach.section_reopened
  expect witness.judge(showing(28_000, :d, closed: 1)) fails Breach.answer_lost
}

test "a screen that leaves out a question has lost its answer" {
  whole = showing(28_000, :a)
  expect interrupted()
    .judge(Screen { ..whole, answers: whole.answers[..1] }) fails Breach.answer_lost
}
