import ./protocol { Exam }

// Candidate 7's exam, as the server loads it in answer to a report that was sent at time 0.
fn loading(term: Int = 1) -> Reply {
  Reply {
    boot: 3,
    term,
    sent_at: 0,
    exam: Exam { candidate: 7, sheet: Sheet.blank([2, 1], 60_000) },
  }
}

fn signed_in() -> Desk {
  var desk = Desk(3)
  _ = desk.handle(0, :reply(loading()))
  _ = desk.handle(0, :sign_in(7))
  desk
}

// Gives the desk an input that makes it report, and returns the reply of a server that saved it.
fn Desk.save(edit self, now: Millis, input: Input) -> Reply {
  report = @handle(now, input) else panic("the desk should report")
  exam = report.sheet.map(sheet => Exam { candidate: 7, sheet })
  Reply { boot: report.boot, term: report.term, sent_at: report.sent_at, exam }
}

fn Desk.shown(self) -> Screen { @screen() else panic("the desk should have an exam") }

test "the clock starts when the right candidate signs in" {
  var desk = Desk(3)
  expect desk.screen() is none
  _ = desk.handle(0, :reply(loading()))
  _ = desk.handle(1000, :sign_in(8))
  expect desk.shown().mode == :awaiting_sign_in

  _ = desk.handle(4000, :sign_in(7))
  _ = desk.handle(5000, :timer)
  expect desk.shown() is Screen { mode: :working, used: 1000, remaining: 59_000, .. }
}

test "an answer shows as saved once the server has sent it back" {
  var desk = signed_in()
  reply = desk.save(100, :answer(0, :b))
  expect desk.shown().answers[0] == ShownAnswer { choice: :b, is_saved: false }
  _ = desk.handle(200, :reply(reply))
  expect desk.shown().answers[0] == ShownAnswer { choice: :b, is_saved: true }

  // The server may now hold either, so the old reply says nothing about this answer.
  _ = desk.save(300, :answer(0, :c))
  _ = desk.save(400, :answer(0, :b))
  _ = desk.handle(500, :reply(reply))
  expect desk.shown().answers[0] == ShownAnswer { choice: :b, is_saved: false }
}

test "the next section opens, and the clock goes on, when the close is saved" {
  var desk = signed_in()
  reply = desk.save(100, :close_section)
  expect desk.handle(200, :answer(each(0, 2), :a)) is none
  expect desk.shown() is Screen { mode: :paused, closed: 0, .. }

  _ = desk.handle(900, :reply(reply))
  expect desk.shown() is Screen { mode: :working, closed: 1, used: 100, .. }
}

test "a desk that hears nothing pauses, and only a reply to a recent report restarts it" {
  var desk = signed_in()
  late = desk.save(2000, :timer)
  _ = desk.handle(14_000, :timer)
  expect desk.wake_at() == lease

  recent = desk.save(30_000, :answer(0, :a))
  _ = desk.handle(30_500, :reply(late))
  expect desk.shown() is Screen { mode: :paused, used: 15_000, .. }
  expect desk.shown().answers[0].choice is none

  _ = desk.handle(31_000, :reply(recent))
  expect desk.shown() is Screen { mode: :working, used: 15_000, .. }
}

test "the end of the exam is reported at once" {
  var desk = signed_in()
  for now in [10_000, 20_000, 30_000, 40_000, 50_000, 59_000] {
    reply = desk.save(now, :timer)
    _ = desk.handle(now, :reply(reply))
  }

  expect desk.wake_at() == 60_000
  expect desk.handle(60_000, :timer)?.sheet is some(last) and last.is_finished()
  expect desk.shown() is Screen { mode: :paused, remaining: 0, .. }
}

test "a new term clears the desk, and no old reply brings the exam back" {
  var desk = signed_in()
  _ = desk.handle(100, :reply(Reply { boot: 3, term: 2, sent_at: 0, exam: none }))
  _ = desk.handle(200, :reply(each(loading(), Reply { ..loading(term: 5), boot: 2 })))
  expect desk.screen() is none
}

test "a desk drops one candidate's unsaved work, and shows the next one their own" {
  var desk = signed_in()
  _ = desk.save(100, :answer(1, :d))

  var sheet = Sheet.blank([2, 1], 90_000)
  expect sheet.answer(0, :c)
  sheet.close_section()
  sheet.spend(41_000)
  _ = desk.handle(200, :reply(Reply { ..loading(term: 3), exam: Exam { candidate: 8, sheet } }))
  _ = desk.handle(300, :sign_in(7))
  _ = desk.handle(400, :answer(2, :a))

  answers = [some(Choice.c), none, none].map(choice => ShownAnswer { choice, is_saved: true })
  expect desk.shown() == Screen {
    candidate: 8,
    mode: :awaiting_sign_in,
    answers,
    closed: 1,
    used: 41_000,
    remaining: 49_000,
  }
}
