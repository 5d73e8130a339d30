import ./fixtures { north, worked_on }

fn saving(sheet: Sheet, boot: Int = 0, term: Int = 1) -> Report {
  Report { boot, term, sent_at: 0, sheet }
}

test "a move carries the newest save, in whatever order the saves arrived" {
  var ledger = north()
  first = worked_on(ledger.records[0].sheet, :a)
  second = worked_on(first, :b)
  for sheet in each([first, second], [second, first]) { _ = ledger.save(0, saving(sheet)) }

  ledger.interrupt(0)
  ledger.seat(0, 6)
  expect ledger.exam_at(0) is none
  expect ledger.exam_at(6) == Exam { candidate: 0, sheet: second }
}

test "a save from before a move or a restart is ignored, even back at the same desk" {
  var ledger = north()
  blank = ledger.records[0].sheet
  if each(true, false) {
    ledger.interrupt(0)
    ledger.seat(0, 0)
  } else {
    ledger.note_restart(0, 1)
  }

  _ = ledger.save(0, saving(worked_on(blank, :a)))
  expect ledger.records[0].sheet == blank
}

test "a finished exam frees its desk" {
  var ledger = north()
  var sheet = copy ledger.records[1].sheet
  sheet.spend(600_000)
  expect ledger.save(1, saving(sheet)) == 1
  expect ledger.records[1].custody == :finished and ledger.exam_at(1) is none
  expect ledger.save(1, saving(sheet)) is none
}

test "the queue puts access needs first, and then the longest wait" {
  var ledger = north()
  for desk in [1, 0, 2] { ledger.interrupt(desk) }
  expect ledger.queue().map(((id, _)) => id) == [2, 1, 0]
}
