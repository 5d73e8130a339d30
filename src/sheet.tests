fn two_sections() -> Sheet { Sheet.blank([2, 1], 60_000) }

test "only the open section takes answers" {
  var sheet = two_sections()
  expect sheet.answer(0, :a)
  expect not sheet.answer(each(-1, 2, 3), :a)

  sheet.close_section()
  expect not sheet.answer(0, :b)
  expect sheet.answer(2, :c)
  expect sheet.answers.map(answer => answer.choice) == [some(:a), none, some(:c)]

  sheet.close_section()
  expect sheet.is_finished() and sheet.answers.count(answer => answer.choice is not none) == 2
}

test "the clock stops at the allowance, and ends the exam" {
  var sheet = two_sections()
  sheet.spend(59_999)
  expect sheet.remaining() == 1 and not sheet.is_finished()

  sheet.spend(500)
  expect sheet.used == 60_000 and sheet.is_finished()
  expect not sheet.answer(0, :a)
}

test "an answer that was changed back is newer than the change" {
  var sheet = two_sections()
  expect sheet.answer(0, :a) and sheet.answer(0, :b)
  changed = copy sheet
  expect sheet.answer(0, :a)
  expect sheet.follows(changed) and not changed.follows(sheet)
}

test "a copy that changes a closed section is refused, however new it is" {
  var locked = two_sections(), forked = two_sections()
  locked.close_section()
  expect forked.answer(0, :d)
  forked.close_section()
  forked.spend(1000)
  expect not forked.follows(locked)
}
