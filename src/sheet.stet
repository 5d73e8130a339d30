// A candidate's answer sheet: the answers, the section locks and the exam clock. They travel as one
// value, so a move can't pair the answers of one moment with the clock of another.

pub type Millis = Int
pub type Choice = a | b | c | d

// `version` counts the changes to this answer. It tells an answer that was changed and then changed
// back from one that was never touched.
pub data Answer { section: Int, choice: Choice? = none, version: Int = 0 }

// Sections are taken in order, so the first `closed` are locked and the next one is open.
pub type Sheet {
  pub readonly answers: List<Answer>,
  pub readonly sections: Int,
  pub readonly closed: Int = 0,
  pub readonly allowance: Millis,
  pub readonly used: Millis = 0,
}
  claim 0 <= @closed <= @sections
  claim 0 <= @used <= @allowance
  claim every method { carries_on(old self, self) }

// What any later copy of a sheet owes to an earlier one.
pub spec fn carries_on(earlier: Sheet, later: Sheet) -> Bool {
  later.allowance == earlier.allowance
    and later.used >= earlier.used
    and later.sections == earlier.sections
    and later.closed >= earlier.closed
    and later.answers.size == earlier.answers.size
    and every question, was in earlier.answers {
      now = later.answers[question]
      now == was
        or (was.section >= earlier.closed
          and now.section == was.section
          and now.version > was.version)
    }
}

// The rule holds across any number of saves and moves, since it holds across each.
pub proof fn carries_on_twice(first: Sheet, second: Sheet, third: Sheet) {
  require carries_on(first, second), carries_on(second, third)
  claim carries_on(first, third)
}

// `questions` has the number of questions in each section.
pub fn Sheet.blank(questions: [Size], allowance: Millis) -> Sheet {
  require allowance >= 0
  claim result.allowance == allowance and result.used == 0 and result.closed == 0

  var answers = List<Answer>()
  for section, count in questions { answers.grow_by(count, Answer { section }) }
  Sheet { answers, sections: questions.size, allowance }
}

pub fn Sheet.remaining(self) -> Millis {
  claim result >= 0 and @used + result == @allowance

  @allowance - @used
}

pub fn Sheet.is_finished(self) -> Bool { @closed == @sections or @used == @allowance }

// Returns false if the question isn't in the open section. A choice of none clears the answer.
pub fn Sheet.answer(edit self, question: Int, choice: Choice?) -> Bool {
  claim result
    == (0 <= question < @answers.size
      and @answers[question].section == @closed
      and not @is_finished())
  claim if result { @answers[question].choice == choice }
  claim every other, was in old @answers {
    (result and other == question) or @answers[other] == was
  }

  claim @used == old @used and @closed == old @closed

  was = @answers.get(question) else return false
  if was.section != @closed or @is_finished() { return false }
  @answers[question] = Answer { section: was.section, choice, version: was.version + 1 }
  true
}

pub fn Sheet.close_section(edit self) {
  claim @closed == if (old self).is_finished() { old @closed } else { old @closed + 1 }
  claim @answers == old @answers and @used == old @used

  if not @is_finished() { @closed += 1 }
}

// Runs the clock, which stops when the allowance is spent.
pub fn Sheet.spend(edit self, time: Millis) {
  require time >= 0
  claim @used == min(old @used + time, @allowance)
  claim @answers == old @answers and @closed == old @closed

  @used += min(time, @remaining())
}

// Whether this copy may replace `earlier`. Copies cross the network in any order, and this is what
// keeps an old one from undoing a newer one.
pub fn Sheet.follows(self, earlier: Sheet) -> Bool {
  claim result == carries_on(earlier, self)

  if @allowance != earlier.allowance or @sections != earlier.sections { return false }
  if @used < earlier.used or @closed < earlier.closed { return false }
  if @answers.size != earlier.answers.size { return false }
  for question, was in earlier.answers {
    now = @answers[question]
    if now == was { continue }
    if was.section < earlier.closed or now.section != was.section { return false }
    if now.version <= was.version { return false }
  }

  true
}
