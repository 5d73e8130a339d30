// The rules that an exam computer follows.
import ./protocol { Exam, Reply, Report, lease, report_interval }
import ./sheet { Choice, Millis, Sheet, carries_on }

pub type Input =
  | timer
  | reply(Reply)
  | sign_in(candidate: Int)
  | answer(question: Int, choice: Choice?)
  | close_section

// The paper is visible, and the clock runs, only while the desk is `working`.
pub type Mode = awaiting_sign_in | working | paused

pub data ShownAnswer { choice: Choice?, is_saved: Bool }

pub data Screen {
  candidate: Int,
  mode: Mode,
  answers: List<ShownAnswer>,
  closed: Int,
  used: Millis,
  remaining: Millis,
}

// One candidate's stay at a desk. `saved` is the latest sheet that the server has sent back.
pub type Sitting {
  pub readonly candidate: Int,
  pub readonly draft: Sheet,
  pub readonly saved: Sheet,
  pub readonly lease_ends: Millis,
  is_signed_in: Bool = false,
}
  claim carries_on(@saved, @draft)

// A close has to be saved before the next section opens. Otherwise a failure could reopen a section
// for someone who has already seen the next one.
fn Sitting.is_working(self, now: Millis) -> Bool {
  // The other claims lean on this, so it's held to what the candidate was promised.
  claim if result {
    @is_signed_in and now < @lease_ends and @draft.used < @draft.allowance
  }

  claim if result { @saved.closed == @draft.closed < @draft.sections }

  @is_signed_in
    and now < @lease_ends
    and @draft.closed == @saved.closed
    and not @draft.is_finished()
}

fn Sitting.run_clock(edit self, from: Millis, to: Millis) {
  require from <= to

  if @is_working(from) { @draft.spend(min(to, @lease_ends) - from) }
}

fn Sitting.confirm(edit self, saved: Sheet, lease_ends: Millis) {
  if saved.follows(@saved) and @draft.follows(saved) { @saved = saved }
  @lease_ends = max(@lease_ends, lease_ends)
}

// `now` is the time of the latest input, counted from the desk's own start.
pub type Desk {
  pub readonly boot: Int,
  pub readonly term: Int = 0,
  pub readonly server_boot: Int = 0,
  pub readonly now: Millis = 0,
  next_report: Millis = 0,
  pub readonly sitting: Sitting? = none,
}

pub fn Desk.new(boot: Int) -> Desk { Desk { boot } }

// Takes one input, and returns the report to send, if one is due.
pub fn Desk.handle(edit self, now: Millis, input: Input) -> Report? {
  require now >= @now

  // A desk's idea of what's saved only ever comes from the server, in a reply to this boot.
  claim if @sitting is some(sitting) {
    (old @sitting is some(was)
        and sitting.saved == was.saved
        and sitting.candidate == was.candidate)
      or (input is :reply(reply)
        and reply.boot == @boot
        and reply.term == @term
        and reply.exam is some(exam)
        and sitting.saved == exam.sheet)
  }

  claim @term >= old @term
  claim if @term == old @term and old @sitting is some(was) {
    @sitting is some(sitting)
      and carries_on(was.saved, sitting.saved)
      // Once its lease has run out, a desk takes no answers and charges no time.
      and (now < was.lease_ends or sitting.draft.answers == was.draft.answers)
      and sitting.draft.used - was.draft.used <= max(min(now, was.lease_ends) - old @now, 0)
  }

  // A new term replaces whatever was on the desk with exactly the server's exam, and shows it to
  // that exam's candidate. Nothing else loads an exam, or clears one.
  claim if input is :reply(reply) and reply.boot == @boot and reply.term > old @term {
    @term == reply.term
      and if reply.exam is some(exam) {
        @sitting is some(sitting)
          and sitting.starts_from(exam)
          and @screen() is some(screen)
          and screen.presents(exam)
      } else {
        @sitting is none
      }
  } else {
    @term == old @term and (@sitting is none) == (old @sitting is none)
  }

  // From then on, the sheet changes only by its own candidate's keys and by their time at work.
  claim if @term == old @term and old @sitting is some(was) and @sitting is some(sitting) {
    sitting.candidate == was.candidate
      and sitting.is_signed_in == (was.is_signed_in or input == :sign_in(was.candidate))
      and carries_on(was.draft, sitting.draft)
      and sitting.draft.used == was.clock_after(old @now, now)
      and obeys(was.draft, sitting.draft, input, was.takes_keys(old @now, now))
  }

  // A report says when it was sent, and carries the whole draft as it was then.
  claim @now == now and @boot == old @boot
  claim if result is some(report) {
    report.boot == @boot
      and report.term == @term
      and report.sent_at == now
      and report.sheet == @sitting?.draft
  }

  // It knows of a server's start only from that server's reply.
  claim @server_boot == old @server_boot
    or (input is :reply(reply) and @server_boot == reply.server_boot)
  claim if result is some(report) { report.server_boot == @server_boot }

  // A lease counts from the sending of the report that was answered, however late the answer comes.
  claim if @sitting is some(sitting) {
    if @term == old @term and old @sitting is some(was) {
      sitting.lease_ends == max(was.lease_ends, @lease_from(input) else was.lease_ends)
    } else {
      @lease_from(input) == sitting.lease_ends
    }
  }

  var has_news = false
  if edit @sitting is some(sitting) {
    was_finished = sitting.draft.is_finished()
    sitting.run_clock(@now, now)
    has_news = sitting.take_key(now, input) or sitting.draft.is_finished() != was_finished
  }

  @now = now
  if input is :reply(reply) { @take_reply(reply) }
  if not has_news and now < @next_report { return none }
  @next_report = now + report_interval
  Report {
    boot: @boot,
    term: @term,
    sent_at: now,
    sheet: @sitting?.draft,
    server_boot: @server_boot,
  }
}

// The end of the lease that this input grants, if it grants one.
spec fn Desk.lease_from(self, input: Input) -> Int? {
  :reply(reply) = input else return none
  if reply.boot != @boot or reply.term != @term or reply.exam is none { return none }
  reply.sent_at + lease
}

spec fn Sitting.starts_from(self, exam: Exam) -> Bool {
  @candidate == exam.candidate
    and @draft == exam.sheet
    and @saved == exam.sheet
    and not @is_signed_in
}

// What a candidate finds at a desk that has just loaded their exam.
spec fn Screen.presents(self, exam: Exam) -> Bool {
  @candidate == exam.candidate
    and @mode == :awaiting_sign_in
    and @closed == exam.sheet.closed
    and @used == exam.sheet.used
    and @remaining == exam.sheet.allowance - exam.sheet.used
    and @answers.size == exam.sheet.answers.size
    and every question, shown in @answers {
      shown.is_saved and shown.choice == exam.sheet.answers[question].choice
    }
}

// The time used at `to`, if the desk's last input was at `from`.
pub spec fn Sitting.clock_after(self, from: Millis, to: Millis) -> Int {
  if not @is_working(from) { return @draft.used }
  min(@draft.used + min(to, @lease_ends) - from, @draft.allowance)
}

spec fn Sitting.takes_keys(self, from: Millis, to: Millis) -> Bool {
  @is_working(to) and @clock_after(from, to) < @draft.allowance
}

// A key that's taken has its whole effect, and nothing else touches an answer or a section.
spec fn obeys(before: Sheet, after: Sheet, input: Input, is_taken: Bool) -> Bool {
  after.closed
      == (if is_taken and input == :close_section { before.closed + 1 } else { before.closed })
    and after.answers.size == before.answers.size
    and every question, was in before.answers {
      if is_taken
          and was.section == before.closed
          and input is :answer(key, choice)
          and key == question {
        after.answers[question].choice == choice
      } else {
        after.answers[question] == was
      }
    }
}

// Returns whether the sheet changed.
fn Sitting.take_key(edit self, now: Millis, input: Input) -> Bool {
  match input {
    :sign_in(candidate) => if candidate == @candidate { @is_signed_in = true }
    :answer(question, choice) => return @is_working(now) and @draft.answer(question, choice)
    :close_section => if @is_working(now) {
      @draft.close_section()
      return true
    }
    :timer | :reply(_) => {}
  }

  false
}

fn Desk.take_reply(edit self, reply: Reply) {
  @server_boot = max(@server_boot, reply.server_boot)
  if reply.boot != @boot or reply.term < @term { return }

  // Counting from when the report was sent means that a reply gains nothing by being late.
  lease_ends = reply.sent_at + lease
  if reply.term > @term {
    @term = reply.term
    @sitting = reply.exam.map(exam => {
      Sitting { candidate: exam.candidate, draft: exam.sheet, saved: exam.sheet, lease_ends }
    })
  } else if edit @sitting is some(sitting) and reply.exam is some(exam) {
    sitting.confirm(exam.sheet, lease_ends)
  }
}

// When the desk next needs a `:timer`: to report, or because its lease or the exam ends.
pub fn Desk.wake_at(self) -> Millis {
  // A screen that shows the paper is redrawn by the time that it has to hide it.
  claim if @sitting is some(sitting) and sitting.is_working(@now) {
    result <= sitting.lease_ends and result <= @now + sitting.draft.remaining()
  }

  if @sitting is some(sitting) and sitting.is_working(@now) {
    return min(@next_report, min(sitting.lease_ends, @now + sitting.draft.remaining()))
  }

  @next_report
}

// A desk with no exam has a blank screen.
pub fn Desk.screen(self) -> Screen? {
  claim (result is none) == (@sitting is none)
  claim if result is some(screen) and @sitting is some(sitting) {
    screen.used + screen.remaining == sitting.saved.allowance
      and screen.closed == sitting.saved.closed
      and every question, shown in screen.answers {
        if shown.is_saved { shown.choice == sitting.saved.answers[question].choice }
      }
  }

  // It's the whole draft, with its own clock, and the paper shows just while the candidate can
  // work.
  claim if result is some(screen) and @sitting is some(sitting) {
    screen.candidate == sitting.candidate
      and screen.used == sitting.draft.used
      and (screen.mode == :working) == sitting.is_working(@now)
      and (screen.mode == :awaiting_sign_in) == not sitting.is_signed_in
      and screen.answers.size == sitting.draft.answers.size
      and every question, answer in sitting.draft.answers {
        screen.answers[question].choice == answer.choice
          and screen.answers[question].is_saved == (answer == sitting.saved.answers[question])
      }
  }

  sitting = try @sitting
  Sitting { draft, saved, .. } = sitting
  answers = List.filled_by(draft.answers.size, question => {
    answer = draft.answers[question]
    ShownAnswer { choice: answer.choice, is_saved: answer == saved.answers[question] }
  })

  mode: Mode = if sitting.is_working(@now) {
    :working
  } else if sitting.is_signed_in {
    :paused
  } else {
    :awaiting_sign_in
  }

  Screen {
    candidate: sitting.candidate,
    mode,
    answers,
    closed: saved.closed,
    used: draft.used,
    remaining: draft.remaining(),
  }
}
