// Looks over one candidate's shoulder, with a notebook and a stopwatch of its own, and fails if
// their screen ever breaks a promise. It uses none of the nodes' rules, and they never see it.
import ./desk { Screen }
import ./plan { Section }
import ./sheet { Choice, Millis }

// From NOTES.md. It isn't the protocol's lease, so that a longer lease shows up as a breach.
pub const max_free_time = 15_000

pub table Breach   | text: Str {
  answer_lost      | "an answer is neither the one shown as saved nor a later one"
  section_reopened | "a closed section is open again"
  section_closed   | "a section is closed that the candidate didn't close"
  allowance_wrong  | "time used and time remaining don't add up to the allowance"
  overcharged      | "time was charged with no working desk"
  undercharged     | "too much time at a working desk went uncharged"
  credit_wrong     | "the seconds credited aren't those that went uncharged"
  needs_unmet      | "the desk doesn't meet the candidate's needs"
  access_too_soon  | "an access desk was given within 60 seconds to someone with no needs"
  moved_too_soon   | "another desk was given during the wait for their own"
  dead_desk        | "the desk has been dead since before its server started"
  same_variant     | "the desk adjoins someone with the same variant"
  desk_shared      | "someone else has the desk"
  second_desk      | "the exam is running at a desk that isn't the candidate's"
  custody          | "the exam is in no room's charge, or in two"
}

// `entered` has what the candidate has chosen since `saved` was shown as saved.
data Question { section: Int, saved: Choice? = none, entered: List<Choice?> = [] }

// A stretch of time at a working desk.
data Span { from: Millis, to: Millis }

// What a failure cost a candidate. `stopped_at` is the moment up to which their work was kept.
pub data Setback { stopped_at: Millis, answers_to_redo: Int }

pub type Witness {
  questions: List<Question>,
  allowance: Millis,
  shown_closed: Int = 0,
  asked_closed: Int = 0,

  // The spans are those since the exam was last loaded, when its clock read `used_at_load`.
  used_at_load: Millis = 0,
  spans: List<Span> = [Span { from: 0, to: 0 }],
  pub readonly is_working: Bool = false,
}

// It starts from the plan and not from a server's sheet, which could be wrong from the start.
pub fn Witness.new(sections: [Section], allowance: Millis) -> Witness {
  var questions = List<Question>()
  for number, section in sections {
    questions.grow_by(section.questions, Question { section: number })
  }

  Witness { questions, allowance }
}

// An answer to any section but the open one has to have no effect, so it isn't noted.
pub fn Witness.note_answer(edit self, question: Int, choice: Choice?) {
  if @questions[question].section == @shown_closed { @questions[question].entered.push(choice) }
}

pub fn Witness.note_close(edit self) { @asked_closed = @shown_closed + 1 }

// Stops the stopwatch, as when the desk goes dark.
pub fn Witness.stop(edit self, now: Millis) {
  if @is_working { @spans[@spans.size - 1].to = now }
  @is_working = false
}

// Called whenever the candidate's screen may have changed.
pub fn Witness.watch(edit self, now: Millis, shown: Screen) {
  was_working = @is_working
  @stop(now)
  @is_working = shown.mode == :working
  if @is_working and not was_working { @spans.push(Span { from: now, to: now }) }

  @check(shown)
  if shown.used > @stopwatch() { fail Breach.overcharged }
  if shown.used < @stopwatch() { fail Breach.undercharged }
  @shown_closed = shown.closed
  for number, answer in shown.answers {
    if not answer.is_saved { continue }
    @questions[number].saved = answer.choice
    @questions[number].entered.clear()
  }
}

// Judges what a server kept of the exam.
pub fn Witness.judge(self, kept: Screen) -> Setback {
  @check(kept)
  if kept.used > @stopwatch() { fail Breach.overcharged }
  if kept.used < max(@used_at_load, @stopwatch() - max_free_time) { fail Breach.undercharged }

  var answers_to_redo = 0
  for number, question in @questions {
    if question.entered.last() is some(last) and last != kept.answers[number].choice {
      answers_to_redo += 1
    }
  }

  Setback { stopped_at: @when_clock_reached(kept.used), answers_to_redo }
}

// Judges the first working screen after a move or a restart, and watches on from there.
pub fn Witness.resume(edit self, now: Millis, screen: Screen) -> Setback {
  setback = @judge(screen)
  @used_at_load = screen.used
  @spans = [Span { from: now, to: now }]
  @asked_closed = screen.closed
  @watch(now, screen)
  setback
}

fn Witness.check(self, screen: Screen) {
  if screen.used + screen.remaining != @allowance { fail Breach.allowance_wrong }
  if screen.closed < @shown_closed { fail Breach.section_reopened }
  if screen.closed > @asked_closed { fail Breach.section_closed }
  if screen.answers.size != @questions.size { fail Breach.answer_lost }
  for number, question in @questions {
    choice = screen.answers[number].choice
    if choice != question.saved and not question.entered.has(choice) { fail Breach.answer_lost }
  }
}

fn Witness.stopwatch(self) -> Millis { @used_at_load + @spans.sum(span => span.to - span.from) }

fn Witness.when_clock_reached(self, used: Millis) -> Millis {
  var left = used - @used_at_load
  for span in @spans {
    if left <= span.to - span.from { return span.from + left }
    left -= span.to - span.from
  }

  panic("the stopwatch has reached that time")
}
