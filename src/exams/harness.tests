// Runs whole exams for the tests in this folder, which has a file for each topic. Every run is also
// watched by the observer, which fails it if a rule is broken.
import ../drill { Conditions, Drill }
import ../layouts { Layout }
import ../observer { Move, Outcome }
import ../plan { Plan }
import ../sheet { Millis }
import ../simulation { Takeover }
import ../stress { Blow }

// An exam that has been run to its end.
pub data ExamDay {
  center: Plan,
  ended_at: Millis,
  takeovers: List<Takeover>,
  moves: List<Move>,
  outcomes: List<Outcome>,
}

pub fn sit(layout: Layout, script: Drill, seed: Int = 1) -> ExamDay {
  center = layout.plan()
  simulation.Run { ended_at, takeovers, moves, outcomes, .. } =
    take simulation.run(center, script, seed)
  ExamDay { center, ended_at, takeovers, moves, outcomes }
}

// The same, but everyone has to resume after each move, and finish.
pub fn finish(layout: Layout, script: Drill, seed: Int = 1) -> ExamDay {
  done = sit(layout, script, seed)
  expect done.all_finished() and done.moves.all(move => move.resumed is not none)
  done
}

pub fn ExamDay.finishers(self) -> List<Bool> { @outcomes.map(outcome => outcome.is_finished) }

pub fn ExamDay.all_finished(self) -> Bool { not @finishers().has(false) }

// Each move as "Ben H2 L1", in the order that the desks were given up.
pub fn ExamDay.routes(self) -> List<Text> { @moves.map(move => @route(move)) }

// The same with when they resumed, as in "Ben H2 L1 7:26".
pub fn ExamDay.timed_routes(self) -> List<Text> {
  @moves.map(move => {
    second = (move.resumed?.at else panic("everyone resumes")) / 1000
    "{@route(move)} {second / 60}:{(second % 60).zero_pad(2)}"
  })
}

fn ExamDay.route(self, move: Move) -> Text {
  to = move.to.map(id => @center.place(id).name) else "nowhere"
  "{@center.entrants[move.candidate].name} {@center.place(move.from).name} {to}"
}

// Faults that strike close together, and are all over by second 400.
pub data Storm { blows: [BriefBlow; 6], is_lossy: Bool, is_slow: Bool }
pub type BriefBlow = Blow where it.at <= 200 and it.lasts is some(seconds) and seconds <= 200

pub fn Storm.drill(self, layout: Layout) -> Drill {
  center = layout.plan()
  network = Conditions {
    loss_percent: if @is_lossy { 30 } else { 0 },
    repeat_percent: if @is_lossy { 30 } else { 0 },
    max_delay_ms: if @is_slow { 3000 } else { 20 },
  }

  Drill { network, faults: @blows.map(blow => blow.fault(center)) }
}
