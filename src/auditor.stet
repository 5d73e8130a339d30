// Checks the seconds that a run credits. The observer works those out with its witnesses'
// stopwatches. The auditor uses none of that, and goes by when each desk's clock showed each time.
import ./desk { Screen }
import ./observer { BrokenRule, Move, Outcome }
import ./plan { DeskId }
import ./server { Notice }
import ./sheet { Millis }
import ./witness { max_free_time }

// The first moment at which the candidate's clock showed `used`.
data Reading { at: Millis, used: Millis }

// `credited` is none if the exam resumed from a time that its clock hadn't lately shown.
data Credit { at: Millis, credited: Millis? }

data Account {
  // Those since the candidate last resumed, as far back as a failure could set their clock.
  readings: List<Reading> = [Reading { at: 0, used: 0 }],
  worked_at: DeskId? = none,
  is_interrupted: Bool = false,
  credits: List<Credit> = [],
}

fn Account.first_showed(self, used: Millis) -> Millis? {
  @readings.first_where(reading => reading.used == used)?.at
}

pub type Auditor { accounts: List<Account> }

pub fn Auditor.new(candidates: Size) -> Auditor {
  Auditor { accounts: List.filled(candidates, Account {}) }
}

pub fn Auditor.hear(edit self, notice: Notice) {
  if notice is :interrupted(id) | :reloaded(id) {
    @accounts[id].is_interrupted = true
    @accounts[id].worked_at = none
  }
}

// Called with what a desk shows after each of its steps.
pub fn Auditor.see(edit self, now: Millis, desk: DeskId, screen: Screen) {
  edit account = @accounts[screen.candidate]
  if screen.mode == :working { account.worked_at = desk }
  if account.worked_at != desk { return }

  reading = Reading { at: now, used: screen.used }
  if replace(edit account.is_interrupted, false) {
    credited = account.first_showed(screen.used).map(stopped_at => now - stopped_at)
    account.credits.push(Credit { at: now, credited })
    account.readings = [reading]
  } else if account.first_showed(screen.used) is none {
    account.readings.retain(earlier => screen.used - earlier.used <= max_free_time)
    account.readings.push(reading)
  }
}

// Fails unless the moves have each resumption with its exact credit, and the outcomes each total.
pub fn Auditor.check(self, now: Millis, moves: [Move], outcomes: [Outcome]) {
  var reported = List.filled(@accounts.size, List<Credit>())
  for move in moves {
    resumed = move.resumed else continue
    reported[move.candidate].push(Credit { at: resumed.at, credited: resumed.credited })
  }

  for candidate, account in @accounts {
    Outcome { kept, credited, .. } = outcomes[candidate]
    if reported[candidate] != account.credits
        or account.first_showed(kept.used) != kept.used + credited {
      fail BrokenRule { at: now, candidate, breach: :credit_wrong }
    }
  }
}
