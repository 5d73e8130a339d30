// Follows the whole center from outside the network. It keeps the record of moves for the report,
// checks every seating, and gives each candidate a witness.
import ./desk { Input, Screen, ShownAnswer }
import ./ledger { Ledger }
import ./plan { DeskId, Plan }
import ./server { Notice }
import ./sheet { Millis }
import ./witness { Breach, Witness }

// From NOTES.md. It isn't the servers' own constant, so that a shorter one shows up as a breach.
const access_delay = 60_000

// A rule was broken, which means that the nodes have a bug.
pub data BrokenRule { at: Millis, candidate: Int, breach: Breach }

// The first working screen after a move. `credited` is the time since the last work that was kept.
pub data Resumption { at: Millis, screen: Screen, answers_to_redo: Int, credited: Millis }

// `to` is none until a desk is found, and `resumed` stays none if that desk fails too soon.
pub data Move {
  candidate: Int,
  at: Millis,
  from: DeskId,
  is_restart: Bool = false,
  to: DeskId? = none,
  resumed: Resumption? = none,
}

// When someone with no needs may first have this desk, if it's an access desk.
fn Move.may_have_access_at(self, center: Plan, desk: DeskId) -> Millis {
  @at + access_delay + if desk == @from { 0 } else { center.own_desk_wait }
}

// A candidate's exam as the servers hold it at the end. `credited` is all the time that passed
// without being charged, up to the last work that was kept.
pub data Outcome { kept: Screen, is_finished: Bool, credited: Millis }

// `open_move` is a position in the observer's moves, until the candidate resumes.
data Followed { witness: Witness, desk: DeskId?, open_move: Int? = none }

pub type Observer {
  followed: List<Followed>,
  dead: Set<DeskId> = Set(),
  dead_before_server_start: Set<DeskId> = Set(),
  pub readonly moves: List<Move> = [],
  pub readonly last_worked_at: Millis = 0,
}

pub fn Observer.new(center: Plan) -> Observer {
  followed = center.entrants.map(entrant => {
    Followed { witness: Witness(center.sections, entrant.allowance), desk: entrant.start }
  })

  Observer { followed }
}

pub fn Observer.note_key(edit self, candidate: Int, key: Input) {
  edit witness = @followed[candidate].witness
  match key {
    :answer(question, choice) => witness.note_answer(question, choice)
    :close_section => witness.note_close()
    :timer | :reply(_) | :sign_in(_) => {}
  }
}

// Called with what a desk shows after each of its steps.
pub fn Observer.see(edit self, now: Millis, desk: DeskId, screen: Screen) {
  candidate = screen.candidate
  edit followed = @followed[candidate]
  is_working = screen.mode == :working
  if is_working { @last_worked_at = now }
  {
    if followed.desk != desk {
      if is_working { fail Breach.second_desk }
    } else if followed.open_move is some(move) {
      if not is_working { return }
      setback = followed.witness.resume(now, screen)
      credited = now - setback.stopped_at
      @moves[move].resumed = Resumption {
        at: now,
        screen,
        answers_to_redo: setback.answers_to_redo,
        credited,
      }

      followed.open_move = none
    } else {
      followed.witness.watch(now, screen)
    }
  } catch breach {
    fail BrokenRule { at: now, candidate, breach }
  }
}

pub fn Observer.see_go_dark(edit self, now: Millis, desk: DeskId) {
  @dead.add(desk)
  edit followed = @followed.first_where(each => each.desk == desk) else return
  followed.witness.stop(now)
}

pub fn Observer.see_light_up(edit self, desk: DeskId) {
  _ = @dead.swap_remove(desk)
  _ = @dead_before_server_start.swap_remove(desk)
}

// The room's server has restarted, or another has taken the room over.
pub fn Observer.see_server_start(edit self, room: Int) {
  for desk in @dead {
    if desk.room == room { @dead_before_server_start.add(desk) }
  }
}

pub fn Observer.hear(edit self, center: Plan, now: Millis, room: Int, notice: Notice) {
  candidate = notice.candidate()
  if @objection(center, now, room, notice) is some(breach) {
    fail BrokenRule { at: now, candidate, breach }
  }

  edit followed = @followed[candidate]
  match notice {
    :interrupted(_) => {
      from = followed.desk.take() else panic("only someone with a desk is interrupted")
      followed.open_move = @moves.size
      @moves.push(Move { candidate, at: now, from })
    }
    :reloaded(_) => if followed.open_move is none {
      from = followed.desk else panic("only someone with a desk has it restart")
      followed.open_move = @moves.size
      @moves.push(Move { candidate, at: now, from, is_restart: true, to: from })
    }
    :seated(_, desk) => {
      move = followed.open_move else panic("only someone who was interrupted is seated")
      followed.desk = DeskId { room, desk }
      @moves[move].to = followed.desk
    }
    :finished(_) => followed.desk = none
  }
}

// The seating rules are worked out again here, from the plan and the notices alone.
fn Observer.objection(self, center: Plan, now: Millis, room: Int, notice: Notice) -> Breach? {
  if @followed[notice.candidate()].witness.is_working { return :second_desk }
  :seated(id, desk) = notice else return none
  if @followed[id].desk is not none { return :second_desk }
  if @dead_before_server_start.has(DeskId { room, desk }) { return :dead_desk }

  if @followed[id].open_move is some(move)
      and now - @moves[move].at < center.own_desk_wait
      and @moves[move].from != (DeskId { room, desk }) {
    return :moved_too_soon
  }

  candidate = center.entrants[id].candidate
  place = center.rooms[room].desks[desk]
  if candidate.needs.any(need => not place.access.has(need)) { return :needs_unmet }
  if candidate.needs.is_empty()
      and @followed[id].open_move is some(move)
      and now < @moves[move].may_have_access_at(center, DeskId { room, desk })
      and center.entrants.any(other => other.candidate.needs.any(need => place.access.has(need))) {
    return :access_too_soon
  }

  for other, followed in @followed {
    theirs = followed.desk else continue
    if theirs.room != room { continue }
    if theirs.desk == desk { return :desk_shared }
    near = center.place(theirs)
    is_adjoining = (near.row - place.row).abs() < 2 and (near.column - place.column).abs() < 2
    if is_adjoining and center.entrants[other].candidate.variant == candidate.variant {
      return :same_variant
    }
  }

  none
}

// Judges what the rooms' disks hold for a candidate when the run ends.
pub fn Observer.outcome(self, now: Millis, candidate: Int, ledgers: [Ledger]) -> Outcome {
  {
    records = ledgers.filter_map(ledger => ledger.records.get(candidate).map(record => copy record))
    newest =
      records.max_by(record => (record.hops, record.custody.is_held())) else fail Breach.custody
    if newest.custody is :gone
        or records.count(record => record.custody.is_held()) > Int(newest.custody.is_held()) {
      fail Breach.custody
    }

    sheet = newest.sheet
    kept = Screen {
      candidate,
      mode: :paused,
      answers: sheet.answers.map(answer => ShownAnswer { choice: answer.choice, is_saved: true }),
      closed: sheet.closed,
      used: sheet.used,
      remaining: sheet.remaining(),
    }

    credited = @followed[candidate].witness.judge(kept).stopped_at - sheet.used
    Outcome { kept, is_finished: newest.custody is :finished, credited }
  } catch breach {
    fail BrokenRule { at: now, candidate, breach }
  }
}
