// Decides who in another room's queue is offered a desk in this one.
import ./kept { KeptDesks, Refusals, RoomView }
import ./protocol { Letter, Seeker }

// Goes down that queue, keeps a desk for each who can have one, and returns the letters that tell
// them so. This room's own queue comes first, except for the desks that are kept from it.
pub fn make(edit kept: KeptDesks, room: RoomView, seekers: [Seeker]) -> List<Letter> {
  claim every letter in result { letter is :vacancy(_, _) }

  var trial = copy kept, refusals = Refusals()
  for (id, entry) in room.ledger.queue() {
    if entry.is_waiting_for_own_desk { continue }
    seeker = room.clocks.seeker(room.now, room.ledger.records[id].candidate)
    desk = trial.find(room, seeker, edit refusals) else continue
    trial.offer(room.now, desk, seeker.candidate)
  }

  var vacancies = List<Letter>()
  for seeker in seekers {
    // A late letter can name someone who has come here since.
    if room.ledger.holds(seeker.candidate.id) { continue }
    desk = trial.find(room, seeker, edit refusals) else continue
    trial.offer(room.now, desk, seeker.candidate)
    kept.offer(room.now, desk, seeker.candidate)
    vacancies.push(:vacancy(seeker.candidate.id, room.ledger.seating.is_access(desk)))
  }

  vacancies
}
