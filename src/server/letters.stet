// Letters from other rooms, and handing exams over to them.
part of server

// Returns the answers to send to that room.
fn Server.take_letter(edit self, now: Millis, letter: Letter, room: Int) -> List<Letter> {
  // A handover is acknowledged only once it's on the disk.
  claim every answer in result {
    if answer is :received(id, hops) {
      @ledger.records.get(id) is some(record) and record.hops >= hops
    }
  }

  // An exam is sent as it was saved, and only by a room that has given it up.
  claim every answer in result {
    if answer is :handover(transfer) { @ledger.is_handing_over(room, transfer) }
  }

  match letter {
    :seeking(queue) => {
      @news.hear_seeking(now, queue)
      @renew_kept_desks(now)
      health = @health(now)
      room_view = RoomView { now, ledger: @ledger, health, clocks: @clocks, news: @news }
      return offers.make(edit @kept, room_view, queue)
    }
    :waiting_for_own_desks(waiters) => @news.hear_waiting(now, waiters)
    :vacancy(id, is_access) => return @answer_vacancy(now, room, id, is_access)
    :declined(id) => @kept.release(id)
    :handover(transfer) => {
      if @ledger.enroll(transfer) {
        @clocks.begin_search(transfer.candidate.id, now - transfer.sought_for)
        @gather(now)
      }

      return [:received(transfer.candidate.id, transfer.hops)]
    }
    :received(id, hops) => @ledger.confirm_handover(id, hops)
  }

  []
}

// Another room has offered this candidate a desk. The exam goes to the first room whose offer is
// wanted, and a repeat of that offer needs no answer.
fn Server.answer_vacancy(
  edit self,
  now: Millis,
  room: Int,
  id: Int,
  is_access: Bool,
) -> List<Letter> {
  record = @ledger.records.get(id) else return []
  if record.custody == :leaving(room) { return [] }
  if record.custody is not :queued(_) or record.custody.awaited_desk() is not none {
    return [:declined(id)]
  }

  // An offer of an access desk can be a late copy, from the last time that one was sought for them.
  seeker = @clocks.seeker(now, record.candidate)
  if is_access and is_too_soon(seeker.candidate, seeker.sought_for) { return [:declined(id)] }

  // A desk in their own room comes first.
  var refusals = Refusals()
  if @kept.find(@view(now, @health(now)), seeker, edit refusals) is not none {
    return [:declined(id)]
  }

  @ledger.hand_over(id, room, seeker.sought_for)
  [:handover(@ledger.records[id].as_transfer())]
}

fn Server.unconfirmed_handovers(self) -> List<Message> {
  claim every message in result {
    message is :letter(room, :handover(transfer)) and @ledger.is_handing_over(room, transfer)
  }

  claim every _, record in @ledger.records {
    if record.custody is :leaving(room) {
      result.has(:letter(room, :handover(record.as_transfer())))
    }
  }

  var messages = List<Message>()
  for _, record in @ledger.records {
    if record.custody is :leaving(room) {
      messages.push(:letter(room, :handover(record.as_transfer())))
    }
  }

  messages
}
