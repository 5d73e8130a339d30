// Drives a server by hand, for the tests of its parts in server/.
import ./fixtures { small_center }

fn heartbeat(sent_at: Millis, boot: Int = 0) -> Report {
  Report { boot, term: 0, sent_at, sheet: none }
}

// Runs the server through these seconds, in each of which the `live` desks report.
fn Server.run(edit self, from: Int, to: Int, live: [Int]) -> Outbox {
  var all = Outbox {}
  for second in from..=to {
    report = Report { ..heartbeat(second * 1000), server_boot: @ledger.server_boot }
    for desk in live {
      all.notices += @handle(second * 1000, :report(desk, report)).notices
    }

    ticked = @handle(second * 1000, :timer)
    all.notices += ticked.notices
    all.messages += ticked.messages
  }

  all
}

// Delivers a letter from a room, and returns the answer.
fn Server.ask(edit self, second: Int, room: Int, letter: Letter) -> Letter? {
  [:letter(_, answer)] = @handle(second * 1000, :letter(room, letter)).messages else return none
  answer
}

// By default, they can have any desk by now.
fn seeking(ids: [Int], sought_for: Millis = 60_000) -> Letter {
  :seeking(ids.map(id => Seeker { candidate: small_center().entrants[id].candidate, sought_for }))
}

// Someone from another room, who needs a wheelchair desk.
fn esha(variant: Str) -> Candidate { Candidate { id: 9, variant, needs: ["wheelchair"] } }

fn esha_seeks(variant: Str = "c") -> Letter {
  :seeking([Seeker { candidate: esha(variant), sought_for: 0 }])
}
