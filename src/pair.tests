// The proof would be worth little if a Pair never sent its message, or never changed servers.
import ./fixtures { north, worked_on }
import ./protocol { Exam, Reply, Report }

// Asha's save has reached her room's server, and the message is the answer to it.
fn asha_saving() -> Pair {
  sheet = worked_on(north().records[0].sheet, :c)
  reply = Reply { boot: 0, term: 1, sent_at: 0, exam: Exam { candidate: 0, sheet } }
  var pair = Pair(north(), :reply(0, reply))
  pair.use_serving(0, :report(0, Report { boot: 0, term: 1, sent_at: 0, sheet }))
  pair
}

fn Pair.exchange(edit self, now: Millis) {
  @use_serving(now, :timer)
  @deliver_to_other(now, @syncs.size - 1)
  @deliver_to_serving(now, @syncs.size - 1)
}

fn Pair.has_her_answer(self) -> Bool {
  @serving.server.ledger.records[0].sheet.answers[0].choice == :c
}

test "a save that was answered goes to the standby and back, though every old packet comes again" {
  var pair = asha_saving()
  pair.exchange(1000)
  pair.use_other(61_000, :timer)
  expect pair.was_sent and pair.serving.side == :standby and pair.has_her_answer()

  pair.restart_other()
  pair.restart_serving()
  for number in 0..pair.syncs.size { pair.deliver_to_other(0, number) }
  pair.exchange(1000)
  pair.use_other(2000, :timer)
  expect pair.serving.side == :own and pair.has_her_answer()
}

test "a save that was never answered can be lost in a takeover" {
  var pair = asha_saving()
  pair.use_other(60_000, :timer)
  expect not pair.was_sent and not pair.has_her_answer()
}
