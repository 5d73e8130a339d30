// The proof would be worth little if a Link never got as far as a working desk.
import ./fixtures { north }

// The newest report gets through, and so does its reply.
fn Link.exchange(edit self) {
  @deliver_report(@reports.size - 1)
  @deliver_reply(@replies.size - 1)
}

fn asha_at_work() -> Link {
  var link = Link(north(), 0)
  link.use_desk(:timer)
  link.exchange()
  link.use_desk(:sign_in(0))
  link
}

// Lets the time pass, and wakes both machines.
fn Link.idle(edit self, time: Size) {
  @let_time_pass(time)
  @use_desk(:timer)
  @use_server(:timer)
}

fn Link.is_seated(self) -> Bool { @server.ledger.records[0].custody == :seated(0) }

test "a desk that's cut off stops before it's given up, and old packets don't start it again" {
  var link = asha_at_work()
  link.idle(14_999)
  expect link.screen()?.mode == :working
  link.idle(1)
  expect link.screen()?.mode == :paused and link.is_seated()

  link.idle(5000)
  expect not link.is_seated()
  link.deliver_reply(0)
  expect link.screen()?.mode == :paused
  link.exchange()
  expect link.screen() is none
}

test "a server that restarts waits out the lease that it has forgotten" {
  var link = asha_at_work()
  link.idle(14_000)
  link.exchange()
  link.restart_server()
  link.idle(14_999)
  expect link.screen()?.mode == :working and link.is_seated()
}

test "a desk that restarts ignores its old replies, and then reloads the exam" {
  var link = asha_at_work()
  link.restart_desk()
  link.deliver_reply(0)
  expect link.screen() is none
  link.exchange()
  expect link.screen()?.mode == :awaiting_sign_in
}

test "an answer that's shown as saved outlives both machines" {
  var link = asha_at_work()
  link.use_desk(:answer(0, :c))
  link.idle(2000)
  link.exchange()
  saved = link.screen()?.answers[0]
  expect saved == desk.ShownAnswer { choice: :c, is_saved: true }

  link.use_desk(:answer(0, :d))
  link.restart_server()
  link.restart_desk()
  link.use_desk(:timer)
  link.exchange()
  expect link.screen()?.answers[0] == saved
}

test "a desk whose saves are all lost gets just 15 seconds ahead of the disk" {
  var link = asha_at_work()
  link.idle(4000)
  link.exchange()
  for _ in 0..9 {
    link.idle(2000)
    link.deliver_reply(1)
  }

  expect link.screen()?.used == 19_000 and link.server.ledger.records[0].sheet.used == 4000
}
