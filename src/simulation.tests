// How a run ends, and that it fails if it goes wrong. The tests of whole exams are in exams/.
import ./drill { Conditions, Fault }
import ./fixtures { fault, small_center }
import ./layouts { Layout, small_layout }
import ./observer { BrokenRule }

fn World.run_until(edit self, end: Millis) {
  while @now < end {
    (at, event) = @agenda.next() else panic("the servers' next tick is always on the agenda")
    @now = at
    @handle(event)
  }
}

// An exam that's under way, for the tests in exams/ that look at one as it runs.
pub type Running { world: World }

pub fn Running.new(layout: Layout, script: Drill, seed: Int) -> Running {
  Running { world: World(layout.plan(), script, seed) }
}

pub fn Running.run_until(edit self, end: Millis) { @world.run_until(end) }

pub fn Running.now(self) -> Millis { @world.now }

pub fn Running.takeovers(self) -> [Takeover] { @world.takeovers }

pub fn Running.has_ended(self) -> Bool { @world.unfinished == 0 }

pub fn Running.wind_up(self) -> Run { @world.wind_up() }

pub fn Running.kill_server(edit self, host: Int) { @world.handle(:breaks(:server(host))) }

pub fn Running.is_paused(self, id: DeskId) -> Bool {
  @world.desks[id.room][id.desk].node.screen()?.mode == :paused
}

pub fn Running.duty(self, room: Int) -> Duty {
  :paired(_, duty) = @world.services[room] else panic("the room has a standby")
  duty
}

pub fn Running.center(self) -> read Plan { @world.center }

pub fn Running.moves(self) -> [Move] { @world.observer.moves }

pub fn Running.ledger(self, room: Int) -> read Ledger { @world.services[room].ledger() }

test "a network that loses everything ends the run with nobody charged" {
  done = run(small_center(), Drill { network: Conditions { loss_percent: 100 } }, 1)
  expect done.ended_at == max_idle_time
  expect done.outcomes.all(outcome => not outcome.is_finished and outcome.kept.used == 0)
}

test "a seed repeats its run" {
  script = Drill {
    network: Conditions { loss_percent: 30 },
    faults: [fault(50, :power_cut, "front")],
  }

  expect run(small_center(), script, 5) == run(small_center(), script, 5)
  expect run(small_center(), script, 5) != run(small_center(), script, 6)
}

test "a run is failed if the auditor doesn't bear out its credits" {
  var world = World(small_center(), Drill { faults: [fault(50, :desk_crash, "N1")] }, 1)
  world.run_until(200_000)
  expect world.wind_up() succeeds

  world.auditor = Auditor(4)
  expect world.wind_up() fails BrokenRule { candidate: 0, breach: :credit_wrong, .. }
}

// The north server loses its disk, and goes on from this one.
fn World.swap_disk(edit self, disk: Ledger) {
  @services[0] = :single(Server(disk))
  @servers_started_at[0] = @now
}

test "a run is stopped if a move brings back an old sheet" {
  center = small_center()
  var world = World(center, Drill { faults: [fault(200, :desk_crash, "N1")] }, 1)
  world.run_until(201_000)
  world.swap_disk(center.opening_ledgers[0])
  expect world.run_until(400_000) fails BrokenRule { candidate: 0, breach: :answer_lost, .. }
}

test "a run is stopped if a server takes someone from a desk that's still working" {
  var world = World(small_center(), Drill {}, 1)
  world.run_until(100_000)
  world.servers_started_at[0] -= 60_000
  expect world.step_server(Post { room: 0, host: 0 }, :timer) fails BrokenRule {
    breach: :second_desk,
    ..,
  }
}

test "a run is stopped if a server has an allowance that isn't the plan's" {
  var world = World(small_center(), Drill {}, 1)
  var layout = small_layout()
  layout.candidates[2].extra_minutes = 0
  world.swap_disk(layout.plan().opening_ledgers[0])
  expect world.run_until(1000) fails BrokenRule { candidate: 2, breach: :allowance_wrong, .. }
}

test "a run is stopped if a server has forgotten someone's needs" {
  var world = World(small_center(), Drill { faults: [fault(10, :desk_crash, "N3")] }, 1)
  world.swap_disk(small_layout().with_needs("Charu", []).plan().opening_ledgers[0])
  expect world.run_until(60_000) fails BrokenRule { candidate: 2, breach: :needs_unmet, .. }
}

test "a run is stopped if a server takes an access desk for a plain one" {
  faults: List<Fault> = [fault(10, :desk_crash, "S1")]
  var world = World(small_center(), Drill { faults }, 1)
  disk = small_layout().with_needs("Charu", []).plan().opening_ledgers[1]
  world.services[1] = :single(Server(disk))
  expect world.run_until(60_000) fails BrokenRule { candidate: 3, breach: :access_too_soon, .. }
}

test "a run is stopped if a server doesn't keep to the plan's wait" {
  center = small_layout().with_wait(120).plan()
  var world = World(center, Drill { faults: [fault(10, :desk_crash, "N1")] }, 1)
  world.swap_disk(small_layout().with_wait(100).plan().opening_ledgers[0])
  expect world.run_until(200_000) fails BrokenRule { candidate: 0, breach: :moved_too_soon, .. }
}
