// Every run here is also watched by the observer, which fails it if a rule is broken.
import ./drill { Conditions, Fault, Kind }
import ./fixtures {
  center_of, fault, hall_and_lab, small_center, spots_plan, with_standby, with_wait,
}
import ./layouts { Layout, Spot, far_apart, small_plan }
import ./observer { BrokenRule }

fn run_faults(faults: [Fault], seed: Int = 1) -> Run {
  run(small_center(), Drill { faults: copy faults }, seed)
}

// Each move as "Asha N1 N4", in the candidates' order.
fn Run.routes(self) -> List<Text> {
  center = small_center()
  @moves.sorted_by(move => move.candidate).map(move => {
    to = move.to.map(id => center.place(id).name) else "nowhere"
    "{center.entrants[move.candidate].name} {center.place(move.from).name} {to}"
  })
}

fn Run.finishers(self) -> List<Bool> { @outcomes.map(outcome => outcome.is_finished) }

fn Run.all_finished(self) -> Bool { not @finishers().has(false) }

test "a network that loses everything ends the run with nobody charged" {
  done = run(small_center(), Drill { network: Conditions { loss_percent: 100 } }, 1)
  expect done.ended_at == max_idle_time
  expect done.outcomes.all(outcome => not outcome.is_finished and outcome.kept.used == 0)
}

test "a seed repeats its run" {
  script = Drill {
    network: Conditions { loss_percent: 30 },
    faults: [fault(50, :power_cut, "front")],
  }

  expect run(small_center(), script, 5) == run(small_center(), script, 5)
  expect run(small_center(), script, 5) != run(small_center(), script, 6)
}

fn World.run_until(edit self, end: Millis) {
  while @now < end {
    (at, event) = @agenda.next() else panic("the servers' next tick is always on the agenda")
    @now = at
    @handle(event)
  }
}

// An exam that's under way, for the tests in exams/ that look at one as it runs.
pub type Running { world: World }

pub fn Running.new(layout: Layout, script: Drill, seed: Int) -> Running {
  Running { world: World(layout.plan(), script, seed) }
}

pub fn Running.run_until(edit self, end: Millis) { @world.run_until(end) }

pub fn Running.now(self) -> Millis { @world.now }

pub fn Running.takeovers(self) -> [Takeover] { @world.takeovers }

pub fn Running.has_ended(self) -> Bool { @world.unfinished == 0 }

pub fn Running.wind_up(self) -> Run { @world.wind_up() }

pub fn Running.kill_server(edit self, host: Int) { @world.handle(:breaks(:server(host))) }

pub fn Running.is_paused(self, id: DeskId) -> Bool {
  @world.desks[id.room][id.desk].node.screen()?.mode == :paused
}

pub fn Running.duty(self, room: Int) -> Duty {
  :paired(_, duty) = @world.services[room] else panic("the room has a standby")
  duty
}

pub fn Running.center(self) -> read Plan { @world.center }

pub fn Running.moves(self) -> [Move] { @world.observer.moves }

pub fn Running.ledger(self, room: Int) -> read Ledger { @world.services[room].ledger() }

test "a run is failed if the auditor doesn't bear out its credits" {
  var world = World(small_center(), Drill { faults: [fault(50, :desk_crash, "N1")] }, 1)
  world.run_until(200_000)
  expect world.wind_up() succeeds

  world.auditor = Auditor(4)
  expect world.wind_up() fails BrokenRule { candidate: 0, breach: :credit_wrong, .. }
}

// The north server loses its disk, and goes on from this one.
fn World.swap_disk(edit self, disk: Ledger) {
  @services[0] = :single(Server(disk))
  @servers_started_at[0] = @now
}

test "a run is stopped if a move brings back an old sheet" {
  center = small_center()
  var world = World(center, Drill { faults: [fault(200, :desk_crash, "N1")] }, 1)
  world.run_until(201_000)
  world.swap_disk(center.opening_ledgers[0])
  expect world.run_until(400_000) fails BrokenRule { candidate: 0, breach: :answer_lost, .. }
}

test "a run is stopped if a server takes someone from a desk that's still working" {
  var world = World(small_center(), Drill {}, 1)
  world.run_until(100_000)
  world.servers_started_at[0] -= 60_000
  expect world.step_server(Post { room: 0, host: 0 }, :timer) fails BrokenRule {
    breach: :second_desk,
    ..,
  }
}

test "a run is stopped if a server has an allowance that isn't the plan's" {
  var world = World(small_center(), Drill {}, 1)
  world.swap_disk(Plan.read(small_plan.replace(`, "extra_minutes": 2`, "")).opening_ledgers[0])
  expect world.run_until(1000) fails BrokenRule { candidate: 2, breach: :allowance_wrong, .. }
}

test "a run is stopped if a server has forgotten someone's needs" {
  var world = World(small_center(), Drill { faults: [fault(10, :desk_crash, "N3")] }, 1)
  world.swap_disk(Plan.read(small_plan.replace(`"needs": ["wheelchair"], `, "")).opening_ledgers[0])
  expect world.run_until(60_000) fails BrokenRule { candidate: 2, breach: :needs_unmet, .. }
}

test "a run is stopped if a server takes an access desk for a plain one" {
  faults: List<Fault> = [fault(10, :desk_crash, "S1")]
  var world = World(small_center(), Drill { faults }, 1)
  disk = Plan.read(small_plan.replace(`"needs": ["wheelchair"], `, "")).opening_ledgers[1]
  world.services[1] = :single(Server(disk))
  expect world.run_until(60_000) fails BrokenRule { candidate: 3, breach: :access_too_soon, .. }
}

test "a run is stopped if a server doesn't keep to the plan's wait" {
  center = Plan.read(with_wait(small_plan, 120))
  var world = World(center, Drill { faults: [fault(10, :desk_crash, "N1")] }, 1)
  world.swap_disk(Plan.read(with_wait(small_plan, 100)).opening_ledgers[0])
  expect world.run_until(200_000) fails BrokenRule { candidate: 0, breach: :moved_too_soon, .. }
}

// C0 is the only candidate, at D0. The next room has two spares.
fn moves_near_restart(wait: Int, faults: [Fault], seed: Int) -> List<Move> {
  spares = List.filled(2, Spot { room: 1, is_spare: true })
  center = Plan.read(with_wait(spots_plan([Spot { room: 0 }] + spares), wait))
  run(center, Drill { network: Conditions { repeat_percent: 5 }, faults: copy faults }, seed).moves
}

test "nobody is sent to a spare that lost its power as its server restarted" {
  faults = [
    fault(300, :desk_crash, "D0"),
    fault(1200, :power_cut, "D1", lasts: 400),
    fault(1200, :server_crash, "R1", lasts: 5),
  ]

  [move] = moves_near_restart(900, faults, each(1..=40)) else panic("there's one move")
  expect move.to == DeskId { room: 1, desk: 1 }
  expect move.resumed is some(resumed) and resumed.at < 1_350_000
}

test "nobody is sent back to their own desk, if it died as their server restarted" {
  faults = [fault(300, :power_cut, "D0"), fault(300, :server_crash, "R0", lasts: 5)]
  expect moves_near_restart(120, faults, each(1..=100)).map(move => move.to?.room else 0) == [1]
}

// The server seats C0 at D1 at second 122, but can't reach its standby, and holds that back.
test "a seating that was held back doesn't send anyone to a desk that died with the server" {
  spares = List.filled(2, Spot { room: 0, is_spare: true })
  plan = spots_plan([Spot { room: 0 }] + spares + [Spot { room: 1, is_spare: true }])
  faults = [
    fault(100, :desk_crash, "D0"),
    fault(121, :room_cut_off, "R0"),
    fault(125, :desk_crash, "D1"),
    fault(125, :server_crash, "R0", lasts: 5),
  ]

  done = run(Plan.read(with_standby(plan, "R0", "R1")), Drill { faults }, 1)
  expect done.moves.map(move => move.to?.desk else 0) == [2] and done.all_finished()
}

// C0 loses their desk at second 100. Soon afterwards some spares die, and so does a server.
data Outage {
  wait: OutageSecond,
  has_standby: Bool,
  is_slow: Bool,
  dead_spares: [Bool; 3],
  room: OutageRoom,
  at: OutageSecond,
  lasts: OutageSecond,
}

type OutageRoom = Int where 0 <= it <= 1
type OutageSecond = Int where 0 <= it <= 70

test "however late the old reports come, nobody is sent to a desk that died with its server" (
  outage: Outage,
  seed: Int,
) {
  set_time_limit(120s)
  spares = [0, 1, 1].map(room => Spot { room, is_spare: true })
  var plan = with_wait(spots_plan([Spot { room: 0 }] + spares), outage.wait)
  if outage.has_standby {
    plan = with_standby(with_standby(plan, "R0", "R1"), "R1", "R0")
  }

  var faults: List<Fault> = [fault(100, :desk_crash, "D0", 200)]
  for number, is_dead in outage.dead_spares {
    if is_dead {
      faults.push(fault(100 + outage.at, :desk_crash, "D{number + 1}", 200))
    }
  }

  faults.push(fault(100 + outage.at, :server_crash, "R{outage.room}", outage.lasts))
  network = Conditions { repeat_percent: 50, max_delay_ms: if outage.is_slow { 3000 } else { 20 } }
  expect run(Plan.read(plan), Drill { network, faults }, seed).all_finished()
}
