// Runs a drill: the desks and servers, the network between them, and the people at the desks.
import random
import ./agenda { Agenda }
import ./auditor { Auditor }
import ./desk { Desk }
import ./drill { Drill, Part }
import ./duty { Duty, Side }
import ./keeper { Keeper }
import ./ledger { Ledger }
import ./network { Network, Packet, Post, Traffic }
import ./observer { Move, Observer, Outcome }
import ./person { Person }
import ./plan { DeskId, Plan }
import ./protocol { Letter, report_interval }
import ./server { Notice, Outbox, Server, tick_interval }
import ./sheet { Millis }

// Once the drill has nothing more to break or mend, a run ends if nobody can work for this long,
// beyond the wait for their own desks.
const max_idle_time = 600_000

// `by` is the room whose server it is.
pub data Takeover { at: Millis, room: Int, by: Int }

pub data Run {
  ended_at: Millis,
  takeovers: List<Takeover> = [],
  moves: List<Move>,
  outcomes: List<Outcome>,
  traffic: Traffic,
}

type Event =
  | breaks(Part)
  | is_mended(Part)
  | arrives(Packet)
  | desk_wakes(DeskId)
  | servers_tick
  | acts(candidate: Int)

// A node is told the time since its own start, and never the simulation's.
data DeskMachine { node: Desk, started_at: Millis = 0, wakes_at: Millis = 0 }

// A room with a standby has a keeper on each of two servers, in the order of Side's cases.
type Service = single(Server) | paired(keepers: [Keeper; 2], Duty)

type World {
  center: Plan,
  now: Millis = 0,
  agenda: Agenda<Event>,
  rng: random.Rng,
  network: Network,
  desks: List<List<DeskMachine>>,
  services: List<Service>,
  servers_started_at: List<Millis>,
  takeovers: List<Takeover> = [],
  people: List<Person>,
  unfinished: Int,
  observer: Observer,
  auditor: Auditor,
}

// Fails as soon as the observer sees a rule broken, or at the end if a credit is wrong. The same
// seed always gives the same run.
pub fn run(center: Plan, script: Drill, seed: Int) -> Run {
  var world = World(center, script, seed)
  last_change = script.faults.map(fault => fault.ends() else fault.starts()).max() else 0
  idle_limit = center.own_desk_wait + max_idle_time
  while world.unfinished > 0
      and world.now < max(last_change, world.observer.last_worked_at) + idle_limit {
    (at, event) = world.agenda.next() else panic("the servers' next tick is always on the agenda")
    world.now = at
    world.handle(event)
  }

  world.wind_up()
}

fn World.wind_up(self) -> Run {
  ledgers = @services.map(service => copy service.ledger())
  outcomes = @center.entrants.map(entrant => @observer.outcome(@now, entrant.candidate.id, ledgers))
  @auditor.check(@now, @observer.moves, outcomes)
  Run {
    ended_at: @now,
    takeovers: @takeovers,
    moves: @observer.moves,
    outcomes,
    traffic: @network.traffic,
  }
}

// The ledger that counts is the serving server's, even if that's dead.
fn Service.ledger(self) -> read Ledger {
  match self {
    :single(node) => node.ledger
    :paired(keepers, duty) => keepers[Int(duty.serving)].server.ledger
  }
}

fn Service.serving(self) -> Side {
  if self is :paired(_, duty) { duty.serving } else { :own }
}

fn Service.new(center: Plan, room: Int) -> Service {
  ledger = center.opening_ledgers[room]
  if center.standbys[room] is none { return :single(Server(ledger)) }
  :paired([Keeper(:own, ledger), Keeper(:standby, ledger)], Duty())
}

fn World.new(center: Plan, script: Drill, seed: Int) -> World {
  var events = Agenda.new<Event>()
  for fault in script.faults {
    for part in fault.parts(center) {
      events.add(fault.starts(), :breaks(part))
      if fault.ends() is some(end) { events.add(end, :is_mended(part)) }
    }
  }

  events.add(0, :servers_tick)
  for room, layout in center.rooms {
    for id in 0..layout.desks.size { events.add(0, :desk_wakes(DeskId { room, desk: id })) }
  }

  var people = List<Person>()
  for id, entrant in center.entrants {
    people.push(Person(entrant, center.sections, random.stream(seed, 2 + id)))
    events.add(people[id].think(), :acts(id))
  }

  World {
    center,
    agenda: events,
    rng: random.stream(seed, 0),
    network: Network(script.network, random.stream(seed, 1)),
    desks: center.rooms.map(room => List.filled(room.desks.size, DeskMachine { node: Desk(0) })),
    services: List.filled_by(center.rooms.size, room => Service(center, room)),
    servers_started_at: List.filled(center.rooms.size, 0),
    people,
    unfinished: center.entrants.size,
    observer: Observer(center),
    auditor: Auditor(center.entrants.size),
  }
}

fn World.handle(edit self, event: Event) {
  match event {
    :breaks(part) => {
      @network.damage(part)
      if part is :desk(id) { @observer.see_go_dark(@now, id) }
    }
    :is_mended(part) => if @network.mend(part) { @restart(part) }
    :arrives(packet) => if @network.lets_through(packet) { @deliver(packet) }
    :desk_wakes(id) => if @desks[id.room][id.desk].wakes_at == @now { @step_desk(id, :timer) }
    :servers_tick => {
      for room in 0..@services.size {
        for side in Side.all {
          if @post(room, side) is some(post) { @step_server(post, :timer) }
        }
      }

      @agenda.add(@now + tick_interval, :servers_tick)
    }
    :acts(candidate) => {
      @act(candidate)
      @agenda.add(@now + @people[candidate].think(), :acts(candidate))
    }
  }
}

// A desk keeps only its boot count, and a server only its disk.
fn World.restart(edit self, part: Part) {
  match part {
    :desk(id) => {
      edit machine = @desks[id.room][id.desk]
      wakes_at = @now + @rng.below(report_interval)
      machine = DeskMachine { node: Desk(machine.node.boot + 1), started_at: @now, wakes_at }
      @agenda.add(wakes_at, :desk_wakes(id))
      @observer.see_light_up(id)
    }
    :server(host) => {
      @servers_started_at[host] = @now
      for room, edit service in @services {
        if room != host and @center.standbys[room] != host { continue }
        side = side_of(Post { room, host })
        match edit service {
          :single(node) => node.restart()
          :paired(keepers, duty) => keepers[Int(side)].restart(edit duty)
        }

        if service.serving() == side { @observer.see_server_start(room) }
      }
    }
    :cable(_) | :uplink(_) => {}
  }
}

// A room with no standby has only its own server.
fn World.post(self, room: Int, side: Side) -> Post? {
  Post { room, host: if side == :own { room } else { try @center.standbys[room] } }
}

fn side_of(post: Post) -> Side {
  if post.host == post.room { :own } else { :standby }
}

fn World.send(edit self, packet: Packet) {
  for delay in @network.send(packet) { @agenda.add(@now + delay, :arrives(packet)) }
}

fn World.deliver(edit self, packet: Packet) {
  match packet {
    :report(id, host, report) =>
      @step_server(Post { room: id.room, host }, :report(id.desk, report))
    :reply(_, id, reply) => @step_desk(id, :reply(reply))
    :letter(from, to, letter) => @step_server(to, :letter(from.room, letter.value))
    :sync(_, to, sync) => @step_keeper(to, :sync(sync))
  }
}

fn World.step_desk(edit self, id: DeskId, input: desk.Input) {
  if @network.is_broken(:desk(id)) { return }
  edit machine = @desks[id.room][id.desk]
  report = machine.node.handle(@now - machine.started_at, input)
  screen = machine.node.screen()
  wakes_at = machine.started_at + machine.node.wake_at()
  if replace(edit machine.wakes_at, wakes_at) != wakes_at { @agenda.add(wakes_at, :desk_wakes(id)) }
  if report is some(sent) {
    // Neither a desk nor another room knows which server is serving, so they write to both.
    if @center.standbys[id.room] is some(host) { @send(:report(id, host, sent)) }
    @send(:report(id, id.room, sent))
  }

  shown = screen else return
  @observer.see(@now, id, shown)
  @auditor.see(@now, id, shown)
  if shown.mode == :awaiting_sign_in and @people[shown.candidate].seat(@now) == id {
    @step_desk(id, :sign_in(shown.candidate))
  }
}

fn World.step_server(edit self, post: Post, input: server.Input) {
  if @network.is_broken(:server(post.host)) { return }
  if edit @services[post.room] is :single(node) {
    @make_known(post, node.handle(@now - @servers_started_at[post.host], input))
  } else {
    @step_keeper(post, :work(input))
  }
}

fn World.step_keeper(edit self, post: Post, input: keeper.Input) {
  :paired(keepers, duty) =
    edit @services[post.room] else panic("only a room with a standby has keepers")
  side = side_of(post)
  was_serving = duty.serving
  output = keepers[Int(side)].handle(@now - @servers_started_at[post.host], input, edit duty)
  if duty.serving != was_serving {
    @takeovers.push(Takeover { at: @now, room: post.room, by: post.host })
    @observer.see_server_start(post.room)
  }

  @make_known(post, output.released)
  other = @post(post.room, side.other()) else panic("the room has a standby")
  for sync in output.to_other { @send(:sync(post, other, sync)) }
}

fn World.make_known(edit self, from: Post, outbox: Outbox) {
  for notice in outbox.notices { @invigilate(from.room, notice) }
  for message in outbox.messages {
    match message {
      :reply(id, reply) => @send(:reply(from.host, DeskId { room: from.room, desk: id }, reply))
      :letter(to, letter) => @send_letter(from, to, letter)
      :to_other_rooms(letter) => for to in 0..@services.size {
        if to != from.room { @send_letter(from, to, letter) }
      }
    }
  }
}

fn World.send_letter(edit self, from: Post, room: Int, letter: Letter) {
  for side in Side.all {
    if @post(room, side) is some(to) { @send(:letter(from, to, Frozen.of(copy letter))) }
  }
}

fn World.invigilate(edit self, room: Int, notice: Notice) {
  @observer.hear(@center, @now, room, notice)
  @auditor.hear(notice)
  match notice {
    :interrupted(candidate) => @people[candidate].stand_up()
    :seated(candidate, id) => @people[candidate].walk_to(@now, DeskId { room, desk: id })
    :reloaded(_) => {}
    :finished(candidate) => {
      @people[candidate].stand_up()
      @unfinished -= 1
    }
  }
}

fn World.act(edit self, candidate: Int) {
  id = @people[candidate].seat(@now) else return
  if @network.is_broken(:desk(id)) { return }
  screen = @desks[id.room][id.desk].node.screen() else return
  if screen.mode != :working { return }
  key = @people[candidate].press_key(screen, @center.sections)
  @observer.note_key(candidate, key)
  @step_desk(id, key)
}
