import ./fixtures { small_center }
import ./layouts { small_layout }
import ./protocol { Report, Transfer }

fn north_desk(desk: Int) -> DeskId { DeskId { room: 0, desk } }

// The working screen of Asha, who starts at desk 0, before she has answered anything.
fn asha_at(used: Millis) -> Screen {
  answers = List.filled(10, ShownAnswer { choice: none, is_saved: true })
  Screen { candidate: 0, mode: :working, answers, closed: 0, used, remaining: 600_000 - used }
}

fn breach_of(notices: [Notice]) -> Breach? {
  center = small_center()
  var observer = Observer(center)
  for notice in notices {
    observer.hear(center, 0, 0, notice) catch e { return e.breach }
  }

  none
}

test "a move is credited from the last work that was kept until work resumes" {
  center = small_center()
  var observer = Observer(center)
  observer.see(0, north_desk(0), asha_at(0))
  observer.see_go_dark(10_000, north_desk(0))
  observer.hear(center, 29_000, 0, :interrupted(0))
  observer.hear(center, 32_000, 0, :seated(0, 6))
  observer.see(62_000, north_desk(6), asha_at(9000))

  resumed = Resumption { at: 62_000, screen: asha_at(9000), answers_to_redo: 0, credited: 53_000 }
  expect observer.moves
    == [Move { candidate: 0, at: 29_000, from: north_desk(0), to: north_desk(6), resumed }]

  // Her old desk may come back with her exam on it, but not working.
  observer.see(63_000, north_desk(0), Screen { ..asha_at(10_000), mode: :paused })
  expect observer.see(63_000, north_desk(0), asha_at(10_000)) fails BrokenRule {
    at: 63_000,
    candidate: 0,
    breach: :second_desk,
  }

  expect observer.hear(center, 64_000, 0, :interrupted(0)) fails BrokenRule {
    breach: :second_desk,
    ..,
  }
}

test "a bad seating is a breach" {
  expect breach_of([:interrupted(0), :seated(0, 3)]) is none
  expect breach_of([:interrupted(0), :seated(0, each(4, 5))]) == :same_variant
  expect breach_of([:interrupted(0), :seated(0, 1)]) == :desk_shared
  expect breach_of([:interrupted(2), :seated(2, 8)]) == :needs_unmet
  expect breach_of([:seated(0, 6)]) == :second_desk
}

test "an access desk is a breach within 60 seconds, for someone with no needs" {
  center = small_center()
  var observer = Observer(center)
  observer.hear(center, 5000, 0, :interrupted(0))
  observer.hear(center, 5000, 0, :interrupted(2))
  expect observer.hear(center, 64_999, 1, :seated(0, 1)) fails BrokenRule {
    breach: :access_too_soon,
    ..,
  }

  expect observer.hear(center, 5000, 0, :seated(2, 2)) succeeds
  expect observer.hear(center, 65_000, 1, :seated(0, 1)) succeeds
}

test "for any access desk but their own, the 60 seconds come after the wait" {
  center = small_layout().with_wait(120).plan()
  var observer = Observer(center)
  observer.hear(center, 5000, 0, :interrupted(0))
  expect observer.hear(center, 184_999, 1, :seated(0, 1)) fails BrokenRule {
    breach: :access_too_soon,
    ..,
  }

  expect observer.hear(center, 185_000, 1, :seated(0, 1)) succeeds
}

test "during the wait, any desk but the one that was lost is a breach" {
  center = small_layout().with_wait(120).plan()
  var observer = Observer(center)
  for id in [0, 1] { observer.hear(center, 5000, 0, :interrupted(id)) }
  (room, desk) = each((0, 6), (1, 1))
  expect observer.hear(center, 124_999, room, :seated(1, desk)) fails BrokenRule {
    breach: :moved_too_soon,
    ..,
  }

  expect observer.hear(center, 5000, 0, :seated(0, 0)) succeeds
  expect observer.hear(center, 125_000, 0, :seated(1, 6)) succeeds
}

test "a dead desk is a breach if its room's server has started since it died" {
  center = small_center()
  var observer = Observer(center)
  observer.hear(center, 0, 0, :interrupted(0))
  observer.see_go_dark(0, north_desk(6))
  (room, is_back) = (each(0, 1), each(false, true))
  observer.see_server_start(room)
  if is_back { observer.see_light_up(north_desk(6)) }

  observer.see_go_dark(0, north_desk(6))
  if room == 0 and not is_back {
    expect observer.hear(center, 0, 0, :seated(0, 6)) fails BrokenRule { breach: :dead_desk, .. }
  } else {
    expect observer.hear(center, 0, 0, :seated(0, 6)) succeeds
  }
}

test "an exam has to end up with exactly one room" {
  center = small_center()
  observer = Observer(center)
  var ledgers = copy center.opening_ledgers
  expect observer.outcome(0, 0, ledgers) is Outcome { is_finished: false, credited: 0, .. }
  expect observer.outcome(0, 0, ledgers[1..]) fails BrokenRule { breach: :custody, .. }

  expect ledgers[1].enroll(Transfer { ..ledgers[0].records[0].as_transfer(), hops: 1 })
  expect observer.outcome(0, 0, ledgers) fails BrokenRule { breach: :custody, .. }
}

// A stretch of Asha's exam, in seconds. A failure loses her last `lost` seconds of work, or all
// since she last resumed. A `false_start` is a replacement desk that fails before she can sign in.
type Stage =
  | work(Span)
  | pause(Span)
  | restart(lost: Loss, away: Span)
  | move(lost: Loss, away: Span)
  | false_start(lost: Loss, away: Span)

type Span = Int where 1 <= it <= 40
type Loss = Int where 0 <= it <= 15
type Stages = List<Stage> where it.size <= 14  // Then her time can't run out.

// The plain way to work out a credit: mark each second as charged or not, and count.
data Timeline { is_charged: List<Bool> = [], resumed_at: Int = 0, credits: List<Int> = [] }

fn Timeline.now(self) -> Millis { @is_charged.size * 1000 }

fn Timeline.used(self) -> Millis { @is_charged.count(is_charged => is_charged) * 1000 }

// The second at which her last charged work ended, or she last resumed.
fn Timeline.kept_until(self) -> Int {
  max((@is_charged.find_last_where(is_charged => is_charged) else -1) + 1, @resumed_at)
}

fn Timeline.lose(edit self, seconds: Int) {
  for _ in 0..seconds {
    if @kept_until() > @resumed_at { @is_charged[@kept_until() - 1] = false }
  }
}

fn Timeline.resume(edit self) {
  @credits.push(@is_charged.size - @kept_until())
  @resumed_at = @is_charged.size
}

fn Timeline.total_credit(self) -> Int {
  @is_charged[..@kept_until()].count(is_charged => not is_charged)
}

// Each resumption's credit and the total, in milliseconds.
data Credits { each_move: List<Millis>, total: Millis }

// Shows the stages to an observer, and then ends the run with `lost` seconds unsaved. Returns the
// observer's credits, and the timeline's.
fn play(stages: [Stage], lost: Loss) -> (Credits, Credits) {
  center = small_center()
  var observer = Observer(center), timeline = Timeline {}, desk = 0
  observer.see(0, north_desk(desk), asha_at(0))
  for stage in stages {
    match stage {
      :work(seconds) => timeline.is_charged.grow_by(seconds, true)
      :pause(seconds) => {
        observer.see(timeline.now(), north_desk(desk), Screen {
          ..asha_at(timeline.used()),
          mode: :paused,
        })

        timeline.is_charged.grow_by(seconds, false)
      }
      :restart(unsaved, away) | :move(unsaved, away) | :false_start(unsaved, away) => {
        observer.see_go_dark(timeline.now(), north_desk(desk))
        timeline.lose(unsaved)
        timeline.is_charged.grow_by(away, false)
        for notice in notices_for(stage, edit desk) {
          observer.hear(center, timeline.now(), 0, notice)
        }

        timeline.resume()
      }
    }

    observer.see(timeline.now(), north_desk(desk), asha_at(timeline.used()))
  }

  timeline.lose(lost)
  var ledger = copy center.opening_ledgers[0]
  var sheet = copy ledger.records[0].sheet
  sheet.spend(timeline.used())
  _ = ledger.save(0, Report { boot: 0, term: 1, sent_at: 0, sheet })

  observed = Credits {
    each_move: observer.moves.filter_map(move => move.resumed?.credited),
    total: observer.outcome(timeline.now(), 0, [ledger]).credited,
  }

  counted = Credits {
    each_move: timeline.credits.map(seconds => seconds * 1000),
    total: timeline.total_credit() * 1000,
  }

  (observed, counted)
}

// She goes back and forth between desks 0 and 6.
fn notices_for(stage: Stage, edit desk: Int) -> List<Notice> {
  if stage is :restart(_, _) { return [:reloaded(0)] }
  desk = 6 - desk
  moved: List<Notice> = [:interrupted(0), :seated(0, desk)]
  if stage is :move(_, _) { return moved }
  failed: List<Notice> = [:interrupted(0), :seated(0, 3), :reloaded(0)]
  failed + moved
}

test "each second of several moves, restarts and pauses is credited once" {
  stages: List<Stage> = [
    :work(30),
    :pause(7),
    :work(20),
    :move(lost: 2, away: 40),  // 42, and the pause before it counts only in the total.
    :work(10),
    :pause(9),
    :work(3),
    :restart(lost: 5, away: 6),  // 20, as the work that's lost reaches back past the pause.
    :work(4),
    :false_start(lost: 15, away: 35),  // 39, as only 4 seconds had been worked.
    :work(25),
    :pause(11),
    :work(8),
  ]

  (observed, _) = play(stages, 1)
  expect observed == Credits { each_move: [42_000, 20_000, 39_000], total: 119_000 }
}

test "the credits agree with a count of the uncharged seconds" (stages: Stages, lost: Loss) {
  (observed, counted) = play(stages, lost)
  expect observed == counted
  expect observed.each_move.sum() <= observed.total
}
