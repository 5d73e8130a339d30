# Changing Desks Mid-Exam

Simulates a timed practice exam in which computers die, sometimes a row at a time. Desks save to
their room's server over a network that loses, delays and repeats messages. The servers move each
interrupted candidate to a suitable spare desk, in another room if need be, with their answers,
their closed sections and their clock. The report shows every move, the answers recovered and the
seconds credited. Another room's server can stand by, and take a room over if its own server dies.

    stet build
    tmp/main run examples/center.json examples/bad-day.json
    tmp/main stress examples/center.json --runs 20

`run PLAN [DRILL]` runs one exam. A move in its report looks like this, where a dot is a blank answer
and brackets mark a closed section:

    0:25:21  Aarav Meena: Hall A11 -> Lab B23
             resumed at 0:27:26 with 0:24:59 used and 0:45:01 left, 146 s credited
             10 answers recovered: Physics [CBDCCBADBB]  Chemistry ..........  Maths ..........

If any room has a standby, the report also lists each takeover, such as
`0:06:00  Lab's server took over Hall`.

To compare plans, `run --brief` prints only each room's servers in turn, each candidate's last desk and
whether they finished, and a total.

`stress PLAN` runs many exams with random faults. If one breaks a rule or leaves someone unfinished,
it prints that drill and its seed. Both commands take `--seed N`, and a seed always gives the same
result. The exit code is 1 for a broken rule or a failed stress run, 2 for a mistake in the input,
and 3 if output was lost.

## The files
Both are JSON, and a `?` marks a field that can be left out.

**The plan** ([example](examples/center.json))

| Field | Holds |
|-|-|
| `minutes` | The allowance, from 1 to 1,440 |
| `wait_seconds`? | How long a candidate waits for their own desk before they're moved, from 0 to 900. The default is 0, for no wait |
| `sections` | Each has a `name`, and from 1 to 1,000 `questions` |
| `rooms` | Each has a `name` that no other room has, `desks`, a `server_circuit`?, and a `standby`?, which names another room. A server with no circuit has a battery |
| a desk | A `name` that no other desk has, a `row` and a `column` from 1 to a million, a `circuit`, and `access`?, which lists what it offers in your own words. Skip a column to make an aisle |
| `candidates` | Each has a `name` that no other candidate has, a `variant`, a starting `desk`, `needs`? in the same words as `access`, and up to 1,440 `extra_minutes`? |

**The drill** ([example](examples/bad-day.json))

| Field | Holds |
|-|-|
| `network`? | `loss_percent`?, `repeat_percent`? and `max_delay_ms`?, which is 20 by default and at most 60,000. A repeat comes up to a minute late |
| `faults`? | Each has a `kind`, a `target`, the second that it starts `at`, and how many it `lasts`?, each up to a week. With no `lasts`, it never ends |
| a kind | `power_cut` of a circuit, `desk_crash` or `desk_unplugged` of a desk, and `server_crash` or `room_cut_off` (from the other rooms) of a room |

## How it works
- **A desk** ([desk.stet](src/desk.stet)) sends its whole sheet at each change and every 2 seconds.
  It shows as saved only what the server has sent back. It pauses, with the paper hidden and the
  clock stopped, 15 seconds after sending the last report that was answered.
- **A room server** ([server.stet](src/server.stet), [ledger.stet](src/ledger.stet)) gives up a desk
  after 20 seconds of silence, by when that desk has paused. The desk gets a new *term*, so nothing
  that it sends about the old exam counts when it returns.
- **If the plan has a wait,** the candidate waits that long for the desk that was given up, and no other
  is sought for them. They're sent back as soon as it can take them, which the report shows and counts as
  a move, like `Hall H1 -> Hall H1`. The wait is credited. **Its price** is that someone whose desk is dead
  for good sits out the whole wait, and again from the start if their server restarts or is taken over
  meanwhile. The rules on neighbors and access desks hold for their own desk too, and can keep them from it.
- **The new desk** ([seating.stet](src/seating.stet)) is chosen from the working ones that suit. It's
  a plain one if possible, then the one with the least equipment to spare, then one on a circuit where
  the server hasn't seen a desk fail, and then the nearest.
- **An access desk** offers something that a candidate in the plan needs, and any other is *plain*.
  Someone with no needs can have one only 60 seconds after their own desk was given up, and only if it
  suits nobody with needs who is known to be waiting, in any room ([waits.stet](src/waits.stet)).
- **If no desk suits,** the server sends its queue to the other rooms. Each offers the desks that it has,
  from the front of that queue, and keeps them for those candidates ([offers.stet](src/offers.stet)). The
  server gives an exam up to the first room that makes an offer, and repeats the handover until it's
  acknowledged ([protocol.stet](src/protocol.stet)).
- **A standby** ([keeper.stet](src/keeper.stet)) is sent a copy of the room's exams every second, and at
  each close. The serving server holds back all that it has to say until the other has stored it, so the
  two are *in step*. After 12 seconds with no answer it carries on alone, and the other is out of step
  until it catches up. One that's in step takes over after 60 seconds of silence, or at once if the room
  is its own.
- **The clock** resumes from the last save when the candidate signs in at the new desk. All the time in
  between is credited. No node relies on another's time of day.

### What a standby assumes, and its limit
- **It needs the invigilator** ([duty.stet](src/duty.stet)), since servers can't tell a death from a
  cut-off. We assume that the invigilator hears any running server at once, remembers, and answers. They
  remember just who serves the room, whether the other is in step, and which notices they've had, and a
  server asks at each step. The invigilator carries no exams, and can't see whether a server is alive.
- **A server that's out of step never takes over.** If the only good copy is on a dead server, its
  candidates wait with their clocks stopped, as in a room with no standby. So a room doesn't survive
  losing its server for good while its standby has been down or cut off for over 12 seconds, or is still
  catching up.
- **A standby that's cut off from the room it serves gives up that room's desks** after 20 seconds,
  since it can't tell a cut link from dead desks. The remedy is `wait_seconds`: if the link is back within
  the wait, they return to their own desks. With no wait, they go to the spares that it can reach.
- Each save makes two more journeys. With delays of several seconds, candidates are paused much more
  often than with no standby, and the exam can take twice as long.

## What's proved, and what's tested
[NOTES.md](NOTES.md) lists the rules.

**Proved of each node,** for any messages in any order:
- In a room's seating, every desk meets its candidate's needs, no two neighbors have the same variant,
  and nobody has two desks. The invigilator is only sent to the desk that the seating has. The chooser
  finds a desk whenever one that it's allowed to use would suit.
- A server sends someone with no needs to an access desk only when their wait is 60 seconds old. It
  counts from telling the invigilator, from its own restart, or on from the count in a handover, which
  is the sending room's own.
- Nor does it send them to one that would suit someone with needs who is left in its queue, or whom
  another room's queue has named in the last 20 seconds and since the server started.
- If the plan has a wait, giving a desk up begins one for that desk, and nothing else does. It counts from
  telling the invigilator, or from the server's own restart. Until it has run out, the candidate is seated
  at no other desk, named in no queue that's sent to other rooms and handed to none, and their sheet and
  its clock don't change.
- A tick leaves nobody in a wait that has run out, or waiting for a desk of their own that's working, free
  and suits them, unless it's an access desk and they have no needs.
- A desk that loads an exam starts with exactly the answers, closed sections and clock that the server
  sent, and only that exam's candidate can sign in. After that, only keys pressed while it's working
  change the answers or close a section, and the clock runs just while it's working.
- The screen has every answer and the sheet's own time used, which adds up with the time remaining to
  the sheet's allowance. It shows an answer as saved, or a section as closed, only if it's so in a
  sheet from the server.
- A lease counts from the sending of the report that was answered. A desk whose lease has run out takes
  no answers and charges no time.
- A server answers every new report, puts it on record as heard, and replies only with the sheet that's
  on its disk. A save from an old term or an old boot changes no sheet.
- A server takes nobody from a desk that it has on record as heard within a lease's time, unless they've
  finished. Once the desk's silence reaches its limit, the next tick ends its term and tells the
  invigilator, who is never told to interrupt someone whose lease may still be running.
- A server never drops a sheet or sets it back. Closed sections stay closed with their answers, the
  time used never falls, the allowance, needs and variant never change, and an answer is replaced only
  by a later version. For an exam that returns from another room, this is checked as it arrives.
- A handover, first or repeated, carries the saved sheet, the needs and the variant, and the other room
  queues it just as it was sent. It's repeated at each tick until its receipt comes, or the exam returns.
- Nobody is told that they've finished while their saved sheet has both time and a section left.

**Proved of a desk and its server together** ([link.stet](src/link.stet)), however their packets are
lost, delayed or repeated, whenever either restarts, and whatever the other desks and rooms send:
- The desk shows the paper only while the server has that candidate seated there.
- An answer that's shown as saved is on the server's disk, unless a later version of it is. A section
  that's shown as closed is closed there, with the answers that are shown.
- Until the server ends the desk's term, the time used on its disk is never ahead of the desk's, nor
  more than 15 seconds behind. So a failure charges nothing, and gives back at most that.

**Proved of all the rooms together** ([relay.stet](src/relay.stet)), for an exam that starts in one,
however their letters are lost, delayed or repeated, and whenever they restart:
- At most one room is in charge of the exam. It has all the work that any room has saved, with the same
  needs and variant.
- If none is, a room is still handing it to one that hasn't had that handover.
- The check on a returning exam never fails.

**Proved of a room's two servers together** ([pair.stet](src/pair.stet)), however their copies are lost,
delayed or repeated, and whenever either restarts or takes over:
- Work that either has told a desk is saved is on the serving server's disk, unless later work is. That
  disk has the same candidate at that desk, or a later term for it. It has forgotten no handover that
  either has sent or acknowledged.
- All of that is true of the other's disk too, while it's in step. One that's out of step never takes over.
- Only the one that the invigilator has as serving says anything to a desk or another room, or gives a notice.

**Where the proofs stop.** Those three proofs drive the real nodes, but with a model of the network and
not with the simulation. That an exam runs on one desk in the whole center, and keeps its saved work
through any number of moves, follows from the parts above, but no one claim says so. The first two give
each room one server. So across a takeover, the rules on leases, on the 15 seconds, on one room being in
charge and on both kinds of wait are checked in every run, but aren't proved. The proofs don't
rule out a panic, and don't say that anyone is ever seated again or finishes.

**Checked in every run,** yours included, by code that shares none of the nodes' rules:
- An observer ([observer.stet](src/observer.stet), [witness.stet](src/witness.stet)) starts from the
  plan, and follows each screen with its own notebook and stopwatch. It checks rules 1 to 6, 8, 13 and
  14, and stops the run at the first breach. It counts a wait from when the desk was given up, and not again
  from a restart. At the end, it checks that no exam is lost or in two rooms.
- The observer also works out the seconds credited, which isn't proved. An auditor
  ([auditor.stet](src/auditor.stet)) works them out again from the desks' clocks, and fails the run at
  its end if a move's credit or a candidate's total differs by a millisecond.

**Only tested:** that everyone finishes once the faults end, which suitable desk is chosen, the order of
the queue, that an exam changes rooms only for a desk that's on offer to it, the reading of the files, the
simulation itself, and the report. For access desks, so are gathering the plan's needs, telling the other
rooms who is waiting, whom a desk is offered to, and that one isn't left empty for long while someone
waits. For the wait for one's own desk, so are that the desk is kept from others when it comes back, when
an access desk is given back, and what a takeover does to a wait. For a standby, so are the times in
NOTES.md, that it catches up, that the invigilator hears each notice once, and that everyone finishes if a
server dies while the other is in step. The tests put hundreds of random drills past the observer and the
auditor, and make sure that they do fail a run that goes wrong. They also compare the credits with a
second-by-second count, over random series of moves, restarts and pauses.

The proofs and the simulation take it that clocks run at the same rate, that a desk is woken on time and
keeps its boot count, that a server's disk survives a crash, and that the invigilator acts on a server's
notice at once. A three-hour exam for 900 candidates takes about 45 seconds, and up to twice that
if every room has a standby.
