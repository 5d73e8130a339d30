# Changing Desks Mid-Exam

Simulates a timed practice exam in which computers die, sometimes a row at a time. Desks save to
their room's server over a network that loses, delays and repeats messages. The servers move each
interrupted candidate to a suitable spare desk, in another room if need be, with their answers,
their closed sections and their clock. The report shows every move, the answers recovered and the
seconds credited. Another room's server can stand by, and take a room over if its own server dies.

    stet build
    tmp/main run examples/center.json examples/bad-day.json
    tmp/main stress examples/center.json --runs 20

`run PLAN [DRILL]` runs one exam. A move in its report looks like this, where a dot is a blank answer
and brackets mark a closed section:

    0:25:21  Aarav Meena: Hall A11 -> Lab B23
             resumed at 0:27:26 with 0:24:59 used and 0:45:01 left, 146 s credited
             10 answers recovered: Physics [CBDCCBADBB]  Chemistry ..........  Maths ..........

If any room has a standby, the report also lists each takeover, such as
`0:06:00  Lab's server took over Hall`.

To compare plans, `run --brief` prints only each room's servers in turn, each candidate's last desk and
whether they finished, and a total.

`stress PLAN` runs many exams with random faults. If one breaks a rule or leaves someone unfinished,
it prints that drill and its seed. Both commands take `--seed N`, and a seed always gives the same
result. The exit code is 1 for a broken rule or a failed stress run, 2 for a mistake in the input,
and 3 if output was lost.

## The files
Both are JSON, and a `?` marks a field that can be left out.

**The plan** ([example](examples/center.json))

| Field | Holds |
|-|-|
| `minutes` | The allowance, from 1 to 1,440 |
| `wait_seconds`? | How long a candidate waits for their own desk before they're moved, from 0 to 900. The default is 0, for no wait |
| `sections` | Each has a `name`, and from 1 to 1,000 `questions` |
| `rooms` | Each has a `name` that no other room has, `desks`, a `server_circuit`?, and a `standby`?, which names another room. A server with no circuit has a battery |
| a desk | A `name` that no other desk has, a `row` and a `column` from 1 to a million, a `circuit`, and `access`?, which lists what it offers in your own words. Skip a column to make an aisle |
| `candidates` | Each has a `name` that no other candidate has, a `variant`, a starting `desk`, `needs`? in the same words as `access`, and up to 1,440 `extra_minutes`? |

**The drill** ([example](examples/bad-day.json))

| Field | Holds |
|-|-|
| `network`? | `loss_percent`?, `repeat_percent`? and `max_delay_ms`?, which is 20 by default and at most 60,000. A repeat comes up to a minute late |
| `faults`? | Each has a `kind`, a `target`, the second that it starts `at`, and how many it `lasts`?, each up to a week. With no `lasts`, it never ends |
| a kind | `power_cut` of a circuit, `desk_crash` or `desk_unplugged` of a desk, and `server_crash` or `room_cut_off` (from the other rooms) of a room |

## How it works
- **A desk** ([desk.stet](src/desk.stet)) sends its whole sheet at each change and every 2 seconds.
  It shows as saved only what the server has sent back. It pauses, with the paper hidden and the
  clock stopped, 15 seconds after sending the last report that was answered.
- **A room server** ([server.stet](src/server.stet), [ledger.stet](src/ledger.stet)) gives up a desk
  after 20 seconds of silence, by when that desk has paused. The desk gets a new *term*, so nothing
  that it sends about the old exam counts when it returns.
- **If the plan has a wait,** the candidate waits that long for the desk that was given up, and no other
  is sought for them. They're sent back as soon as it can take them, which the report shows and counts as
  a move, like `Hall H1 -> Hall H1`. The wait is credited. **Its price** is that someone whose desk is dead
  for good sits out the whole wait, and again from the start if their server restarts or is taken over
  meanwhile. The rules on neighbors and access desks hold for their own desk too, and can keep them from it.
- **The new desk** ([seating.stet](src/seating.stet)) is chosen from the working ones that suit. It's
  a plain one if possible, then the one with the least equipment to spare, then one on a circuit where
  the server hasn't seen a desk fail, and then the nearest.
- **An access desk** offers something that a candidate in the plan needs, and any other is *plain*.
  Someone with no needs can have one only after a plain one has been sought for 60 seconds, which come
  after any wait, and only if it suits nobody with needs who is known to be seeking a desk, in any room
  ([waits.stet](src/waits.stet)). During their wait, they can go back to their own 60 seconds after it
  was given up.
- **While someone with needs waits for their own desk,** one other that suits them is kept *in reserve*
  from those with no needs ([reserves.stet](src/reserves.stet)). It's in their own room if that has one, and
  otherwise each room that hears of them keeps one. It's a spare if possible, and else a desk that someone
  with no needs is waiting to go back to. **Its price** is that a kept desk can stand empty for the whole
  wait, while someone else sits out.
- **A server that has restarted or taken over** counts a desk as working only once that desk has answered
  it, since any other report may be a late copy from a desk that's dead.
- **If no desk suits,** the server sends its queue to the other rooms. Each offers the desks that it has,
  from the front of that queue, and keeps them for those candidates ([offers.stet](src/offers.stet)). The
  server gives an exam up to the first room that makes an offer, and repeats the handover until it's
  acknowledged ([protocol.stet](src/protocol.stet)).
- **A standby** ([keeper.stet](src/keeper.stet)) is sent a copy of the room's exams every second, and at
  each close. The serving server holds back all that it has to say until the other has stored it, so the
  two are *in step*. After 12 seconds with no answer it carries on alone, and the other is out of step
  until it catches up. One that's in step takes over after 60 seconds of silence, or at once if the room
  is its own.
- **The clock** resumes from the last save when the candidate signs in at the new desk. All the time in
  between is credited. No node relies on another's time of day.

### What a standby assumes, and its limit
- **It needs the invigilator** ([duty.stet](src/duty.stet)), since servers can't tell a death from a
  cut-off. We assume that the invigilator hears any running server at once, remembers, and answers. They
  remember just who serves the room, whether the other is in step, and which notices they've had, and a
  server asks at each step. The invigilator carries no exams, and can't see whether a server is alive.
- **A server that's out of step never takes over.** If the only good copy is on a dead server, its
  candidates wait with their clocks stopped, as in a room with no standby. So a room doesn't survive
  losing its server for good while its standby has been down or cut off for over 12 seconds, or is still
  catching up.
- **A standby that's cut off from the room it serves gives up that room's desks** after 20 seconds,
  since it can't tell a cut link from dead desks. The remedy is `wait_seconds`: if the link is back within
  the wait, they return to their own desks. With no wait, they go to the spares that it can reach.
- Each save makes two more journeys. With delays of several seconds, candidates are paused much more
  often than with no standby, and the exam can take twice as long.

## What's proved, and what's tested
[NOTES.md](NOTES.md) lists the rules. A *sheet* is a candidate's answers, closed sections and clock. A desk's
*lease* is the 15 seconds that it may work for after sending a report that's answered. A *tick* is the
check that a server makes every second.

**Proved of each desk and each room server,** for any messages in any order.

Seating:
- In a room's seating, every desk meets its candidate's needs, no two neighbors have the same variant,
  and nobody has two desks. A server sends a candidate only to the desk that its seating has for them.
- Given the desks that may be used, the chooser finds one if any suits. That no desk is left out of
  those without reason is only tested.
- Someone with no needs is sent to an access desk only when they've waited 60 seconds. That counts from
  when their desk was given up, and again from when their wait for it runs out, or from the server's restart.
  If they've changed rooms, it carries on from the last room's count.
- Nor are they sent to one that would suit someone with needs who is waiting in that room, past any wait for
  their own desk, or whom another room has asked it to seat in the last 20 seconds. A restart forgets
  who has asked.
- If it suits someone with needs who is waiting for their own desk, they're sent there only if that leaves
  the room another working desk that suits that candidate. That covers the room's own candidates, and those
  that another room has named in the last 20 seconds. That each has a different desk is only tested.

Waiting for one's own desk:
- If the plan has a wait, giving a desk up begins one, and nothing else does. It counts from then, or from
  the server's restart.
- Until it has run out, the candidate is seated at no other desk, no other room is asked to seat them or
  is handed their exam, and their sheet doesn't change, so it costs them no time.
- Each tick ends the waits that have run out, and leaves nobody waiting for a desk of their own that's
  working, free and suits them. That leaves out an access desk whose candidate has no needs.

At a desk:
- An exam is loaded with exactly the sheet that the server sent, and only its candidate can sign in.
  After that, only keys pressed while the desk is working change an answer or close a section, and the
  clock runs just while it's working.
- The screen has every answer and the time used, which adds up with the time remaining to the allowance.
  It shows an answer as saved, or a section as closed, only if the server has said so.
- A late reply doesn't lengthen a lease. A desk whose lease has run out takes no answers and charges no time.

At a server:
- It notes and answers every new report from a desk, and replies only with the sheet that's on its disk.
  Once it has given a desk up, or heard that it has restarted, nothing that the desk sent before
  changes a sheet.
- It takes nobody from a desk that it has heard within a lease's time, unless they've finished. Once a
  desk has been silent too long, the next tick gives it up and tells the invigilator.
- It never drops a sheet or sets it back. Closed sections stay closed with their answers, the time used
  never falls, the allowance, needs and variant never change, and an answer is replaced only by a later
  version. For an exam that returns from another room, this is checked as it arrives.
- A handover carries the saved sheet, the needs and the variant, and the other room queues it just as it
  was sent. It's repeated at each tick until it's acknowledged, or the exam returns.
- It tells nobody that they've finished while their saved sheet has both time and a section left.

**Proved of a desk and its server together** ([link.stet](src/link.stet)), however their packets are
lost, delayed or repeated, whenever either restarts, and whatever the other desks and rooms send:
- The desk shows the paper only while the server has that candidate seated there.
- An answer that's shown as saved is on the server's disk, unless a later version of it is. A section
  that's shown as closed is closed there, with the answers that are shown.
- The server sends nobody to the desk unless it has run since that server started.
- While the desk has the exam, the time used on the server's disk is never ahead of the desk's, nor
  more than 15 seconds behind. So a failure charges nothing, and gives back at most 15 seconds.

**Proved of all the rooms together** ([relay.stet](src/relay.stet)), however their letters are lost,
delayed or repeated, and whenever they restart:
- At most one room is in charge of an exam. It has all the work that any room has saved, with the same
  needs and variant.
- If none is, a room is still handing it over, and the other room will take it when it arrives.
- The check on a returning exam never fails.

**Proved of a room's two servers together** ([pair.stet](src/pair.stet)), however their copies are lost,
delayed or repeated, and whenever either restarts or takes over:
- Work that either has told a desk is saved is on the serving server's disk, unless later work is. That
  disk has the same candidate at that desk, unless the desk has a newer term.
- That disk has a record of every handover that either has acknowledged. An exam that either has handed
  to another room comes back only by a later handover.
- All of that is true of the other's disk too, while it's in step. One that's out of step never takes over.
- Only the serving one says anything to a desk, another room or the invigilator.

**Where the proofs stop**
- **Less is proved of a room with a standby, even if there's never a takeover.** Its servers decide by the
  rules above, but hold back what they say, and only the last list covers that. So in such a room:
  - It isn't proved that the invigilator is told just what the server decided.
  - The rules on leases, on the 15 seconds, on one room being in charge, on dead desks and on the length of
    both waits are checked in every run, but aren't proved.
  - No run checks that an access desk is kept for someone who needs it, and a takeover forgets who has asked.
- No one claim says that an exam runs on one desk in the whole center, or keeps its saved work through
  any number of moves. That follows from the parts above.
- The three proofs of nodes together use the real nodes, but a model of the network, and not the simulation.
- The proofs don't rule out a panic, and don't say that anyone is ever seated again or finishes.

**Checked in every run,** yours included, by code that shares none of the nodes' rules:
- An observer ([observer.stet](src/observer.stet), [witness.stet](src/witness.stet)) starts from the
  plan, and follows each screen with its own notebook and stopwatch. It checks rules 1 to 6, 8, 10
  and 11, and stops the run at the first breach. It counts a wait from when the desk was given up, and not again
  from a restart. At the end, it checks that no exam is lost or in two rooms.
- The observer also works out the seconds credited, which isn't proved. An auditor
  ([auditor.stet](src/auditor.stet)) works them out again from the desks' clocks, and fails the run at
  its end if a move's credit or a candidate's total differs by a millisecond.

**Only tested**
- That everyone finishes once the faults end, which suitable desk is chosen, the order of the queue, and
  that an exam changes rooms only for a desk that's on offer to it.
- Reading the files, the simulation itself, and the report.
- For access desks: gathering the plan's needs, telling the other rooms who is waiting, whom a desk is
  offered to, which desks are in reserve and that no more are, and that any other isn't left empty for long
  while someone waits.
- For the wait for one's own desk: that the desk is kept from others when it comes back, when an access
  desk is given back, and what a takeover does to a wait.
- For a standby: the times in NOTES.md, that it catches up, that the invigilator hears each notice once,
  that a seating that was still held back is undone by a restart or a takeover, and that everyone
  finishes if a server dies while the other is in step.

The tests put hundreds of random drills past the observer and the auditor, and make sure that they do fail
a run that goes wrong. They also compare the credits with a second-by-second count, over random series of
moves, restarts and pauses.

The proofs and the simulation take it that clocks run at the same rate, that a desk is woken on time and
keeps its boot count, that a server's disk survives a crash, and that the invigilator acts on a server's
notice at once. A three-hour exam for 900 candidates takes up to about 45 seconds, even
with hundreds of them waiting for desks, and up to twice that if every room has a standby. `slow/queues.sh`
checks that such queues don't slow a run of that size much.
