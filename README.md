# Changing Desks Mid-Exam

This program lets the staff of an exam center try a seating plan against computer failures. It simulates a
timed exam in which desks die, sometimes a row at a time. Each interrupted candidate is moved to a suitable
spare desk, with their answers, their closed sections and their clock. The report shows every move, the
answers recovered and the seconds credited.

## Running it
You write a *plan* of the center, and a *drill* that says what breaks and when. These commands build the
program, and run the examples of both:

    stet build
    tmp/main run examples/center.json examples/bad-day.json

This is one of the moves in that report. A dot is a blank answer, and brackets mark a closed section.

    0:25:21  Aarav Meena: Hall A11 -> Lab B23
             resumed at 0:27:26 with 0:24:59 used and 0:45:01 left, 146 s credited
             10 answers recovered: Physics [CBDCCBADBB]  Chemistry ..........  Maths ..........

Leave the drill out for a day with no faults. To compare plans, add `--brief`, which prints only who served
each room, each candidate's last desk and whether they finished, and a total.

    tmp/main stress examples/center.json --runs 20

`stress` runs many exams with random faults. If one breaks a rule or leaves someone unfinished, it prints that
drill and its seed. **Each fault that it invents ends within 10 minutes, so it never tries a desk or a server
that's dead for good.** Write a drill for those.

Both commands take `--seed N`, and a seed always gives the same result. The exit code is 1 for a broken rule or
a failed stress run, 2 for a mistake in the input, and 3 if output was lost. A three-hour exam for 900
candidates takes up to about 45 seconds, or twice that if every room has a standby.

## The files
Both are JSON, and a `?` marks a field that can be left out.

**The plan** ([example](examples/center.json))

| Field | Holds |
|-|-|
| `minutes` | The allowance, from 1 to 1,440 |
| `wait_seconds`? | How long a candidate waits for their own desk before they're moved, from 0 to 900. The default is 0, for no wait |
| `sections` | Each has a `name`, and from 1 to 1,000 `questions` |
| `rooms` | Each has a `name` that no other room has, `desks`, a `server_circuit`?, and a `standby`?, which names another room. A server with no circuit has a battery |
| a desk | A `name` that no other desk has, a `row` and a `column` from 1 to a million, a `circuit`, and `access`?, which lists what it offers in your own words. Skip a column to make an aisle |
| `candidates` | Each has a `name` that no other candidate has, a `variant`, a starting `desk`, `needs`? in the same words as `access`, and up to 1,440 `extra_minutes`? |

**The drill** ([example](examples/bad-day.json))

| Field | Holds |
|-|-|
| `network`? | `loss_percent`?, `repeat_percent`? and `max_delay_ms`?, which is 20 by default and at most 60,000. A repeat comes up to a minute late |
| `faults`? | Each has a `kind`, a `target`, the second that it starts `at`, and how many it `lasts`?, each up to a week. With no `lasts`, it never ends |
| a kind | `power_cut` of a circuit, `desk_crash` or `desk_unplugged` of a desk, and `server_crash` or `room_cut_off` (from the other rooms) of a room |

## What happens when something fails
[NOTES.md](NOTES.md) has the numbered rules that must always hold, and the finer points.

**A desk** that can't reach its room's server pauses within 15 seconds, with the paper hidden and the clock
stopped. After 20 seconds of silence the server gives it up, and finds the candidate another, in their own room
if it can. They resume from their last save, and all the time in between is credited.

**The new desk** is a working one that meets their needs, and adjoins nobody with their variant. The server
prefers a plain desk, then the one with the least equipment to spare, then one on a circuit where it hasn't seen
a desk fail, and then the nearest.

**An access desk** offers something that a candidate in the plan needs, and any other desk is *plain*. Someone
with no needs can have one only after a plain one has been sought for 60 seconds, and only if it suits nobody
with needs who is known to be seeking a desk, in any room.

**With `wait_seconds`,** a candidate first waits that long for the desk that was given up, and no other is
sought. They're sent back as soon as it can take them, which the report counts as a move, like
`Hall H1 -> Hall H1`. While someone with needs waits, one other desk that suits them is kept *in reserve* from
those with no needs.

**A standby** is another room's server that keeps a copy of a room's exams. While the copy is good, it's *in
step*, and it takes the room over if the room's own server is silent for 60 seconds. That one takes the room
back when it returns. The report lists each takeover.

### Limits to plan for
- Someone whose desk is dead for good sits out the whole wait, and a reserve can stand empty for as long. Each
  restart or takeover of their server begins an unfinished wait again, however often that happens.
- Each desk that's given up has its own wait, even one that the candidate was still walking to.
- While someone's own desk is down, a candidate with their variant may be seated beside it, and then they can't
  go back.
- A reserve doesn't keep people from the plain desks beside it. Someone with the same variant who sits there
  spoils it, and another is then kept, in any room, if there is one.
- A queue is seated one candidate at a time, each at their own best desk. That can leave people with no desk
  where another arrangement would seat them all, even in an empty room as large as their own.
- Equipment that nobody needs still counts as equipment to spare. Listing it can steer someone to the only desk
  that suits another candidate.
- Each failure can give up to 15 seconds of free time with the paper, and there's no cap on the sum.
- If a room's only good copy is on a dead server, its candidates are left unfinished with their clocks stopped.
  So is anyone who had just taken up that room's offer of a desk, even if their own desk comes back.
- A standby that has been down or cut off for 12 seconds is out of step until it catches up. It doesn't take
  over if the server dies meanwhile.
- A standby that's cut off from the room it serves gives up that room's desks, since it can't tell a cut link
  from dead desks. With a wait that outlasts the cut, people go back to them.
- With a standby, delays of several seconds pause candidates much more often, and the exam can take twice as long.

## How it works
The nodes talk over a simulated network that loses, delays and repeats messages ([protocol.stet](src/protocol.stet)).

- A desk ([desk.stet](src/desk.stet)) sends its answers and clock at each change and every 2 seconds. It shows
  as saved only what the server has sent back.
- A room server ([server.stet](src/server.stet)) saves them on its disk ([ledger.stet](src/ledger.stet)). If it
  has no desk for someone, it asks the other rooms, and hands the exam to the first that offers one.
  [kept.stet](src/kept.stet) has the rules on access desks, and on which desks are kept for whom.
- A room's two servers ([keeper.stet](src/keeper.stet)) hold back what they say until both have stored it. They
  can't tell a death from a cut-off, so the invigilator ([duty.stet](src/duty.stet)) remembers which is serving,
  and whether the other is in step.

## What's proved, and what's tested
**These are proved for rooms with no standby,** however messages are lost, delayed or repeated, and whenever a
machine restarts:
- A candidate's desk meets their needs, and adjoins nobody with their variant. Nobody is sent to a desk that has
  been dead since before its server started, and a desk that stays silent is given up.
- An answer that's shown as saved is on the server's disk, unless a later version is. No server drops saved
  work or reopens a closed section, and a handover carries all of it.
- Time used plus time remaining is the allowance. A failure charges nothing, and gives back at most 15 seconds.
- A desk shows the paper only while its server has that candidate seated there. At most one room is in charge
  of an exam, and if none is, a room is still handing it over.
- Someone with no needs isn't sent to an access desk too soon (rule 8), or to one that rule 9 keeps for someone
  with needs whom the room knows of.
- During a wait, nobody is moved to another desk or charged any time. Each second, the server ends the waits
  that have run out, and sends back those whose own desks work and suit them. That leaves out someone with no
  needs at an access desk.

**Less is proved of a room with a standby.** Its servers decide by the same rules, but hold back what they say.
It's proved that only the serving one speaks for the room, that one that's out of step never takes over, and
that no restart or takeover undoes a save or a handover that either has made known.

The proofs cover a desk with its server ([link.stet](src/link.stet)), the rooms together
([relay.stet](src/relay.stet)) and a room's two servers ([pair.stet](src/pair.stet)), each with a model of the
network. No one claim covers the whole center, and none rules out a panic or says that anyone finishes. They
assume that clocks run at the same rate, that a desk is woken on time and keeps its count of restarts, that a
server's disk survives a crash, and that the invigilator hears, answers and acts at once.

**Every run is checked,** yours included, by code that shares none of the nodes' rules. An
[observer](src/observer.stet) stops it at the first breach of rules 1 to 6, 8, 10 or 11, and checks at the end that no
exam is lost. It counts a wait from when the desk was given up, and not again from a restart. It also works out
the seconds credited, which isn't proved, and an [auditor](src/auditor.stet) checks them to the millisecond.

**The rest is only tested,** partly by hundreds of random drills. That includes:
- that everyone finishes once the faults end, or if a server dies while its standby is in step;
- which suitable desk is chosen, the order of the queue, and that no desk is left empty without reason;
- which desks are offered, reserved or kept for their own candidates, and telling other rooms who is waiting;
- for a room with a standby, rule 9, the timings, catching up, and what a takeover does to waits and notices;
- reading the files, the simulation and the report.

`stet prove` checks the proofs, and `stet test --scripts` runs the tests. `slow/queues.sh` checks that long
queues don't slow a three-hour exam much.
