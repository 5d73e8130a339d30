# Reviews

## 2027-01-09, of 4d902ec
One bug, of speed. I saw no lost answer, wrong clock, bad seating or panic.

**What I tried**
- 12,000 random small centers, with waits, standbys, access needs, faults that never end and bad networks.
  No rule was broken, and everyone finished in the quarter whose faults all ended. For the half with only
  desk faults, a script of my own read the report for anyone moved during their wait, not sent back, or
  left waiting beside a desk that suited. It flagged six. I read four, and each was still walking.
- 400 `stress` runs with a wait and standbys. Faults at second 0, of no length, repeated and end to end.
  Restarts and takeovers during a wait, and a link that returns in the wait's last second.
- Sixteen spellings of `wait_seconds`, look-alike variants, Hindi names, control characters, an empty
  center, extreme seeds, files that were cut short, swapped or piped, and a full disk.
- Centers of up to 900 candidates, in 1 to 30 rooms, with long queues.

### Bug: a run takes minutes when people wait in rooms that leave desks empty between candidates
**Input.** 900 candidates sit a three-hour paper in nine rooms of 200 desks. There are two variants, so
every other row is left empty. After ten minutes the front three rows lose their power for good. This
writes the files for `tmp/main run plan.json drill.json`:

```python
import json
spots = [(y, x) for y in range(1, 11) for x in range(1, 21)]
rooms = [{"name": f"R{r}", "desks": [{"name": f"{r}-{y}-{x}", "row": y, "column": x,
          "circuit": f"row-{y}"} for y, x in spots]} for r in range(9)]
people = [{"name": f"P{r}-{y}-{x}", "variant": "AB"[x % 2], "desk": f"{r}-{y}-{x}"}
          for r in range(9) for y, x in spots if y % 2]
json.dump({"minutes": 180, "sections": [{"name": "Maths", "questions": 90}],
           "rooms": rooms, "candidates": people}, open("plan.json", "w"))
json.dump({"faults": [{"at": 600, "kind": "power_cut", "target": f"row-{y}"} for y in (1, 2, 3)]},
          open("drill.json", "w"))
```

**The right answer** is the report in under a minute or so. README.md gives about 45 seconds for a
three-hour exam of 900, and a dead row is the very case that SPEC.md describes. This plan takes 12 seconds
with no drill, and the drill doesn't quite double the exam's length.

**What it did.** It printed nothing for 362 seconds, and then a report in which all 900 finished. With only
`row-1` cut, it took 218 seconds. One hall of 30 by 30 desks, with 450 candidates seated the same way and
ten rows cut, took 199 seconds, against 8 with no drill. By contrast, 900 candidates in 30 full rooms, ten of
them dark for good, took 18 seconds. `stress` runs 100 exams by default, but I didn't time it on these plans.

### For the owner to decide
README.md or NOTES.md allows each of these, so they aren't bugs. I saw each, and each can hurt someone.
Times in the drills are in seconds.

1. **With a wait, someone who needs a ramp can lose it to someone who doesn't** (NOTES.md's second
   question). The wait is 120, and the only spare is a ramp desk in the Lab. Ben's desk dies for good at 300,
   and Asha's ramp desk at 330. Ben gets the ramp, and Asha waits 51 minutes. With no wait, she gets it and
   resumes in under 3 minutes.
2. **A working desk can stand empty for the whole wait while its own candidate waits for it** (the first
   question). The wait is 900. At 300, Asha's ramp desk dies for good, and Ben's, which has a ramp that he
   doesn't need, goes down for 30. Both sit out 16 minutes. Then she gets his desk, and he's moved. With a
   wait of 45, Ben is sent to another room though his desk was back after 25 and nobody else wanted it.
3. **A newcomer can block someone's return during their wait.** The wait is 120. Asha's desk is down from
   400 to 460, and at about 440 Ben, who has her variant, is moved to the spare beside it. With no other
   spare she waits 48 minutes for a one-minute fault. Ben would have had that wait otherwise.
4. **Someone can be stranded by a room that they never reached.** Asha's desk is down from 300 to 360. The
   Lab offers a desk, and its server, which has no standby, dies for good at 324. She never finishes, though
   her own desk and server work. The report says only "no desk was found", and doesn't name the Lab.
5. **A standby doesn't help if the link failed just before the server.** The Hall is cut off from 300 to 315,
   and its server dies for good at 314. There's no takeover, and nobody in the Hall finishes.
6. **Restarts can stretch a wait without limit.** With a wait of 900, four one-second server crashes, 800
   apart, kept someone whose desk was dead from a working spare for 69 minutes.
7. **Free time has no cap.** Unplugging a desk for 14 seconds and then restarting it, once a minute, earned
   21 minutes of credit in a one-hour exam. The desk goes on showing the paper while it's unplugged.

## 2027-01-09, a second review, of 9417539
Two bugs in which desk someone is sent to, both seen with a wait. I saw no lost answer, wrong clock, seating
against rule 5, or panic. The code hasn't changed since the review above, so its slow case is still open.

**What I tried,** mostly where that review didn't look
- 3,000 random centers with no wait, against the program from before the wait (25020d5). Every report was the same.
- 8,000 centers with exams as short as a minute, dozens of overlapping faults, parts that fail over and over,
  and up to 95% loss, 100% repeats and a minute's delay. No rule was broken, and everyone finished in the half
  with a usable network and faults that ended. 20,000 `stress` exams, on 800 plans, passed too.
- 4,300 centers against the standby's promises: that server faults alone move nobody, the 90 seconds, the
  20 seconds (to within 2), and a minute an hour at 20% loss. All held.
- 6,000 reports with desk and server faults together, read by a script for rule 9, the queue's order, desks left
  empty and sums that don't add up. It flagged none. It skips about one in twenty, where it can't tell who sat where.
- The access ticket's first case with nine lengths of wait, and late repeats just after a server restarts.
- Windows files, repeated and misspelled fields, a two-week drill, and eleven more large centers, with overflow
  halls, blackouts, 200 questions or 90 rooms. The slowest took 66 seconds.

Times in the drills below are in seconds.

### Bug 1: with a wait of 57 seconds or more, the last ramp desk can be given away though a plain desk is free
**Input.** This is case 1 of the access ticket (d13d32c), with the wait ticket's own 120 seconds added.

```json
{"minutes": 60, "wait_seconds": 120, "sections": [{"name": "Maths", "questions": 10}],
 "rooms": [
  {"name": "Hall", "desks": [
   {"name": "H1", "row": 1, "column": 1, "circuit": "front", "access": ["ramp"]},
   {"name": "H2", "row": 1, "column": 3, "circuit": "front"},
   {"name": "H3", "row": 3, "column": 1, "circuit": "back", "access": ["ramp"]}]},
  {"name": "Lab", "desks": [{"name": "L1", "row": 1, "column": 1, "circuit": "lab"}]}],
 "candidates": [{"name": "Asha", "variant": "A", "desk": "H1", "needs": ["ramp"]},
                {"name": "Ben", "variant": "B", "desk": "H2"}]}
```
```json
{"faults": [{"at": 300, "kind": "desk_crash", "target": "H2"}, {"at": 900, "kind": "desk_crash", "target": "H1"}]}
```

**The right answer** is Ben at L1, and Asha at H3 once her own wait is over. NOTES.md says that those with no
needs "take a plain desk that suits them as soon as any wait for their own desk is over, in their own room if it
has one, and else in another". The program does that with waits of 0, 45, 55 and 56. NOTES.md's next line lets
them have an access desk after 60 seconds, and could be read as allowing this. But the access ticket allows that so that
the desk doesn't stand empty while they wait, and Ben has another to go to. It calls this very outcome "wrong for us".

**What it did.** `Ben: Hall H2 -> Hall H3`, with each of 20 seeds, and L1 stood empty all exam. Asha resumed at 0:54:51,
40 minutes after her desk died. Waits of 57, 58 and 60 cost her 36 minutes. When the ramp desk is in a third room
instead, Ben gets it with 11 of 20 seeds, and with none if there's no wait. This isn't gap 1 above: here Asha is
still working when Ben is seated, and there's a desk for each of them.

### Bug 2: just after a server restarts, people are sent to desks that are long dead, and their wait starts again
**Input.** The network repeats 5% of messages, as in examples/bad-day.json. Run this with `--seed 2`.

```json
{"minutes": 60, "wait_seconds": 900, "sections": [{"name": "Maths", "questions": 10}],
 "rooms": [
  {"name": "Hall", "desks": [{"name": "H1", "row": 1, "column": 1, "circuit": "front"}]},
  {"name": "Lab", "desks": [{"name": "L1", "row": 1, "column": 1, "circuit": "lab"},
                            {"name": "L2", "row": 3, "column": 1, "circuit": "back"}]}],
 "candidates": [{"name": "Asha", "variant": "A", "desk": "H1"}]}
```
```json
{"network": {"repeat_percent": 5}, "faults": [{"at": 300, "kind": "desk_crash", "target": "H1"},
 {"at": 1200, "kind": "power_cut", "target": "lab"}, {"at": 1200, "kind": "server_crash", "target": "Lab", "lasts": 5}]}
```

**The right answer** is Asha at L2 by about 0:22:26, as with no repeats. README.md says that the new desk "is chosen
from the working ones", and L1 has had no power since before Lab's server started.

**What it did.** About 20 seconds after L1 died, she was sent there ("never resumed there"). She sat out a second
15 minutes for it, and resumed at L2 at 0:36:14. It happens with 10 of 100 seeds, and with none if nothing is repeated.

It's easier to meet with one's own desk, and costs less. With a wait of 120, cut Asha's row for good at 300 and
crash her server then for 5. With 19 of 100 seeds she's sent back to a dead desk, though NOTES.md says that it has
to be "working and free". In one run that happened twice, so one failure was reported as three moves, and she lost
most of a minute more.

### For the owner to decide
README.md or NOTES.md allows each of these, so they aren't bugs. I saw each. They're numbered on from the list above.

8. **One dead desk can keep a whole room from its working desks.** This is gap 2 at full size. All 50 desks in a room
   are step-free, one candidate needs that, and the wait is 900. A 30-second power cut kills her desk for good. The other
   49 sit out 16 minutes beside their own working desks, and then 11 of them are given different ones. If her desk
   comes back too, everyone resumes within 2 minutes.
9. **An empty room of the same size doesn't hold a room that has lost power.** 50 candidates fill a room of 5 by 10
   desks, with four variants, and it goes dark for good in a three-hour exam. The room next door is the same, and empty.
   Seating them one at a time leaves six with no desk that suits, and they wait over two hours. Copying the old seating
   would fit them all. You settled the rule, but perhaps not at this price.
10. **Equipment that nobody needs can cost someone their desk.** Asha needs a ramp and Ben a screen reader, and both
    lose their desks at 300. One spare has a ramp and a reader, and the other a ramp, a fan and a lamp. She gets the
    first, as it has less to spare, and he waits 53 minutes. Leave the fan and the lamp out of the plan, and both resume
    within a minute.
11. **The wait applies to a desk that the candidate never reached.** The wait is 900, and Asha's desk is down from 300
    to 1250. She's sent to the Lab, where the desk dies at 1230 as she walks. She waits another 15 minutes for it, while
    the desk that she started at and another spare both work.
12. **`stress` can pass a plan without trying what staff fear most.** Its faults all end within 10 minutes, which
    README.md doesn't say. So it never kills a desk or a server for good, and a long wait outlasts them all. On
    examples/center.json, 300 exams make 71 moves to another room with no wait, and none with a wait of 600 or 900.
