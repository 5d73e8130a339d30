# Reviews

## 2027-01-09, of 4d902ec
One bug, of speed. I saw no lost answer, wrong clock, bad seating or panic.

**What I tried**
- 12,000 random small centers, with waits, standbys, access needs, faults that never end and bad networks.
  No rule was broken, and everyone finished in the quarter whose faults all ended. For the half with only
  desk faults, a script of my own read the report for anyone moved during their wait, not sent back, or
  left waiting beside a desk that suited. It flagged six. I read four, and each was still walking.
- 400 `stress` runs with a wait and standbys. Faults at second 0, of no length, repeated and end to end.
  Restarts and takeovers during a wait, and a link that returns in the wait's last second.
- Sixteen spellings of `wait_seconds`, look-alike variants, Hindi names, control characters, an empty
  center, extreme seeds, files that were cut short, swapped or piped, and a full disk.
- Centers of up to 900 candidates, in 1 to 30 rooms, with long queues.

### Bug: a run takes minutes when people wait in rooms that leave desks empty between candidates
**Input.** 900 candidates sit a three-hour paper in nine rooms of 200 desks. There are two variants, so
every other row is left empty. After ten minutes the front three rows lose their power for good. This
writes the files for `tmp/main run plan.json drill.json`:

```python
import json
spots = [(y, x) for y in range(1, 11) for x in range(1, 21)]
rooms = [{"name": f"R{r}", "desks": [{"name": f"{r}-{y}-{x}", "row": y, "column": x,
          "circuit": f"row-{y}"} for y, x in spots]} for r in range(9)]
people = [{"name": f"P{r}-{y}-{x}", "variant": "AB"[x % 2], "desk": f"{r}-{y}-{x}"}
          for r in range(9) for y, x in spots if y % 2]
json.dump({"minutes": 180, "sections": [{"name": "Maths", "questions": 90}],
           "rooms": rooms, "candidates": people}, open("plan.json", "w"))
json.dump({"faults": [{"at": 600, "kind": "power_cut", "target": f"row-{y}"} for y in (1, 2, 3)]},
          open("drill.json", "w"))
```

**The right answer** is the report in under a minute or so. README.md gives about 45 seconds for a
three-hour exam of 900, and a dead row is the very case that SPEC.md describes. This plan takes 12 seconds
with no drill, and the drill doesn't quite double the exam's length.

**What it did.** It printed nothing for 362 seconds, and then a report in which all 900 finished. With only
`row-1` cut, it took 218 seconds. One hall of 30 by 30 desks, with 450 candidates seated the same way and
ten rows cut, took 199 seconds, against 8 with no drill. By contrast, 900 candidates in 30 full rooms, ten of
them dark for good, took 18 seconds. `stress` runs 100 exams by default, but I didn't time it on these plans.

### For the owner to decide
README.md or NOTES.md allows each of these, so they aren't bugs. I saw each, and each can hurt someone.
Times in the drills are in seconds.

1. **With a wait, someone who needs a ramp can lose it to someone who doesn't** (NOTES.md's second
   question). The wait is 120, and the only spare is a ramp desk in the Lab. Ben's desk dies for good at 300,
   and Asha's ramp desk at 330. Ben gets the ramp, and Asha waits 51 minutes. With no wait, she gets it and
   resumes in under 3 minutes.
2. **A working desk can stand empty for the whole wait while its own candidate waits for it** (the first
   question). The wait is 900. At 300, Asha's ramp desk dies for good, and Ben's, which has a ramp that he
   doesn't need, goes down for 30. Both sit out 16 minutes. Then she gets his desk, and he's moved. With a
   wait of 45, Ben is sent to another room though his desk was back after 25 and nobody else wanted it.
3. **A newcomer can block someone's return during their wait.** The wait is 120. Asha's desk is down from
   400 to 460, and at about 440 Ben, who has her variant, is moved to the spare beside it. With no other
   spare she waits 48 minutes for a one-minute fault. Ben would have had that wait otherwise.
4. **Someone can be stranded by a room that they never reached.** Asha's desk is down from 300 to 360. The
   Lab offers a desk, and its server, which has no standby, dies for good at 324. She never finishes, though
   her own desk and server work. The report says only "no desk was found", and doesn't name the Lab.
5. **A standby doesn't help if the link failed just before the server.** The Hall is cut off from 300 to 315,
   and its server dies for good at 314. There's no takeover, and nobody in the Hall finishes.
6. **Restarts can stretch a wait without limit.** With a wait of 900, four one-second server crashes, 800
   apart, kept someone whose desk was dead from a working spare for 69 minutes.
7. **Free time has no cap.** Unplugging a desk for 14 seconds and then restarting it, once a minute, earned
   21 minutes of credit in a one-hour exam. The desk goes on showing the paper while it's unplugged.
