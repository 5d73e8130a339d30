# Notes

## Open questions
SPEC.md is a brief, so these were decided without the owner.

- **Do diagonal desks adjoin?** Here they do, so a desk has up to eight neighbors, and a full room needs four variants.
- **May the starting plan break the seating rules?** SPEC.md only asks them of a replacement desk. Here such a plan is refused, as it's most likely a slip.
- **Who pays for the seconds between the last save and a failure?** Here the center does. The work of those seconds is lost, so they're given back, though the candidate could read the paper during them. That's up to 15 seconds for each failure, with no cap on the sum.
- **What if a room server never comes back?** Its disk survives a crash, but no other room has a copy. Its candidates wait with their clocks stopped, and are reported as unfinished. So does a candidate who had taken up that room's offer of a desk.
- **Should access desks be kept back?** Here they aren't. Someone with no needs gets one if it's their room's only spare, even when another room has a plain one. A wheelchair user who loses their desk seconds later can then wait until someone finishes. On a lossy network, that can happen within one dead row, as its desks aren't all given up together.
- **Should a room's queue be seated as a whole?** Here each candidate gets their own best desk in turn. That desk can adjoin all the other spares, and leave someone with the same variant waiting, though both could have been seated.
- **Should there be one queue for the whole center?** Here each room has its own, and serves it first. So its access desk can go to someone with no needs while a wheelchair user waits in another room.
- **Should a very poor network move people?** Here any 20 seconds of silence do. With 80% loss, the example's one-hour exam takes about 8 hours and 3,000 moves, and with 90% some never finish. The alternative is to leave a paused candidate where they are for longer.
- **Are sections timed separately?** Here they aren't. They're taken in order under one allowance, and the candidate closes each to open the next.

## Rules that must always hold
1. An answer that I was shown as saved is still there after a move, unless I changed it myself.
2. A section that I was shown as closed stays closed, and its answers never change.
3. My time used plus my time remaining is my allowance.
4. I'm charged only for time at a working desk, and a failure gives nobody more than 15 seconds of free time with the paper.
5. My desk meets my access needs, and never adjoins someone with my paper variant.
6. My exam runs on one desk at a time. A machine that comes back can't overwrite it.
7. If the faults end, I get to finish.

## Other rules
- Questions have one choice from A to D, and an answer can be changed or cleared while its section is open.
- A closed section is shown as closed, and the next one opens, only once the close is saved. The clock stops meanwhile.
- A close, or an exam's end, that wasn't yet saved when the desk failed is undone like any other unsaved work.
- A candidate's credit is all the time that passed uncharged up to their last saved work, or up to their last resumption if nothing was saved after it. It includes pauses with no move, so it can be more than their moves' credits.
- The report rounds time used down, time left up, and credits to the nearest second.
- A desk that restarts before its server gives it up reloads the exam in place. That's reported as a restart, and isn't counted as a move. If the candidate hadn't yet resumed from an earlier move or restart, it's part of that one.
- A candidate whose desk is given up leaves it to wait, and one who finishes leaves the room. Neither counts as anyone's neighbor, and their desks become spares.
- Those waiting in a room are seated by the number of their access needs, and then by who came first, whichever room the desk is in. Nobody who is working is moved to make room.
- A room serves its own queue first, and then other rooms in the order that their letters come.
- A desk that's offered to another room's candidate is kept for them until they take it or decline it, or for 20 seconds after they last asked. If it's lost to them after their exam has left, they wait in the new room's queue.
- Walking takes 30 seconds within a room, and 2 minutes to another.
- Variants are compared without regard to case or outer spaces. Needs, circuits and names have to match exactly.
- A need, or a thing that a desk offers, counts once however often it's listed.
- Circuits with the same name in different rooms are one circuit.
- A network so slow or lossy that hardly a report is answered within 15 seconds is a fault that never ends, and can leave people unfinished.
- A run ends when everyone has finished, or when the drill is over and nobody has been able to work for 10 minutes. `run` exits with 0 even if someone is left unfinished.
