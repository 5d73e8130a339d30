# Notes

## Open questions
- **Should a standby that's cut off from the room it serves move that room's candidates?** It can't tell a cut link from a room full of dead desks. So today it gives them all up after 20 seconds, and sends them to the spares that it can reach, though their own desks work.

## Rules that must always hold
1. An answer that I was shown as saved is still there after a move, unless I changed it myself.
2. A section that I was shown as closed stays closed, and its answers never change.
3. My time used plus my time remaining is my allowance.
4. I'm charged only for time at a working desk, and a failure gives nobody more than 15 seconds of free time with the paper.
5. My desk meets my access needs, and never adjoins someone with my paper variant.
6. My exam runs on one desk at a time. A machine that comes back can't overwrite it.
7. If the faults end, I get to finish.
8. If I have no needs, I'm not sent to an access desk within 60 seconds of my desk being given up.
9. If I need a desk's equipment, and its room knows that I'm waiting, it doesn't go to someone with no needs while it would suit me.
10. Rules 1 to 9 hold whichever server serves me.
11. Two servers never both run my exam, and one that comes back can't overwrite it.
12. If my room's server dies for good while its standby is in step, and all other faults end, I get to finish.

## Other rules
- An *access desk* offers something that a candidate in the plan needs. Any other desk is *plain*, whatever it offers.
- For the first 60 seconds after their desk is given up, a candidate with no needs is neither given nor offered an access desk, in any room. They take a plain desk that suits them at once, in their own room if it has one, and else in another. Candidates with needs are never held back.
- After those 60 seconds they may have an access desk too, even if their room is the only one or is cut off. A room that has both kinds still gives them a plain one. A server's restart or a takeover starts the 60 seconds again, but an exam that changes rooms takes its count with it.
- A room knows that someone with needs is waiting in another room for 20 seconds after each letter that says so, unless its server restarts or it's taken over. Meanwhile it keeps every desk that suits them from those with no needs, even if they've declined its offer. A late copy of a letter counts too, so the desk can stand empty for a minute or two after they've been seated elsewhere.
- Diagonal desks adjoin, so a desk has up to eight neighbors. A starting plan that breaks the seating rules is refused.
- The center pays for the seconds between the last save and a failure. That's up to 15 seconds for each failure, with no cap on the sum.
- Sections are taken in order under one allowance, and the candidate closes each to open the next.
- Any 20 seconds of silence move a candidate, however poor the network.
- Candidates' names must differ.
- Questions have one choice from A to D, and an answer can be changed or cleared while its section is open.
- A closed section is shown as closed, and the next one opens, only once the close is saved. The clock stops meanwhile.
- A close, or an exam's end, that wasn't yet saved when the desk failed is undone like any other unsaved work.
- A candidate's credit is all the time that passed uncharged up to their last saved work, or up to their last resumption if nothing was saved after it. It includes pauses with no move, so it can be more than their moves' credits.
- The report rounds time used down, time left up, and credits to the nearest second.
- A desk that restarts before its server gives it up reloads the exam in place. That's reported as a restart, and isn't counted as a move. If the candidate hadn't yet resumed from an earlier move or restart, it's part of that one.
- A candidate whose desk is given up leaves it to wait, and one who finishes leaves the room. Neither counts as anyone's neighbor, and their desks become spares.
- Those waiting in a room are seated by the number of their access needs, and then by who came first, whichever room the desk is in. Nobody who is working, or has already been sent to a desk, is moved to make room.
- A queue is seated one candidate at a time, each at their own best desk, even if that leaves someone with the same variant waiting.
- Apart from rule 9, a room serves its own queue first, and then other rooms in the order that their letters come.
- A desk that's offered to another room's candidate is kept for them until they take it or decline it, or for 20 seconds after they last asked. But an offer to someone with no needs gives way to anyone with needs whom that desk suits. If it's lost to them after their exam has left, they wait in the new room's queue.
- Walking takes 30 seconds within a room, and 2 minutes to another.
- Variants are compared without regard to case or outer spaces. Needs, circuits and names have to match exactly.
- A need, or a thing that a desk offers, counts once however often it's listed.
- Circuits with the same name in different rooms are one circuit.
- A network so slow or lossy that hardly a report is answered within 15 seconds is a fault that never ends, and can leave people unfinished.
- A run ends when everyone has finished, or when the drill is over and nobody has been able to work for 10 minutes. `run` exits with 0 even if someone is left unfinished.
- A room's `standby` has to be another room in the plan. Rooms may stand by for each other, and one for several, but the duty never passes to a third server.
- A room's two servers start *in step*: either could carry on without losing anything shown as saved. One that's out of step never takes over.
- If a room has no standby, or its only good copy is on a dead server, its candidates wait with their clocks stopped, and are reported as unfinished. So does a candidate who had taken up that room's offer of a desk.
- A server that's in step takes the room over once the serving one has been silent for 60 seconds. If it restarts meanwhile, it counts from then. On a prompt network, those at working desks resume there within 90 seconds of the failure, credited, and that's no move. Exams on their way in or out carry on.
- After 12 seconds with no copy confirmed, the serving server carries on alone, and the other is out of step. That moves nobody, and pauses nobody over 20 seconds. The other catches up within 60 seconds of contact.
- A room's own server that returns after a takeover takes its room back within 60 seconds, as soon as it's in step. That counts as a takeover. It too moves nobody, and pauses nobody over 20 seconds.
- With 20% loss and no faults, a standby costs nobody more than a minute of pauses an hour. It does hold most saves back for up to a second, and so the exam's start too.
- A standby reaches the room's desks over the link between rooms, so cutting off either room blocks that. Its letters to other rooms need only its own room's link, and two rooms that one server serves need no link.
- A server's crash or power cut stops it for every room that it serves.
- Desks and other rooms send each message to both of a room's servers, and the report counts both.
