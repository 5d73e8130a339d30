# Notes

## Rules that must always hold
Each holds whichever server serves me.

1. An answer that I was shown as saved is still there after a move, unless I changed it myself.
2. A section that I was shown as closed stays closed, and its answers never change.
3. My time used plus my time remaining is my allowance.
4. I'm charged only for time at a working desk, so never for waiting. A failure gives nobody more than 15 seconds of free time with the paper.
5. My desk meets my access needs, and never adjoins someone with my paper variant.
6. My exam runs on one desk and one server at a time. A machine that comes back can't overwrite it.
7. If the faults end, I get to finish. So I do if my room's server dies for good while its standby is in step, and all other faults end.
8. If I have no needs, I'm not sent to an access desk within 60 seconds of my desk being given up. Unless it's the one that I lost, nor am I within 60 seconds of my wait for that running out.
9. If I need a desk's equipment, and a room knows that I'm waiting, its last desk that suits me doesn't go to someone with no needs. Once any wait for my own desk is over, none of its desks that suit me does.
10. While my wait for my own desk lasts, I'm sent to no desk but the one that I lost.
11. I'm never sent to a desk that has been dead since before its server started, or took the room over.

## Other rules
- Each time a candidate's desk is given up, they wait the plan's `wait_seconds` for it, counted from then. Meanwhile no other desk is sought for them, in any room. If the wait runs out, they join their room's queue by when the desk was given up, and the rules below move them.
- They're sent back as soon as that desk *can take them*: it's working and free, rules 5, 8 and 9 allow it, and if they have no needs, it isn't in reserve. That comes before the queue, and before any offer to another room. They walk back, resume from their last save, credited, and it's reported and counted as a move.
- While their desk is working and suits them, it's kept for them like one that's on offer, even if rule 8 or 9 or a reserve holds them back. While it's down, someone with their variant may be seated beside it, and then it can't take them.
- For each candidate with needs who is waiting for their own desk, one working desk that suits them is *in reserve*: it's kept from those with no needs, and no more are. It's in their own room if that has one. Otherwise their room tells the others every second, and each that hears keeps one. It's released when they go back to their own, which another room learns by hearing nothing for 20 seconds.
- A room reserves a spare if it can, one that isn't on offer first, and else a desk that someone with no needs is waiting to go back to. It picks one that will still suit when everyone is back, and serves its own candidates first. The choice is made afresh every second, and anyone else with needs can still be given that desk.
- A desk in reserve doesn't keep people from the plain desks beside it. Someone with the same variant who sits there spoils it, and another is then kept, in this room or the others, if there is one.
- Between desks with as much equipment to spare, someone with no needs is given one that spoils no reserve, and someone with needs one that keeps nobody from going back to their own.
- Someone with no needs isn't given a desk that suits such a candidate if, by sitting there, they'd spoil the only others that do. Rule 9 then outranks "no more".
- A server's restart or a takeover starts an unfinished wait again, even if it would have run out while no server was running. One that has run out isn't repeated, and arriving in another room's queue begins none. Like a save, a wait's end reaches the standby only with the next copy, and nobody is moved before then while it's in step.
- After a restart or a takeover, a desk counts as working only once it has answered the new server, which takes about 2 seconds more. A desk that died since then can still look alive for a few seconds, or longer if its reports come late.
- A restart or a takeover undoes a seating that was still being held back for the standby. The candidate was never told, and keeps their turn and any wait for their own desk.
- An *access desk* offers something that a candidate in the plan needs. Any other desk is *plain*, whatever it offers.
- For the first 60 seconds in which a desk is sought for them, a candidate with no needs is neither given nor offered an access desk, in any room, even the one that they lost. Those count from the end of any wait for their own desk. They take a plain desk that suits them at once, in their own room if it has one, and else in another. The 60 seconds don't apply to candidates with needs.
- After those 60 seconds they may have an access desk too, even if their room is the only one or is cut off. A room that has both kinds still gives them a plain one. A server's restart or a takeover starts the 60 seconds again, but an exam that changes rooms takes its count with it.
- A room knows that someone with needs is waiting in another room for 20 seconds after each letter that says so, unless its server restarts or it's taken over. If a desk is being sought for them, it keeps every one that suits them from those with no needs meanwhile, even if they've declined its offer. A late copy of a letter counts too, so the desk can stand empty for a minute or two after they've been seated elsewhere.
- Diagonal desks adjoin, so a desk has up to eight neighbors. A starting plan that breaks the seating rules is refused.
- The center pays for the seconds between the last save and a failure. That's up to 15 seconds for each failure, with no cap on the sum.
- Sections are taken in order under one allowance, and the candidate closes each to open the next.
- Any 20 seconds of silence give up a candidate's desk, however poor the network. A standby that's cut off from the room it serves does that too, since it can't tell a cut link from dead desks.
- Candidates' names must differ.
- Questions have one choice from A to D, and an answer can be changed or cleared while its section is open.
- A closed section is shown as closed, and the next one opens, only once the close is saved. The clock stops meanwhile.
- A close, or an exam's end, that wasn't yet saved when the desk failed is undone like any other unsaved work.
- A candidate's credit is all the time that passed uncharged up to their last saved work, or up to their last resumption if nothing was saved after it. It includes pauses with no move, so it can be more than their moves' credits.
- The report rounds time used down, time left up, and credits to the nearest second.
- A desk that restarts before its server gives it up reloads the exam in place. That's reported as a restart, and isn't counted as a move. If the candidate hadn't yet resumed from an earlier move or restart, it's part of that one.
- A candidate whose desk is given up leaves it to wait, and one who finishes leaves the room. Neither counts as anyone's neighbor, and their desks become spares, apart from one that's kept for them as above.
- Those waiting in a room are seated by the number of their access needs, and then by who came first, whichever room the desk is in. Nobody who is working, or has already been sent to a desk, is moved to make room.
- A queue is seated one candidate at a time, each at their own best desk, even if that leaves someone with the same variant waiting.
- Apart from rule 9 and the reserves, a room serves its own queue first, and then other rooms in the order that their letters come.
- A desk that's offered to another room's candidate is kept for them until they take it or decline it, or for 20 seconds after they last asked. But an offer to someone with no needs gives way to anyone with needs whom that desk suits, and any offer gives way to someone who is going back to their own desk. If it's lost to them after their exam has left, they wait in the new room's queue.
- Walking takes 30 seconds within a room, and 2 minutes to another.
- Variants are compared without regard to case or outer spaces. Needs, circuits and names have to match exactly.
- A need, or a thing that a desk offers, counts once however often it's listed.
- Circuits with the same name in different rooms are one circuit.
- A network so slow or lossy that hardly a report is answered within 15 seconds is a fault that never ends, and can leave people unfinished.
- A run ends when everyone has finished, or when the drill is over and nobody has been able to work for 10 minutes plus `wait_seconds`. `run` exits with 0 even if someone is left unfinished.
- A room's `standby` has to be another room in the plan. Rooms may stand by for each other, and one for several, but the duty never passes to a third server.
- A room's two servers start *in step*: either could carry on without losing anything shown as saved. One that's out of step never takes over.
- If a room has no standby, or its only good copy is on a dead server, its candidates wait with their clocks stopped, and are reported as unfinished. So does a candidate who had taken up that room's offer of a desk.
- A server that's in step takes the room over once the serving one has been silent for 60 seconds. If it restarts meanwhile, it counts from then. On a prompt network, those at working desks resume there within 90 seconds of the failure, credited, and that's no move. Exams on their way in or out carry on.
- After 12 seconds with no copy confirmed, the serving server carries on alone, and the other is out of step. That moves nobody, and pauses nobody over 20 seconds. The other catches up within 60 seconds of contact.
- A room's own server that returns after a takeover takes its room back within 60 seconds, as soon as it's in step. That counts as a takeover. It too moves nobody, and pauses nobody over 20 seconds.
- With 20% loss and no faults, a standby costs nobody more than a minute of pauses an hour. It does hold most saves back for up to a second, and so the exam's start too.
- A standby reaches the room's desks over the link between rooms, so cutting off either room blocks that. Its letters to other rooms need only its own room's link, and two rooms that one server serves need no link.
- A server's crash or power cut stops it for every room that it serves.
- Desks and other rooms send each message to both of a room's servers, and the report counts both.
