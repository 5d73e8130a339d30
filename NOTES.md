# Notes

## Rules that must always hold
Each holds whichever server serves me.

1. An answer that I was shown as saved is still there after a move, unless I changed it myself.
2. A section that I was shown as closed stays closed, and its answers never change.
3. My time used plus my time remaining is my allowance.
4. I'm charged only for time at a working desk, so never for waiting. A failure gives nobody more than 15 seconds of free time with the paper.
5. My desk meets my access needs, and never adjoins someone with my paper variant.
6. My exam runs on one desk and one server at a time. A machine that comes back can't overwrite it.
7. If the faults end, I get to finish. So I do if my room's server dies for good while its standby is in step, and all other faults end.
8. If I have no needs, I'm not sent to an access desk within 60 seconds of my desk being given up. Unless it's the one that I lost, nor am I within 60 seconds of my wait for that running out.
9. If I need a desk's equipment, and a room knows that I'm waiting, its last desk that suits me doesn't go to someone with no needs. Once any wait for my own desk is over, none of its desks that suit me does.
10. While my wait for my own desk lasts, I'm sent to no desk but the one that I lost.
11. I'm never sent to a desk that has been dead since before its server started, or took the room over.

## Other rules
README.md gives the main ones, and the limits that follow from them.

### The plan and the paper
- Diagonal desks adjoin, so a desk has up to eight neighbors. A starting plan that breaks the seating rules is refused.
- Variants are compared without regard to case or outer spaces. Needs, circuits and names have to match exactly. A need, or a thing that a desk offers, counts once however often it's listed, and circuits with the same name in different rooms are one circuit.
- Sections are taken in order under one allowance, and the candidate closes each to open the next. Questions have one choice from A to D, and an answer can be changed or cleared while its section is open.
- A close is shown, and the next section opens, only once it's saved. The clock stops meanwhile. A close, or an exam's end, that wasn't yet saved when the desk failed is undone like any other unsaved work.

### The run and the report
- A candidate's credit is all the time that passed uncharged up to their last saved work, or up to their last resumption if nothing was saved after it. It includes pauses with no move, so it can be more than their moves' credits. The report rounds it to the nearest second, time used down, and time left up.
- A desk that restarts before its server gives it up reloads the exam in place. That's reported as a restart, and isn't counted as a move. If the candidate hadn't yet resumed from an earlier move or restart, it's part of that one.
- Walking takes 30 seconds within a room, and 2 minutes to another.
- A run ends when everyone has finished, or when the drill is over and nobody has been able to work for 10 minutes plus `wait_seconds`. `run` exits with 0 even if someone is left unfinished.
- The 20 seconds that give a desk up count however poor the network is. One so slow or lossy that hardly a report is answered within 15 seconds is a fault that never ends, and can leave people unfinished.

### Queues and offers
- A candidate whose desk is given up leaves it, and one who finishes leaves the room. Neither counts as anyone's neighbor, and their desks become spares unless they're kept as below.
- A room's queue is seated by the number of access needs, and then by who came first, whichever room the new desk is in. Someone whose wait has run out came when their desk was given up. Nobody who is working, or has already been sent to a desk, is moved to make room. Apart from rule 9 and the reserves, a room serves its own queue first, and then other rooms in the order that their letters come.
- A desk that's offered to another room's candidate is kept for them until they take it or decline it, or for 20 seconds after they last asked. But an offer to someone with no needs gives way to anyone with needs whom that desk suits, and any offer gives way to someone who is going back to their own desk. If it's lost to them after their exam has left, they join the new room's queue, which begins no wait.

### Access desks
- Rule 8's 60 seconds stop offers too. Once a wait has run out, they count again for the desk that was lost as well. When they're over, someone with no needs may have an access desk even if their room is the only one or is cut off. An exam that changes rooms takes its count with it.
- A room knows that someone with needs is waiting in another room for 20 seconds after each letter that says so. That holds even if they've declined its offer or gone back to their own desk. A late copy of a letter counts too, so a desk can stand empty for a minute or two after they've been seated.

### Waits and reserves
- Someone's own desk can take them when it's working and free, rules 5, 8 and 9 allow it, and if they have no needs, it isn't in reserve. Going back comes before the queue. While it works and suits them, it's kept for them like one that's on offer, even if they can't have it yet.
- A reserve is in the candidate's own room if that has one. Otherwise their room tells the others every second, and each that hears keeps one. Anyone else with needs can still be given it.
- A room chooses its reserves afresh every second, for its own candidates first. It takes a spare if it can, one that isn't on offer first, and else a desk that someone with no needs is waiting to go back to. It picks one that will still suit when everyone is back.
- No more desks are kept than that, except that rule 9 keeps someone with no needs from a desk that suits the waiting candidate if, by sitting there, they'd spoil the only others that do.
- Between desks with as much equipment to spare, someone with no needs is given one that spoils no reserve, and someone with needs one that keeps nobody from going back to their own.

### Restarts and takeovers
- A server's crash or power cut stops it for every room that it serves.
- A server that restarts or takes over forgets its offers and other rooms' letters, and starts rule 8's 60 seconds again. It starts an unfinished wait again even if that would have run out while no server was running, but doesn't repeat one that has run out.
- It counts a desk as working only once that desk has answered it, which takes about 2 seconds more. A desk that died since then can still look alive for a few seconds, or longer if its reports come late.
- It undoes a seating that was still being held back for the standby. The candidate was never told, and keeps their turn and any wait for their own desk.

### Standbys
- Rooms may stand by for each other, and one for several, but the duty never passes to a third server.
- A room's two servers start in step. The serving one sends a copy every second and at each close, so most saves, the exam's start and a move at the end of a wait are held back for up to a second. With 20% loss and no faults, that costs nobody more than a minute of pauses an hour.
- If the standby restarts, it counts its 60 seconds from then. On a prompt network, those at working desks resume there within 90 seconds of the server's failure, credited, and that's no move. Exams on their way in or out carry on.
- After 12 seconds with no copy confirmed, the serving server carries on alone. The other catches up within 60 seconds of contact, and if the room is its own, then takes it back, which counts as a takeover. None of that moves anybody, or pauses anybody over 20 seconds.
- A standby reaches the room's desks over the link between rooms, so cutting off either room blocks that. Its letters to other rooms need only its own room's link, and two rooms that one server serves need no link.
- Desks and other rooms send each message to both of a room's servers, and the report counts both.
