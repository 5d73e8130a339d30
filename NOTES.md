# Notes

## Open questions
SPEC.md is a brief, so these were decided without the owner.

- **Do diagonal desks adjoin?** Here they do, so a desk has up to eight neighbors, and a full room needs four variants.
- **May the starting plan break the seating rules?** SPEC.md only asks them of a replacement desk. Here such a plan is refused, as it's most likely a slip.
- **Who pays for the seconds between the last save and a failure?** Here the center does. The work of those seconds is lost, so they're given back, though the candidate could read the paper during them.
- **What if a room server never comes back?** Its disk survives a crash, but no other room has a copy. Its candidates wait with their clocks stopped, and are reported as unfinished. So does a candidate who was being handed to that room.
- **Are sections timed separately?** Here they aren't. They're taken in order under one allowance, and the candidate closes each to open the next.

## Rules that must always hold
1. An answer that I was shown as saved is still there after a move, unless I changed it myself.
2. A section that I was shown as closed stays closed, and its answers never change.
3. My time used plus my time remaining is my allowance.
4. I'm charged only for time at a working desk, and a failure gives nobody more than 15 seconds of free time with the paper.
5. My desk meets my access needs, and never adjoins someone with my paper variant.
6. My exam runs on one desk at a time. A machine that comes back can't overwrite it.
7. If the faults end, I get to finish.
