# Notes

## What must always hold
1. No slot or cable serves two parts.
2. A disabled slot serves no part.
3. I get the same verdict in whatever order I added my parts.
4. No addition or replacement that I'm offered gives me a new or larger conflict, even by turning a shortfall that I already had into one. Without a checklist, every shortfall is a conflict.
5. If I'm told that my build fits, every plug has one slot, nothing is plugged in a loop, and there's enough power and space. If I'm told that it doesn't, there really is no way to put it together.
6. Each shortfall that I'm shown is real, with the right amounts or reason, and none is left out.
7. Only I can change my builds, and only I and the support staff can see them. Only editors change the catalog and the checklists.
8. My build is called complete only if it fits and has everything on its checklist.
9. A checklist never changes whether my parts fit, where they're placed, or which shortfalls they have.
10. If I make a listed swap, my verdict has exactly as many conflicts as its `remaining` said.
11. Every swap that would leave me no conflict is still offered when partial ones are asked for.
12. Nobody acts as account 1 without the present `ADMIN_TOKEN`.
13. A server that can't reach its database doesn't go on saying that it's ready.
14. If my build fits, and I add a part that has no slots, then a plug that doesn't compete with it for a slot is never shown as a shortfall.
    - A plug *competes* with a part if they have a connector in common. It also does if the part's slot leaves no way to seat it along with the plugs that come before it, as by disabling a slot or making another plug move.
    - There's one exception. It needs a build so hard that the search gives up on a plug, with several slotless parts that could each be the one that I added. Either more than four of them each need a long search to tell, or the build fits without either of two and the search gives up on a plug of each. My build then keeps its verdict, which may show a plug that could have had a slot.

## Other rules
- A build is saved whether or not it fits. Its verdict is worked out when it's asked for, so it changes if an editor changes one of its parts, its checklist, or any part of a kind that it lacks.
- A build needn't be a whole computer to fit. An empty one fits, and so does a case by itself.
- A checklist may need a kind that no part has. That kind is lacking, and nothing awaits it.
- A wanted part needn't leave room for the rest of what's lacking. An unwanted one that leaves no room isn't tried, so it's never `undecided`.
- A part that's in any build can't be deleted (409). A build can't name a part that isn't in the catalog (422), but adding any part to a full build gets 409.
- A refused delete tells an editor that some build has a part or a checklist, though not whose. Builds are numbered in sequence, so an id shows how many have been saved.
- An account can't be removed or given another role. To shut one out, give it a new token and hand that to nobody.
- Disabling works both ways, whichever slot lists the other, and only within one copy of a part.
- When not every plug can be seated, these decide which goes without.
  - A plug comes first if its own part has a slot for the same connector, as a splitter does. Next come the other plugs of parts that have slots, and then the rest. Ties go to the lower part id, and then to the plug that's listed first.
  - The search gives up on a plug if finding it a slot takes too long. If the build then fits without one part that has no slots, that part's plugs come last, whatever its id. That's skipped if each plug that was given up on comes after one of that part's with the same connector.
  - A copy of a part plugs into an earlier copy. It only plugs into a later one if the plug would otherwise be left out, and the slot is free and makes no loop. Nothing is moved to make room for that.
- A part's slots and amounts count even if it has no place itself, so one fault is reported once.
- Everything that provides a resource adds to one pool, as two power supplies do. A resource that nothing provides has 0 available.
- A part doesn't limit or narrow its own clearance, and what's available can be negative.
- `/healthz` opens one more connection to the database, beyond `SQL_POOL`, if the pool doesn't answer within a second. So a copy that's only busy stays ready.
