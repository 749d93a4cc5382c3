# Notes

## Open questions about the spec
- **Does a replacement have to fix the whole build?** Here it does. So a build with two unrelated faults may get no suggestion, though one swap would mend one of them.
- **What can be added to a build that already falls short?** Here, any part that brings no new shortfall and makes none worse. So a part is listed only once the build has the slots, cables and power that it needs.
- **Does a build have to be a whole computer?** Here it doesn't. The verdict says whether the chosen parts fit, so an empty build fits, and so does a case by itself.
- **How hard a build has to be answered?** Here the search has a fixed budget, and says `too_complex` past it. That's reached by 18 cards that each take one M.2 or two SATA drives, with one drive too many. It can happen to a build that would fit, as it does to about 1 in 100 of up to 30 parts, if nearly every part can plug into every other and has slots that disable others. Such a build gets no advice either, and isn't told of a shortfall of power or space.
- **Should a caller's rate be limited?** Here it isn't, since an admin makes every account. So one account can keep the spare cores busy with hard builds, and store any number of idempotency keys for a day each.

## What must always hold
1. No slot or cable serves two parts.
2. A disabled slot serves no part.
3. I get the same verdict in whatever order I added my parts.
4. A suggested replacement never gives me a new conflict, and nor does a part that's listed as one I can add.
5. If I'm told that my build fits, every plug has one slot, nothing is plugged in a loop, and there's enough power and space. If I'm told that it doesn't, there really is no way to put it together.
6. Each shortfall that I'm shown is real, with the right amounts or reason, and none is left out.
7. Only I can change my builds, and only I and the support staff can see them. Only editors change the catalog.

## Other rules
- A build is saved whether or not it fits. Its verdict is worked out when it's asked for, so it changes if an editor changes one of its parts.
- A part that's in any build can't be deleted (409). A build can't name a part that isn't in the catalog (422).
- So an editor can learn that some build has a part, though not whose. Builds are numbered in sequence, so an id shows how many have been saved.
- An account can't be removed or given another role. To shut one out, give it a new token and hand that to nobody. Account 1 answers to `ADMIN_TOKEN` as well as to any token that it's given, and replacing one doesn't end the other.
- Disabling works both ways, whichever slot lists the other, and only within one copy of a part.
- Parts can't plug into themselves, or into each other in a loop, so splitters can't make power from nothing. So describe a case's lead to the board as a part of its own, which plugs into both.
- When not every plug can be seated, a plug comes first if its own part has a slot for the same connector, as a splitter does. Next come the other plugs of parts that have slots, and then the rest. Ties go to the lower part id, and then to the plug that's listed first. In such a build, a plug is also left out if finding it a slot takes too long a search. So the shortfalls are real, but may not be the fewest possible.
- A copy of a part plugs into an earlier copy. It only plugs into a later one if the build falls short, the plug would otherwise be left out, and the slot is free and makes no loop. Nothing is moved to make room for that.
- A part's slots and amounts count even if it has no place itself, so one fault is reported once.
- A resource that nothing provides has 0 available. A clearance that nothing `allows` has no limit. A part doesn't limit or narrow its own clearance, and what's available can be negative.
- Everything that provides a resource adds to one pool, as two power supplies do.
- A replacement swaps one copy for a different part of the same `kind`. A build that fits gets none.
- A customer can save 1,000 builds of 64 parts each, and nothing is listed as an addition to a full one. A part can have 64 slots, 16 plugs, 16 connectors for each slot, and 16 amounts of each sort, from 0 to 1,000,000,000. A name has up to 100 characters, a label 40, and a request's body 64 KiB.
