# Notes

## Open questions about the spec
- **Does a replacement have to fix the whole build?** Here it does. So a build with two unrelated faults may get no suggestion, though one swap would mend one of them.
- **What can be added to a build that already falls short?** Here, any part that brings no new shortfall and makes none worse. So a part is listed only once the build has the slots, cables and power that it needs.
- **Does a build have to be a whole computer?** Here it doesn't. The verdict says whether the chosen parts fit, so an empty build fits, and so does a case by itself.

## What must always hold
1. No slot or cable serves two parts.
2. A disabled slot serves no part.
3. I get the same verdict in whatever order I added my parts.
4. A suggested replacement never gives me a new conflict, and nor does a part that's listed as one I can add.
5. If I'm told that my build fits, every plug has a slot, and there's enough power and space. If I'm told that it doesn't, there really is no way to put it together.
6. Only I can change my builds, and only I and the support staff can see them. Only editors change the catalog.
