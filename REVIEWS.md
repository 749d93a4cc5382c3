# Reviews

## 2027-01-06, at 2143f4a
**No bug found.** All of this was tried on the built server, with Postgres:
- 14,070 verdicts of small random builds, against a search of every seating and a separate model of `awaits`. For 988 builds, the parts in reverse order, and every addition and swap really made, to check both lists and `remaining`.
- 33,920 lifelike builds with chained fans, hubs, risers and shared M.2 slots. Each got a verdict within 0.3 s.
- 20 builds of 63 or 64 parts, with up to 64 slots each that disable one another. Two were `too_complex`, and none took over 0.4 s. With 50,000 ordinary parts of a lacking kind, a check took 1.6 s.
- Paging through swaps with 199, 200, 201 and 401 parts of a kind.
- Strangers and each role, on reads and writes. Odd names, numbers, queries, and repeated or misspelt fields.
- 16 callers at once at the limits of 64 parts and 1,000 builds, repeats of one idempotency key, deleting a part and a checklist while a build is saved with them, and a repeat after a restart.
- 200 hard checks at once from one account. 90 of them got 504, and another customer's verdict still took 0.01 s.

### For the owner to decide
Each of these follows README.md or NOTES.md, but could hurt a user. All were seen.

1. **Parts that differ only in their ids can get different advice,** because the lower id wins a contested slot.
   - *A partial swap is missing.* The catalog, in order: a case that allows 300, a supply with one cable, the cards Comet (340) and Wren (250), a pump, and the card Lark, which is just like Wren. The cards and the pump each need that cable. The case, supply, Comet and pump have two conflicts, and either shorter card leaves one: a plug with no cable. `partial=true` lists Wren and not Lark, since with Lark it's the card that goes without, and that counts as new.
   - *A build that only lacks a part has a conflict.* The catalog, in order: a board whose M.2 slot disables its two SATA slots, M.2 drive A, a SATA drive, drive B that's just like A, and a controller with two SATA slots. The checklist needs a controller. The board and two SATA drives are offered A and not B. With A, the shortfalls await the controller. With B there's a conflict, and support is told to swap B for A, though adding the controller makes it fit as it is.
2. **`partial=true` leaves out many swaps that leave fewer conflicts** (NOTES.md's two open questions): 706 of 1,769 in the random builds. If a card is too long and has no power cable, a shorter one that needs the same cable takes two conflicts to one, and isn't listed. Nor is one that ends both and overdraws the supply by a watt.
3. **Changing `ADMIN_TOKEN` doesn't shut out someone who had it.** A token from `POST /accounts/1/token` still made a new admin after a restart with another `ADMIN_TOKEN`. No route lists accounts or removes one.
4. **A misspelt clearance passes without warning.** A case that allows a `card-lenght` of 300 and a card that measures a `card-length` of 340 have no shortfall.
5. **`too_complex` hides what's easy to tell.** 18 cards that each take one M.2 or two SATA drives, with 9 M.2 and 19 SATA drives, get 422 from all three checks. The customer isn't told that they also have no power and lack a case.
6. **`awaits` can send a customer for a part that can't help.** An M.2 and a SATA drive both await a board, though the only board's two slots disable each other. They're shown no conflict, no addition and no replacement.
7. **A case and a board that plug into each other never fit.** With the board in the case's tray, and the case's lead on the board's header, the board is `circular`. Only NOTES.md tells editors to make the lead a part of its own.
8. **A very wide catalog stops verdicts.** With 3,000 parts of one kind, each with 1,024 different 40-character connectors, a one-part build that lacks that kind gets 507. With 2,000 it takes 1.4 s.
