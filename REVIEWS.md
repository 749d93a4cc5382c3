# Reviews
Both bugs and points 3 and 10 have since been fixed. The owner has left the other points as they are.

## 2027-01-06, at 2143f4a
**No bug found.** All of this was tried on the built server, with Postgres:
- 14,070 verdicts of small random builds, against a search of every seating and a separate model of `awaits`. For 988 builds, the parts in reverse order, and every addition and swap really made, to check both lists and `remaining`.
- 33,920 lifelike builds with chained fans, hubs, risers and shared M.2 slots. Each got a verdict within 0.3 s.
- 20 builds of 63 or 64 parts, with up to 64 slots each that disable one another. Two were `too_complex`, and none took over 0.4 s. With 50,000 ordinary parts of a lacking kind, a check took 1.6 s.
- Paging through swaps with 199, 200, 201 and 401 parts of a kind.
- Strangers and each role, on reads and writes. Odd names, numbers, queries, and repeated or misspelt fields.
- 16 callers at once at the limits of 64 parts and 1,000 builds, repeats of one idempotency key, deleting a part and a checklist while a build is saved with them, and a repeat after a restart.
- 200 hard checks at once from one account. 90 of them got 504, and another customer's verdict still took 0.01 s.

### For the owner to decide
Each of these follows README.md or NOTES.md, but could hurt a user. All were seen.

1. **Parts that differ only in their ids can get different advice,** because the lower id wins a contested slot.
   - *A partial swap is missing.* The catalog, in order: a case that allows 300, a supply with one cable, the cards Comet (340) and Wren (250), a pump, and the card Lark, which is just like Wren. The cards and the pump each need that cable. The case, supply, Comet and pump have two conflicts, and either shorter card leaves one: a plug with no cable. `partial=true` lists Wren and not Lark, since with Lark it's the card that goes without, and that counts as new.
   - *A build that only lacks a part has a conflict.* The catalog, in order: a board whose M.2 slot disables its two SATA slots, M.2 drive A, a SATA drive, drive B that's just like A, and a controller with two SATA slots. The checklist needs a controller. The board and two SATA drives are offered A and not B. With A, the shortfalls await the controller. With B there's a conflict, and support is told to swap B for A, though adding the controller makes it fit as it is.
2. **`partial=true` leaves out many swaps that leave fewer conflicts** (NOTES.md's two open questions): 706 of 1,769 in the random builds. If a card is too long and has no power cable, a shorter one that needs the same cable takes two conflicts to one, and isn't listed. Nor is one that ends both and overdraws the supply by a watt.
3. **Changing `ADMIN_TOKEN` doesn't shut out someone who had it.** A token from `POST /accounts/1/token` still made a new admin after a restart with another `ADMIN_TOKEN`. No route lists accounts or removes one.
4. **A misspelt clearance passes without warning.** A case that allows a `card-lenght` of 300 and a card that measures a `card-length` of 340 have no shortfall.
5. **`too_complex` hides what's easy to tell.** 18 cards that each take one M.2 or two SATA drives, with 9 M.2 and 19 SATA drives, get 422 from all three checks. The customer isn't told that they also have no power and lack a case.
6. **`awaits` can send a customer for a part that can't help.** An M.2 and a SATA drive both await a board, though the only board's two slots disable each other. They're shown no conflict, no addition and no replacement.
7. **A case and a board that plug into each other never fit.** With the board in the case's tray, and the case's lead on the board's header, the board is `circular`. Only NOTES.md tells editors to make the lead a part of its own.
8. **A very wide catalog stops verdicts.** With 3,000 parts of one kind, each with 1,024 different 40-character connectors, a one-part build that lacks that kind gets 507. With 2,000 it takes 1.4 s.

## 2027-01-07, at 195306e
**Two bugs found,** both with ordinary chained fans. This review looked where the last didn't, on the built server with Postgres.

Both use this catalog, in this order:

| Id | Part | Kind | Plugs | Slots |
|-|-|-|-|-|
| 1 | Breeze | fan | `pwm` | `pwm` |
| 2 | Board | board | | three `pwm`, `rgb`, `x16` |
| 3 | Half | fan | `pwm`, `rgb` | `rgb` |
| 4 | Halo | fan | `pwm`, `rgb` | `pwm`, `rgb` |
| 5 | Comet | card | `x16`, `8pin` | |
| 6 | River | supply | | `8pin` |

*The build* is the board and three of each fan: `[2, 1, 1, 1, 3, 3, 3, 4, 4, 4]`. Its verdict says that it fits.

### Bug 1: a card with no power cable makes a fan that fitted a conflict
- **Input.** The build, with a checklist that needs `{"board": 1, "card": 1, "supply": 1}`. Ask for its additions. Then add Comet, and ask for the verdict and the replacements.
- **The right answer.** Comet is offered, as wanted. With it, the one shortfall is its `8pin` plug, which awaits `["supply"]`, so there are no replacements. Comet uses nothing that a fan can, and adding River makes the build complete. README.md says that a build with a checklist can be chosen in any order, and rule 6 that each shortfall is real. The program gives just these answers if Board is entered before Breeze.
- **What it did.** `additions?kind=card` is `{"items": [], "undecided": []}`. With Comet, the verdict also says that the third Half's `pwm` plug is `circular` and awaits nothing. Support is offered four swaps of fans that have nothing wrong with them. Adding River makes that conflict vanish.
- **How often.** I added a processor that has no socket to 4,355 random builds of a board, fans, hubs and splitters, all of which fit. In 173, that plug wasn't the only shortfall that came back.
- NOTES.md admits that a plug may be left out after too long a search, and README.md that more may be left out than have to be. I still count it, since it's a wrong answer about 11 ordinary parts, and nothing in the reply warns of it.

### Bug 2: a ten-part build's advice takes 20 minutes
- **Input.** Fill the catalog to 2,000 parts with supplies that only provide 500 watts. With no checklist, follow `next` through the build's additions. Then add Comet and supply 7, and do the same for its replacements.
- **The right answer.** Each list within seconds. The checklists' ticket names this size of catalog and build. If Board is entered before Breeze, each list takes 10 pages and 0.2 s in all.
- **What it did.** The 1,998 additions took 453 pages and 21 minutes. The one replacement took 444 pages and 20 minutes to list. A page covers four or five parts, and takes up to 3.2 s. (Two or three such lists were being read at once, on four cores. Alone, the first four pages of additions covered 20 parts in 11 s.)
- **Another input.** The catalog begins with Breeze, Halo and a light strip that has an `rgb` plug and slot. With three, six and two of those and no board yet, the additions took 356 pages and 16 minutes. Of 3,000 random lifelike builds with such fans, 35 took over 0.1 s for a verdict.

### For the owner to decide
These follow on from the last review's list. All were seen.

9. **With a checklist, the time to list all additions grows with the square of the catalog.** For ten ordinary parts, it's 1 s with 2,000 in the catalog, 24 s with 10,000 and 86 s with 20,000. Without the checklist, that last takes 1 s.
10. **`/healthz` says `ok` while the database can't be reached,** and verdicts get 503. README.md says that it tells whether the server is ready.
11. **One case is enough for `too_complex`.** If each of its 18 bays takes one large drive or two small ones, then 9 large and 19 small get 422, and the customer isn't told that it's one too many. README.md's example needs 18 cards.

### Tried, with nothing found
- Two copies started at once on an empty database, with up to 64 customers changing their own builds through both. No write failed or was lost.
- 480 keyed writes, retried while the database's connections were cut at random. Each took effect once.
- One idempotency key from two accounts, on another copy, with another request, and after the build was deleted.
- Upgrading the database of da7ef28 while that version still ran. 900 verdicts and pages of advice were unchanged, and a write from before was safe to repeat.
- 12,872 verdicts while the build, its parts and its checklist were being replaced and deleted. None was wrong.
- 100 callers asking for additions with a checklist, with 20,000 parts in the catalog. All were answered, and another customer waited under 2 s.
- Labels such as `null`, `1e5` and `..`, a chain of 768 plugs that all have to move, and rings of 64 parts.
