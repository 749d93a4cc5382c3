# Computer Build Checker

An HTTP service that checks a whole computer build for connectors, clearances and shared resources. It places each part in a slot, reports any shortfall, says what's left to buy from a checklist, lists the parts that can still be added, and tells support staff which single replacements would fix a build. Its data is in Postgres, and any number of copies can share one database.

## Running it

`stet build` writes the program to tmp/main. It needs Postgres 14 or later, and creates its own tables.

    export ADMIN_TOKEN=$(openssl rand -hex 16)
    kit/bin/with-database tmp/main &

That serves http://127.0.0.1:8080 on a development database. In production, run the program itself, with `DATABASE_URL`, `HOST`, `PORT` and `HOSTS` (the names that it answers to).

Here a drive of each kind fits the board, but the two don't fit together:

    api() { curl -s -w '\n' -H "Authorization: Bearer $ADMIN_TOKEN" "127.0.0.1:8080$@"; }
    api /parts --json '{"name": "Meadow", "kind": "board", "slots": [
      {"name": "m2", "accepts": ["m2"], "disables": ["sata"]}, {"name": "sata", "accepts": ["sata"]}]}'
    api /parts --json '{"name": "Wisp", "kind": "drive", "plugs": [{"name": "edge", "connector": "m2"}]}'
    api /parts --json '{"name": "Barrel", "kind": "drive", "plugs": [{"name": "data", "connector": "sata"}]}'
    api /parts --json '{"name": "Prairie", "kind": "board", "slots": [
      {"name": "m2", "accepts": ["m2"]}, {"name": "sata", "accepts": ["sata"]}]}'
    api /builds --json '{"name": "Mine", "parts": [1, 2, 3]}'
    api /builds/1/verdict       # Barrel has no slot, since Wisp's disables it
    api /builds/1/additions     # either board would make room
    api /builds/1/replacements  # swap Meadow for Prairie

### If `ADMIN_TOKEN` leaks

Account 1 is the first admin, and answers only to the present `ADMIN_TOKEN`.

1. Restart **every** copy with a new `ADMIN_TOKEN`. The old one then gets 401, and account 1 keeps its builds.
2. Other accounts keep their tokens, and whoever had the old one could have added admins, or made a token for any account. No route lists accounts, so look in the database: `select id, name, role from account`.
3. End every other admin's token at once, with `update account set token_hash = null where role = 'admin'`. One at a time isn't enough, since an admin who's left can make new tokens for the rest. Then look again for accounts that were just added.
4. Call `POST /accounts/:id/token` for every other account, whatever its role. Hand the new token to its owner, or to nobody if you don't know the account.
5. Check the catalog and the checklists, which an admin can change.

## Describing a part

Only `name` and `kind` are required. Editors make up the kinds, connectors and other labels, from `a-z`, `0-9`, `.`, `_` and `-`.

| Field | Example | Meaning |
|-|-|-|
| `slots` | `[{"name": "m2", "accepts": ["m2"], "disables": ["sata"]}]` | Its sockets, bays and cables. A cable is a slot: its free end. Each serves one plug, and can't be in use along with a slot of the same part that it `disables` |
| `plugs` | `[{"name": "power", "connector": "8-pin"}]` | Each needs a slot of another part that `accepts` its connector |
| `provides`, `consumes` | `{"watts": 650}` | Resources that the build shares. It can't consume more in all than it provides |
| `allows`, `narrows`, `measures` | `{"card-length": 330}` | Clearances. What a part `measures` has to be within the least that another `allows`, less all that the others `narrow` it by |

## Shopping from a checklist

A checklist, such as `{"name": "Desktop", "needs": {"board": 1, "memory": 2}}`, needs 1 to 16 kinds, at least one of each, and at most 64 parts in all. A build that names one can be chosen in any order, since its verdict tells what's not chosen yet from what conflicts. It gains these fields:

- `lacks` has each kind with copies still to choose, as in `{"memory": 1}`. Extra copies and other kinds are allowed.
- `complete` says whether the build fits and lacks nothing.
- Each shortfall `awaits` the lacking kinds that could meet it, sorted. One that awaits nothing is a *conflict*, as is every shortfall of a build with no checklist.

`awaits` comes from the checklist and the whole catalog as they are now:

1. A clearance awaits nothing.
2. A resource's *deficit* is needed less available. A connector's is how many of its plugs have no slot, for any reason.
3. A part's *gain* in a resource is what it provides less what it consumes. In a connector, it's the part's slots that accept it, less the part's plugs of it.
4. Take each lacking kind whose best gain is positive. If those best gains, each times the copies lacking, add up to at least the deficit, all that deficit's shortfalls await those kinds. Otherwise they await nothing.
5. Where just one copy of a kind is lacking, a single part of that kind must have the gains to cover all the deficits that await that kind alone. If none has, those all await nothing.

**This only counts, so it can overlook a dead end or a roundabout solution.** Two drives can await a board whose two slots disable each other, or that's too large for the case. And a plug is a conflict if no lacking kind has a slot for it, even where one would free a slot by taking another plug. So a build with no conflict can't always be completed, and one with a conflict sometimes can.

An addition may bring new shortfalls that await something, but no new or larger conflict. It's `wanted` if its kind is lacking now. One that isn't has to leave room, within 64 parts, for everything that's lacking.

## Mending a build one swap at a time

If a build has two things wrong with it, no single swap may mend both. `GET /builds/:id/replacements?partial=true` also lists the swaps that get part of the way, and gives every item a `remaining`: how many conflicts the verdict would then list. It's 0 for a swap that mends everything.

    {"remove": {"id": 3, "name": "Brook"}, "add": {"id": 5, "name": "River"}, "remaining": 1}

- A swap has to leave fewer conflicts than the build has now. Only making one smaller isn't enough.
- Like any replacement, it may bring no new or larger conflict, however many it ends. A plug's or a clearance's conflict is new if more copies of that part have it than before, even if the part that went out had the same fault.
- `partial` is `true` or `false` (else 400). If it's `false` or absent, only the swaps that leave no conflict are listed, with no `remaining`.

## Routes

Send `Authorization: Bearer TOKEN`. An account's role is `customer`, `editor`, `support` or `admin`. An admin can do what editors and support staff can, and any account can save builds of its own.

| Route | Who | What |
|-|-|-|
| `POST /accounts` | admin | Adds an account from `{"name", "role"}` |
| `POST /accounts/:id/token` | admin | Gives it a new token, and ends its last. Account 1 can't have one (409) |
| `GET /parts?kind=`, `GET /parts/:id` | any account | Shows the catalog |
| `POST /parts`, `PUT` or `DELETE /parts/:id` | editor | Changes the catalog |
| `GET /checklists`, `GET /checklists/:id` | any account | Shows the checklists |
| `POST /checklists`, `PUT` or `DELETE /checklists/:id` | editor | Changes them. One that a build uses can't be deleted (409) |
| `POST /builds`, `PUT` or `DELETE /builds/:id` | owner | Saves `{"name", "parts", "checklist_id"}`, with a part's id once for each copy. If `checklist_id` is absent or null, the build has none |
| `POST /builds/:id/parts` | owner | Adds a copy of `{"part_id"}` |
| `DELETE /builds/:id/parts/:part_id` | owner | Removes one copy |
| `GET /builds?customer_id=`, `GET /builds/:id` | owner, support | Shows builds |
| `GET /builds/:id/verdict` | owner, support | Says whether it `fits`, with its `shortfalls`, `connections` and `disabled` slots |
| `GET /builds/:id/additions?kind=` | owner, support | Lists each `part` that can be added, and how many shortfalls it `resolves` |
| `GET /builds/:id/replacements?partial=` | support | Lists each swap, as `remove` and `add`, after which a build that has a conflict has none, or with `partial=true` has fewer |
| `GET /healthz` | anyone | Says whether the server is ready. It's 503, within about 4 s, while the database refuses connections or doesn't answer |

- A verdict calls one copy of a part a *piece*, as in `{"part_id": 3, "number": 1}`. A shortfall's `type` is `resource` or `clearance`, with what's `needed` and `available`, or else `slot`, with a `reason`: the slot is `missing`, `taken` or `disabled`, or using it would be `circular`.
- A list has `items`, and a `next` to pass as `?after=` if there's more. A page of additions or replacements covers up to 200 of the catalog's parts, so it can be empty and still have a `next`.
- Placing parts is a hard problem in general. If it takes too long a search to tell whether all of a build's plugs can be seated, as with 18 cards that each have slots that disable others, or with fewer that also plug into each other in many ways, its checks answer 422 `too_complex` and don't guess. A part that couldn't be tried for that reason, or within 20 s, is listed under `undecided`.
- Chained fans, lights, splitters and hubs are placed by counting their slots. Each of 300,000 drawn builds with up to 20 of them took under 3 ms, so advice on 2,000 parts takes a few seconds at worst, and usually under one. With up to 63, about 1 build in 100 takes longer than that, and 1 in 3,000 takes a third of a second.
- Counting overlooks slots that disable others or accept several connectors. Where those decide a chain's order, as when headers take both `pwm` and `dc` fans, up to about 1 build in 100 needs the long search. That takes from half a second to a few seconds, and can leave out a plug that could have had a slot. Advice repeats it for each part that's tried, so such a build's lists still take many minutes.
- A write with an `Idempotency-Key` header is safe to repeat, apart from making a token.

## How sure it is

The proofs cover working out an answer from the data that was read. Reading that data and sending the answer are only tested. src/rules.stet has the exact terms.

**Proved,** of every verdict that's given:
- If it says that a build doesn't fit, there's no way to put it together within its resources and clearances. It reports a plug with no slot only if there's no way to seat them all.
- It's the same in whatever order the parts were added.
- Each resource and clearance that falls short is reported once, with the right `needed` and `available`, and no others are.
- Each `reason` is true of the placement that's shown. No plug is left out beside a free, working slot that accepts it, unless using that would make a loop.
- `disabled` has the slots that a slot in use disables, and no others.

**Proved,** of checklists:
- A checklist doesn't change whether the parts fit, where they're placed or which shortfalls they have. Without one, there's no `lacks`, `complete` or `awaits`.
- `lacks` has exactly the copies still to choose, and a build is `complete` exactly when it fits and has everything on its checklist.
- `awaits` follows the five rules above. It only names a kind that's lacking, and that has a part with a positive gain in what's short.
- None of these depends on the order in which the parts were added.

**Proved,** for each part that's tried as an addition or a replacement, unless it runs out of time:
- An addition is offered exactly when the build has room for it, and it brings no new or larger conflict. `resolves` counts the shortfalls that would go, and `wanted` says whether its kind is lacking.
- A swap is offered exactly when it replaces one copy with a different part of the same kind, and leaves no conflict. With `partial=true`, all of those are still offered, along with exactly those that leave fewer conflicts and no new or larger one.
- With `partial=true`, `remaining` is the number of conflicts in the swapped build's verdict. Otherwise there's no `remaining`.
- If there's no checklist, or nothing would be lacking afterwards, then neither makes the build any shorter of a resource. An addition then also costs no plug its slot and makes no clearance fall further short, and a swap that leaves no conflict makes the build fit.
- A part is marked as undecided if the build would be too complex to judge with it.

**A conflict is one of the placement that's shown, which may not be the best.** When not every plug can be seated, more may be left out than have to be, and the parts' ids help to decide which. So two parts that are just alike can get different `awaits`, `remaining` and advice. REVIEWS.md has examples.

**Checked on every call.** Each placement is inspected before it's used, and if it ever broke one of these rules, the request would fail. The inspection is proved right. What "fits" promises, here and above, rests on it.
- No slot or cable serves two plugs, and a disabled slot serves none.
- Each connection joins a plug to another piece's slot that accepts it, and no pieces plug into each other in a loop.
- Each plug is in one slot, or else is reported once as having none. In a build that fits, every plug has a slot.

**Only tested:**
- That there's an answer at all. The proofs say nothing of a request that ends in `too_complex` or fails the inspection, or of a part that runs out of time. Tests place thousands of random builds, and some of up to 64 parts that are known to fit.
- Which plugs are left out when not all can be seated. That's compared with a model that tries every seating, on builds of up to 12 plugs. On chains of up to 16 fans, counting is compared with the long search.
- That adding a part with no slots to a build that fits costs no other plug its slot, unless they compete. That's tried on drawn fans and hubs, and on tangles where the search has to give up. Rule 14 in NOTES.md has the exception.
- Reading the query, and loading the right build, checklist and parts, including the gains of every part of each lacking kind.
- Choosing which parts to try (no swaps, if there's no conflict), and getting each offer and undecided part into the reply: its names, its page and the JSON. As a build and the catalog change, the routes are compared with the proved functions, and for checklists and partial swaps with a slow model (src/model.tests).
- Who may see and change what, on every route, and that no reply to another customer or an editor depends on a build's name, parts or checklist. NOTES.md has two things that they can learn.
- Saving, races and retries.
- That only the present `ADMIN_TOKEN` acts as account 1, and that `/healthz` follows the database through outages (also test/outages.py, against the built program).
- That whole lists of advice for chained fans take under ten seconds, with 2,000 parts in the catalog (test/fans.py).
- The largest requests, against the built program (test/largest.py). With 2,000 parts of a lacking kind, a ten-part build's page of additions takes under 0.2 s if they're ordinary, and about 2 s if all their lists are full (slow/checklists.py, which is run by hand). Trying one part as a partial swap for each of 64, in a build with 3,072 conflicts, takes about 0.4 s.

NOTES.md has the rules that must always hold, and the smaller ones.
