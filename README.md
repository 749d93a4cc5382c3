# Computer Build Checker

Computer parts can fit in pairs and still fail as a set. This HTTP service checks a whole build for connectors, clearances and shared resources such as power.

Editors describe parts in a catalog, and customers save builds of them. A build's *verdict* says which slot each plug goes in, and lists each *shortfall*: a plug with no slot, a resource that's overdrawn, or a part that's too large. The service also says what's left to buy from a checklist, lists the parts that can still be added, and tells support staff which single replacements would fix a build.

## Running it

`stet build` writes the program to tmp/main. It needs Postgres 14 or later, and creates its own tables. These lines start it at http://127.0.0.1:8080 on a development database, and wait until it's ready:

    export ADMIN_TOKEN=$(openssl rand -hex 16)
    kit/bin/with-database tmp/main &
    until curl -sf 127.0.0.1:8080/healthz; do sleep 1; done

In production, run the program itself, and set `ADMIN_TOKEN`, `DATABASE_URL`, `HOST`, `PORT` and `HOSTS` (the names that it answers to). Any number of copies can share one database.

### Checking a build

This example starts from an empty database. It enters two boards and two drives, and saves a build of the first board with both drives. Either drive fits that board, but the two don't fit together.

    api() { curl -s -w '\n' -H "Authorization: Bearer $ADMIN_TOKEN" "127.0.0.1:8080$@"; }
    api /parts --json '{"name": "Meadow", "kind": "board", "slots": [
      {"name": "m2", "accepts": ["m2"], "disables": ["sata"]}, {"name": "sata", "accepts": ["sata"]}]}'
    api /parts --json '{"name": "Wisp", "kind": "drive", "plugs": [{"name": "edge", "connector": "m2"}]}'
    api /parts --json '{"name": "Barrel", "kind": "drive", "plugs": [{"name": "data", "connector": "sata"}]}'
    api /parts --json '{"name": "Prairie", "kind": "board", "slots": [
      {"name": "m2", "accepts": ["m2"]}, {"name": "sata", "accepts": ["sata"]}]}'
    api /builds --json '{"name": "Mine", "parts": [1, 2, 3]}'
    api /builds/1/verdict

The verdict says that Wisp (part 2) goes in the board's `m2` slot. That disables the `sata` slot, so Barrel (part 3) has none.

    {"fits": false,
     "shortfalls": [{"type": "slot", "piece": {"part_id": 3, "number": 1},
                     "plug": "data", "connector": "sata", "reason": "disabled"}],
     "connections": [{"piece": {"part_id": 2, "number": 1}, "plug": "edge",
                      "host": {"part_id": 1, "number": 1}, "slot": "m2"}],
     "disabled": [{"host": {"part_id": 1, "number": 1}, "slot": "sata"}]}

A *piece* is one copy of a part, and the copies are numbered from 1. A shortfall's `type` is `slot`, `resource` or `clearance`. The first has a `reason`: the slot is `missing`, `taken` or `disabled`, or using it would be `circular`. The other two say what's `needed` and what's `available`.

Two more routes give advice on the build:

    api /builds/1/additions     # Adding either board would make room.
    api /builds/1/replacements  # Swapping Meadow for Prairie would fix it.

## Describing a part

Only `name` and `kind` are required. Editors make up the kinds, connectors and other labels, from `a-z`, `0-9`, `.`, `_` and `-`.

| Field | Example | Meaning |
|-|-|-|
| `slots` | `[{"name": "m2", "accepts": ["m2"], "disables": ["sata"]}]` | Its sockets, bays and cables. A cable is a slot: its free end. Each serves one plug, and can't be in use along with a slot of the same part that it `disables` |
| `plugs` | `[{"name": "power", "connector": "8-pin"}]` | Each needs a slot of another part that `accepts` its connector |
| `provides`, `consumes` | `{"watts": 650}` | Resources that the build shares. It can't consume more in all than it provides |
| `allows`, `narrows`, `measures` | `{"card-length": 330}` | Clearances. What a part `measures` has to be within the least that another `allows`, less all that the others `narrow` it by |

Three things can catch an editor out:

- **A misspelt clearance passes without warning,** because a clearance that nothing `allows` has no limit. If a case allows a `card-lenght` of 300, a card that measures a `card-length` of 340 fits it.
- **A case's lead to the board has to be a part of its own.** Parts can't plug into themselves, or into each other in a loop, or else splitters could make power from nothing. So if the board plugs into the case and the case into the board, one of those plugs is `circular`. Give the case a slot for the lead, and give the lead a plug for each of them.
- **One case with many either-or bays can get `too_complex`,** in place of a verdict. Say that each bay is a large slot that disables two small ones. With 16 bays, 8 large drives and 17 small ones are found to be one too many. With 18 bays, 9 large and 18 small fit, but a 19th small drive makes the build too complex.

## Shopping from a checklist

A checklist, such as `{"name": "Desktop", "needs": {"board": 1, "memory": 2}}`, says how many parts of each kind a build needs. A build that names one can be chosen in any order, since its verdict tells what's not chosen yet from what conflicts. It gains these fields:

- `lacks` has each kind with copies still to choose, as in `{"memory": 1}`. Extra copies and other kinds are allowed.
- `complete` says whether the build fits and lacks nothing.
- Each shortfall `awaits` the lacking kinds that could meet it, sorted. One that awaits nothing is a *conflict*, as is every shortfall of a build with no checklist.

`awaits` comes from the checklist and the whole catalog as they are now:

1. A clearance awaits nothing.
2. A resource's *deficit* is needed less available. A connector's is how many of its plugs have no slot, for any reason.
3. A part's *gain* in a resource is what it provides less what it consumes. In a connector, it's the part's slots that accept it, less the part's plugs of it.
4. Take each lacking kind whose best gain is positive. If those best gains, each times the copies lacking, add up to at least the deficit, all that deficit's shortfalls await those kinds. Otherwise they await nothing.
5. Where just one copy of a kind is lacking, a single part of that kind must have the gains to cover all the deficits that await that kind alone. If none has, those all await nothing.

**This only counts, so it can overlook a dead end or a roundabout solution.** Two drives can await a board whose two slots disable each other, or that's too large for the case. And a plug is a conflict if no lacking kind has a slot for it, even where one would free a slot by taking another plug. So a build with no conflict can't always be completed, and one with a conflict sometimes can.

An addition may bring new shortfalls that await something, but no new or larger conflict. It's `wanted` if its kind is lacking now. One that isn't has to leave room, within 64 parts, for everything that's lacking.

## Mending a build one swap at a time

A swap replaces one copy of a part with a different part of the same `kind`. Only a build that has a conflict is offered any, and by default only those that leave it with none.

If a build has two things wrong with it, there may be no single swap that mends both. `GET /builds/:id/replacements?partial=true` also lists the swaps that get part of the way, and gives every item a `remaining`: how many conflicts the verdict would then list. It's 0 for a swap that mends everything.

    {"remove": {"id": 3, "name": "Brook"}, "add": {"id": 5, "name": "River"}, "remaining": 1}

- A swap has to leave fewer conflicts than the build has now. Only making one smaller isn't enough.
- Like any replacement, it may bring no new or larger conflict, however many it ends. A plug's or a clearance's conflict is new if more copies of that part have it than before, even if the part that went out had the same fault. It isn't new just because it falls to another copy.
- `partial` is `true` or `false` (else 400). If it's `false` or absent, only the swaps that leave no conflict are listed, with no `remaining`.

### Twin parts can get different advice

A conflict belongs to the placement that's shown, which may not be the best one. When not every plug can be seated, more may be left out than have to be, and the parts' ids help to decide which. So two parts that are just alike can get different `awaits`, `remaining` and advice. Take this catalog:

| Id | Part | Description |
|-|-|-|
| 1 | Nook | A case that allows a `card-length` of 300 |
| 2 | River | A supply with one `8pin` slot |
| 3 | Comet | A card that measures 340, with an `8pin` plug |
| 4 | Wren | A card that measures 250, with an `8pin` plug |
| 5 | Pump | A pump with an `8pin` plug |
| 6 | Lark | A card just like Wren |

Nook, River, Comet and Pump have two shortfalls: Comet is too long, and Pump's plug has no slot. With `partial=true`, the only swap that's offered is Wren for Comet, with a `remaining` of 1. Lark would leave one shortfall too. But its id is higher than Pump's, so it's Lark's plug that would go without, and that counts as a new conflict.

## Routes

Send `Authorization: Bearer TOKEN`. An account's role is `customer`, `editor`, `support` or `admin`. An admin can do what editors and support staff can, and any account can save builds of its own.

| Route | Who | What |
|-|-|-|
| `POST /accounts` | admin | Adds an account from `{"name", "role"}` |
| `POST /accounts/:id/token` | admin | Gives it a new token, and ends its last. Account 1 can't have one (409) |
| `GET /parts?kind=`, `GET /parts/:id` | any account | Shows the catalog |
| `POST /parts`, `PUT` or `DELETE /parts/:id` | editor | Changes the catalog |
| `GET /checklists`, `GET /checklists/:id` | any account | Shows the checklists |
| `POST /checklists`, `PUT` or `DELETE /checklists/:id` | editor | Changes them. One that a build uses can't be deleted (409) |
| `POST /builds`, `PUT` or `DELETE /builds/:id` | owner | Saves `{"name", "parts", "checklist_id"}`, with a part's id once for each copy. If `checklist_id` is absent or null, the build has none |
| `POST /builds/:id/parts` | owner | Adds a copy of `{"part_id"}` |
| `DELETE /builds/:id/parts/:part_id` | owner | Removes one copy |
| `GET /builds?customer_id=`, `GET /builds/:id` | owner, support | Shows builds |
| `GET /builds/:id/verdict` | owner, support | Says whether it `fits`, with its `shortfalls`, `connections` and `disabled` slots |
| `GET /builds/:id/additions?kind=` | owner, support | Lists each `part` that can be added, and how many shortfalls it `resolves` |
| `GET /builds/:id/replacements?partial=` | support | Lists each swap, as `remove` and `add`, after which a build that has a conflict has none, or with `partial=true` has fewer |
| `GET /healthz` | anyone | Says whether the server is ready. It's 503, within about 4 s, while the database refuses connections or doesn't answer |

A list has `items`, and a `next` to pass as `?after=` if there's more. A write with an `Idempotency-Key` header is safe to repeat, apart from making a token.

## Limits

| What | Limit |
|-|-|
| A customer | 1,000 builds |
| A build | 64 parts. Nothing is listed as an addition to a full one |
| A part | 64 slots, 16 plugs, 16 connectors for each slot, and 16 amounts of each sort |
| An amount | 0 to 1,000,000,000 |
| A checklist | 1 to 16 kinds, at least one of each, and at most 64 parts in all |
| A name, and a label | 100 characters, and 40 |
| A request's body | 64 KiB |
| A page of additions or replacements | It covers up to 200 of the catalog's parts, so it can be empty and still have a `next` |

**Some builds are too complex to judge.** Placing parts is a hard problem in general, so the search has a fixed budget. If that isn't enough to tell whether all of a build's plugs can be seated, its verdict, additions and replacements each answer 422 `too_complex`, and don't guess. The customer then isn't told what the build lacks, or of a shortfall of power or space.

- It can take 18 cards or bays whose slots disable others, or fewer parts that also plug into each other in many ways.
- It can happen to a build that would fit. It does to about 1 in 100 builds of up to 30 parts, if nearly every part can plug into every other and has slots that disable others.
- Advice lists a part under `undecided` if the build would be too complex with it, or if it couldn't be tried within 20 s.

**Most answers are quick, but not all.**

- Chained fans, lights, splitters and hubs are placed by counting their slots. Each of 300,000 random builds with up to 20 of them took under 3 ms, so advice on 2,000 parts takes a few seconds at worst, and usually under one. With up to 63, about 1 build in 100 takes longer than that, and 1 in 3,000 takes a third of a second.
- Counting overlooks slots that disable others or accept several connectors. Where those decide a chain's order, as when headers take both `pwm` and `dc` fans, up to about 1 build in 100 needs a long search. That takes from half a second to a few seconds, and can leave out a plug that could have had a slot. Advice repeats it for each part that's tried, so such a build's lists take many minutes.
- Each check of a build with a checklist reads every part of the kinds that it lacks, and that time shortens a page of advice. With 2,000 such parts, a ten-part build's page of additions takes under 0.2 s if they're ordinary, and about 2 s if all their lists are full. With 1,024 different 40-character connectors on each, the server also peaks near 330 MB, so many more of those would pass a request's memory limit (507).
- Trying one part as a partial swap for each of 64, in a build with 3,072 conflicts, takes about 0.4 s.

**A caller's rate isn't limited.** So one account can keep the spare cores busy with hard builds, and store any number of idempotency keys for a day each.

## If `ADMIN_TOKEN` leaks

Account 1 is the first admin, and answers only to the present `ADMIN_TOKEN`.

1. Restart **every** copy with a new `ADMIN_TOKEN`. The old one then gets 401, and account 1 keeps its builds.
2. Other accounts keep their tokens, and whoever had the old one could have added admins, or made a token for any account. No route lists accounts, so look in the database: `select id, name, role from account`.
3. End every other admin's token at once, with `update account set token_hash = null where role = 'admin'`. One at a time isn't enough, since an admin who's left can make new tokens for the rest. Then look again for accounts that were just added.
4. Call `POST /accounts/:id/token` for every other account, whatever its role. Hand the new token to its owner, or to nobody if you don't know the account.
5. Check the catalog and the checklists, which an admin can change.

## What's proved, and what's only tested

`stet prove` checks the proofs, which hold for every build and catalog. They cover working out an answer from the data that was read, and only say that an answer is right if one is given. src/rules.stet has their exact terms.

### Proved

**A verdict is true.**
- If you're told that your build doesn't fit, there's no way to put it together with enough power and space. You're only told that a plug has no slot if there's no way to seat them all.
- You get the same verdict in whatever order you added the parts.
- You're told once of each resource and clearance that falls short, with the right amounts, and of no others.
- The reason that a plug has no slot is true of the placement that you're shown. No plug is left out beside a free, working slot that accepts it, unless using that would make a loop.
- The slots that are listed as `disabled` are exactly those that a slot in use disables.

**A checklist only adds to a verdict.**
- It doesn't change whether the parts fit, where they're placed or which shortfalls they have. A build without one is never shown `lacks`, `complete` or `awaits`.
- You're told exactly which copies are still to choose, and your build is called complete exactly when it fits and has everything on its checklist.
- What a shortfall awaits follows the five rules above. You're only sent for a kind that you lack, and only if some part of that kind gives more than it takes of what's short.
- None of this depends on the order in which you added the parts.

**Advice agrees with the verdict that you'd get by following it.** This holds for each part that's tried, unless it runs out of time.
- A part is offered as an addition exactly when your build has room for it, and it brings no new or larger conflict. You're told rightly how many shortfalls it would end, and whether its kind is lacking.
- A swap is offered exactly when it replaces one copy with a different part of the same kind, and leaves no conflict.
- If you ask for partial swaps, you also get exactly those that leave fewer conflicts and no new or larger one. Each swap then says how many conflicts its verdict would have, and otherwise none does.
- Say that your build has no checklist, or would lack nothing afterwards. Then no addition or swap makes it any shorter of a resource. No addition costs a plug its slot or makes a clearance fall further short, and a swap that leaves no conflict makes the build fit.
- If the build would be too complex to judge with a part, that part is marked as undecided.

### Checked on every call

The search itself isn't proved to keep the next three rules. Each placement is inspected before it's used, and the request would fail if it broke one. That inspection is proved right, and what "fits" promises rests on it.
- No slot or cable serves two plugs, and a disabled slot serves none.
- Each connection joins a plug to another piece's slot that accepts it, and no pieces plug into each other in a loop.
- Each plug is in one slot, or else is reported once as having none. In a build that fits, every plug has a slot.

### Only tested

- **You get an answer at all.** The proofs say nothing of a request that ends in `too_complex` or fails the inspection, or of a part that runs out of time. Tests place thousands of random builds, and some of up to 64 parts that are known to fit.
- **The right plugs go without,** when not all can be seated. Builds of up to 12 plugs are compared with a model that tries every seating. On chains of up to 16 fans, counting is compared with the long search.
- **A part with no slots leaves other plugs alone.** Adding one to a build that fits costs no other plug its slot, unless they compete. That's tried on random fans and hubs, and on builds where the search has to give up. Rule 14 in NOTES.md says what "compete" means, and has one exception.
- **The right data is read.** That covers the query, the build, its checklist, its parts, and the gains of every part of each lacking kind.
- **The right parts are tried, and the reply has all that came of them.** That includes trying no swaps for a build that has no conflict. As a build and the catalog change, the routes are compared with the proved functions. For checklists and partial swaps, they're also compared with a slow model.
- **Callers only see and change what they may,** on every route. No reply to another customer or an editor depends on a build's name, parts or checklist. NOTES.md has two things that they can learn.
- **Builds are saved properly,** through restarts, races and retries.
- **Only the present `ADMIN_TOKEN` acts as account 1,** and `/healthz` follows the database through outages.
- **The built program copes with the largest requests,** and lists all of its advice for chained fans in under ten seconds, with 2,000 parts in the catalog.

`stet test --scripts` runs the tests. The largest checklists take too long for that, so slow/checklists.py is run by hand. NOTES.md has the rules that must always hold, and the smaller ones that aren't given here.
