# Computer Build Checker

An HTTP service that checks a whole computer build for connectors, clearances and shared resources. It places each part in a slot, reports any shortfall, lists the parts that can still be added, and tells support staff which single replacements would fix a build. Its data is in Postgres, and any number of copies can share one database.

## Running it

`stet build` writes the program to tmp/main. It needs Postgres 14 or later, and creates its own tables.

    export ADMIN_TOKEN=$(openssl rand -hex 16)
    kit/bin/with-database tmp/main &

That serves http://127.0.0.1:8080 on a development database. In production, run the program itself, with `DATABASE_URL`, `HOST`, `PORT` and `HOSTS` (the names that it answers to).

Here a drive of each kind fits the board, but the two don't fit together:

    api() { curl -s -w '\n' -H "Authorization: Bearer $ADMIN_TOKEN" "127.0.0.1:8080$@"; }
    api /parts --json '{"name": "Meadow", "kind": "board", "slots": [
      {"name": "m2", "accepts": ["m2"], "disables": ["sata"]}, {"name": "sata", "accepts": ["sata"]}]}'
    api /parts --json '{"name": "Wisp", "kind": "drive", "plugs": [{"name": "edge", "connector": "m2"}]}'
    api /parts --json '{"name": "Barrel", "kind": "drive", "plugs": [{"name": "data", "connector": "sata"}]}'
    api /parts --json '{"name": "Prairie", "kind": "board", "slots": [
      {"name": "m2", "accepts": ["m2"]}, {"name": "sata", "accepts": ["sata"]}]}'
    api /builds --json '{"name": "Mine", "parts": [1, 2, 3]}'
    api /builds/1/verdict       # Barrel has no slot, since Wisp's disables it
    api /builds/1/additions     # either board would make room
    api /builds/1/replacements  # swap Meadow for Prairie

## Describing a part

Only `name` and `kind` are required. Editors make up the kinds, connectors and other labels, from `a-z`, `0-9`, `.`, `_` and `-`.

| Field | Example | Meaning |
|-|-|-|
| `slots` | `[{"name": "m2", "accepts": ["m2"], "disables": ["sata"]}]` | Its sockets, bays and cables. A cable is a slot: its free end. Each serves one plug, and can't be in use along with a slot of the same part that it `disables` |
| `plugs` | `[{"name": "power", "connector": "8-pin"}]` | Each needs a slot of another part that `accepts` its connector |
| `provides`, `consumes` | `{"watts": 650}` | Resources that the build shares. It can't consume more in all than it provides |
| `allows`, `narrows`, `measures` | `{"card-length": 330}` | Clearances. What a part `measures` has to be within the least that another `allows`, less all that the others `narrow` it by |

## Routes

Send `Authorization: Bearer TOKEN`. An account's role is `customer`, `editor`, `support` or `admin`. An admin can do what editors and support staff can, and any account can save builds of its own.

| Route | Who | What |
|-|-|-|
| `POST /accounts` | admin | Adds an account from `{"name", "role"}` |
| `POST /accounts/:id/token` | admin | Gives it a new token, and ends its last |
| `GET /parts?kind=`, `GET /parts/:id` | any account | Shows the catalog |
| `POST /parts`, `PUT` or `DELETE /parts/:id` | editor | Changes the catalog |
| `POST /builds`, `PUT` or `DELETE /builds/:id` | owner | Saves `{"name", "parts"}`, with a part's id once for each copy |
| `POST /builds/:id/parts` | owner | Adds a copy of `{"part_id"}` |
| `DELETE /builds/:id/parts/:part_id` | owner | Removes one copy |
| `GET /builds?customer_id=`, `GET /builds/:id` | owner, support | Shows builds |
| `GET /builds/:id/verdict` | owner, support | Says whether it `fits`, with its `shortfalls`, `connections` and `disabled` slots |
| `GET /builds/:id/additions?kind=` | owner, support | Lists each `part` that can be added, and how many shortfalls it `resolves` |
| `GET /builds/:id/replacements` | support | Lists each swap, as `remove` and `add`, after which the build fits |
| `GET /healthz` | anyone | Says whether the server is ready |

- A verdict calls one copy of a part a *piece*, as in `{"part_id": 3, "number": 1}`. A shortfall's `type` is `resource` or `clearance`, with what's `needed` and `available`, or else `slot`, with a `reason`: the slot is `missing`, `taken` or `disabled`, or using it would be `circular`.
- A list has `items`, and a `next` to pass as `?after=` if there's more. A page of additions or replacements covers up to 200 of the catalog's parts, so it can be empty and still have a `next`.
- Placing parts is a hard problem in general. If a build takes too long a search, as with two dozen cards that each have slots that disable others, its checks answer 422 `too_complex` and don't guess. A part that couldn't be tried for that reason is listed under `undecided`.
- A write with an `Idempotency-Key` header is safe to repeat, apart from making a token.

## How sure it is

**Proved,** for the function that judges a list of parts, whenever it returns:
- The verdict is the same in whatever order the parts are listed.
- It reports a shortfall of resources if and only if there is one, and likewise for clearances. The names and amounts in the report are only tested.
- After a suggested replacement, the build's verdict has no shortfall at all. After a listed addition, a build that fitted still does.

**Checked on every call,** by an inspection that's proved to pass exactly the placements that keep these rules. If the search ever broke one, the request would fail and show no placement.
- No slot or cable serves two plugs, and a disabled slot serves none.
- Each connection joins a plug to another piece's slot that accepts it, and in a build that fits, every plug has one.

**Only tested:**
- A plug is left out only if there's no way to seat it, and pieces never plug into each other in a loop. Both are compared with a model that tries every seating, on thousands of small builds.
- An addition to a build that falls short makes nothing worse, and no addition or replacement is missed.
- Who may see and change what, saving and loading, paging, races and retries.
- The largest requests, against the built program (test/largest.py).

NOTES.md has the open questions and the smaller rules.
