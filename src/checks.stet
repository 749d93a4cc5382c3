// The routes that check a saved build. Nothing that they work out is stored, so their answers
// always follow the catalog as it is now. Each reads one snapshot, and lets its connection go
// before it computes.
import error
import json { Json }
import sql
import tasks
import server/db { Tx }
import server/http { MaybeStaff, Staff }
import server/verbs { Verbs }
import ./access { Builds }
import ./advice { Addition, Findings, Replacement }
import ./builds
import ./catalog
import ./checklists
import ./goals { Goal }
import ./parts { Label }
import ./pieces { Catalog, PartIds }
import ./progress { Progress, Report }
import ./rules
import ./verdicts

pub fn add_routes(edit router: http.Router<Text>) {
  // A hard build can take a lot of CPU time, so these go on behind other work.
  router.with(http.Options { slow: :finish, cpu: catalog.reading_cpu }, group => {
    group.read("GET /builds/:id/verdict", show_verdict)
    group.read("GET /builds/:id/additions", list_additions)
    group.read("GET /builds/:id/replacements", list_replacements)
  })
}

fn show_verdict(user: MaybeStaff<Text>, request: http.Request, id: Int) -> Report {
  claim if succeeds {
    last read_inputs(_, _, read_id) returned inputs
      and read_id == id
      and verdicts.try_judge(inputs.catalog, inputs.part_ids) is some(verdict)
      and rules.is_right(pieces.of(inputs.catalog, inputs.part_ids), verdict)
      and rules.shows_verdict(result, verdict)
      and progress.assess(inputs.catalog, inputs.goal, inputs.part_ids) is some(now)
      and rules.is_right_progress(pieces.of(inputs.catalog, inputs.part_ids), inputs.goal, now)
      and rules.shows_progress(result, pieces.of(inputs.catalog, inputs.part_ids), inputs.goal, now)
  }

  inputs = db.snapshot(tx => read_inputs(edit tx, access.visible_builds(user), id))
  inputs.assess(request).report(inputs.goal)
}

data AdditionsQuery is http.Query { after: Int = 0, kind: Label? = none }

fn list_additions(
  user: MaybeStaff<Text>,
  request: http.Request,
  id: Int,
  query: AdditionsQuery,
) -> Suggestions<Addition> {
  claim before advice.additions(parts, goal, part_ids, now, _) {
    rules.is_right_progress(pieces.of(parts, part_ids), goal, now)
  }

  inputs = db.snapshot(tx => {
    var inputs = read_inputs(edit tx, access.visible_builds(user), id)
    inputs.read_candidates(edit tx, query.after, query.kind.map(kind => List.filled(1, kind)))
    inputs
  })

  now = inputs.assess(request)
  try_candidates(inputs.candidates, inputs.stock_time, candidate => {
    request.compute(
      () => advice.additions(inputs.catalog, inputs.goal, inputs.part_ids, now, candidate)
    )
  })
}

// A query's Bool would also take words such as "on" and "1".
type TrueOrFalse = Text where it == "true" or it == "false", "must be true or false"

data ReplacementsQuery is http.Query { after: Int = 0, partial: TrueOrFalse = "false" }

fn list_replacements(
  staff: Staff<Text>,
  request: http.Request,
  id: Int,
  query: ReplacementsQuery,
) -> Suggestions<Replacement> {
  claim before advice.replacements(parts, goal, part_ids, now, _, allows_partial) {
    rules.is_right_progress(pieces.of(parts, part_ids), goal, now)
      and identical(progress.assess(parts, goal, part_ids), some(now))
      and allows_partial == (query.partial == "true")
  }

  inputs = db.snapshot(tx => {
    var inputs = read_inputs(edit tx, access.builds_for_staff(staff), id)
    inputs.read_candidates(edit tx, query.after, inputs.catalog.map((_, part) => part.kind))
    inputs
  })

  now = inputs.assess(request)
  if not now.has_conflict() { return Suggestions {} }
  allows_partial = query.partial == "true"
  try_candidates(inputs.candidates, inputs.stock_time, candidate => {
    request.compute(() => {
      advice.replacements(
        inputs.catalog, inputs.goal, inputs.part_ids, now, candidate, allows_partial,
      )
    })
  })
}

// ## What a check reads

// The catalog has the build's parts and the candidates, which are parts to try in it.
type Inputs {
  part_ids: PartIds,
  catalog: Catalog,
  goal: Goal = Goal {},
  stock_time: Duration = 0s,  // how long the goal's stock took to read
  candidates: List<Int> = [],
}

fn read_inputs(edit tx: Tx, visible: sql.Rows<Builds>, id: Int) -> Inputs {
  build = builds.find(edit tx, visible, id)
  var inputs = Inputs { part_ids: build.parts, catalog: catalog.load(edit tx, build.parts) }
  if build.checklist_id is some(checklist_id) { inputs.read_goal(edit tx, checklist_id) }
  inputs
}

fn Inputs.read_goal(edit self, edit tx: Tx, checklist_id: Int) {
  checklist = checklists.find(edit tx, checklist_id) else panic("a foreign key keeps the checklist")
  @goal.needs = checklist.needs
  started = Clock.monotonic()
  for kind, _ in @goal.lacks(pieces.of(@catalog, @part_ids)) {
    @goal.stock[kind] = catalog.load_gains(edit tx, kind)
  }

  @stock_time = Clock.monotonic() - started
}

// It reads one more than a page's worth, to tell whether there's another page.
fn Inputs.read_candidates(edit self, edit tx: Tx, after: Int, kinds: List<Label>?) {
  for part_id, part in catalog.load_after(edit tx, after, page_size + 1, kinds) {
    @catalog[part_id] = part
    @candidates.push(part_id)
  }
}

fn Inputs.assess(self, request: http.Request) -> Progress {
  claim if succeeds {
    rules.is_right_progress(pieces.of(@catalog, @part_ids), @goal, result)
  }

  // Many verdicts are right. This is the one that ignores the parts' order, and that advice
  // foresees.
  claim if succeeds { verdicts.try_judge(@catalog, @part_ids) == result.verdict }
  claim if succeeds {
    identical(progress.assess(@catalog, @goal, @part_ids), some(result))
  }

  request.compute(() => progress.assess(@catalog, @goal, @part_ids)) else fail error.new(
    422,
    "There are too many ways to place these parts to try them all.",
    code: "too_complex",
  )
}

// ## Pages of suggestions
// A page is what came of trying a stretch of the catalog, so it may be empty and yet not the last.

const page_size = 200
const page_time = 2s

// Reading a large stock uses up some of a page's time, but leaves it at least this much.
const min_page_time = 250ms

// A request has 30 s in all, and one candidate can need 64 searches.
const candidate_time = 20s

data Suggestions<T> {
  items: List<T> = [],
  undecided: List<Int> = [],
  next: Int? = none,  // the next page's `after`
}

Suggestions<T: Json> is Json

// It always tries at least one, so that a client who follows `next` gets to the end.
fn try_candidates<T>(
  candidates: [Int],
  spent: Duration = 0s,
  attempt: fn(Int) -> Findings<T> fails error.Error,
) -> Suggestions<T> {
  started = Clock.monotonic()
  time_left = max(page_time - spent, min_page_time)
  var page = Suggestions<T> {}
  for at, candidate in candidates {
    if at == page_size or (at > 0 and Clock.monotonic() - started > time_left) {
      page.next = candidates[at - 1]
      break
    }

    Findings { items, is_undecided } = undecided_if_slow(() => attempt(candidate))
    page.items.append(items)
    if is_undecided { page.undecided.push(candidate) }
  }

  page
}

fn undecided_if_slow<T>(attempt: fn() -> Findings<T> fails error.Error) -> Findings<T> {
  started = Clock.monotonic()
  tasks.limit_waits(candidate_time, attempt) catch e {
    // It was stopped for another reason, such as a shutdown.
    if Clock.monotonic() - started < candidate_time { fail e }
    Findings<T> { is_undecided: true }
  }
}
