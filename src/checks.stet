// The routes that check a saved build. Nothing that they work out is stored, so their answers
// always follow the catalog as it is now. Each reads one snapshot, and lets its connection go
// before it computes.
import error
import server/db
import server/http { MaybeStaff }
import server/verbs { Verbs }
import ./access
import ./builds
import ./catalog
import ./verdicts { Verdict }

pub fn add_routes(edit router: http.Router<Text>) {
  router.read("GET /builds/:id/verdict", show_verdict)
}

fn show_verdict(user: MaybeStaff<Text>, request: http.Request, id: Int) -> Verdict {
  (part_ids, parts) = db.snapshot(tx => {
    build = builds.find(edit tx, access.visible_builds(user), id)
    (build.parts, catalog.load(edit tx, build.parts))
  })

  request.compute(() => verdicts.try_judge(parts, part_ids)) else fail too_complex()
}

fn too_complex() -> error.Error {
  error.new(
    422,
    "There are too many ways to place these parts to try them all.",
    code: "too_complex",
  )
}
