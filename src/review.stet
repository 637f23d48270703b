// Shows which of a revision's routes are flyable, and why the others aren't. Nothing here is
// stored, so every answer is worked out from the revision itself.
import error
import format { Flat }
import json { Json }
import server/db { Page }
import server/http { SignedIn }
import server/verbs { Verbs }
import ./arrivals
import ./descent { Altitude }
import ./draft { Draft, Name, can_fly }
import ./report { Report }
import ./routes { Route }

pub fn add_routes(edit router: http.Router<Text>) {
  // A search may judge every route for every class, which takes 0.4 s on the largest draft.
  router.with(http.Options { cpu: 5s }, group => {
    group.read("GET /arrivals/:arrival/revisions/:revision/routes", list_routes)
  })

  router.read("GET /arrivals/:arrival/revisions/:revision/routes/:route/classes/:class", show_route)
}

type Verdict = flyable | impossible
type PageSize = Int where 1 <= it <= 100

data Search is http.Query {
  class: Name? = none,
  verdict: Verdict? = none,
  after: Size = 0,  // How many pairs of a route and a class the earlier pages covered.
  limit: PageSize = 100,
}

data Summary is Json {
  route: Int,
  points: Route,
  class: Name,
  verdict: Verdict,
  altitudes_ft: List<Altitude>?,
}

fn list_routes(
  _: SignedIn<Text>,
  request: http.Request,
  arrival: Int,
  revision: Int,
  search: Search,
) -> Page<Summary> {
  saved = arrivals.find_revision(arrival, revision).draft.value
  request.compute(() => page_of_routes(saved, search))
}

fn page_of_routes(draft: Draft, search: Search) -> Page<Summary> {
  // An empty list would pass for good news, so a misspelled class is refused.
  if search.class is some(class) and not draft.classes.has(class) {
    fail error.with_field(error.bad_request("isn't one of the draft's classes"), "class")
  }

  all = routes.of_saved(draft)
  classes =
    draft.classes.keys().filter(class => search.class is none or search.class == class).sorted()

  var items = List<Summary>()
  for at in search.after..all.size * classes.size {
    index = at / classes.size
    summary = summarize(draft, index + 1, all[index], classes[at % classes.size])
    if search.verdict is some(wanted) and wanted != summary.verdict { continue }
    if items.size == search.limit { return Page { items, next: "{at}" } }
    items.push(summary)
  }

  Page { items, next: none }
}

fn summarize(draft: Draft, number: Int, points: Route, class: Name) -> Summary {
  claim result.route == number and result.points == points and result.class == class
  claim if result.verdict is :flyable {
    result.altitudes_ft is some(altitudes) and can_fly(draft, points, class, altitudes)
  } else {
    every altitudes: List<Altitude> { not can_fly(draft, points, class, altitudes) }
  }

  altitudes_ft = descent.plan(draft.course(points, class))?.altitudes
  verdict: Verdict = if altitudes_ft is none { :impossible } else { :flyable }
  Summary { route: number, points, class, verdict, altitudes_ft }
}

data Detail is Json { route: Int, points: Route, class: Name, report: Flat<Report> }

fn show_route(
  _: SignedIn<Text>,
  request: http.Request,
  arrival: Int,
  revision: Int,
  route: Int,
  class: Name,
) -> Detail {
  saved = arrivals.find_revision(arrival, revision).draft.value
  request.compute(() => {
    points = error.found(routes.find(saved, route, class))
    Detail { route, points, class, report: Flat(report.of(saved, points, class)) }
  })
}
