// Lists a revision's routes with their verdicts, a page at a time. No verdict is stored, so each is
// worked out from the revision itself.
import error
import json { Json }
import server/db { Page }
import server/http { SignedIn }
import server/verbs { Verbs }
import ./access { User }
import ./arrivals
import ./descent { Altitude }
import ./draft { Draft, Name, can_fly, is_flyable }
import ./inputs { Only }
import ./routes { Route }

pub fn add_routes(edit router: http.Router<User>) {
  // A search may judge every route for every class, which takes 0.4 s on the largest draft.
  router.with(http.Options { cpu: 5s }, group => {
    group.read("GET /arrivals/:arrival/revisions/:revision/routes", list_routes)
  })
}

type Verdict = flyable | impossible
type PageSize = Int where 1 <= it <= 100

data Search is http.Query {
  class: Name? = none,
  verdict: Verdict? = none,
  after: Size = 0,  // How many pairs of a route and a class the earlier pages covered.
  limit: PageSize = 100,
}

data Summary is Json {
  route: Int,
  points: Route,
  class: Name,
  verdict: Verdict,
  altitudes_ft: List<Altitude>?,
}

spec fn true_verdict(draft: Draft, points: [Name], class: Name) -> Verdict {
  if is_flyable(draft, points, class) { :flyable } else { :impossible }
}

spec fn Search.wants(self, draft: Draft, points: [Name], class: Name) -> Bool {
  (@class is none or @class == class)
    and (@verdict is none or @verdict == true_verdict(draft, points, class))
}

// The item was asked for, and has the points, the verdict and the altitudes of its numbered route.
spec fn Search.shows_rightly(self, draft: Draft, all: [Route], item: Summary) -> Bool {
  all.get(item.route - 1) == item.points
    and @wants(draft, item.points, item.class)
    and item.verdict == true_verdict(draft, item.points, item.class)
    and match item.altitudes_ft {
      some(altitudes) => can_fly(draft, item.points, item.class, altitudes)
      none => item.verdict is :impossible
    }
}

// `items` has every match from where this page starts to where the next one does.
spec fn Search.has_matches_up_to(
  self,
  draft: Draft,
  all: [Route],
  classes: [Name],
  items: [Summary],
  next: Int,
) -> Bool {
  every index, points in all {
    every column, class in classes {
      if @after <= index * classes.size + column < next and @wants(draft, points, class) {
        any item in items { item.route == index + 1 and item.class == class }
      }
    }
  }
}

fn list_routes(
  _: SignedIn<User>,
  request: http.Request,
  arrival: Int,
  revision: Int,
  search: Only<Search>,
) -> Page<Summary> {
  // The reply is worked out from the revision that the URL names.
  claim if succeeds {
    any arrivals.find_revision(in_arrival, number) returned found {
      in_arrival == arrival
        and number == revision
        and page_of_routes(found.draft.value, search.value) returns page
        and identical(page, result)
    }
  }

  saved = arrivals.find_revision(arrival, revision).draft.value
  request.compute(() => page_of_routes(saved, search.value))
}

fn page_of_routes(draft: Draft, search: Search) -> Page<Summary> {
  claim fails == (search.class is some(class) and not draft.classes.has(class))
  claim if succeeds {
    every item in result.items { search.shows_rightly(draft, routes.of_saved(draft), item) }
  }

  // A search hides no route. Each page has every match up to the place that its `next` names.
  claim if succeeds {
    any end: Int {
      search.has_matches_up_to(
        draft,
        routes.of_saved(draft),
        wanted_classes(draft, search.class),
        result.items,
        end,
      )
        and match result.next {
          some(next) => next == "{end}" and end > search.after
          none => end == routes.of_saved(draft).size * wanted_classes(draft, search.class).size
        }
    }
  }

  // An empty list would pass for good news, so a misspelled class is refused.
  if search.class is some(class) and not draft.classes.has(class) {
    fail error.with_field(error.bad_request("isn't one of the draft's classes"), "class")
  }

  classes = wanted_classes(draft, search.class)
  (items, next) = search_pairs(draft, routes.of_saved(draft), classes, search)
  Page { items, next: next.map(at => "{at}") }
}

fn wanted_classes(draft: Draft, wanted: Name?) -> List<Name> {
  claim every class: Name {
    result.has(class) == (draft.classes.has(class) and (wanted is none or wanted == class))
  }

  draft.classes.keys().filter(class => wanted is none or wanted == class).sorted()
}

// Pairs each route with each class. Returns a page of the matches, and where the next page starts.
fn search_pairs(
  draft: Draft,
  all: [Route],
  classes: [Name],
  search: Search,
) -> (List<Summary>, Int?) {
  proved require every class in classes { search.class is none or search.class == class }
  claim every item in result.0 { search.shows_rightly(draft, all, item) }

  // Nothing falls between two pages, and following them comes to an end.
  claim search.has_matches_up_to(
    draft,
    all,
    classes,
    result.0,
    result.1 else all.size * classes.size,
  )
  claim if result.1 is some(next) { result.0.size == search.limit and next > search.after }

  var items = List<Summary>()
  for at in search.after..all.size * classes.size {
    index = at / classes.size
    summary = summarize(draft, index + 1, all[index], classes[at % classes.size])
    if search.verdict is some(wanted) and wanted != summary.verdict { continue }
    if items.size == search.limit { return (items, at) }
    items.push(summary)
  }

  (items, none)
}

fn summarize(draft: Draft, number: Int, points: Route, class: Name) -> Summary {
  claim result.route == number and result.points == points and result.class == class
  claim if result.verdict is :flyable {
    result.altitudes_ft is some(altitudes) and can_fly(draft, points, class, altitudes)
  } else {
    not is_flyable(draft, points, class)
  }

  altitudes_ft = descent.plan(draft.course(points, class))?.altitudes
  verdict: Verdict = if altitudes_ft is none { :impossible } else { :flyable }
  Summary { route: number, points, class, verdict, altitudes_ft }
}

// Nothing off a route changes the verdict or the altitudes that a search shows for it.
pub proof fn other_branches_change_no_summary(
  a: Draft,
  b: Draft,
  number: Int,
  points: Route,
  class: Name,
) {
  require draft.agree_on(a, b, points, class)
  claim if summarize(a, number, points, class) returns in_a
      and summarize(b, number, points, class) returns in_b {
    in_a == in_b
  }

  draft.other_branches_are_ignored(a, b, points, class)
}
