// Answers a request for one route's report, which report.stet works out.
import error
import format { Flat }
import json { Json }
import server/http { SignedIn }
import server/verbs { Verbs }
import ./access { User }
import ./arrivals
import ./draft { Draft, Name }
import ./inputs { NoQuery }
import ./report { Report }
import ./routes { Route }

pub fn add_routes(edit router: http.Router<User>) {
  router.read("GET /arrivals/:arrival/revisions/:revision/routes/:route/classes/:class", show_route)
}

data Detail is Json { route: Int, points: Route, class: Name, report: Flat<Report> }

fn show_route(
  _: SignedIn<User>,
  request: http.Request,
  arrival: Int,
  revision: Int,
  route: Int,
  class: Name,
  _query: NoQuery,
) -> Detail {
  // The reply is worked out from the revision that the URL names.
  claim if succeeds {
    any arrivals.find_revision(in_arrival, number) returned found {
      in_arrival == arrival
        and number == revision
        and detail_of(found.draft.value, route, class) returns detail
        and identical(detail, result)
    }
  }

  saved = arrivals.find_revision(arrival, revision).draft.value
  shown = request.compute(() => detail_of(saved, route, class))

  // This has the prover look at what `compute` returned.
  prove shown.route == route
  shown
}

fn detail_of(draft: Draft, route: Int, class: Name) -> Detail {
  claim fails == (routes.find(draft, route, class) is none)
  claim if succeeds {
    result.route == route
      and result.class == class
      and routes.find(draft, route, class) == result.points
      and result.report.value == report.of(draft, result.points, class)
  }

  points = error.found(routes.find(draft, route, class))
  Detail { route, points, class, report: Flat(report.of(draft, points, class)) }
}
