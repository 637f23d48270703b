// Answers a request for a revision's repair, which repair.stet works out.
import error
import server/http { SignedIn }
import server/verbs { Verbs }
import ./access { User }
import ./arrivals
import ./draft { Draft, Name }
import ./inputs { Only }
import ./repair { Repair, Step }

pub fn add_routes(edit router: http.Router<User>) {
  // A repair may judge every route for every class, which takes 1 s on the largest draft.
  router.with(http.Options { cpu: 5s }, group => {
    group.read("GET /arrivals/:arrival/revisions/:revision/repair", show_repair)
  })
}

// `classes=` is an empty list, and doesn't stand for all of them.
data RepairQuery { classes: Text? = none, step_ft: Step = 100 }
RepairQuery is http.Query { null_is_none = false }

fn show_repair(
  _: SignedIn<User>,
  request: http.Request,
  arrival: Int,
  revision: Int,
  query: Only<RepairQuery>,
) -> Repair {
  // The reply is worked out from the revision that the URL names, as the query asks.
  claim if succeeds {
    any arrivals.find_revision(in_arrival, number) returned found {
      in_arrival == arrival
        and number == revision
        and repair_of(found.draft.value, query.value) returns expected
        and identical(expected, result)
    }
  }

  saved = arrivals.find_revision(arrival, revision).draft.value
  shown = request.compute(() => repair_of(saved, query.value))

  // This has the prover look at what `compute` returned.
  prove if shown is :blocked(found) { not found.blocked.is_empty() }
  shown
}

fn repair_of(draft: Draft, query: RepairQuery) -> Repair {
  claim fails == (chosen_classes(draft, query.classes) fails _)
  claim if succeeds {
    chosen_classes(draft, query.classes) returns classes
      and identical(result, repair.of(draft, classes, query.step_ft))
  }

  repair.of(draft, chosen_classes(draft, query.classes), query.step_ft)
}

// Each is there once, in order of their names.
fn chosen_classes(draft: Draft, listed: Str?) -> List<Name> {
  claim fails
    == (listed is some(text) and any name in text.parts(',') {
      every class, _ in draft.classes { class.bytes != name }
    })

  claim if succeeds {
    every class: Name {
      result.has(class)
        == (draft.classes.has(class) and match listed {
          some(text) => text.parts(',').has(class.bytes)
          none => true
        })
    }
  }

  all = draft.classes.keys().sorted()
  names = (listed else return all).split(',').list()
  if not names.all(name => all.any(class => class == name)) {
    fail error.with_field(error.bad_request("must list some of the draft's classes"), "classes")
  }

  all.filter(class => names.has(class))
}
