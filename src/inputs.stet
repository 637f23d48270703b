// The library ignores any part of a request that a handler doesn't read. These inputs refuse it.
import error
import format
import json { Json }
import url
import server/http

// A query string that has no names but Q's fields. Every handler takes one, or else a `NoQuery`.
pub data Only<Q> { value: Q }

pub Only<Q: http.Query + Owned + http.Input> is http.Input {
  source = :query
  fn read(request: http.Request, name: Str) -> Only<Q> {
    value = request.any_sent().read<Q>(name)
    refuse_other_names(request, names<Q>)
    Only { value }
  }
}

const names<Q: http.Query>: List<Str> = format.names_of<Q, http.InQuery>()

pub data NoQuery {}

pub NoQuery is http.Input {
  source = :query
  fn read(request: http.Request, _name: Str) -> NoQuery {
    refuse_other_names(request, [])
    NoQuery {}
  }
}

fn refuse_other_names(request: http.Request, known: [Str]) {
  (_, query) = request.target().cut('?')
  for param in url.parse_query(query else "") {
    if not known.has(param.name) {
      fail error.with_field(error.bad_request("isn't a name that this request takes"), param.name)
    }
  }
}

// For a write that takes no body. An empty object counts as none.
pub data NoBody {}

data NoMembers is Json {}

pub NoBody is http.Input {
  source = :body
  fn read(request: http.Request, _name: Str) -> NoBody {
    sent = request.any_sent()
    if not sent.body().is_empty() { _ = sent.json_strict<NoMembers>() }
    NoBody {}
  }
}
