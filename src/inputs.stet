// The library ignores any part of a request that a handler doesn't read. These inputs refuse it.
import json { Json }
import server/http

// For a write that takes no body. An empty object counts as none.
pub data NoBody {}

data NoMembers is Json {}

pub NoBody is http.Input {
  source = :body
  fn read(request: http.Request, _name: Str) -> NoBody {
    sent = request.any_sent()
    if not sent.body().is_empty() { _ = sent.json_strict<NoMembers>() }
    NoBody {}
  }
}
