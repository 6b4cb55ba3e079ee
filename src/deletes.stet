// A DELETE removes all of what its path names. A query or a body can only be a try at removing
// less.
import error
import server/http { Request, Response }

pub fn refuse_extras(request: Request, body: http.Body) {
  (_, query) = request.target().cut('?')
  if not (query else "").is_empty() or not body.bytes.is_empty() { fail takes_nothing() }
}

// The server refuses a large body before any handler can, so that's reworded here.
pub fn errors(request: Request, failure: error.Error) -> Response {
  has_large_body = request.method == "DELETE" and http.refusal_of(failure) is some(:too_large)
  http.coded_errors(request, if has_large_body { takes_nothing() } else { failure })
}

fn takes_nothing() -> error.Error {
  error.bad_request("this removes all of it, so send no query and no body", code: "takes_nothing")
}
