// A DELETE removes all of what its path names. A query or a body can only be a try at removing
// less.
import error
import server/http { Request }

pub fn refuse_extras(request: Request, body: http.Body) {
  (_, query) = request.target().cut('?')
  if not (query else "").is_empty() or not body.bytes.is_empty() { fail takes_nothing() }
}

// Whether a failure is the server's refusal of a DELETE's body as too large, which comes before any
// handler can call `refuse_extras`.
pub fn has_large_body(request: Request, failure: error.Error) -> Bool {
  request.method == "DELETE" and http.refusal_of(failure) is some(:too_large)
}

pub fn takes_nothing() -> error.Error {
  error.bad_request("this removes all of it, so send no query and no body", code: "takes_nothing")
}
