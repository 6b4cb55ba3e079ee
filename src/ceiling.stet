// The routes by which operators set the largest size that a segment may have.
import json { Json }
import server/http { Request, Response }
import server/verbs { Verbs }
import ./access { ServiceOperator }
import ./deletes
import ./layout { Ceiling }
import ./state { database }

pub fn add_routes(edit router: http.Router<Text>) {
  router.read("GET /ceiling", show)
  router.write("PUT /ceiling", set)
  router.write("DELETE /ceiling", remove)
}

data NewCeiling is Json { bytes: Ceiling }

data CeilingView { bytes: Ceiling? }
CeilingView is Json { writes_null = true }

fn show(_: ServiceOperator, request: Request) -> CeilingView {
  database.read(request, state => CeilingView { bytes: state.ceiling })
}

fn set(operator: ServiceOperator, request: Request, sent: NewCeiling) -> Response {
  database.write(request, operator.by, (state, _) => {
    state.ceiling = sent.bytes
    http.json_of(200, CeilingView { bytes: state.ceiling })
  })
}

fn remove(operator: ServiceOperator, request: Request, body: http.Body) -> Response {
  deletes.refuse_extras(request, body)
  database.write(request, operator.by, (state, _) => {
    state.ceiling = none
    http.empty(204)
  })
}
