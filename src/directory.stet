// The routes by which the operator records who takes part.
import error
import json { Json }
import server/http { Created, Reply, Request, Response, Staff }
import server/verbs { Verbs }
import ./party { Carrier, CarrierId, Name }
import ./state { database }

pub fn add_routes(edit router: http.Router<Text>) { router.write("POST /carriers", add_carrier) }

data CarrierEntry is Json { id: CarrierId, name: Name }

fn add_carrier(operator: Staff<Text>, request: Request, new: CarrierEntry) -> Response {
  database.write(request, operator, (state, _) => {
    if state.carriers.has(new.id) { fail error.conflict("that id is in use", code: "taken") }
    state.carriers.insert(new.id, Carrier { name: new.name })
    Created(new).respond()
  })
}
