// The routes by which the operator records who takes part.
import error
import json { Json }
import server/http { Created, Reply, Request, Response, Staff }
import server/verbs { Verbs }
import ./company { Company }
import ./party { Carrier, CarrierId, Name, OrgNumber }
import ./state { database }

pub fn add_routes(edit router: http.Router<Text>) {
  router.write("POST /carriers", add_carrier)
  router.write("POST /companies", add_company)
}

data CarrierEntry is Json { id: CarrierId, name: Name }

fn add_carrier(operator: Staff<Text>, request: Request, new: CarrierEntry) -> Response {
  database.write(request, operator, (state, _) => {
    if state.carriers.has(new.id) { fail error.conflict("that id is in use", code: "taken") }
    state.carriers.insert(new.id, Carrier { name: new.name })
    Created(new).respond()
  })
}

data CompanyEntry is Json { org_number: OrgNumber, name: Name }

fn add_company(operator: Staff<Text>, request: Request, new: CompanyEntry) -> Response {
  database.write(request, operator, (state, _) => {
    if state.companies.has(new.org_number) {
      fail error.conflict("that company is already registered", code: "taken")
    }

    state.companies.insert(new.org_number, Company(new.name))
    Created(new).respond()
  })
}
