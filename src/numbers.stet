// The routes for a company's numbers and services.
import error
import json { Json }
import server/http { Request, Response, SignedIn, Staff }
import server/verbs { Verbs }
import ./access
import ./party { CarrierId, OrgNumber, Party }
import ./refusal { Refusal }
import ./replies { read_for, write_for }
import ./rewiring { Rewiring }
import ./state { State }
import ./tracing { Number }
import ./views

pub fn add_routes(edit router: http.Router<Text>) {
  router.read("GET /numbers/:number", look_up)
  router.read("GET /companies/:org_number", show_company)
  router.write("POST /companies/:org_number/numbers", register)
  router.write("PATCH /companies/:org_number", rewire)
}

data ServingCarrier is Json { number: Number, carrier: CarrierId }

fn look_up(caller: SignedIn<Text>, request: Request, number: Number) -> Response {
  now = Clock.now()
  read_for(caller, request, (state, party) => {
    owner = error.found(state.owner_of(number))
    access.permit_look_up(party, owner)
    http.json_of(200, ServingCarrier { number, carrier: state.carrier_at(owner, number, now) })
  })
}

fn show_company(caller: SignedIn<Text>, request: Request, org_number: OrgNumber) -> Response {
  now = Clock.now()
  read_for(
    caller,
    request,
    (state, party) => http.json_of(200, views.company(state, party, org_number, now)),
  )
}

data NewNumbers is Json { carrier: CarrierId, numbers: List<Number> }

// Only the operator does this, or a carrier could lay claim to a rival's numbers.
fn register(
  caller: SignedIn<Text>,
  request: Request,
  org_number: OrgNumber,
  new: NewNumbers,
) -> Response {
  write_for(caller, request, (state, _, party) => {
    access.permit_operator(party)
    var company = access.company(state, party, org_number)
    state.check_not_switching(org_number)
    if not state.carriers.has(new.carrier) { fail Refusal { reason: :unknown_carrier } }
    for number in new.numbers {
      if state.owner_of(number) is not none { fail Refusal { reason: :number_taken, number } }
    }

    company.set_network(company.network.with_numbers(new.numbers, new.carrier))
    state.companies.put(org_number, company)
    http.empty(204)
  })
}

fn rewire(
  caller: SignedIn<Text>,
  request: Request,
  org_number: OrgNumber,
  change: Rewiring,
) -> Response {
  write_for(caller, request, (state, _, party) => {
    rewire_for(edit state, party, org_number, change)
    http.empty(204)
  })
}

fn rewire_for(edit state: State, party: Party, org_number: OrgNumber, change: Rewiring) {
  claim if fails Refusal(refusal) and party is :carrier(id) {
    (old state).companies.row(org_number) is some(found)
      and views.tells_only(refusal, id, found.network)
  }

  var company = access.company(state, party, org_number)
  access.permit_rewiring(party, company.network, change)
  state.check_not_switching(org_number)
  neighbors = state.neighbors_of(org_number, change.routes.values())
  rewired = change.applied_to(company.network, neighbors, access.judgment_for(party)) catch e {
    fail views.refusal_of_change(party, company.network, e)
  }

  access.permit_chain_changes(party, company.network, rewired)
  company.set_network(rewired, change.acknowledged)
  state.companies.put(org_number, company)
}
