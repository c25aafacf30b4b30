// Follows a company's calls through other companies' numbers, for neighbors.stet and
// following.stet.
part of state

// What a company's calls may meet at other companies, by the routes that it has or those `planned`.
pub fn State.neighbors_of(self, org_number: OrgNumber, planned: [Route]) -> Neighbors {
  (current, current_exits) = @companies.read(org_number, company => {
    (company.network.lines.map((_, line) => line.route), company.network.exits())
  }) else panic("the caller has found it")

  forwards = neighbors.reached_by(current + planned, number => {
    owner = @owner_of(number) else return []
    if owner == org_number { [] } else { @possible_routes(owner, number) }
  })

  // During a switch, its stage's consequences are still judged from the earlier network. A number
  // that a service is newly to dial doesn't matter, since the first judgment finds that dial lost
  // unless it leaves the company where the old one did.
  earlier_exits = @read_switch(org_number, switch => switch.earlier.exits()) else []
  exits = current_exits + targets_of(planned) + earlier_exits
  Neighbors { forwards, ways_back: @ways_back_to(org_number, exits) }
}

// Which of these numbers lead back to the company, by other companies' forwards as they now stand.
pub fn State.ways_back_to(self, org_number: Str, exits: [Number]) -> WaysBack {
  // Where each number that has been passed leads back to, so that none is followed twice.
  var passed = Map<Number, Number?>(), ways_back = WaysBack()
  for exit in exits {
    var path = List<Number>(), at = copy exit, back: Number? = none
    while not passed.has(at) {
      owner = @owner_of(at) else break
      if owner == org_number {
        back = at
        break
      }

      passed[at] = none
      path.push(at)
      ending = @companies.read(owner, company => company.network.ending(at))
      :outside(next) = (ending else panic("it owns the number")) else break
      at = next
    }

    if passed.get(at) is some(known) { back = known }
    own = back else continue
    for number in path { passed[number] = own }
    if own != exit { ways_back[exit] = own }
  }

  ways_back
}

// A number's route, and the one that a rollback would give it.
fn State.possible_routes(self, owner: OrgNumber, number: Number) -> List<Route> {
  route = @companies.read(owner, company => company.network.lines[number].route)
  var routes: List<Route> = [route else panic("it owns the number")]
  if @read_switch(owner, switch => switch.earlier.lines[number].route) is some(earlier) {
    routes.push(earlier)
  }

  routes
}
