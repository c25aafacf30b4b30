// Compares the rules with a slow model, written from the spec's words, on small companies. The
// claims say that nothing bad is accepted, and this also says that nothing good is refused.
import ./company { Company }
import ./cut_off { CutOffs }
import ./forecast
import ./helpers/sample { at_north, moving, numbered, org_numbers, to_south }
import ./neighbors { Neighbors }
import ./network { Kind, Network, Service }
import ./rewiring { Judgment, NewService, Rewiring }
import ./stage
import ./state { State }
import ./tracing { Ending, Line, Number, Route, ServiceName }

// The company has the first four numbers. The next two are its neighbors', and the last is
// nobody's.
type Own = Int where 0 <= it < 4
type Anywhere = Int where 0 <= it < 7

table Device  | kind: Kind {
  switchboard | :switchboard
  fax         | :fax
  alarm       | :alarm
  chain       | :forwarding_chain
}

type Wire = dead | to(Anywhere) | rings(Device)

data Install { device: Device, first: Own, second: Own, dials: Anywhere? }
type Installs = List<Install> where it.size <= 3

data Model {
  wires: List<Wire>,
  installs: Map<Device, Install>,
  as_phone: Device? = none,   // This one has been replaced by a phone of the same name.
  at_west: Set<Int> = Set(),  // The company's other numbers are at north.
  is_changed_by_north: Bool = false,
}

fn Model.carrier(self, at: Int) -> Text {
  if @at_west.has(at) { "west" } else { "north" }
}

fn Model.kind(self, device: Device) -> Kind {
  if device == @as_phone { :phone } else { device.kind }
}

// A number can only ring a device that uses it.
fn Model.tidy(edit self) {
  for at in 0..@wires.size {
    :rings(device) = @wires[at] else continue
    if not (@installs.get(device) is some(it) and (it.first == at or it.second == at)) {
      @wires[at] = :dead
    }
  }
}

fn Model.route(self, at: Int) -> Route {
  match @wires[at] {
    :dead => :nowhere
    :to(target) => :forwards(numbered(target))
    :rings(device) => :rings(device.name)
  }
}

fn Model.has_loop(self) -> Bool {
  for start in 0..6 {
    var at = start
    for _ in 0..6 {
      some(:to(next)) = @wires.get(at) else break
      if next == start { return true }
      at = next
    }
  }

  false
}

// The company's number that the neighbors' forwards lead this one to.
fn Model.comes_back_to(self, at: Int) -> Int? {
  some(:to(next)) = @wires.get(at) else return none
  if next < 4 { next } else { @comes_back_to(next) }
}

fn Model.ending(self, at: Int, is_followed: Bool = false) -> Ending {
  if at >= 4 {
    if is_followed and @comes_back_to(at) is some(own) { return @ending(own, is_followed) }
    return :outside(numbered(at))
  }

  match @wires[at] {
    :dead => :nowhere
    :to(next) => @ending(next, is_followed)
    :rings(device) => :service(device.name)
  }
}

// The numbers that a call passes, in order, leaving aside those that the company has at north.
fn Model.way(self, at: Int, is_followed: Bool) -> List<Int> {
  here: List<Int> = if at >= 4 or @at_west.has(at) { [at] } else { [] }
  if at >= 4 and not (is_followed and @comes_back_to(at) is not none) { return here }
  :to(next) = @wires[at] else return here
  here + @way(next, is_followed)
}

// Where a call ends, what kind of service answers it there, and its way if that counts.
fn Model.answer(self, at: Int, is_followed: Bool) -> (Ending, Kind?, List<Int>) {
  ending = @ending(at, is_followed)
  device = Device.all.first_where(it => ending == :service(it.name))
  way = if @is_changed_by_north { @way(at, is_followed) } else { [] }
  (ending, device.map(it => @kind(it)), way)
}

fn Model.group_of(self, number: Int) -> Set<Int> {
  var group = Set.of([number])
  for _ in 0..3 {
    for _, install in @installs {
      if group.has(install.first) or group.has(install.second) {
        group.extend([install.first, install.second])
      }
    }
  }

  group
}

fn Model.loses_number(self, after: Model, device: Device, at: Int, is_followed: Bool) -> Bool {
  Install { first, second, .. } = @installs[device]
  is_link = device is :chain and (at == first or at == second)
  was = @ending(at, is_followed)
  after.answer(at, is_followed) != @answer(at, is_followed)
    and (was == :service(device.name) or (is_link and was is :service(_) | :outside(_)))
}

fn Model.loses_dial(self, after: Model, device: Device, is_followed: Bool) -> Bool {
  was = @answer(@installs[device].dials else return false, is_followed)
  was.0 is not :nowhere
    and after.installs.get(device)?.dials.map(now => after.answer(now, is_followed)) != was
}

// A service that's cut off, its lost numbers and its lost dial.
type Loss = (Text, List<Number>, Number?)

// A change is judged twice, and whatever either judgment finds is lost.
fn Model.losses(self, after: Model) -> List<Loss> {
  judgments = [false, true]
  var losses = List<Loss>()
  for device, install in @installs {
    lost = [0, 1, 2, 3].filter(at => judgments.any(it => @loses_number(after, device, at, it)))
    has_lost_dial = judgments.any(it => @loses_dial(after, device, it))
    is_disconnected = not after.installs.has(device) or after.kind(device) != @kind(device)
    if has_lost_dial or not lost.is_empty() or is_disconnected {
      dial = if has_lost_dial { install.dials.map(at => numbered(at)) } else { none }
      losses.push((device.name, lost.map(at => numbered(at)), dial))
    }
  }

  losses
}

fn losses_in(cut_offs: CutOffs) -> List<Loss> {
  cut_offs.map((name, found) => (copy name, found.lost_numbers, found.lost_dial))
}

fn Model.network(self) -> Network {
  var services = Map<ServiceName, Service>()
  for device, install in @installs {
    numbers = [numbered(install.first), numbered(install.second)]
    service = sample.service(@kind(device), numbers, install.dials.map(at => numbered(at)))
    services[device.name] = Service { ..service, carrier: @carrier(install.first) }
  }

  lines = List.filled_by(4, at => (numbered(at), Line { carrier: @carrier(at), route: @route(at) }))
  Network(Map.of_pairs(lines), services)
}

// What the store finds around the company. The other two numbers have one owner, or one each.
fn Model.neighbors(self, planned: [Route], has_one_neighbor: Bool) -> Neighbors {
  theirs = [4, 5].map(at => (numbered(at), @route(at)))
  parts = theirs.chunks(if has_one_neighbor { 2 } else { 1 })
  var state = State {}
  for at, network in [@network()] + parts.map(routes => Network(at_north(routes), Map())) {
    var company = Company("Firm")
    company.set_network(network)
    state.companies.put(org_numbers[at], company)
  }

  state.neighbors_of(org_numbers[0], planned)
}

// The company beside every wiring of its neighbors that makes no loop. Too few calls would come
// back if those were drawn too.
fn surrounded(wires: [Wire], installs: [Install]) -> List<Model> {
  choices = [Wire.dead] + List.filled_by(7, at => Wire.to(at))
  var models = List<Model>()
  for first in choices {
    for second in choices {
      var model = Model {
        wires: wires + [first, second],
        installs: Map.of(installs, it => (it.device, it)),
      }

      model.tidy()
      if not model.has_loop() { models.push(model) }
    }
  }

  models
}

test "a stage does what the model says" (
  wires: [Wire; 4],
  has_one_neighbor: Bool,
  installs: Installs,
  named: Own,
  new_wires: [Wire?; 4],
  unsupported: Device?,
) {
  set_time_limit(120s)
  for before in surrounded(wires, installs) {
    check_stage(before, has_one_neighbor, named, new_wires, unsupported)
  }
}

fn check_stage(
  before: Model,
  has_one_neighbor: Bool,
  named: Own,
  new_wires: [Wire?],
  unsupported: Device?,
) {
  group = before.group_of(named)
  var after = copy before
  after.installs.retain((device, install) => device != unsupported or not group.has(install.first))
  for at in group { after.wires[at] = new_wires[at] else before.wires[at] }
  after.tidy()

  rerouted = group.filter(at => new_wires[at] is not none)
  wanted = moving([numbered(named)], rerouted.map(at => (numbered(at), after.route(at))))
  stages = stage.with_whole_groups([wanted], before.network().groups())
  expect stages[0].numbers == Set.of(group.map(at => numbered(at)))

  around = before.neighbors(stage.routes_in(stages), has_one_neighbor)
  handover = to_south(Device.all.filter(device => device != unsupported).map(device => device.kind))
  outcomes = forecast.outcomes(before.network(), around, handover, stages, 0) catch e {
    expect e.reason is :forwarding_loop and after.has_loop()
    return
  }

  expect not after.has_loop()
  for at in 0..4 {
    call = forecast.Call { before: before.ending(at), after: after.ending(at) }
    is_affected = group.has(at) or call.before != call.after
    expect outcomes[0].calls.get(numbered(at)) == if is_affected { some(call) } else { none }
  }

  expect losses_in(outcomes[0].cut_offs) == before.losses(after)
}

test "an everyday change needs just the acknowledgments that the model says" (
  wires: [Wire; 4],
  has_one_neighbor: Bool,
  installs: Installs,
  new_wires: [Wire?; 4],
  new_install: Install?,
  removed: Device?,
  as_phone: Device?,
) {
  set_time_limit(120s)
  for before in surrounded(wires, installs) {
    check_change(before, has_one_neighbor, new_wires, new_install, removed, as_phone)
  }
}

// The test above too seldom draws a call to the device that's replaced.
test "giving a service another kind cuts off just what the model says" (
  wires: [Wire; 4],
  has_one_neighbor: Bool,
  others: Installs,
  replaced: Install,
) {
  set_time_limit(120s)
  var ringing = copy wires
  ringing[replaced.first] = :rings(replaced.device)
  for before in surrounded(ringing, others + [replaced]) {
    check_change(before, has_one_neighbor, [none, none, none, none], none, none, replaced.device)
  }
}

// Few wirings that were drawn would have two ways to one ending. So here the company's numbers and
// its neighbors' make one line of forwards, in a drawn order, and each new route or dial is tried.
test "a carrier's change is refused for just the lost calls and the detours that the model says" (
  ranks: [u8; 6],
  has_one_neighbor: Bool,
  ends_at_alarm: Bool,
  in_chain: Own,
  dials: Anywhere,
  is_at_west: [Bool; 4],
  also_rerouted: (Own, Anywhere)?,
) {
  set_time_limit(120s)
  line = [0, 1, 2, 3, 4, 5].sorted_by(at => ranks[at])
  var wires = List.filled(6, Wire.to(6))
  for step in 1..6 { wires[line[step - 1]] = :to(line[step]) }

  at_alarm = line.last_where(at => at < 4) else panic("the company has numbers")
  if ends_at_alarm { wires[at_alarm] = :rings(:alarm) }
  alarm = Install { device: :alarm, first: at_alarm, second: at_alarm, dials }
  chain = Install { device: :chain, first: in_chain, second: in_chain, dials: none }
  before = Model {
    wires,
    installs: Map.of([alarm, chain], it => (it.device, it)),
    at_west: Set.of([0, 1, 2, 3].filter(at => is_at_west[at])),
    is_changed_by_north: true,
  }

  for target in 0..7 {
    for rerouted in 0..4 {
      var new_wires = List.filled<Wire?>(4, none)
      if also_rerouted is some((at, to)) { new_wires[at] = :to(to) }
      new_wires[rerouted] = :to(target)
      for at in before.at_west { new_wires[at] = none }
      check_change(before, has_one_neighbor, new_wires, none, none, none)
    }

    if is_at_west[at_alarm] { continue }
    redialed = Install { ..alarm, dials: target }
    check_change(before, has_one_neighbor, [none, none, none, none], redialed, none, none)
  }
}

fn check_change(
  before: Model,
  has_one_neighbor: Bool,
  new_wires: [Wire?],
  new_install: Install?,
  removed: Device?,
  as_phone: Device?,
) {
  var after = Model { ..before, as_phone }, change = Rewiring {}
  if new_install is some(install) { after.installs[install.device] = install }
  for device, install in after.installs {
    if device != new_install?.device and device != as_phone { continue }
    Install { first, second, dials, .. } = install
    change.services[device.name] = NewService {
      kind: after.kind(device),
      numbers: [numbered(first), numbered(second)],
      dials: dials.map(at => numbered(at)),
    }
  }

  if removed is some(device) {
    _ = after.installs.swap_remove(device)
    change.services[device.name] = none
  }

  for at in 0..4 { after.wires[at] = new_wires[at] else before.wires[at] }
  after.tidy()
  if after.has_loop() { return }
  for at in 0..4 {
    if after.wires[at] != before.wires[at] { change.routes[numbered(at)] = after.route(at) }
  }

  losses = before.losses(after)
  around = before.neighbors(change.routes.values(), has_one_neighbor)
  judgment: Judgment = if before.is_changed_by_north { :strict("north") } else { :exact }
  var asked = CutOffs()
  _ = change.applied_to(before.network(), around, judgment) catch e {
    expect e.reason is :unacknowledged
    asked = e.cut_offs else panic("this refusal lists them")
  }

  expect losses_in(asked) == losses
  change.acknowledged = Set.of(asked.keys())
  expect change.applied_to(before.network(), around, judgment) == after.network()
}
