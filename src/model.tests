// Compares the rules with a slow model, written from the spec's words, on small companies. The
// claims say that nothing bad is accepted, and this also says that nothing good is refused.
import ./cut_off { CutOffs }
import ./forecast
import ./neighbors { Neighbors }
import ./network { Kind, Network, Service }
import ./rewiring { NewService, Rewiring }
import ./sample { at_north, moving, to_south }
import ./stage
import ./tracing { Ending, Number, Route, ServiceName }

// The company has the first four numbers. The other two are a neighbor's.
type Own = Int where 0 <= it < 4
type Anywhere = Int where 0 <= it < 6

table Device  | kind: Kind {
  switchboard | :switchboard
  fax         | :fax
  alarm       | :alarm
  chain       | :forwarding_chain
}

type Wire = dead | to(Anywhere) | rings(Device)

data Install { device: Device, first: Own, second: Own, dials: Anywhere? }
type Installs = List<Install> where it.size <= 3

fn numbered(index: Int) -> Number { "+468000000{index}" }

data Model { wires: List<Wire>, installs: Map<Device, Install> }

// A number can only ring a device that uses it.
fn Model.tidy(edit self) {
  for at in 0..@wires.size {
    :rings(device) = @wires[at] else continue
    if not (@installs.get(device) is some(it) and (it.first == at or it.second == at)) {
      @wires[at] = :dead
    }
  }
}

fn Model.route(self, at: Int) -> Route {
  match @wires[at] {
    :dead => :nowhere
    :to(target) => :forwards(numbered(target))
    :rings(device) => :rings(device.name)
  }
}

fn Model.has_loop(self) -> Bool {
  for start in 0..4 {
    var at = start
    for _ in 0..6 {
      :to(next) = @wires[at] else break
      if next == start { return true }
      at = next
    }
  }

  false
}

fn Model.ending(self, at: Int) -> Ending {
  if at >= 4 { return :outside(numbered(at)) }
  match @wires[at] {
    :dead => :nowhere
    :to(next) => @ending(next)
    :rings(device) => :service(device.name)
  }
}

fn Model.group_of(self, number: Int) -> Set<Int> {
  var group = Set.of([number])
  for _ in 0..3 {
    for _, install in @installs {
      if group.has(install.first) or group.has(install.second) {
        group.extend([install.first, install.second])
      }
    }
  }

  group
}

fn Model.lost_numbers(self, after: Model, device: Device) -> List<Number> {
  Install { first, second, .. } = @installs[device]
  var lost = List<Number>()
  for at in 0..4 {
    if after.ending(at) == @ending(at) { continue }
    is_link = device is :chain and (at == first or at == second)
    if @ending(at) == :service(device.name)
        or (is_link and @ending(at) is :service(_) | :outside(_)) {
      lost.push(numbered(at))
    }
  }

  lost
}

fn Model.is_stranded(self, after: Model, device: Device) -> Bool {
  remaining = after.installs.get(device) else return true
  if not @lost_numbers(after, device).is_empty() { return true }

  @installs[device].dials is some(at)
    and @ending(at) is not :nowhere
    and remaining.dials.map(now => after.ending(now)) != @ending(at)
}

// The services that are cut off, each with its lost numbers.
fn Model.losses(self, after: Model) -> List<(Text, List<Number>)> {
  stranded = @installs.keys().filter(device => @is_stranded(after, device))
  stranded.map(device => (copy device.name, @lost_numbers(after, device)))
}

fn losses_in(cut_offs: CutOffs) -> List<(Text, List<Number>)> {
  cut_offs.map((name, found) => (copy name, found.lost_numbers))
}

fn Model.network(self) -> Network {
  var services = Map<ServiceName, Service>()
  for device, install in @installs {
    numbers = [numbered(install.first), numbered(install.second)]
    services[device.name] =
      sample.service(device.kind, numbers, install.dials.map(at => numbered(at)))
  }

  Network(at_north(List.filled_by(4, at => (numbered(at), @route(at)))), services)
}

test "a stage does what the model says" (
  wires: [Wire; 6],
  installs: Installs,
  named: Own,
  new_wires: [Wire?; 4],
  unsupported: Device?,
) {
  var before = Model { wires: copy wires[..], installs: Map.of(installs, it => (it.device, it)) }
  before.tidy()
  if before.has_loop() { return }

  group = before.group_of(named)
  var after = copy before
  after.installs.retain((device, install) => device != unsupported or not group.has(install.first))
  for at in group { after.wires[at] = new_wires[at] else before.wires[at] }
  after.tidy()

  rerouted = group.filter(at => new_wires[at] is not none)
  wanted = moving([numbered(named)], rerouted.map(at => (numbered(at), after.route(at))))
  stages = stage.with_whole_groups([wanted], before.network().groups())
  expect stages[0].numbers == Set.of(group.map(at => numbered(at)))

  routes = List.filled_by(4, at => before.route(at)) + stage.routes_in(stages)
  around = neighbors.reached_by(routes, number => {
    [4, 5].filter(at => numbered(at) == number).map(at => before.route(at))
  })

  handover = to_south(Device.all.filter(device => device != unsupported).map(device => device.kind))
  outcomes = forecast.outcomes(before.network(), around, handover, stages, 0) catch e {
    expect e.reason is :forwarding_loop and after.has_loop()
    return
  }

  expect not after.has_loop()
  for at in 0..4 {
    call = forecast.Call { before: before.ending(at), after: after.ending(at) }
    is_affected = group.has(at) or call.before != call.after
    expect outcomes[0].calls.get(numbered(at)) == if is_affected { some(call) } else { none }
  }

  expect losses_in(outcomes[0].cut_offs) == before.losses(after)
}

test "an everyday change needs just the acknowledgments that the model says" (
  wires: [Wire; 4],
  installs: Installs,
  new_wires: [Wire?; 4],
  new_install: Install?,
  removed: Device?,
) {
  var before = Model {
    wires: wires[..] + [:dead, :dead],
    installs: Map.of(installs, it => (it.device, it)),
  }

  before.tidy()

  var after = copy before, change = Rewiring {}
  if new_install is some(install) {
    Install { device, first, second, dials } = install
    after.installs[device] = install
    change.services[device.name] = NewService {
      kind: device.kind,
      numbers: [numbered(first), numbered(second)],
      dials: dials.map(at => numbered(at)),
    }
  }

  if removed is some(device) {
    _ = after.installs.swap_remove(device)
    change.services[device.name] = none
  }

  for at in 0..4 { after.wires[at] = new_wires[at] else before.wires[at] }
  after.tidy()
  if before.has_loop() or after.has_loop() { return }
  for at in 0..4 {
    if after.wires[at] != before.wires[at] { change.routes[numbered(at)] = after.route(at) }
  }

  losses = before.losses(after)
  var asked = CutOffs()
  _ = change.applied_to(before.network(), Neighbors {}) catch e {
    expect e.reason is :unacknowledged
    asked = e.cut_offs else panic("this refusal lists them")
  }

  expect losses_in(asked) == losses
  change.acknowledged = Set.of(asked.keys())
  expect change.applied_to(before.network(), Neighbors {}) == after.network()
}
