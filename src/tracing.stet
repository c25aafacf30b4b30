// Phone numbers, their routes, and where a call ends up.
import json { Json }
import ./party { CarrierId, Slug }

// A number in international form. It has one spelling, so that two can be compared.
pub type Number = Text where is_number(it), "must be a number such as +4681234567"

fn is_number(text: Str) -> Bool {
  digits = text.strip_prefix("+") else return false

  // Without the last test, a Swedish number could also be spelled with the 0 of its area code.
  7 <= digits.size <= 15
    and digits.bytes.all(byte => byte.is_digit())
    and not digits.starts_with("0")
    and not digits.starts_with("460")
}

pub type ServiceName = Slug

// What a number does with a call.
pub type Route = rings(ServiceName) | forwards(Number) | nowhere
pub Route is Json

pub fn targets_of(routes: [Route]) -> List<Number> {
  routes.filter_map(route => if route is :forwards(target) { some(target) } else { none })
}

pub data Line { carrier: CarrierId, route: Route }

// Where a call ends up. `outside` is the first number on its way that isn't the company's.
pub type Ending = service(ServiceName) | outside(Number) | nowhere
pub Ending is Json

// `hops` is how many times the call is forwarded within the company.
pub data Trace { ending: Ending, hops: Size }

// Calls to this number never end.
pub data Loop { number: Number }

// Whether `traces` has a trace for this number that agrees with its route. Hops go down along every
// forward, so if this is true of all the lines, they have no loop.
pub fn is_traced(lines: Map<Number, Line>, traces: Map<Number, Trace>, number: Str) -> Bool {
  line = lines.get(number) else return false
  trace = traces.get(number) else return false
  match line.route {
    :forwards(next) if lines.has(next) => {
      traces.get(next) is some(rest) and trace.ending == rest.ending and trace.hops > rest.hops
    }
    :forwards(next) => trace.ending is :outside(last) and last == next
    :rings(service) => trace.ending is :service(last) and last == service
    :nowhere => trace.ending is :nowhere
  }
}

// Traces a call to each of a company's numbers. Each number is visited once, however long the
// chains are.
pub fn trace_all(lines: Map<Number, Line>) -> Map<Number, Trace> {
  claim if succeeds {
    every number, _ in lines { is_traced(lines, result, number) }
  }

  var traces = Map<Number, Trace>()
  for number, _ in lines {
    invariant every done, _ in lines { _rest.has(done) or traces.has(done) }

    trace_from(lines, number, edit traces)
  }

  traces
}

fn trace_from(lines: Map<Number, Line>, start: Number, edit traces: Map<Number, Trace>) {
  proved require lines.has(start)
  proved require every number, _ in traces { is_traced(lines, traces, number) }
  claim every number, _ in traces { is_traced(lines, traces, number) }
  claim every number, _ in old traces { traces.has(number) }
  claim if succeeds { traces.has(start) }

  // Follow the call until it ends, or joins one that's already traced.
  var path = List<Number>(), at = copy start
  while not traces.has(at) {
    invariant lines.has(at) and is_path(lines, start, path, at)
    invariant every number, _ in traces { is_traced(lines, traces, number) }
    invariant every number, _ in old traces { traces.has(number) }

    match lines[at].route {
      :forwards(next) if lines.has(next) => {
        if path.size == lines.size { fail Loop { number: start } }
        path.push(at)
        at = next
      }
      :forwards(next) => traces[at] = Trace { ending: :outside(next), hops: 0 }
      :rings(service) => traces[at] = Trace { ending: :service(service), hops: 0 }
      :nowhere => traces[at] = Trace { ending: :nowhere, hops: 0 }
    }
  }

  // Every number on the way has the same ending.
  while path.pop() is some(number) {
    invariant lines.has(at) and traces.has(at) and is_path(lines, start, path, at)
    invariant every done, _ in traces { is_traced(lines, traces, done) }
    invariant every done, _ in old traces { traces.has(done) }

    Trace { ending, hops } = traces[at]
    _ = traces.get_or_insert(number, Trace { ending, hops: hops + 1 })
    at = number
  }
}

// Whether a call to `start` is forwarded by each number of `path` in turn, and so comes to `end`.
spec fn is_path(lines: Map<Number, Line>, start: Str, path: [Number], end: Str) -> Bool {
  if path.size == 0 { return start == end }
  path[0] == start
    and forwards_to(lines, path[path.size - 1], end)
    and every at in 1..path.size { forwards_to(lines, path[at - 1], path[at]) }
}

spec fn forwards_to(lines: Map<Number, Line>, number: Str, target: Str) -> Bool {
  lines.get(number) is some(line) and line.route is :forwards(next) and next == target
}

// Where a call ends up, found by following it one forward at a time. It's none if the call is still
// being forwarded after `hops` of them.
pub spec fn ending_within(lines: Map<Number, Line>, number: Number, hops: Int) -> Ending? {
  line = lines.get(number) else return :outside(number)
  if hops < 0 { return none }
  match line.route {
    :rings(service) => :service(service)
    :nowhere => :nowhere
    :forwards(next) => ending_within(lines, next, hops - 1)
  }
}

// A call to a traced number does end, and where its trace says.
pub proof fn call_ends_as_traced(
  lines: Map<Number, Line>,
  traces: Map<Number, Trace>,
  number: Number,
  hops: Int,
) {
  require every each, _ in lines { is_traced(lines, traces, each) }
  require lines.has(number) and traces.has(number) and hops >= traces[number].hops
  claim ending_within(lines, number, hops) == traces[number].ending
  decreases hops

  if lines[number].route is :forwards(next) and lines.has(next) {
    call_ends_as_traced(lines, traces, next, hops - 1)
  }
}
