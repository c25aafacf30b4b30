// Phone numbers, their routes, and where a call ends up.
import json { Json }
import ./party { CarrierId, Slug }

// A number in international form. It has one spelling, so that two can be compared.
pub type Number = Text where is_number(it), "must be a number such as +4681234567"

fn is_number(text: Str) -> Bool {
  digits = text.strip_prefix("+") else return false

  // Without the last test, a Swedish number could also be spelled with the 0 of its area code.
  7 <= digits.size <= 15
    and digits.bytes.all(byte => byte.is_digit())
    and not digits.starts_with("0")
    and not digits.starts_with("460")
}

pub type ServiceName = Slug

// What a number does with a call.
pub type Route = rings(ServiceName) | forwards(Number) | nowhere
pub Route is Json

pub data Line { carrier: CarrierId, route: Route }

// Where a call ends up. `outside` is the first number on its way that isn't the company's.
pub type Ending = service(ServiceName) | outside(Number) | nowhere
pub Ending is Json

// `hops` is how many times the call is forwarded within the company.
pub data Trace { ending: Ending, hops: Size }

// Calls to this number never end.
pub data Loop { number: Number }

// Traces a call to each of a company's numbers. Each number is visited once, however long the
// chains are.
pub fn trace_all(lines: Map<Number, Line>) -> Map<Number, Trace> {
  var traces = Map<Number, Trace>()
  for number, _ in lines { trace_from(lines, number, edit traces) }
  traces
}

fn trace_from(lines: Map<Number, Line>, start: Number, edit traces: Map<Number, Trace>) {
  // Follow the call until it ends, or joins one that's already traced.
  var path = List<Number>(), at = copy start
  while not traces.has(at) {
    match lines[at].route {
      :forwards(next) if lines.has(next) => {
        if path.size == lines.size { fail Loop { number: start } }
        path.push(at)
        at = next
      }
      :forwards(next) => traces[at] = Trace { ending: :outside(next), hops: 0 }
      :rings(service) => traces[at] = Trace { ending: :service(service), hops: 0 }
      :nowhere => traces[at] = Trace { ending: :nowhere, hops: 0 }
    }
  }

  // Every number on the way has the same ending.
  while path.pop() is some(number) {
    Trace { ending, hops } = traces[at]
    traces[number] = Trace { ending, hops: hops + 1 }
    at = number
  }
}
