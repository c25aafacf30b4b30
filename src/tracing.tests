test "a number has one spelling" {
  expect is_number(each("+4681234567", "+46701740605", "+4722334455"))
  expect not is_number(each("", "+", "081234567", "+46081234567", "+46 8 1234567", "+04681234567"))
}

fn numbered(index: Int) -> Number { "+468{index.zero_pad(7)}" }

fn lines_with(routes: [Route]) -> Map<Number, Line> {
  var lines = Map<Number, Line>()
  for index, route in routes { lines[numbered(index)] = Line { carrier: "north", route } }
  lines
}

test "a call follows a chain of forwards to its end" {
  traces = trace_all(lines_with([:forwards(numbered(2)), :rings("desk"), :forwards(numbered(1))]))
  expect traces[numbered(0)] == Trace { ending: :service("desk"), hops: 2 }
}

test "the longest chain is traced, and is a loop once it's closed" {
  var routes = List.filled_by(10_000, index => Route.forwards(numbered(index + 1)))
  expect trace_all(lines_with(routes))[numbered(0)].ending == :outside(numbered(10_000))
  routes[9_999] = :forwards(numbered(0))
  expect trace_all(lines_with(routes)) fails Loop { .. }
}

// Dials a number, and returns none if the call comes to a number for the second time.
fn dial(lines: Map<Number, Line>, number: Number) -> Ending? {
  var seen = Set<Number>(), at = copy number
  while not seen.has(at) {
    seen.add(at)
    line = lines.get(at) else return :outside(at)
    match line.route {
      :rings(service) => return :service(service)
      :nowhere => return :nowhere
      :forwards(next) => at = next
    }
  }

  none
}

test "every routing of four numbers is traced as dialing finds it, or has a loop" {
  var choices: List<Route> = [:nowhere, :rings("desk"), :rings("lift")]
  for index in 0..=4 { choices.push(:forwards(numbered(index))) }

  for code in 0..8.pow(4) {
    lines = lines_with(List.filled_by(4, index => choices[code / 8.pow(index) % 8]))
    traces = trace_all(lines) catch e {
      expect dial(lines, e.number) is none
      continue
    }

    expect lines.all((number, _) => dial(lines, number) == traces[number].ending)
  }
}
