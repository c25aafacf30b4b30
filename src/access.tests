import server/scenarios
import ./helpers/sample { line_a, moving, three_lines }
import ./helpers/scene { Cast, accept, confirm_switch, set_up, with_server }

with scenarios

test "a party is told whose step it is, before anything else is checked" {
  with_server(() => {
    cast = set_up(three_lines())
    Cast { operator, north, bakery, .. } = cast
    path = cast.confirmed([moving([line_a])])
    for (refused, message) in [
      (accept(operator, path, 1), "only the customer and the two carriers accept a booking"),
      (confirm_switch(operator, path, 1), "only the two carriers confirm a switch"),
      (confirm_switch(bakery, path, 1), "only the two carriers confirm a switch"),
      (north.post("{path}/cancel", ""), "that's for another party to the transfer"),
    ] {
      expect refused.status() == 403 and refused.text_at("message") == message
    }

    for stranger in [cast.west, cast.mill] {
      expect accept(stranger, path, 1).status() == 404
      expect confirm_switch(stranger, path, 1).status() == 404
    }
  })
}
