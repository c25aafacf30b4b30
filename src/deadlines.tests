// What's shown once a switch's deadline has passed, while its rollback can't be saved.
import server/scenarios { becomes_true, move_clock, set_disk_fault, wait }
import ./sample { moving }
import ./scene { bakery_path, carrier_of, with_server }
import ./two_carriers { mobile_m, mobile_n, north_a, rewire, set_up_two_carriers }

with scenarios

test "a number is back at the old carrier from the deadline on, though the disk takes no writes" {
  with_server(() => {
    cast = set_up_two_carriers().cast
    expect rewire(cast.bakery, routes: [(north_a, :forwards(mobile_m))]).status() == 204
    path = cast.booked([moving([north_a], [(north_a, :forwards(mobile_n))])])
    expect cast.begin(path, 1).status() == 201

    set_disk_fault(:full)
    move_clock(59m)
    expect carrier_of(cast.north, north_a) == "south"
    move_clock(1m)
    for _ in 0..2 {
      expect carrier_of(cast.north, north_a) == "north"
      shown = cast.bakery.get(bakery_path)
      expect shown.text_at("numbers.{north_a}.carrier") == "north"
      expect shown.text_at("numbers.{north_a}.route.forwards") == mobile_m
      wait(5m)
    }

    expect cast.bakery.get(path).text_at("status") == "switching"
    set_disk_fault(:ok)
    expect becomes_true(2m, () => cast.bakery.get(path).text_at("status") == "approved")
    expect cast.bakery.get(path).text_at("last_rollback.cause") == "timed_out"
  })
}
