// The customer's way out of a transfer.
import tasks
import server/scenarios
import ./helpers/sample { answered, answering_mill, bakery_path, moving, pbx_line, reception }
import ./helpers/scene { carrier_of, confirm_switch, filing, is_refused, race, set_up, with_server }

with scenarios

test "the customer's cancel rolls a switch back, even if one carrier has confirmed it" {
  with_server(() => {
    cast = set_up(answered(), answering_mill())
    path = cast.booked([moving([pbx_line])])
    expect cast.begin(path, 1).int_at("switch.id") == 1
    expect confirm_switch(cast.south, path, 1).status() == 200
    expect is_refused(cast.south.post("{path}/cancel", ""), "wrong_status")

    canceled = cast.bakery.post("{path}/cancel", "")
    expect canceled.status() == 200 and canceled.text_at("status") == "canceled"
    expect not canceled.body.contains(`"switch":`)
    expect canceled.int_at("last_rollback.stage") == 1
    expect canceled.text_at("last_rollback.cause") == "aborted"
    expect carrier_of(cast.bakery, pbx_line) == "north"
    expect cast.bakery.get(bakery_path).text_at("numbers.{pbx_line}.route.rings") == "pbx"

    expect is_refused(confirm_switch(cast.north, path, 1), "switch_over")
    expect is_refused(cast.begin(path, 1), "wrong_status")
    expect cast.west.post("/transfers", filing([moving([pbx_line])])).status() == 201
  })
}

test "a cancel during a switch leaves the stages that are done" {
  with_server(() => {
    cast = set_up(answered(), answering_mill())
    path = cast.booked([moving([pbx_line]), moving([reception])])
    expect cast.switch(path, 1).int_at("stages_done") == 1
    expect cast.begin(path, 2).status() == 201

    canceled = cast.bakery.post("{path}/cancel", "")
    expect canceled.status() == 200 and canceled.int_at("stages_done") == 1
    expect canceled.int_at("last_rollback.stage") == 2
    expect carrier_of(cast.bakery, pbx_line) == "south"
    expect carrier_of(cast.bakery, reception) == "north"
  })
}

test "a cancel is refused while the disk takes no writes" {
  with_server(() => {
    cast = set_up(answered(), answering_mill())
    path = cast.booked([moving([pbx_line])])
    is_full = each(true, false)
    scenarios.set_disk_fault(if is_full { :full } else { :error })
    expect cast.bakery.post("{path}/cancel", "").status() == if is_full { 507 } else { 503 }
  })
}

test "when a cancel races the carriers, it loses only to a transfer that has ended" {
  with_server(() => {
    cast = set_up(answered(), answering_mill())
    earlier = cast.bakery.get(bakery_path).body
    path = cast.booked([moving([pbx_line])])
    expect cast.begin(path, 1).status() == 201
    expect confirm_switch(cast.south, path, 1).status() == 200
    statuses = race(3, racer => match racer {
      0 => cast.bakery.post("{path}/cancel", "").status()
      1 => confirm_switch(cast.north, path, 1).status()
      else => {
        _ = cast.south.post("{path}/switches/1/abort", "")
        cast.begin(path, 1).status()
      }
    })

    expect statuses[..2].sorted() == [200, 409]
    is_canceled = statuses[0] == 200
    expect cast.bakery.get(path).text_at("status")
      == if is_canceled { "canceled" } else { "completed" }
    expect (cast.bakery.get(bakery_path).body == earlier) == is_canceled
  })
}
