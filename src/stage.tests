import ./helpers/sample {
  extension, lift_line, main_line, mobile, moving, office, support, to_south,
}

test "naming one number of a group moves the whole group" {
  widened = with_whole_groups([moving([extension]), moving([support])], office().groups())
  expect widened == [moving([main_line, extension]), moving([support])]
}

test "a group can't be in two stages" {
  stages = [moving([main_line]), moving([each(main_line, extension)])]
  expect with_whole_groups(stages, office().groups()) fails Refusal {
    reason: :group_in_two_stages,
    ..,
  }
}

test "a stage can only name the company's numbers" {
  expect with_whole_groups([moving([mobile])], office().groups()) fails Refusal {
    reason: :unknown_number,
    ..,
  }
}

test "a stage moves its numbers and their services, and leaves the rest" {
  after = moving([main_line, extension], [(extension, :forwards(mobile))])
    .applied_to(office(), to_south())
  expect after.lines[main_line] == Line { carrier: "south", route: :rings("board") }
  expect after.lines[extension] == Line { carrier: "south", route: :forwards(mobile) }
  expect after.services["board"].carrier == "south"
  expect after.lines[support] == office().lines[support]
  expect after.services["lift"] == office().services["lift"]
}

test "a service that the new carrier can't connect is left behind" {
  after = moving([lift_line]).applied_to(office(), to_south([:switchboard]))
  expect not after.services.has("lift") and after.ending(lift_line) == :nowhere
}

test "a stage can't take part of a group, even if its service would be left behind" {
  handover = to_south(each([Kind.switchboard], [Kind.fax]))
  expect moving([main_line]).applied_to(office(), handover) fails Refusal {
    reason: :splits_group,
    ..,
  }
}

test "a stage can't reroute a number that it doesn't move, or move one that has already left" {
  meddling = moving([support], [(main_line, :nowhere)])
  expect meddling.applied_to(office(), to_south()) fails Refusal {
    reason: :route_outside_stage,
    ..,
  }

  after = moving([support]).applied_to(office(), to_south())
  expect moving([support]).applied_to(after, to_south()) fails Refusal {
    reason: :not_at_old_carrier,
    ..,
  }
}

test "a stage that leaves a loop is refused" {
  looping = moving([main_line, extension], [(main_line, :forwards(support))])
  expect looping.applied_to(office(), to_south()) fails Refusal { reason: :forwarding_loop, .. }
}
