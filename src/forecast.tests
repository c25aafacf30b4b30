import ./helpers/sample {
  extension, lift_line, main_line, mobile, moving, office, support, to_south,
}

// These turn the forward round, so that the main line leads to the support number.
fn board_stage() -> Stage {
  moving([main_line, extension], [(main_line, :forwards(support))])
}

fn support_stage() -> Stage { moving([support], [(support, :forwards(extension))]) }

test "a loop between stages is refused, even if the last stage would mend it" {
  expect outcomes(
    office(),
    Neighbors {},
    to_south(),
    [board_stage(), support_stage()],
    0,
  ) fails Refusal { reason: :forwarding_loop, stage: 1, .. }

  found = outcomes(office(), Neighbors {}, to_south(), [support_stage(), board_stage()], 0)
  expect found.size == 2 and found.all(outcome => outcome.cut_offs.is_empty())
}

test "a number that stays behind is traced through those that move" {
  stages = [moving([main_line, extension], [(main_line, :forwards(mobile))])]
  outcome = outcomes(office(), Neighbors {}, to_south(), stages, 0)[0]
  expect outcome.calls.keys() == [main_line, extension, support]
  expect outcome.calls[support] == Call { before: :service("board"), after: :outside(mobile) }
  expect outcome.cut_offs["lift"].lost_dial == support
}

test "each cut-off is reported at the stage that causes it" {
  stages = [moving([support]), moving([lift_line])]
  found = outcomes(office(), Neighbors {}, to_south([:switchboard]), stages, 0)
  expect found.map(outcome => outcome.cut_offs.size) == [0, 1]
  expect outcomes(office(), Neighbors {}, to_south([:switchboard]), stages, 1) == found[1..]
}
