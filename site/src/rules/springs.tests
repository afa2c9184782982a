fn settled_with(extra: [Spring]) -> Amounts {
  settle(List.filled_by(freedoms, i => Spring { rates: only(i), wanted: 0, strength: 1 }) + extra)
}

test "springs that disagree settle by their strengths" {
  moves =
    settled_with([Spring { rates: [1.0, 1.0, 0.0, 0.0, 0.0, 0.0, 0.0], wanted: 10, strength: 2 }])
  expect moves[0].is_near(4, 1e-3) and moves[1].is_near(4, 1e-3) and moves[2] == 0
}

test "a stop does nothing until it's reached" {
  pull = Spring { rates: only(0), wanted: 10, strength: 1 }
  stop_at_six = Spring { rates: only(0, -1), wanted: -6, strength: 8, is_stop: true }
  expect settled_with([pull, stop_at_six])[0].is_near(5, 1e-3)
  expect settled_with([pull, Spring { ..stop_at_six, wanted: -2 }])[0].is_near(2.6, 1e-3)
}
