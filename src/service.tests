import ./samples { cast }

test "names clash whatever their case, and however an accent was typed" {
  expect cast(0, "Living Room").clashes_with(cast(1, "LIVING room"))
  expect cast(0, "Caf\u{e9}").clashes_with(cast(1, "Cafe\u{301}"))
  expect not cast(0, "Caf\u{e9}").clashes_with(cast(1, "Cafe"))
}

test "services of different kinds may share a name" {
  expect not cast(0).clashes_with(Service { ..cast(1), kind: "audio" })
}

test "a service doesn't clash with an earlier claim of its own" {
  expect not cast(0, since: 9s).clashes_with(cast(0, since: 1s))
}

test "the older claim wins, and then the lower address" {
  expect cast(1, since: 1s).beats(cast(0, since: 2s))
  expect cast(0, since: 1s).beats(cast(1, since: 1s))
  expect not cast(1, since: 1s).beats(cast(0, since: 1s))
}
