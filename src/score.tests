const lacking = Faults { is_missing: true }

test "time with several faults counts for each of them, and once as wrong" {
  var score = Score()
  score.pass(1s, lacking)
  score.pass(3s, Faults { is_missing: true, is_stale: true })
  score.pass(7s, Faults { is_stale: true, is_doubled: true })
  score.pass(20s, Faults {})
  expect (score.missing, score.stale, score.doubled, score.wrong) == (3s, 6s, 4s, 7s)
}

test "fills that overlap end together, as soon as nothing is missing" {
  var score = Score()
  score.start_fill()
  score.pass(2s, lacking)
  score.start_fill()
  score.pass(5s, lacking)
  score.pass(9s, Faults { is_stale: true })
  score.pass(10s, lacking)
  expect score.fills() == [Fill { from: 0s, took: 5s }, Fill { from: 2s, took: 3s }]
}

test "a fill doesn't end in the middle of an instant, or at the end of the run" {
  var score = Score()
  score.start_fill()
  score.pass(0s, Faults {})
  score.pass(5s, lacking)
  score.pass(5s, Faults {})
  expect score.fills() == [Fill { from: 0s, took: none }]
}

test "starts at one instant are one fill, and there's none if the power then goes" {
  var score = Score()
  score.start_fill()
  score.start_fill()
  expect score.fills().size == 1

  score.lose_power()
  expect score.fills().is_empty()
}

test "a fill never ends if the power goes, even if it's back in the same instant" {
  var score = Score()
  score.start_fill()
  score.pass(2s, lacking)
  score.lose_power()
  score.start_fill()
  score.pass(3s, Faults {})
  expect score.fills() == [Fill { from: 0s, took: none }, Fill { from: 2s, took: 0s }]
}
