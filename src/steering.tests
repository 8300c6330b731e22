test "easing is due whenever three rounds haven't halved the gap" {
  var steering = Steering(Options {}), stalls = List<Int>()
  for round, gap in [0.8, 0.5, 0.3, 0.2, 0.4, 0.2, 0.2, 0.2, 0.2, 0.1] {
    steering.record_gap(round, gap)
    if steering.is_easing_due(round) { stalls.push(round) }
  }

  expect stalls == [5, 8]
}

test "it's due whenever the sweeps miss their target, until it has long been no help" {
  var steering = Steering(Options {})
  steering.last_sweep = :gave_up
  for round in 0..100 {
    steering.record_gap(round, 1e-16)
    expect steering.is_easing_due(round) == (round is 0..=30 | 60 | 90)
  }
}
