import ./fixtures { one_fix, weights_of }

// With the other weights at 10, A's burden is 1110 + 30w, B's is 400 + 50w and C's is 400 + 90w.
test "the winner changes where the burdens cross" {
  sweep = Sweep(one_fix().outcomes(), weights_of(10, 10, 10, 10), :waiting)
  expect sweep.change_above(10) == 36
  expect sweep.change_below(10) == 0
  expect sweep.change_above(36) is none
  expect sweep.bands() == [
    Band { from: 0, to: 0, winners: [:b, :c] },
    Band { from: 1, to: 35, winners: [:b] },
    Band { from: 36, to: 100, winners: [:a] },
  ]
}

test "no setting brings back an option that's ruled out" {
  var given = one_fix()
  given.requirements.installs_offline = true
  for measure in Measure.all {
    sweep = Sweep(given.outcomes(), given.weights, measure)
    expect sweep.bands() == [Band { from: 0, to: 100, winners: [:c] }]
  }
}
