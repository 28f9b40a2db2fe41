test "the baseline is the nearest whole number to the average" {
  expect baseline([1000, 1002]) == 1001
  expect baseline([0, 0, 1]) == 0
  expect baseline([0, 1, 1]) == 1
  expect baseline([-1, -1, 0]) == -1
  expect baseline([-1, 0]) == 0
  expect baseline([-32_768, -32_768]) == -32_768
  expect baseline([32_767, 32_767]) == 32_767
}

test "totals worked out by hand" {
  expect measure([1001, 997, 1003, 1000, 998], 1000, 2) == Totals {
    powers: Powers { squares: 23, fourths: 179 },
    extremes: Extremes { peak: 3, peak_index: 1, jolts: 2 },
  }

  expect measure([], 0, 1) == Totals {}
}

test "one hard knock outweighs a buzz of the same mean square" {
  buzz = measure([10, -10, 10, -10], 0, 100)
  knock = measure([0, 20, 0, 0], 0, 100)
  expect knock.powers.squares == buzz.powers.squares
  expect knock.powers.fourths == 4 * buzz.powers.fourths
}
