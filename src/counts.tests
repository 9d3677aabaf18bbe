test "usual use is from a third to three times what's expected, give or take 20 kWh" {
  for (used, is_usual) in [(179, false), (180, true), (1_820, true), (1_821, false)] {
    expect is_usual_use(used, 600, 100_000) == is_usual
  }

  expect is_usual_use(0, 0, 100_000) and is_usual_use(20, 0, 100_000)
}

test "use isn't usual if the dial may have gone all the way round" {
  expect is_usual_use(7_001, 12_000, 10_000)
  expect not is_usual_use(7_000, 12_000, 10_000)
}
