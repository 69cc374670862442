import ./samples { nights_house }

fn switched(take on: Layout) -> Entry {
  choice = Choice { on, falls_short: false, is_complete: true }
  Entry { title: "", layout: on, verdict: :recommended, choices: [choice] }
}

test "an alternative has to cost less than every layout above it, and not just the last" {
  var given = nights_house()
  given.nights.truncate(1)
  study = Study(given)

  // Fitting 0 is a lamp, 1 a strip, and 2 another lamp.
  above = [switched([1]), switched([1, 2])]
  expect found_verdict(study, switched([0]).choices, above) == :cheaper
  expect found_verdict(study, switched([1]).choices, above) == :no_cheaper
  expect found_verdict(study, switched([0, 2]).choices, above) == :no_cheaper
}
