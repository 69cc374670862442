import ./samples { small_house }

test "each layout that's shown saves at least a tenth on the one before" {
  var study = Study(small_house())
  study.house.heaters[0].watts = 1351
  expect shortlist(study, [[1, 3], [1], [0]], 3) == [[1, 3], [1]]
  study.house.heaters[0].watts = 1350
  expect shortlist(study, [[1, 3], [1], [0]], 3) == [[1, 3], [1], [0]]
  expect shortlist(study, [[1, 3], [1], [0]], 1) == [[1, 3]]
}

test "a search that was cut short doesn't say that nothing better exists" {
  printed = comparison(Study(small_house()), Outcome { layouts: [[0]], is_complete: false }, 3)
  expect printed.contains("The search was cut short") and not printed.contains("No safe layout")
}
