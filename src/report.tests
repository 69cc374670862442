import ./samples { small_house }

test "a search that was cut short doesn't say that nothing better exists" {
  printed = comparison(Study(small_house()), Outcome { layouts: [[0]], is_complete: false })
  expect printed.contains("The search was cut short") and not printed.contains("No safe layout")
}
