import random
import ./brief { Brief }
import ./house { House, Proposal }
import ./samples { large_patch_warning, nights_house, small_house }
import ./search

fn report_on(study: Study, outcome: Outcome, max_trials: Size) -> Text {
  render(study, outcome, comparison.entries_for(study, outcome.layouts, max_trials))
}

test "a search that was cut short doesn't say that nothing better exists" {
  printed = report_on(Study(small_house()), Outcome { layouts: [[0]], is_complete: false }, 0)
  expect printed.contains("The search was cut short") and not printed.contains("No safe layout")
}

test "patches above 1 m get a warning after any other caution, whatever the search found" {
  (patch_size, warning) =
    each((0.99, ""), (1.0, ""), (1.000001, large_patch_warning), (2.0, large_patch_warning))
  var study = Study(House { ..small_house(), patch_size })
  study.house.sleeping.target = 15  // The first layout reaches this with any of these patches.
  outcomes = [
    (Outcome { layouts: [[1, 2]], is_complete: true }, "all of them reach it."),
    (Outcome { layouts: [[0]], is_complete: true }, "reaches the target everywhere."),
    (Outcome { layouts: [], is_complete: true }, "the supply and the limits."),
    (Outcome { layouts: [[0]], is_complete: false }, "a higher --effort."),
    (Outcome { layouts: [], is_complete: false }, "a higher --effort."),
  ]

  for (outcome, before) in outcomes {
    printed = report_on(study, outcome, 0)
    expect "{printed}\n".contains("{before}\n{warning}\n")
    expect printed.count(large_patch_warning) == warning.count(large_patch_warning)
  }
}

fn cells(line: Str) -> List<Text> {
  line.split_text("  ").filter(cell => not cell.is_blank()).map(cell => Text(cell.trim()))
}

// Reads a figure in units of its last place.
fn figure(cell: Str) -> Int {
  cell.trim_chars(ascii_set("$%")).replace(",", "").replace(".", "").to_int()
    else panic("no figure")
}

// Returns the rows of the first table that has this heading.
fn rows_under(text: Str, heading: Str) -> List<List<Text>> {
  rest = text.cut_text(heading).1 else panic("no such table")
  rest.cut_text("\n\n").0.lines()[1..].map(cells)
}

// Takes a layout from its printed list of heaters, as an installer would.
fn printed_layout(study: Study, section: Str) -> List<Int> {
  rows_under(section, "Mounting place ").map(row => {
    Int(
      study.fittings.find_where(fitting => {
        study.house.mounts[fitting.mount].name == row[1]
          and study.house.heaters[fitting.heater].name == row[2]
      }) else panic("no such fitting")
    )
  })
}

// Checks a row of the summary, and its layout's section, against plain sums of the study's heat.
fn expect_true_figures(study: Study, printed: Str, row: [Text]) {
  section = printed.cut_text("\n{row[0]}: {row[7]}\n").1 else panic("no such section")
  (house, layout) = (study.house, printed_layout(study, section))
  watts = layout.sum(f => house.heaters[study.fittings[f].heater].watts)
  heats = study.sleeping.map(patch => layout.sum(f => study.floors[f][patch]))
  target = house.sleeping.target.units
  expect figure(row[1]) == watts and watts <= house.supply_watts
  expect figure(row[2]) == 1000 * heats.sum(heat => min(heat, target)) / (heats.size * target)
  expect figure(row[3]) == heats.min() and figure(row[4]) == heats.sum() / heats.size

  // A watt for nine hours costs 0.288 cents, and there are sixty nights.
  expect figure(row[5]) == (watts * 288 + 500) / 1000
  expect figure(row[6]) == (watts * 288 * 60 + 500) / 1000

  var is_over = false
  surfaces = rows_under(section, "Protected surface ")
  expect surfaces.map(shown => shown[0]) == ["Tukutuku", "Pou"]
  for s, shown in surfaces {
    (exposure, limit) = (study.exposures[s], house.protected[s].limit.units)
    var peak = 0
    for gauge in 0..exposure.gauge_count {
      peak = max(peak, layout.sum(f => exposure.readings[f].at(gauge)))
    }

    mean = layout.sum(f => exposure.means[f])
    expect shown[1..5].map(cell => figure(cell))
      == [mean, peak, limit, (100 * peak + limit - 1) / limit]
    expect shown.has("OVER") == (peak > limit)
    if peak > limit { is_over = true }
  }

  expect is_over == (row[7] == "your own, and OVER A LIMIT")
}

test "every figure is that of the heaters that are listed with it" {
  var rng = random.new(each(0..24)), small = small_house()
  small.supply_watts = 2100 + rng.below(2000)
  small.sleeping.target = Flux.units(1000 + rng.below(6000))
  for edit surface in small.protected { surface.limit = Flux.units(1000 + rng.below(6000)) }
  (front, back) = [("lamp", "lamp"), ("lamp", "strip"), ("strip", "lamp")][rng.below(3)]
  small.layouts = [
    Proposal { name: "Ours", heaters: Map.of_pairs([("back", back), ("front", front)]) },
  ]

  study = Study(small)
  outcome = search.recommend(Brief.for_house(study), 3, 10_000)
  printed = report_on(study, outcome, 0)
  rows = rows_under(printed, "A year").filter(row => row.size == 8)
  expect rows.size == outcome.layouts.size + 1
  for row in rows { expect_true_figures(study, printed, row) }

  ours = printed.cut_text("\nOurs: ").1 else panic("no such section")
  expect rows_under(ours, "Mounting place ").map(row => "{row[1]} {row[2]}")
    == ["front {front}", "back {back}"]
}

test "however many searches are cut short, the caution appears once" {
  (is_complete, max_trials) = (each(true, false), each(0, 1000))
  study = Study(nights_house())
  printed = report_on(study, Outcome { layouts: [[0, 2, 4], [0, 2]], is_complete }, max_trials)
  expect printed.count("The search was cut short")
    == if is_complete and max_trials > 0 { 0 } else { 1 }
  expect printed.contains("No safe layout reaches the target") == is_complete
  expect not printed.contains("falls short")
}
