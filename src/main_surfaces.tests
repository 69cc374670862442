// End-to-end tests of the peaks and means of protected surfaces, and of check.
import server/scenarios { run_command }
import ./house { House, Position, Proposal }
import ./main { passing_check, run_on, summary_lines, table_lines, with_tool }
import ./samples { block, eave_house, nights_house, small_file_with }
import ./surface { Surface }

const drawn_file: [u8] = embed "../test/drawn.json"

// The panel ends 1 cm past a seam of the floor, beyond which the floor is brighter.
test "a panel's peak covers its own bottom corner" with scenarios {
  set_time_limit(120s)
  input = drawn_file.utf8_lossy()
    .replace(`"protected"`, `"layouts": [{"name": "Ours", "heaters": {"m0": "h0"}}], "protected"`)
  with_tool(() => {
    result = run_command("compare -", input: input)
    expect result.exit_code == 1 and not result.stdout.contains("recommended")
    expect result.stdout.lines().last_items(2) == [
      "     Panel              3.80  10.40    9.90      106%  OVER",
      "     Its corner         9.97  10.02  900.00        2%",
    ]
  })
}

// The lamps face straight down, so the beam gets only what the room reflects.
test "a beam that's just above the heaters doesn't rule them out" with scenarios {
  set_time_limit(120s)
  beam = `{"name": "Beam", "on": "block", "along": [2.25, 2.45], "up": [2.5, 2.8], "limit": 12},`
  with_tool(() => {
    result =
      run_command("compare -", input: small_file_with(`"protected": [`, `"protected": [` + beam))
    expect result.stdout.contains(
      "Layout 1  2,100  100.0%    31.05  44.87    $6.05  $362.88  recommended"
    )
  })
}

test "protecting the floor limits the heat that guests get" with scenarios {
  set_time_limit(120s)
  var given = House { ..nights_house(), nights: [] }
  given.mounts[0].at.up = 1.2
  given.protected.push(Surface {
    name: "Beds",
    on: :floor,
    across: (0.0, 2.0),
    along: (1.0, 6.0),
    limit: 100,
  })

  heaters: Map<Text, Text> = Map.of_pairs([("left front", "lamp"), ("right back", "lamp")])
  given.layouts = [Proposal { name: "Low lamp", heaters }]
  with_tool(() => {
    printed = run_on("compare --layouts 1", given).stdout
    expect summary_lines(printed) == [
      "Layout 1  3,900   96.7%    23.14  61.85   $10.65  $639.11  recommended",
      "Low lamp  1,200   50.8%     4.96  24.30    $3.28  $196.65  your own, and OVER A LIMIT",
    ]

    expect table_lines(printed, "Protected surface") == [
      "Tukutuku           50.07  55.00   60.00       92%",
      "Beds               57.40  98.73  100.00       99%",
      "Tukutuku           29.56   37.40   60.00       63%",
      "Beds               31.81  110.47  100.00      111%  OVER",
    ]
  })
}

test "both gables, and a post that reaches the roof, are held to their limits" with scenarios {
  set_time_limit(120s)
  var given = House { ..nights_house(), nights: [] }
  given.mounts = [given.mounts[0], given.mounts[3], given.mounts[4]]
  given.mounts[2].aim = Position { across: 2.4, along: 7.0, up: 0.5 }
  given.protected = [
    Surface { name: "Front gable", on: :front_wall, up: (2.5, 3.8), limit: 20 },
    Surface { name: "Poutuarongo", on: :back_wall, across: (2.2, 2.8), limit: 30 },
    Surface { name: "Poutokomanawa", on: :block, across: (2.3, 2.7), along: (1.0, 1.3), limit: 60 },
  ]

  with_tool(() => {
    printed = run_on("compare --layouts 1", given).stdout
    expect summary_lines(printed)
      == ["Layout 1  2,300   75.7%     9.97  31.98    $6.28  $376.91  recommended"]
    expect table_lines(printed, "Protected surface") == [
      "Front gable         3.35   4.13  20.00       21%",
      "Poutuarongo        19.42  26.71  30.00       90%",
      "Poutokomanawa       9.32  44.95  60.00       75%",
    ]
  })
}

test "a block's mean leaves out the faces that are against a wall" with scenarios {
  set_time_limit(120s)
  var given = eave_house(1.1, 3.1, 0.25)
  given.mounts[0].at.up = 2.3
  given.mounts[0].heaters = ["strip"]
  given.protected = [
    block("Poupou", (0.0, 0.05), (3.0, 3.6), (0.0, 1.9)),
    block("Corner post", (0.0, 0.2), (6.8, 7.0), (0.0, 1.8)),
    block("Beam", (2.4, 2.6), (0.0, 7.0), (2.0, 2.2)),
    block("Free panel", (0.01, 0.06), (2.0, 2.6), (0.0, 1.9)),
  ]

  with_tool(() => {
    expect run_on("compare", given).stdout.lines().last_items(4) == [
      "     Poupou             40.59  77.65  200.00       39%",
      "     Corner post         4.14   7.31  200.00        4%",
      "     Beam                3.67  35.93  200.00       18%",
      "     Free panel         20.04  60.28  200.00       31%",
    ]
  })
}

test "check states the tolerance, and that the totals are within it" with scenarios {
  with_tool(() => {
    result = run_command("check small.json")
    expect result.stdout.contains("is 0.10%, plus 0.001 W/m² for each radiant kilowatt.")
    expect result.exit_code == 0 and result.stdout.ends_with("They all match.\n")
  })
}

test "check passes a post that ends just under a roof that's almost flat" {
  set_time_limit(120s)
  var given = eave_house(1.1, 3.0, 0.5)
  given.room.ridge_height = 2.000001
  given.protected = [block("Post", (0.0, 0.2), (3.0, 3.2), (0.0, 2.0))]

  // The count includes the probes on the post's face that's flush with the wall.
  expect passing_check(given).lines() == [
    "Compared 3,264 exchange totals with the plain calculation's.",
    "The tolerance is 0.10%, plus 0.001 W/m² for each radiant kilowatt.",
    "The largest difference is 1.57% of its tolerance.",
    "The room absorbs what each heater radiates to within 0.08%.",
    "They all match.",
  ]
}
