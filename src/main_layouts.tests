// End-to-end tests of which layouts are recommended, and of the committee's own.
import server/scenarios { run_command }
import ./house { Heater, House, Position, Proposal }
import ./main { expect_layouts, run_on, summary_lines, table_lines, with_tool }
import ./samples {
  house_with, nights_house, overhead, small_file_proposing, small_file_with, wall_warning,
}

test "a lower limit or supply changes what's recommended" with scenarios {
  input = each(small_file_with(`"limit": 40`, `"limit": 31`), small_file_with("2400", "1799"))
  with_tool(() => {
    printed = run_command("compare -", input: input).stdout
    expect printed.contains(
      "Layout 1  1,200   96.1%    25.43  31.22    $3.46  $207.36  recommended"
    )
    expect printed.contains("No safe layout reaches the target everywhere.")
  })
}

test "if no heater is safe, none is recommended" with scenarios {
  input = each(small_file_with(`"limit": 40`, `"limit": 0.01`), small_file_with("2400", "599"))
  with_tool(() => {
    result = run_command("compare -", input: input)
    expect result.exit_code == 1 and not result.stdout.contains("recommended")
    expect result.stdout.ends_with(
      "No heater can warm the guests within the supply and the limits.\n"
    )
  })
}

test "of two aims at one place, only the better is recommended" with scenarios {
  var given = house_with([
    overhead("front down", 2.0, ["lamp"]),
    overhead("front tilted", 2.0, ["lamp"]),
    overhead("back", 4.4, ["lamp"]),
  ])

  given.mounts[1].aim = Position { across: 1.0, along: 2.5, up: 0.0 }
  with_tool(() => expect_layouts(given, [
    "Layout 1  1,200   76.4%    24.07  30.58    $3.46  $207.36  recommended",
    "Layout 2    600   41.0%     7.93  16.40    $1.73  $103.68  safe, and cheaper",
  ]))
}

test "short strips are recommended where long ones would overlap" with scenarios {
  places = [("front", 1.8), ("middle", 2.8), ("back", 3.9)]
  given = house_with(places.map(((name, along)) => overhead(name, along, ["short", "long"])))
  with_tool(() => expect_layouts(given, [
    "Layout 1  1,900   96.6%    33.71  43.88    $5.47  $328.32  recommended",
    "Layout 2  1,500   85.0%    25.49  34.88    $4.32  $259.20  safe, and cheaper",
    "Layout 3  1,000   60.0%    15.05  24.01    $2.88  $172.80  safe, and cheaper",
  ]))
}

test "strips may be exactly 5 cm from each other, and from a wall" with scenarios {
  given = house_with([overhead("front", 0.75, ["long"]), overhead("back", 2.2, ["long"])])
  with_tool(() => {
    expect_layouts(given, [
      "Layout 1  1,800   76.4%    13.97  34.48    $5.18  $311.04  recommended",
      "Layout 2    900   52.2%     9.96  20.91    $2.59  $155.52  safe, and cheaper",
    ])
    expect run_on("compare", given).stdout.contains("everywhere.\n{wall_warning("front")}\n")
  })
}

test "of two brands of one lamp, a mount gets the first in heaters that it allows" with scenarios {
  var given = House { ..nights_house(), nights: [] }
  given.heaters.push(Heater { ..given.heaters[0], name: "other lamp" })
  given.mounts.truncate(4)
  for edit mount in given.mounts[..3] { mount.heaters = ["other lamp", "lamp"] }
  given.mounts[3].heaters = ["other lamp"]
  given.layouts = [
    Proposal { name: "Layout 1", heaters: Map.of_pairs([("left back", "other lamp")]) },
  ]

  with_tool(() => {
    printed = run_on("compare --layouts 2", given).stdout
    expect summary_lines(printed) == [
      "Layout 2  2,400   93.4%    31.66  38.57    $6.56  $393.30  recommended",
      "Layout 3  1,800   72.5%     9.02  29.05    $4.92  $294.98  safe, and cheaper",
      "Layout 1    600   24.3%     1.58   9.72    $1.64   $98.33  your own, and safe",
    ]

    expect table_lines(printed, "Mounting place") == [
      "1  left front      lamp          600",
      "2  left back       lamp          600",
      "3  right front     lamp          600",
      "4  right back      other lamp    600",
      "1  left front      lamp      600",
      "2  left back       lamp      600",
      "3  right front     lamp      600",
      "2  left back       other lamp    600",
    ]
  })
}

test "the committee's own layout is compared, and flagged if it's too hot" with scenarios {
  with_tool(() => {
    safe = run_command("compare -", input: small_file_proposing(`"side": "lamp"`)).stdout
    expect safe.contains("Ours: your own, and safe") and not safe.contains("OVER")

    hot = run_command("compare -", input: small_file_proposing(`"back": "strip", "front": "lamp"`))
    (before, some(ours)) =
      hot.stdout.cut_text("Ours: your own, and OVER A LIMIT") else panic("the layout isn't flagged")
    expect before.contains("Layout 1: recommended") and not before.contains("%  OVER")
    expect ours.lines().any(line => line.contains("Tukutuku") and line.ends_with("%  OVER"))
  })
}

test "a layout of our own that's named Layout 1 can't be taken for the recommended one"
    with scenarios {
  input = small_file_proposing(`"back": "strip", "front": "lamp"`).replace("Ours", "Layout 1")
  with_tool(() => {
    printed = run_command("compare -", input: input).stdout
    expect printed.contains("\nLayout 1: your own, and OVER A LIMIT\n")
    expect printed.count("\nLayout 1") == 2 and printed.contains("\nLayout 2: recommended\n")
  })
}
