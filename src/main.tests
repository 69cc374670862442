// These tests run the real main on a simulated machine.
import json
import random
import server/scenarios { CommandResult, run_command }
import ./house { Mount, Night, Position, Proposal }
import ./room { Reflectances }
import ./samples {
  block, eave_house, either_strip_house, house_with, nights_house, overhead, patch_warning,
  small_file, small_file_proposing, small_file_with, small_house, too_hot_house, wall_warning,
  whole_roof,
}
import ./surface { Surface }

fn with_tool(scene: fn()) {
  scenarios.run(main, autostart: false, files: [("small.json", small_file())], scene)
}

fn run_on(command: Str, given: House) -> CommandResult {
  run_command("{command} -", input: json.encode(given))
}

fn expect_refusal(given: House, message: Str) {
  for command in ["compare", "check"] {
    expect run_on(command, given) == CommandResult { exit_code: 2, stderr: "warmth: {message}\n" }
  }
}

// Returns the row of each layout, from the table at the top of a report.
fn summary_lines(printed: Str) -> List<Text> {
  printed.lines()
    .filter(line => line.contains("$") and not line.starts_with(" "))
    .map(line => Text(line))
}

// Expects a house that has no nights to get a recommendation, and these rows in its summary.
fn expect_layouts(given: House, rows: [Text]) {
  result = run_on("compare", given)
  expect result.exit_code == 0
  expect summary_lines(result.stdout) == rows and night_lines(result.stdout).is_empty()
}

// Returns the lines of every table of nights.
fn night_lines(printed: Str) -> List<Text> {
  printed.split_text("\n\n")
    .filter(part => part.starts_with("     Kind of night"))
    .flat_map(part => part.lines().map(line => Text(line.trim_prefix("     "))))
}

// Returns one kind of night's row from each table.
fn rows_of(night: Str, printed: Str) -> List<Text> {
  night_lines(printed).filter(line => line.starts_with(night))
}

fn left_off_lines(printed: Str) -> List<Text> {
  printed.lines().filter(line => line.contains("To stay within")).map(line => Text(line.trim()))
}

// Returns all that compare says of a file, whether that's a report or a refusal.
fn said_of(file: Str, night: Str) -> Text {
  compare(house.parse(file), Compare { layouts: 1, night }).text catch e { e.message }
}

const small_report: [u8] = embed "../test/small.out"

test "the whole report on a small house" with scenarios {
  with_tool(() => {
    expect run_command("compare small.json --layouts 2")
      == CommandResult { stdout: small_report.utf8_lossy() }
  })
}

test "a lower limit or supply changes what's recommended" with scenarios {
  input = each(small_file_with(`"limit": 40`, `"limit": 31`), small_file_with("2400", "1799"))
  with_tool(() => {
    printed = run_command("compare -", input: input).stdout
    expect printed.contains(
      "Layout 1  1,200   96.1%    25.43  31.22    $3.46  $207.36  recommended"
    )
    expect printed.contains("No safe layout reaches the target everywhere.")
  })
}

test "if no heater is safe, none is recommended" with scenarios {
  input = each(small_file_with(`"limit": 40`, `"limit": 0.01`), small_file_with("2400", "599"))
  with_tool(() => {
    result = run_command("compare -", input: input)
    expect result.exit_code == 1 and not result.stdout.contains("recommended")
    expect result.stdout.ends_with(
      "No heater can warm the guests within the supply and the limits.\n"
    )
  })
}

const drawn_file: [u8] = embed "../test/drawn.json"

// The panel ends 1 cm past a seam of the floor, beyond which the floor is brighter.
test "a panel's peak covers its own bottom corner" with scenarios {
  set_time_limit(120s)
  input = drawn_file.utf8_lossy()
    .replace(`"protected"`, `"layouts": [{"name": "Ours", "heaters": {"m0": "h0"}}], "protected"`)
  with_tool(() => {
    result = run_command("compare -", input: input)
    expect result.exit_code == 1 and not result.stdout.contains("recommended")
    expect result.stdout.lines().last_items(2) == [
      "     Panel              3.80  10.40    9.90      106%  OVER",
      "     Its corner         9.97  10.02  900.00        2%",
    ]
  })
}

// The lamps face straight down, so the beam gets only what the room reflects.
test "a beam that's just above the heaters doesn't rule them out" with scenarios {
  set_time_limit(120s)
  beam = `{"name": "Beam", "on": "block", "along": [2.25, 2.45], "up": [2.5, 2.8], "limit": 12},`
  with_tool(() => {
    result =
      run_command("compare -", input: small_file_with(`"protected": [`, `"protected": [` + beam))
    expect result.stdout.contains(
      "Layout 1  2,100  100.0%    31.05  44.87    $6.05  $362.88  recommended"
    )
  })
}

test "the committee's own layout is compared, and flagged if it's too hot" with scenarios {
  with_tool(() => {
    safe = run_command("compare -", input: small_file_proposing(`"side": "lamp"`)).stdout
    expect safe.contains("Ours: your own, and safe") and not safe.contains("OVER")

    hot = run_command("compare -", input: small_file_proposing(`"back": "strip", "front": "lamp"`))
    (before, some(ours)) =
      hot.stdout.cut_text("Ours: your own, and OVER A LIMIT") else panic("the layout isn't flagged")
    expect before.contains("Layout 1: recommended") and not before.contains("%  OVER")
    expect ours.lines().any(line => line.contains("Tukutuku") and line.ends_with("%  OVER"))
  })
}

test "a layout of our own that's named Layout 1 can't be taken for the recommended one"
    with scenarios {
  input = small_file_proposing(`"back": "strip", "front": "lamp"`).replace("Ours", "Layout 1")
  with_tool(() => {
    printed = run_command("compare -", input: input).stdout
    expect printed.contains("\nLayout 1: your own, and OVER A LIMIT\n")
    expect printed.count("\nLayout 1") == 2 and printed.contains("\nLayout 2: recommended\n")
  })
}

test "check states the tolerance, and that the totals are within it" with scenarios {
  with_tool(() => {
    result = run_command("check small.json")
    expect result.stdout.contains("is 0.10%, plus 0.001 W/m² for each radiant kilowatt.")
    expect result.exit_code == 0 and result.stdout.ends_with("They all match.\n")
  })
}

test "a bad file or option exits with 2, and says why" with scenarios {
  with_tool(() => {
    expect run_command("compare x")
      == CommandResult { exit_code: 2, stderr: "warmth: \"x\": no such file or folder\n" }
    expect run_command("compare -", input: small_file_with(`"back"`, `"front"`))
      == CommandResult { exit_code: 2, stderr: "warmth: two mounts are named \"front\"\n" }
    expect run_command("compare small.json --layouts 0").exit_code == 2
  })
}

test "of two aims at one place, only the better is recommended" with scenarios {
  var given = house_with([
    overhead("front down", 2.0, ["lamp"]),
    overhead("front tilted", 2.0, ["lamp"]),
    overhead("back", 4.4, ["lamp"]),
  ])

  given.mounts[1].aim = Position { across: 1.0, along: 2.5, up: 0.0 }
  with_tool(() => expect_layouts(given, [
    "Layout 1  1,200   76.4%    24.07  30.58    $3.46  $207.36  recommended",
    "Layout 2    600   41.0%     7.93  16.40    $1.73  $103.68  safe, and cheaper",
  ]))
}

test "short strips are recommended where long ones would overlap" with scenarios {
  places = [("front", 1.8), ("middle", 2.8), ("back", 3.9)]
  given = house_with(places.map(((name, along)) => overhead(name, along, ["short", "long"])))
  with_tool(() => expect_layouts(given, [
    "Layout 1  1,900   96.6%    33.71  43.88    $5.47  $328.32  recommended",
    "Layout 2  1,500   85.0%    25.49  34.88    $4.32  $259.20  safe, and cheaper",
    "Layout 3  1,000   60.0%    15.05  24.01    $2.88  $172.80  safe, and cheaper",
  ]))
}

test "strips may be exactly 5 cm from each other, and from a wall" with scenarios {
  given = house_with([overhead("front", 0.75, ["long"]), overhead("back", 2.2, ["long"])])
  with_tool(() => {
    expect_layouts(given, [
      "Layout 1  1,800   76.4%    13.97  34.48    $5.18  $311.04  recommended",
      "Layout 2    900   52.2%     9.96  20.91    $2.59  $155.52  safe, and cheaper",
    ])
    expect run_on("compare", given).stdout.contains("everywhere.\n{wall_warning("front")}\n")
  })
}

test "a layout of our own whose strips cross is a mistake" with scenarios {
  var given = house_with([
    Mount { name: "front", at: Position { across: 2.0, along: 2.0, up: 2.2 }, heaters: ["long"] },
    Mount { name: "back", at: Position { across: 2.3, along: 2.5, up: 2.24 }, heaters: ["long"] },
  ])

  given.mounts[1].aim = Position { across: 2.3, along: 4.0, up: 0.0 }
  given.layouts = [
    Proposal { name: "Ours", heaters: Map.of_pairs([("back", "long"), ("front", "long")]) },
  ]

  message = `layout "Ours" puts the heaters at "front" and "back" within 5 cm of each other`
  with_tool(() => expect_refusal(given, message))
}

test "a strip whose end touches a beam is refused" with scenarios {
  var given = house_with([overhead("front", 2.0, ["long"])])
  given.protected = [
    Surface { name: "Beam", on: :block, along: (2.7, 3.0), up: (2.5, 2.8), limit: 30 },
  ]
  with_tool(() => expect_refusal(given, `mount "front" puts "long" within 5 cm of "Beam"`))
}

test "so is one whose end is 4 cm from a wall" with scenarios {
  given = house_with([overhead("front", each(0.74, 5.26), ["long"])])
  message = `mount "front" puts "long" within 5 cm of the roof, a wall or the floor`
  with_tool(() => expect_refusal(given, message))
}

test "compare warns of 2 m patches" with scenarios {
  given = House { ..house_with([overhead("front", 2.0, ["lamp"])]), patch_size: 2.0 }
  with_tool(() => {
    expect_layouts(given, [
      "Layout 1    600   33.2%     5.21  13.31    $1.73  $103.68  recommended",
    ])
    expect run_on("compare", given).stdout.contains("everywhere.\n{patch_warning}\nLayout 1:")
  })
}

test "check warns of 1 m patches that misjudge a bright corner, and still passes" with scenarios {
  var given = house_with([
    Mount {
      name: "corner",
      at: Position { across: 0.1, along: 0.1, up: 1.9 },
      aim: Position { across: 0.0, along: 0.0, up: 2.0 },
      heaters: ["lamp"],
    },
  ])

  given.room.reflectance = Reflectances { floor: 0.9, walls: 0.9, roof: 0.9 }

  // With something protected, this warning takes the place of the one about the wall.
  if each(true, false) { given.protected.clear() }
  with_tool(() => {
    result = run_on("check", given)
    expect result.exit_code == 0
    expect result.stdout.ends_with("to within 6.40%.\n{patch_warning}They all match.\n")
  })
}

test "check warns once of patches above 1 m, however well the heat adds up" {
  var given = House { ..small_house(), patch_size: each(1.000001, 2.5), protected: [] }
  share = each(0.0, 0.95)
  given.room.reflectance = Reflectances { floor: share, walls: share, roof: share }
  answer = check(given)
  expect answer.is_good and answer.text.ends_with("%.\n{patch_warning}They all match.\n")
}

test "compare warns of a lamp near a wall, even if that's ruled out" with scenarios {
  set_time_limit(120s)
  given = House { ..eave_house(4.9, 3.125, 0.25), protected: [whole_roof(60)] }
  with_tool(() => {
    result = run_on("compare", given)
    expect result.exit_code == 1
    expect result.stdout.ends_with("the supply and the limits.\n{wall_warning("eave")}")
  })
}

test "it names just the first mount that's near a wall, though no layout uses it" with scenarios {
  var given = House {
    ..eave_house(0.15, 3.0, 1.0),
    supply_watts: 1000,
    protected: [whole_roof(10)],
  }

  clear = Position { across: 1.0, along: 2.0, up: 2.3 }
  back = Position { across: 2.5, along: 5.8, up: 2.3 }
  given.mounts.insert(0, Mount { name: "clear", at: clear, heaters: ["strip"] })
  given.mounts.insert(1, Mount { name: "back", at: back, heaters: ["lamp", "strip"] })
  with_tool(() => {
    result = run_on("compare --layouts 1", given)
    expect result.exit_code == 0 and result.stdout.count("too near") == 1
    expect result.stdout.contains("everywhere.\n{wall_warning("back")}\nLayout 1:")
    expect result.stdout.ends_with("Kōwhaiwhai         1.51  8.69  10.00       87%\n")
  })
}

test "check warns of a lamp near a wall too, and still passes" {
  answer = check(eave_house(0.4, 3.0, 0.5))
  expect answer.is_good
  expect answer.text.ends_with("within 0.03%.\n{wall_warning("eave")}They all match.\n")
}

test "neither command warns of a wall as well as of large patches" with scenarios {
  with_tool(() => {
    for command in ["compare", "check"] {
      printed = run_on(command, eave_house(0.4, 3.0, 1.5)).stdout
      expect printed.count(patch_warning) == 1 and not printed.contains("too near")
    }
  })
}

test "a block's mean leaves out the faces that are against a wall" with scenarios {
  set_time_limit(120s)
  var given = eave_house(1.1, 3.1, 0.25)
  given.mounts[0].at.up = 2.3
  given.mounts[0].heaters = ["strip"]
  given.protected = [
    block("Poupou", (0.0, 0.05), (3.0, 3.6), (0.0, 1.9)),
    block("Corner post", (0.0, 0.2), (6.8, 7.0), (0.0, 1.8)),
    block("Beam", (2.4, 2.6), (0.0, 7.0), (2.0, 2.2)),
    block("Free panel", (0.01, 0.06), (2.0, 2.6), (0.0, 1.9)),
  ]

  with_tool(() => {
    expect run_on("compare", given).stdout.lines().last_items(4) == [
      "     Poupou             40.59  77.65  200.00       39%",
      "     Corner post         4.14   7.31  200.00        4%",
      "     Beam                3.67  35.93  200.00       18%",
      "     Free panel         20.04  60.28  200.00       31%",
    ]
  })
}

test "check passes a post that ends just under a roof that's almost flat" {
  set_time_limit(120s)
  var given = eave_house(1.1, 3.0, 0.5)
  given.room.ridge_height = 2.000001
  given.protected = [block("Post", (0.0, 0.2), (3.0, 3.2), (0.0, 2.0))]
  answer = check(given)
  expect answer.is_good and answer.text.ends_with("%.\nThey all match.\n")
}

test "both commands refuse a night in an unknown area, and nights that don't add up"
    with scenarios {
  var porch = nights_house(), too_few = nights_house()
  porch.nights[1].areas[1] = "porch"
  too_few.nights[1].count = 21
  with_tool(() => {
    expect_refusal(porch, `night "Wānanga" uses "porch", which isn't one of the sleeping areas`)
    expect_refusal(too_few, "the nights add up to 50, but nights_per_year is 60")
  })
}

test "an alternative is called cheaper only if it is once it's switched" with scenarios {
  with_tool(() => {
    printed = run_on("compare", nights_house()).stdout
    expect summary_lines(printed) == [
      "Layout 1  3,500  100.0%    40.30  57.31    $9.56  $573.56   $381.02  recommended",
      "Layout 2  3,000   99.0%    36.67  49.49    $8.19  $491.63   $383.48  safe, but no cheaper",
      "Layout 3  2,400   93.4%    31.66  38.57    $6.56  $393.30   $372.01  safe, and cheaper",
    ]

    expect printed.contains("\nLayout 2: safe, but no cheaper\n")
    expect printed.contains("\nLayout 3: safe, and cheaper\n")
  })
}

test "an empty list of nights changes nothing" with scenarios {
  input = small_file_with(`"protected"`, `"nights": [], "protected"`)
  with_tool(() => {
    expect run_command("compare - --layouts 2", input: input)
      == CommandResult { stdout: small_report.utf8_lossy() }
    expect_layouts(House { ..nights_house(), nights: [] }, [
      "Layout 1  3,500  100.0%    40.30  57.31    $9.56  $573.56  recommended",
      "Layout 2  3,000   99.0%    36.67  49.49    $8.19  $491.63  safe, and cheaper",
      "Layout 3  2,400   93.4%    31.66  38.57    $6.56  $393.30  safe, and cheaper",
    ])
  })
}

test "each layout says what to switch on for each kind of night" with scenarios {
  with_tool(() => {
    result = run_on("compare", nights_house())
    expect result.exit_code == 0
    expect night_lines(result.stdout) == [
      "Kind of night  Nights  Watts  Warmth  Coldest  A night   A year  Switch on",
      "Tangihanga          7  3,500  100.0%    40.30    $9.56   $66.92  1 2 3 4 5",
      "Wānanga            31  2,300   98.7%    37.13    $6.28  $194.74  1 2 5",
      "Mild hui            9  2,400  100.0%    31.66    $6.56   $59.00  1 2 3 4",
      "Whānau             13  1,700   96.2%    34.01    $4.64   $60.36  2 5",
      "Kind of night  Nights  Watts  Warmth  Coldest  A night   A year  Switch on",
      "Tangihanga          7  3,000   99.0%    36.67    $8.19   $57.36  1 2 3 4 5",
      "Wānanga            31  2,400   97.8%    35.41    $6.56  $203.21  1 2 4 5",
      "Mild hui            9  2,400  100.0%    31.66    $6.56   $59.00  1 2 3 4",
      "Whānau             13  1,800   94.8%    33.49    $4.92   $63.91  2 4 5",
      "Kind of night  Nights  Watts  Warmth  Coldest  A night   A year  Switch on",
      "Tangihanga          7  2,400   93.4%    31.66    $6.56   $45.89  1 2 3 4",
      "Wānanga            31  2,400   93.3%    31.96    $6.56  $203.21  1 2 3 4",
      "Mild hui            9  2,400  100.0%    31.66    $6.56   $59.00  1 2 3 4",
      "Whānau             13  1,800   88.6%    30.37    $4.92   $63.91  1 2 4",
    ]
  })
}

test "a layout that's over a limit is switched safely, even if that falls short" with scenarios {
  with_tool(() => {
    result = run_on("compare --layouts 1", too_hot_house())
    expect result.exit_code == 0
    expect summary_lines(result.stdout) == [
      "Layout 1      2,900   97.6%    34.12  45.35    $7.92  $475.24   $409.69  recommended",
      "What we have  3,300   90.5%    14.50  49.27    $9.01  $540.79   $360.53  your own, and OVER A LIMIT",
      "One strip     1,100   39.5%     2.61  16.34    $3.00  $180.26     $0.00  your own, and OVER A LIMIT",
    ]

    expect night_lines(result.stdout) == [
      "Kind of night  Nights  Watts  Warmth  Coldest  A night   A year  Switch on",
      "Tangihanga         20  2,900   97.6%    34.12    $7.92  $158.41  1 2 3 4",
      "Wānanga            40  2,300   97.8%    32.67    $6.28  $251.28  1 2 4",
      "Kind of night  Nights  Watts  Warmth  Coldest  A night   A year  Switch on",
      "Tangihanga         20  2,200   67.6%     9.14    $6.01  $120.18  1 2        falls short",
      "Wānanga            40  2,200  100.0%    45.16    $6.01  $240.35  1 2",
      "Kind of night  Nights  Watts  Warmth  Coldest  A night  A year  Switch on",
      "Tangihanga         20      0    0.0%     0.00    $0.00   $0.00  none       falls short",
      "Wānanga            40      0    0.0%     0.00    $0.00   $0.00  none       falls short",
    ]
  })
}

test "a night may keep all of its warmth or little of it, and may never happen" with scenarios {
  var given = nights_house()
  given.nights = [
    Night { name: "No colder", count: 25, areas: ["left"], keep_percent: 100 },
    Night { name: "Mild, no colder", count: 35, areas: ["left"], keep_percent: 100, target: 25 },
    Night { name: "Thrifty", count: 0, areas: ["left"], keep_percent: 5 },
  ]

  with_tool(() => {
    printed = run_on("compare --layouts 1", given).stdout
    expect summary_lines(printed)
      == ["Layout 1  3,500  100.0%    40.30  57.31    $9.56  $573.56   $353.69  recommended"]

    expect night_lines(printed) == [
      "Kind of night    Nights  Watts  Warmth  Coldest  A night   A year  Switch on",
      "No colder            25  3,500  100.0%    42.72    $9.56  $238.98  1 2 3 4 5",
      "Mild, no colder      35  1,200  100.0%    26.37    $3.28  $114.71  1 2",
      "Thrifty               0    600   37.9%     3.32    $1.64    $0.00  2",
    ]
  })
}

const mild_report: [u8] = embed "../test/mild_hui.out"

test "the whole report for one kind of night" with scenarios {
  with_tool(() => {
    expect run_on(`compare --layouts 1 --night "Mild hui"`, nights_house())
      == CommandResult { stdout: mild_report.utf8_lossy() }
  })
}

test "--night shows a choice that has nothing on, and leaves the rest of the report"
    with scenarios {
  with_tool(() => {
    usual = run_on("compare", too_hot_house()).stdout
    printed = run_on("compare --night Wānanga", too_hot_house()).stdout
    expect printed.cut_text("\nLayout 1: ").0 == usual.cut_text("\nLayout 1: ").0
    expect night_lines(printed) == night_lines(usual) and not printed.contains("%  OVER")

    section = printed.cut_text("\nOne strip: switched for Wānanga\n\n").1 else panic("no section")
    [map, heaters, surfaces, _] = section.split_text("\n\n").list() else panic("not four parts")
    expect map.count("│{" ".repeat(56)}│") == 20
    expect heaters == "       Mounting place  Heater  Watts"
    expect surfaces.ends_with("Tukutuku           0.00  0.00  45.00        0%")
  })
}

test "--night has to name one of the nights" with scenarios {
  given = each(nights_house(), small_house())
  with_tool(() => {
    expect run_on("compare --night Kura", given)
      == CommandResult { exit_code: 2, stderr: "warmth: there's no night named \"Kura\"\n" }
  })
}

test "both commands refuse a night that keeps on an unknown mount, or one twice" with scenarios {
  var porch = nights_house(), twice = nights_house()
  porch.nights[1].always_on = ["middle", "porch"]
  twice.nights[1].always_on = ["middle", "left back", "middle"]
  with_tool(() => {
    expect_refusal(porch, `night "Wānanga" keeps "porch" on, which isn't one of the mounts`)
    expect_refusal(twice, `night "Wānanga" keeps "middle" on twice`)
  })
}

test "a night's other heaters are chosen around one that it keeps on" with scenarios {
  var given = nights_house()
  given.nights[3].always_on = ["left front"]
  with_tool(() => {
    printed = run_on("compare", given).stdout
    expect summary_lines(printed) == [
      "Layout 1  3,500  100.0%    40.30  57.31    $9.56  $573.56   $402.32  recommended",
      "Layout 2  3,000   99.0%    36.67  49.49    $8.19  $491.63   $383.48  safe, and cheaper",
      "Layout 3  2,400   93.4%    31.66  38.57    $6.56  $393.30   $372.01  safe, and cheaper",
    ]

    expect rows_of("Whānau", printed) == [
      "Whānau             13  2,300   98.2%    37.13    $6.28   $81.66  1 2 5",
      "Whānau             13  1,800   94.0%    32.61    $4.92   $63.91  1 2 5",
      "Whānau             13  1,800   88.6%    30.37    $4.92   $63.91  1 2 4",
    ]

    usual = run_on("compare", nights_house()).stdout
    for night in ["Tangihanga", "Wānanga", "Mild hui"] {
      expect rows_of(night, printed) == rows_of(night, usual)
    }
  })
}

test "a heater is kept on though it isn't needed, and an empty mount is passed over"
    with scenarios {
  var given = nights_house()
  (given.nights[1].always_on, given.nights[2].always_on) = (["right back"], ["middle"])
  with_tool(() => {
    printed = run_on("compare", given).stdout
    expect summary_lines(printed) == [
      "Layout 1  3,500  100.0%    40.30  57.31    $9.56  $573.56   $458.85  recommended",
      "Layout 2  3,000   99.0%    36.67  49.49    $8.19  $491.63   $398.22  safe, and cheaper",
      "Layout 3  2,400   93.4%    31.66  38.57    $6.56  $393.30   $372.01  safe, and cheaper",
    ]

    expect rows_of("Wānanga", printed) + rows_of("Mild hui", printed) == [
      "Wānanga            31  2,900   99.8%    39.45    $7.92  $245.54  1 2 4 5",
      "Wānanga            31  2,400   97.8%    35.41    $6.56  $203.21  1 2 4 5",
      "Wānanga            31  2,400   93.3%    31.96    $6.56  $203.21  1 2 3 4",
      "Mild hui            9  3,500  100.0%    40.30    $9.56   $86.03  1 2 3 4 5",
      "Mild hui            9  3,000  100.0%    36.67    $8.19   $73.74  1 2 3 4 5",
      "Mild hui            9  2,400  100.0%    31.66    $6.56   $59.00  1 2 3 4",
    ]
  })
}

test "--night shows the heaters that are kept on like any others" with scenarios {
  var given = nights_house()
  given.nights[3].always_on = ["right back", "right front"]
  with_tool(() => {
    printed = run_on("compare --layouts 1 --night Whānau", given).stdout
    expect summary_lines(printed)
      == ["Layout 1  3,500  100.0%    40.30  57.31    $9.56  $573.56   $423.63  recommended"]
    tables = printed.cut_text("Mounting place  Heater  Watts\n").1 else panic("no heaters")
    expect tables.lines().first_items(7) == [
      "     2  left back       lamp      600",
      "     3  right front     lamp      600",
      "     4  right back      lamp      600",
      "     5  middle          strip   1,100",
      "",
      "     Protected surface   Mean   Peak  Limit  Of limit",
      "     Tukutuku           45.21  50.54  60.00       85%",
    ]

    expect rows_of("Whānau", printed)
      == ["Whānau             13  2,900   99.7%    39.60    $7.92  $102.97  2 3 4 5"]
  })
}

test "heaters are kept on in a layout of our own too" with scenarios {
  var given = nights_house()
  given.nights[2] = Night { ..given.nights[2], target: 6, always_on: ["middle", "left back"] }
  given.nights[3] = Night { ..given.nights[3], target: 12, always_on: ["right front"] }
  heaters: Map<Text, Text> =
    Map.of_pairs([("left front", "strip"), ("left back", "strip"), ("right front", "lamp")])
  given.layouts = [Proposal { name: "Ours", heaters }]
  with_tool(() => {
    printed = run_on("compare --layouts 1", given).stdout
    expect summary_lines(printed) == [
      "Layout 1  3,500  100.0%    40.30  57.31    $9.56  $573.56   $346.06  recommended",
      "Ours      2,800   86.4%    12.91  42.78    $7.65  $458.85   $341.95  your own, and safe",
    ]

    expect rows_of("Mild hui", printed) + rows_of("Whānau", printed) == [
      "Mild hui            9  1,700  100.0%    10.22    $4.64   $41.79  2 5",
      "Mild hui            9  1,700  100.0%     9.41    $4.64   $41.79  2 3",
      "Whānau             13  1,200  100.0%    24.84    $3.28   $42.61  2 3",
      "Whānau             13  1,700  100.0%    41.33    $4.64   $60.36  2 3",
    ]
  })
}

test "a heater that's too hot by itself is left off, and the report says so" with scenarios {
  var given = too_hot_house()
  given.nights[1].always_on = ["right back", "middle"]
  with_tool(() => {
    result = run_on("compare --layouts 1 --night Wānanga", given)
    expect result.exit_code == 0 and not result.stdout.contains("%  OVER")
    expect rows_of("Wānanga", result.stdout) == [
      "Wānanga            40  2,300   97.8%    32.67    $6.28  $251.28  1 2 4",
      "Wānanga            40  2,200  100.0%    45.16    $6.01  $240.35  1 2",
      "Wānanga            40      0    0.0%     0.00    $0.00   $0.00  none       falls short",
    ]

    note = `To stay within the limits, Wānanga has to leave "right back" off.`
    expect left_off_lines(result.stdout) == [note, note]
    expect result.stdout.ends_with("falls short\n\n     {note}\n")
  })
}

test "of heaters that are too hot together, the first in the order of the mounts stays on"
    with scenarios {
  var given = either_strip_house()
  given.nights[1].always_on = ["right back", "left back", "left front"]
  if each(false, true) { given.nights[1].always_on.reverse() }
  with_tool(() => {
    printed = run_on("compare --layouts 1", given).stdout
    ours = printed.cut_text("\nWhat we have: ").1 else panic("no section")
    expect rows_of("Wānanga", ours)
      == ["Wānanga            40  1,100   61.2%     5.42    $3.00  $120.18  1"]
    expect left_off_lines(printed)
      == [`To stay within the limits, Wānanga has to leave "left back", "right back" off.`]
  })
}

test "a row that falls short keeps its heater on, though another would be warmer" with scenarios {
  var given = either_strip_house()
  given.nights[1].keep_percent = 90
  with_tool(() => {
    usual = run_on("compare", given).stdout
    expect rows_of("Wānanga", usual).last()
      == "Wānanga            40  1,100   62.5%     5.76    $3.00  $120.18  2          falls short"

    given.nights[1].always_on = ["left front"]
    printed = run_on("compare", given).stdout
    expect rows_of("Wānanga", printed).last()
      == "Wānanga            40  1,100   61.2%     5.42    $3.00  $120.18  1          falls short"
    expect left_off_lines(printed).is_empty()
  })
}

// Returns a house that has a macron in every kind of name, and in every place that refers to one.
fn macron_file() -> Text {
  var given = nights_house()
  given.nights[3].always_on = ["left front"]
  given.protected.push(whole_roof(1000))
  heaters: Map<Text, Text> = Map.of_pairs([("left front", "lamp"), ("left back", "strip")])
  given.layouts = [Proposal { name: "Tō mātou", heaters }]
  json.pretty(json.encode(given))
    .replace("back corner", "kaumātua")
    .replace("left front", "tūpuna")
    .replace("lamp", "rama pō")
}

test "--night finds a night however its macron is stored" with scenarios {
  with_tool(() => {
    result = run_command("compare - --layouts 1 --night Wha\u{304}nau", input: macron_file())
    expect result.exit_code == 0
    expect summary_lines(result.stdout) == [
      "Layout 1  3,500  100.0%    40.30  57.31    $9.56  $573.56   $402.32  recommended",
      "Tō mātou  1,700   61.3%     6.47  26.15    $4.64  $278.59   $278.59  your own, and safe",
    ]

    expect result.stdout.contains("\nLayout 1: switched for Whānau\n")
  })
}

test "two nights can't have the same name, however its macron is stored" with scenarios {
  var given = nights_house()
  given.nights[0].name = "Wa\u{304}nanga"
  with_tool(() => expect_refusal(given, `two nights are named "Wānanga"`))
}

// Stores each macron at random: with its vowel or after it, and as it is or as an escape.
fn respelled(edit rng: random.Rng, file: Str) -> Text {
  var text = ""
  for c in file.chars {
    spellings: List<Text> = match c {
      'ā' => ["ā", "a\u{304}", `\u0101`, `a\u0304`]
      'ō' => ["ō", "o\u{304}", `\u014d`, `\u006f` + "\u{304}"]
      'ū' => ["ū", "u\u{304}", `\u016B`, `\u0075\u0304`]
      else => ["{c}"]
    }

    text.add(spellings[rng.below(spellings.size)])
  }

  text
}

test "how the accents are stored changes no report, and no refusal" {
  set_time_limit(120s)
  (before, after, expected) = each(
    ("Whare moe", `Te \"Rā\" \\`, "Te \"Rā\" \\\n"),
    ("Tangihanga", "Wānanga", "two nights are named"),
    (`"right"`, `"kaumātua"`, "two sleeping areas are named"),
    ("middle", "tūpuna", "two mounts are named"),
    ("Tukutuku", "Kōwhaiwhai", "two protected surfaces are named"),
    (`"name": "strip"`, `"name": "rama pō"`, "two heaters are named"),
    (`"layouts": [`, `"layouts": [{"name": "Tō mātou", "heaters": {}},`, "two layouts are named"),
    (`"always_on": []`, `"always_on": ["tūpuna", "tūpuna"]`, `keeps "tūpuna" on twice`),
    ("\"left\",\n        \"k", `"kaumātua", "k`, `uses "kaumātua" twice`),
    (`"left back": "strip"`, `"tūpuna": "strip"`, "layouts[0].heaters"),
    (`"keep_percent"`, `"pō"`, "line 172: "),
  )

  file = macron_file().replace(before, after)
  said = said_of(file, "Whānau")
  expect said.contains(expected)
  var rng = random.new(1)
  for _ in 0..6 {
    night = ["Whānau", "Wha\u{304}nau"][rng.below(2)]
    expect said_of(respelled(edit rng, file), night) == said
  }
}

test "a name with other accents, letters or spaces is another name" {
  other = each("Wananga", "wānanga", "Wánanga", "Wānanga ", "\u{ff37}ānanga")
  expect said_of(macron_file(), other) == "there's no night named \"{other}\""
  expect said_of(macron_file().replace("Tangihanga", other), other)
    .contains("switched for {other}\n")
}
