// These tests run the real main on a simulated machine.
import server/scenarios { CommandResult, run_command }
import ./samples { small_file, small_file_proposing, small_file_with }

fn with_tool(scene: fn()) {
  scenarios.run(main, autostart: false, files: [("small.json", small_file())], scene)
}

const small_report: [u8] = embed "../test/small.out"

test "the whole report on a small house" with scenarios {
  with_tool(() => {
    expect run_command("compare small.json --layouts 2")
      == CommandResult { stdout: small_report.utf8_lossy() }
  })
}

test "a lower limit or supply changes what's recommended" with scenarios {
  input = each(small_file_with(`"limit": 40`, `"limit": 31`), small_file_with("2400", "1799"))
  with_tool(() => {
    printed = run_command("compare -", input: input).stdout
    expect printed.contains(
      "Layout 1  1,200   96.1%    25.43  31.22    $3.46  $207.36  recommended"
    )
    expect printed.contains("No safe layout reaches the target everywhere.")
  })
}

test "if no heater is safe, none is recommended" with scenarios {
  input = each(small_file_with(`"limit": 40`, `"limit": 0.01`), small_file_with("2400", "599"))
  with_tool(() => {
    result = run_command("compare -", input: input)
    expect result.exit_code == 1 and not result.stdout.contains("recommended")
    expect result.stdout.ends_with(
      "No heater can warm the guests within the supply and the limits.\n"
    )
  })
}

const drawn_file: [u8] = embed "../test/drawn.json"

// The panel ends 1 cm past a seam of the floor, beyond which the floor is brighter.
test "a panel's peak covers its own bottom corner" with scenarios {
  set_time_limit(120s)
  input = drawn_file.utf8_lossy()
    .replace(`"protected"`, `"layouts": [{"name": "Ours", "heaters": {"m0": "h0"}}], "protected"`)
  with_tool(() => {
    result = run_command("compare -", input: input)
    expect result.exit_code == 1 and not result.stdout.contains("recommended")
    expect result.stdout.lines().last_items(2) == [
      "     Panel              3.80  10.40    9.90      106%  OVER",
      "     Its corner         9.97  10.02  900.00        2%",
    ]
  })
}

// The lamps face straight down, so the beam gets only what the room reflects.
test "a beam that's just above the heaters doesn't rule them out" with scenarios {
  set_time_limit(120s)
  beam = `{"name": "Beam", "on": "block", "along": [2.25, 2.45], "up": [2.5, 2.8], "limit": 12},`
  with_tool(() => {
    result =
      run_command("compare -", input: small_file_with(`"protected": [`, `"protected": [` + beam))
    expect result.stdout.contains(
      "Layout 1  2,100  100.0%    31.05  44.87    $6.05  $362.88  recommended"
    )
  })
}

test "the committee's own layout is compared, and flagged if it's too hot" with scenarios {
  with_tool(() => {
    safe = run_command("compare -", input: small_file_proposing(`"side": "lamp"`)).stdout
    expect safe.contains("Ours: your own, and safe") and not safe.contains("OVER")

    hot = run_command("compare -", input: small_file_proposing(`"back": "strip", "front": "lamp"`))
    (before, some(ours)) =
      hot.stdout.cut_text("Ours: your own, and OVER A LIMIT") else panic("the layout isn't flagged")
    expect before.contains("Layout 1: recommended") and not before.contains("%  OVER")
    expect ours.lines().any(line => line.contains("Tukutuku") and line.ends_with("%  OVER"))
  })
}

test "a layout of our own that's named Layout 1 can't be taken for the recommended one"
    with scenarios {
  input = small_file_proposing(`"back": "strip", "front": "lamp"`).replace("Ours", "Layout 1")
  with_tool(() => {
    printed = run_command("compare -", input: input).stdout
    expect printed.contains("\nLayout 1: your own, and OVER A LIMIT\n")
    expect printed.count("\nLayout 1") == 2 and printed.contains("\nLayout 2: recommended\n")
  })
}

test "check states the tolerance, and that the totals are within it" with scenarios {
  with_tool(() => {
    result = run_command("check small.json")
    expect result.stdout.contains("is 0.10%, plus 0.001 W/m² for each radiant kilowatt.")
    expect result.exit_code == 0 and result.stdout.ends_with("They all match.\n")
  })
}

test "a bad file or option exits with 2, and says why" with scenarios {
  with_tool(() => {
    expect run_command("compare x")
      == CommandResult { exit_code: 2, stderr: "warmth: \"x\": no such file or folder\n" }
    expect run_command("compare -", input: small_file_with(`"back"`, `"front"`))
      == CommandResult { exit_code: 2, stderr: "warmth: two mounts are named \"front\"\n" }
    expect run_command("compare small.json --layouts 0").exit_code == 2
  })
}
