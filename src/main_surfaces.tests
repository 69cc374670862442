// End-to-end tests of the peaks and means of protected surfaces, and of check.
import server/scenarios { run_command }
import ./main { passing_check, run_on, with_tool }
import ./samples { block, eave_house, small_file_with }

const drawn_file: [u8] = embed "../test/drawn.json"

// The panel ends 1 cm past a seam of the floor, beyond which the floor is brighter.
test "a panel's peak covers its own bottom corner" with scenarios {
  set_time_limit(120s)
  input = drawn_file.utf8_lossy()
    .replace(`"protected"`, `"layouts": [{"name": "Ours", "heaters": {"m0": "h0"}}], "protected"`)
  with_tool(() => {
    result = run_command("compare -", input: input)
    expect result.exit_code == 1 and not result.stdout.contains("recommended")
    expect result.stdout.lines().last_items(2) == [
      "     Panel              3.80  10.40    9.90      106%  OVER",
      "     Its corner         9.97  10.02  900.00        2%",
    ]
  })
}

// The lamps face straight down, so the beam gets only what the room reflects.
test "a beam that's just above the heaters doesn't rule them out" with scenarios {
  set_time_limit(120s)
  beam = `{"name": "Beam", "on": "block", "along": [2.25, 2.45], "up": [2.5, 2.8], "limit": 12},`
  with_tool(() => {
    result =
      run_command("compare -", input: small_file_with(`"protected": [`, `"protected": [` + beam))
    expect result.stdout.contains(
      "Layout 1  2,100  100.0%    31.05  44.87    $6.05  $362.88  recommended"
    )
  })
}

test "a block's mean leaves out the faces that are against a wall" with scenarios {
  set_time_limit(120s)
  var given = eave_house(1.1, 3.1, 0.25)
  given.mounts[0].at.up = 2.3
  given.mounts[0].heaters = ["strip"]
  given.protected = [
    block("Poupou", (0.0, 0.05), (3.0, 3.6), (0.0, 1.9)),
    block("Corner post", (0.0, 0.2), (6.8, 7.0), (0.0, 1.8)),
    block("Beam", (2.4, 2.6), (0.0, 7.0), (2.0, 2.2)),
    block("Free panel", (0.01, 0.06), (2.0, 2.6), (0.0, 1.9)),
  ]

  with_tool(() => {
    expect run_on("compare", given).stdout.lines().last_items(4) == [
      "     Poupou             40.59  77.65  200.00       39%",
      "     Corner post         4.14   7.31  200.00        4%",
      "     Beam                3.67  35.93  200.00       18%",
      "     Free panel         20.04  60.28  200.00       31%",
    ]
  })
}

test "check states the tolerance, and that the totals are within it" with scenarios {
  with_tool(() => {
    result = run_command("check small.json")
    expect result.stdout.contains("is 0.10%, plus 0.001 W/m² for each radiant kilowatt.")
    expect result.exit_code == 0 and result.stdout.ends_with("They all match.\n")
  })
}

test "check passes a post that ends just under a roof that's almost flat" {
  set_time_limit(120s)
  var given = eave_house(1.1, 3.0, 0.5)
  given.room.ridge_height = 2.000001
  given.protected = [block("Post", (0.0, 0.2), (3.0, 3.2), (0.0, 2.0))]
  expect passing_check(given).ends_with("%.\nThey all match.\n")
}
