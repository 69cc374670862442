// End-to-end tests of the warnings that the patches are too large to trust.
import server/scenarios
import ./house { House, Mount, Position }
import ./main { expect_layouts, passing_check, run_on, with_tool }
import ./room { Reflectances }
import ./samples {
  eave_house, house_with, overhead, large_patch_warning, small_house, wall_warning, whole_roof,
}

test "compare warns of 2 m patches" with scenarios {
  given = House { ..house_with([overhead("front", 2.0, ["lamp"])]), patch_size: 2.0 }
  with_tool(() => {
    expect_layouts(given, [
      "Layout 1    600   33.2%     5.21  13.31    $1.73  $103.68  recommended",
    ])
    expect run_on("compare", given).stdout.contains("everywhere.\n{large_patch_warning}\nLayout 1:")
  })
}

test "check warns of 1 m patches that misjudge a bright corner, and still passes" with scenarios {
  var given = house_with([
    Mount {
      name: "corner",
      at: Position { across: 0.1, along: 0.1, up: 1.9 },
      aim: Position { across: 0.0, along: 0.0, up: 2.0 },
      heaters: ["lamp"],
    },
  ])

  given.room.reflectance = Reflectances { floor: 0.9, walls: 0.9, roof: 0.9 }

  // With something protected, this warning takes the place of the one about the wall.
  if each(true, false) { given.protected.clear() }
  with_tool(() => {
    result = run_on("check", given)
    expect result.exit_code == 0
    expect result.stdout.ends_with("to within 6.40%.\n{large_patch_warning}They all match.\n")
  })
}

test "check warns once of patches above 1 m, however well the heat adds up" {
  var given = House { ..small_house(), patch_size: each(1.000001, 2.5), protected: [] }
  share = each(0.0, 0.95)
  given.room.reflectance = Reflectances { floor: share, walls: share, roof: share }
  expect passing_check(given).ends_with("%.\n{large_patch_warning}They all match.\n")
}

test "compare warns of a lamp near a wall, even if that's ruled out" with scenarios {
  set_time_limit(120s)
  given = House { ..eave_house(4.9, 3.125, 0.25), protected: [whole_roof(60)] }
  with_tool(() => {
    result = run_on("compare", given)
    expect result.exit_code == 1
    expect result.stdout.ends_with("the supply and the limits.\n{wall_warning("eave")}")
  })
}

test "compare names just the first mount that's near a wall, though no layout uses it"
    with scenarios {
  var given = House {
    ..eave_house(0.15, 3.0, 1.0),
    supply_watts: 1000,
    protected: [whole_roof(10)],
  }

  clear = Position { across: 1.0, along: 2.0, up: 2.3 }
  back = Position { across: 2.5, along: 5.8, up: 2.3 }
  given.mounts.insert(0, Mount { name: "clear", at: clear, heaters: ["strip"] })
  given.mounts.insert(1, Mount { name: "back", at: back, heaters: ["lamp", "strip"] })
  with_tool(() => {
    result = run_on("compare --layouts 1", given)
    expect result.exit_code == 0 and result.stdout.count("too near") == 1
    expect result.stdout.contains("everywhere.\n{wall_warning("back")}\nLayout 1:")
    expect result.stdout.ends_with("Kōwhaiwhai         1.51  8.69  10.00       87%\n")
  })
}

test "check warns of a lamp near a wall, and still passes" {
  expect passing_check(eave_house(0.4, 3.0, 0.5))
    .ends_with("within 0.03%.\n{wall_warning("eave")}They all match.\n")
}

test "neither command warns of a wall as well as of large patches" with scenarios {
  with_tool(() => {
    for command in ["compare", "check"] {
      printed = run_on(command, eave_house(0.4, 3.0, 1.5)).stdout
      expect printed.count(large_patch_warning) == 1 and not printed.contains("too near")
    }
  })
}
