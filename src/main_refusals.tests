// End-to-end tests of the mistakes in a file that both commands refuse.
import server/scenarios
import ./house { Mount, Position, Proposal }
import ./main { expect_refusal, with_tool }
import ./samples { block, house_with, nights_house, overhead }
import ./surface { Surface }

test "a layout of our own whose strips cross is a mistake" with scenarios {
  var given = house_with([
    Mount { name: "front", at: Position { across: 2.0, along: 2.0, up: 2.2 }, heaters: ["long"] },
    Mount { name: "back", at: Position { across: 2.3, along: 2.5, up: 2.24 }, heaters: ["long"] },
  ])

  given.mounts[1].aim = Position { across: 2.3, along: 4.0, up: 0.0 }
  given.layouts = [
    Proposal { name: "Ours", heaters: Map.of_pairs([("back", "long"), ("front", "long")]) },
  ]

  message = `layout "Ours" puts the heaters at "front" and "back" within 5 cm of each other`
  with_tool(() => expect_refusal(given, message))
}

test "a strip whose end touches a beam is refused" with scenarios {
  var given = house_with([overhead("front", 2.0, ["long"])])
  given.protected = [
    Surface { name: "Beam", on: :block, along: (2.7, 3.0), up: (2.5, 2.8), limit: 30 },
  ]
  with_tool(() => expect_refusal(given, `mount "front" puts "long" within 5 cm of "Beam"`))
}

test "a strip whose end is 4 cm from a wall is refused" with scenarios {
  given = house_with([overhead("front", each(0.74, 5.26), ["long"])])
  message = `mount "front" puts "long" within 5 cm of the roof, a wall or the floor`
  with_tool(() => expect_refusal(given, message))
}

test "a surface that's wholly above the roof is refused" with scenarios {
  var given = nights_house()
  given.protected.push(Surface { name: "Heke", on: :left_wall, up: (2.0, 3.0), limit: 20 })
  with_tool(() => expect_refusal(given, `protected surface "Heke" is wholly above the roof`))
}

test "both commands refuse a night in an unknown area, and nights that don't add up"
    with scenarios {
  var porch = nights_house(), too_few = nights_house()
  porch.nights[1].areas[1] = "porch"
  too_few.nights[1].count = 21
  with_tool(() => {
    expect_refusal(porch, `night "Wānanga" uses "porch", which isn't one of the sleeping areas`)
    expect_refusal(too_few, "the nights add up to 50, but nights_per_year is 60")
  })
}

test "both commands refuse a night that keeps on an unknown mount, or one twice" with scenarios {
  var porch = nights_house(), twice = nights_house()
  porch.nights[1].always_on = ["middle", "porch"]
  twice.nights[1].always_on = ["middle", "left back", "middle"]
  with_tool(() => {
    expect_refusal(porch, `night "Wānanga" keeps "porch" on, which isn't one of the mounts`)
    expect_refusal(twice, `night "Wānanga" keeps "middle" on twice`)
  })
}
