import ./house { Mount, Position }
import ./samples { small_house }

fn long_house() -> House {
  var house = small_house()
  house.room.length = 28.0
  house
}

fn inside(map: Str) -> List<Text> {
  map.lines()[1..5].map(line => Text(line.trim_suffix("│").trim_end()))
}

test "the plan shows where guests sleep and where heaters may go" {
  expect inside(plan(long_house())) == [
    "     │  ========",
    "     │  ==1===2=",
    "door │",
    "     │      3",
  ]
}

test "each patch is shaded by its share of the target" {
  var heat = List.filled(4 * 28, 0)
  for along, units in [749, 750, 1500, 2999, 3000, 4500] { heat[4 * along] = units }
  heat[3] = 3000
  expect inside(warmth(long_house(), heat, 30, [1])) == [
    "     │  ··░░▒▒▓▓██",
    "     │        2",
    "door │",
    "     │▓▓",
  ]
}

test "numbers stay inside the map, and never run together" {
  var house = long_house()
  house.mounts = List.filled_by(10, i => {
    at = Position { across: 4.0, along: if i == 9 { 28.0 } else { F64(i) / 2.0 }, up: 1.0 }
    Mount { name: "m{i}", at, heaters: [] }
  })

  expect plan(house).lines()[4] == "     │1 3 5 7 9{" ".repeat(45)}10│"
}
