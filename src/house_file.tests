import random
import ./generators { any_element, any_room, any_surface, between }
import ./geometry { Vec }
import ./house { Position }
import ./room { Room }
import ./samples { changed, nights_file, small_file, small_file_proposing, small_house }
import ./slow_models { ends }
import ./surface { Span }

// Returns why a file is refused, once one change has been made to it.
fn mistake(file: Str, before: Str, after: Str) -> Text {
  _ = parse(changed(file, before, after)) catch e { return e.message }
  "accepted"
}

test "a value that's out of range, misspelled or missing is refused" {
  small = small_file()
  expect mistake(small, `"width": 4`, `"width": 4000`)
    == `line 4: "room.width": must be 1 to 100 metres`
  expect mistake(small, `"watts": 600`, `"watts": 600.5`).contains("heaters[0].watts")
  expect mistake(small, `"watts": 600`, `"watts": -600`).contains("heaters[0].watts")
  expect mistake(small, `"ridge_height": 3.5`, `"ridge_height": 1.5`)
    .contains("ridge below its walls")
  expect mistake(small, `"roof": 0.3`, `"roof": 1`).contains("must be 0 to 0.95")
  expect mistake(small, `"roof": 0.3`, `"roof": "NaN"`).contains("room.reflectance.roof")
  expect mistake(small, `[3.8, 4.2]`, `[4.2, 3.8]`).contains("must be [from, to]")
  expect mistake(small, "Whare iti", `\u001b[2J`).contains("control characters")
  expect mistake(small, `"patch_size"`, `"patch_sise"`).contains("patch_sise")
  expect mistake(small, `, "limit": 40`, "").contains("protected[0].limit")
  expect mistake(small, `, "heaters": ["lamp"]`, "").contains("mounts[2].heaters")
}

test "parts that don't fit together are refused" {
  small = small_file()
  expect mistake(small, `"name": "back"`, `"name": "front"`) == `two mounts are named "front"`
  expect mistake(small, `"name": "strip"`, `"name": "lamp"`) == `two heaters are named "lamp"`
  expect mistake(small, `["lamp"]`, `["fan"]`)
    == `mount "side" allows "fan", which isn't one of the heaters`
  expect mistake(small, `[3.8, 4.2]`, `[3.8, 7]`)
    == `protected surface "Tukutuku" reaches outside the room`
  expect mistake(small, `[1, 5]`, `[1, 7]`) == "sleeping area 1 reaches outside the room"
  expect mistake(small, `[1, 5]`, `[1, 1.2]`) == "sleeping area 1 needs a smaller patch_size"
  expect mistake(small, `"patch_size": 1`, `"patch_size": 0.05`)
    == "patch_size gives 45,200 patches, but the most is 32,000"
}

test "a heater has to hang clear of everything" {
  small = small_file()
  side = `"across": 3, "along": 3, "up": 2.2`
  expect mistake(small, side, `"across": 3, "along": 3, "up": 3`)
    == `mount "side" is outside the room`
  expect mistake(small, side, `"across": 3.95, "along": 3, "up": 1`) == "accepted"
  expect mistake(small, side, `"across": 3.96, "along": 3, "up": 1`)
    .contains("within 5 cm of the roof")
  expect mistake(small, side, `"across": 2, "along": 5.5, "up": 0.3`)
    .contains(`within 5 cm of "Pou"`)
  expect mistake(small, `"across": 1, "along": 3, "up": 0`, side)
    == `mount "side" is aimed at itself`
  expect mistake(small, `"length": 0.3`, `"length": 5`)
    .starts_with(`mount "front" puts "strip" within`)
}

// Returns how far a point is from the room's faces or a block, whichever is nearer.
fn gap_at(point: Vec, room: Room, spans: [Span; 3]) -> F64 {
  var squares = 0.0
  for axis, at in [point.x, point.y, point.z] {
    squares += max(max(spans[axis].0 - at, at - spans[axis].1), 0.0).powi(2)
  }

  min(squares.sqrt(), room.clearance(point))
}

fn near(edit rng: random.Rng, span: Span, spread: F64) -> F64 {
  between(edit rng, max(span.0 - spread, 0.0), span.1 + spread)
}

test "a strip is refused as soon as it's long enough to come within 5 cm of anything" (seed: u32) {
  var rng = random.new(seed)
  room = any_room(edit rng)
  block = any_surface(edit rng, room, :block)
  (some(across), some(along), some(up)) =
    (block.across, block.along, block.up) else panic("a block has every span")
  at = Position {
    across: near(edit rng, across, 0.4),
    along: near(edit rng, along, 0.4),
    up: near(edit rng, up, 0.06),
  }

  aim = any_element(edit rng, room).at
  mount = Mount {
    name: "m",
    at,
    aim: Position { across: aim.x, along: aim.y, up: aim.z },
    heaters: ["strip"],
  }

  var drawn = House { ..small_house(), room, protected: [block] }, least = F64.infinity()

  // Each end moves 2 mm at a time, so no point of the line is 1 mm nearer than they've been.
  for step in 0..300 {
    drawn.heaters[1].length = 0.004 * F64(step)
    (start, end) = ends(mount, drawn.heaters[1])
    for point in [start, end] { least = min(least, gap_at(point, room, [across, along, up])) }
    if mount_fault(drawn, mount) is none {
      expect least >= 0.05 - 1e-9
    } else {
      expect least < 0.051
    }
  }
}

test "the committee's own layouts are held to its mounts and its supply" {
  (heaters, fault) = each(
    (`"porch": "lamp"`, `uses "porch", which isn't one of the mounts`),
    (`"side": "strip"`, `puts "strip" at "side", where it isn't allowed`),
    (`"front": "strip", "back": "strip"`, "draws 3000 W from a supply of 2400 W"),
    ("", "has no heaters"),
  )

  _ = parse(small_file_proposing(heaters)) catch e {
    expect e.message == "layout \"Ours\" {fault}"
    return
  }

  expect false
}

expect parse(small_file_proposing(`"front": "lamp", "front": "strip"`)) fails Mistake { .. }

test "a layout's first clash is named, in the order of the mounts" {
  var small = small_house()
  small.mounts = [("a", 2.0), ("b", 4.0), ("c", 4.049), ("d", 2.0)].map(((name, along)) => {
    Mount { name, at: Position { across: 1.5, along, up: 2.5 }, heaters: ["lamp"] }
  })

  (used, pair) = each(("d c b a", `"a" and "d"`), ("d c b", `"b" and "c"`))
  ours = Proposal {
    name: "Ours",
    heaters: Map.of_pairs(used.words().map(name => (Text(name), Text("lamp")))),
  }

  expect proposal_fault(small, ours) == "puts the heaters at {pair} within 5 cm of each other"
}

test "a night's count, target and share have their ranges" {
  nights = nights_file()
  for count in ["-1", "367", "7.5"] {
    expect mistake(nights, `"count": 7`, `"count": ` + count).contains("nights[0].count")
  }

  for target in ["0", "600.01"] {
    expect mistake(nights, "22", target).contains("nights[2].target")
  }

  for share in ["0", "101", "80.5"] {
    expect mistake(nights, "80", share).contains("nights[3].keep_percent")
  }

  for (before, after) in [("22", "0.01"), ("22", "600"), ("80", "1"), ("80", "100")] {
    expect mistake(nights, before, after) == "accepted"
  }

  expect mistake(nights, "keep_percent", "keep").contains("keep")
}

test "nights that don't fit the house are refused" {
  nights = nights_file()
  expect mistake(nights, `["back corner"]`, "[]") == `night "Whānau" has no areas`
  expect mistake(nights, `["right", "left"]`, `["right", "left", "right"]`)
    == `night "Mild hui" uses "right" twice`
  expect mistake(nights, `"name": "right", `, "")
    == `night "Tangihanga" uses "right", which isn't one of the sleeping areas`
  expect mistake(nights, "Whānau", "Wānanga") == `two nights are named "Wānanga"`
  expect mistake(nights, `"name": "right"`, `"name": "left"`)
    == `two sleeping areas are named "left"`
  expect mistake(nights, `"count": 7`, `"count": 366`)
    == "the nights add up to 419, but nights_per_year is 60"
}

test "areas need no names, and an empty list of nights needn't add up" {
  small = small_file()
  area = `{"across": [0, 2], "along": [1, 5]}`
  expect mistake(small, area, "{area}, {area}") == "accepted"
  expect mistake(small, `"protected"`, `"nights": [], "protected"`) == "accepted"
}

test "a damaged file never causes a panic" (position: u16, new_byte: u8?) {
  var source = small_file().into_bytes()
  index = Int(position) % source.size
  if new_byte is some(byte) { source[index] = byte } else { source.truncate(index) }
  _ = parse(source) catch e { expect not e.message.is_empty() }
}
