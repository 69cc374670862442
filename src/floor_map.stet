// Draws the floor from above, with the door at the left and the left wall at the top.
import ./geometry { Vec, step_count }
import ./house { House }
import ./units { Target }

// The most characters that a map has along the house.
const max_columns = 56

// A label to write over the map.
data Mark { at: Vec, label: Text }

// Returns which of `count` equal steps of a length holds a position. The last one holds the far
// end.
fn step_at(position: F64, length: F64, count: Size) -> Int {
  (position / length * F64(count)).floor().to_int_clamped(0, count - 1)
}

fn draw(house: House, marks: [Mark], symbol_at: fn(Vec) -> Char) -> Text {
  room = house.room

  // A character is about twice as tall as it's wide.
  step = max(room.length, room.width) / F64(max_columns)
  (columns, rows) = (step_count(room.length, step), step_count(room.width, 2.0 * step))
  var lines = List.filled_by(rows, row => {
    x = (F64(row) + 0.5) / F64(rows) * room.width
    List.filled_by(columns, column => {
      symbol_at(Vec(x, (F64(column) + 0.5) / F64(columns) * room.length, 0.0))
    })
  })

  for mark in marks {
    row = step_at(mark.at.x, room.width, rows)
    write_label(edit lines[row], step_at(mark.at.y, room.length, columns), mark.label)
  }

  edge = "─".repeat(columns)
  var map = "     ┌{edge}┐\n"
  for row, line in lines {
    map.add(if row == rows / 2 { "door │" } else { "     │" })
    for symbol in line { map.push_char(symbol) }
    map.add("│\n")
  }

  map + "     └{edge}┘\n"
}

// A number that would run into another is left out, since the two would read as one.
fn write_label(edit line: [Char], column: Int, label: Str) {
  start = min(column, line.size - label.size)
  if start < 0 { return }
  around = line[max(start - 1, 0)..min(start + label.size + 1, line.size)]
  if around.any(symbol => symbol.is_digit()) { return }

  for i, symbol in label.char_list() { line[start + i] = symbol }
}

fn numbered(house: House, mounts: [Size]) -> List<Mark> {
  mounts.map(mount => Mark { at: house.mounts[mount].at.vec(), label: "{mount + 1}" })
}

// Draws the sleeping areas, and the number of every mounting place.
pub fn plan(house: House) -> Text {
  marks = numbered(house, List.filled_by(house.mounts.size, mount => mount))
  map = draw(house, marks, point => {
    if house.sleeping.areas.any(area => area.holds(point)) { '=' } else { ' ' }
  })

  map + "     = is where guests sleep, and the numbers are mounting places.\n"
}

table shade(percent_of_target: Int) -> Char {
  0..=24    => ' '
  25..=49   => '·'
  50..=74   => '░'
  75..=99   => '▒'
  100..=149 => '▓'
  else      => '█'
}

// Draws the heat at each floor patch as a share of a target, and the numbers of the mounts in use.
pub fn warmth(house: House, heat: [Int], target: Target, mounts: [Size]) -> Text {
  room = house.room
  (across, along) = room.floor().grid(house.patch_size)
  map = draw(house, numbered(house, mounts), point => {
    patch = step_at(point.y, room.length, along) * across + step_at(point.x, room.width, across)
    shade(heat[patch] * 100 / target.units)
  })

  map + "     Share of the target:  · 25%+  ░ 50%+  ▒ 75%+  ▓ 100%+  █ 150%+\n"
}
