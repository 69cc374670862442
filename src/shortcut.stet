// A shortcut through the later reflections.
//
// Reflection is linear. So once a round is known to turn some waiting heat into some other, and to
// deliver some heat on the way, any blend of that round's lanes is known too, with no view factors.
// Each round leaves heat of nearly the same shapes as the last, so there's a blend that takes away
// nearly all that's waiting. Nothing is lost by a poor blend, since what it leaves is still
// followed. But a large one magnifies the round's rounding.
import cpu/simd512
import ./rows { Heat, Row, add_scaled, gather, lanes, zeros }

// How much of each lane of a round is added to each lane.
pub type Blend { rows: [Row; lanes] }

// Lanes can be nearly alike, or empty. This keeps their shares small enough for 32-bit floats.
const damping = 2e-6

// Returns the blend of `changes` that best cancels `waiting`, by least squares. Both are in parts.
pub fn Blend.cancelling(waiting: [[Heat]], changes: [[Heat]]) -> Blend {
  var products = [zeros; lanes], wanted = [zeros; lanes]
  for part, change in changes {
    gather(change, change, edit products)
    gather(change, waiting[part], edit wanted)
  }

  // Gauss and Jordan's elimination needs no pivoting, as the products are positive definite.
  var equations = List.filled_by(lanes, i => {
    var row = products[i].map(x => F64(x)) + wanted[i].map(x => -F64(x))
    row[i] = row[i] * (1.0 + damping) + 1e-30
    row
  })

  for i in 0..lanes {
    pivot = equations[i].map(x => x / equations[i][i])
    for edit row in equations {
      times = row[i]
      for j, x in pivot { row[j] -= times * x }
    }

    equations[i] = pivot
  }

  var rows = [zeros; lanes]
  for i, row in equations {
    for k in 0..lanes { rows[i][k] = F32(row[lanes + k]) }
  }

  Blend { rows }
}

inline fn Blend.of(self, heat: Heat) -> Heat {
  var halves = [zeros; 2]
  for i in 0..lanes { add_scaled(edit halves[i % 2], @rows[i], heat[i]) }
  add_scaled(edit halves[0], halves[1], 1.0)
  halves[0]
}

// Returns about the most by which rounding puts out a blend of heat that's this bright in each
// lane.
pub fn Blend.rounding(self, brightest: Row) -> F32 {
  var most = F32(0)
  for k in 0..lanes {
    var magnified = F32(0)
    for i in 0..lanes { magnified += @rows[i][k].abs() * brightest[i] }
    most = max(most, magnified)
  }

  most * F32.epsilon()
}

// Adds its own blend to what a round delivered.
pub simd fn Blend.repeat(self, edit delivered: [Heat]) {
  simd512.enable()
  for edit heat in delivered {
    var sum = @of(heat)
    add_scaled(edit sum, heat, 1.0)
    heat = sum
  }
}

// Replaces a round's changes by what's waiting once their blend has been added.
pub simd fn Blend.leave(self, waiting: [Heat], edit changes: [Heat]) {
  require waiting.size == changes.size

  simd512.enable()
  for i, edit change in changes {
    var sum = @of(change)
    add_scaled(edit sum, waiting[i], 1.0)
    change = sum
  }
}

// Replaces what was waiting before a round by the change that the round made to it.
pub simd fn find_changes(waiting: [Heat], edit before: [Heat]) {
  require waiting.size == before.size

  simd512.enable()
  for i, edit heat in before {
    for k in 0..lanes { heat[k] = waiting[i][k] - heat[k] }
  }
}
