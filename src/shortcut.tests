import random
import ./rows { row_of }

test "if each round keeps half of the heat, the shortcut delivers all the rest" {
  var rng = random.new(1)
  before = List.filled_by(40, _ => row_of(0, lanes, k => if k < 9 { rng.float() } else { 0.0 }))
  waiting = before.map(heat => row_of(0, lanes, k => F64(heat[k]) / 2.0))
  var changes = copy before, delivered = copy waiting
  find_changes(waiting, edit changes)
  blend = Blend.cancelling([waiting[..7], waiting[7..]], [changes[..7], changes[7..]])
  blend.leave(waiting, edit changes)
  blend.repeat(edit delivered)
  for i, heat in before {
    for k in 0..lanes {
      expect changes[i][k].abs() < 1e-3

      // What's left would deliver itself once more, so the sum is exact.
      expect (delivered[i][k] + changes[i][k]).is_near(heat[k], 1e-6)
    }
  }
}
