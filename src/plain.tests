// The plain calculation is the judge of the fast one, so here it's held to known physics.
import math { pi }
import random
import ./generators { any_element, any_room }
import ./room { Reflectances, Room }
import ./samples { hall }

const upward = Element { at: Vec(0.0, 0.0, 0.0), normal: Vec(0.0, 0.0, 1.0) }

test "a view factor matches the published formula for a parallel rectangle with a corner overhead" {
  (a, b) = (each(0.1, 1.0, 7.0), each(0.5, 3.0))
  quad = Quad(Vec(0.0, 0.0, 1.0), Vec(0.0, b, 1.0), Vec(a, b, 1.0), Vec(a, 0.0, 1.0))
  (p, q) = (a.hypot(1.0), b.hypot(1.0))
  expected = (a / p * (b / p).atan() + b / q * (a / q).atan()) / tau
  expect view_factor(upward, quad).is_near(expected, 1e-12)
}

test "a view factor matches the formula for an upright square, however far it's below the horizon" {
  low = each(0.0, -0.3, -5.0)
  quad = Quad(Vec(1.0, 0.0, low), Vec(1.0, 0.0, 1.0), Vec(1.0, 1.0, 1.0), Vec(1.0, 1.0, low))
  root_half = F64(0.5).sqrt()
  expect view_factor(upward, quad).is_near((pi / 4.0 - root_half * root_half.atan()) / tau, 1e-12)
}

test "the patches fill the whole view from anywhere in the room" (seed: u32) {
  var rng = random.new(seed)
  room = any_room(edit rng)
  element = any_element(edit rng, room)
  expect room.patches(2.0).sum(patch => view_factor(element, patch.quad)).is_near(1.0, 1e-9)
}

test "where half of the heat is reflected, each watt lands twice" {
  room = Room { ..hall, reflectance: Reflectances { floor: 0.5, walls: 0.5, roof: 0.5 } }
  patches = room.patches(1.0)
  emitter = Element { at: Vec(3.0, 5.0, 3.0), normal: Vec(0.0, 0.0, -1.0) }
  totals =
    solve(Scene { room, patch_size: 1.0, sources: [Source { emitters: [emitter] }], probes: [] })
  landed = weighted_sum(patches.map(patch => patch.quad.area()), totals[0].patches)
  expect landed.is_near(2.0, 0.01)
}
