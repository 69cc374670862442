import random
import ./generators { any_element, any_room, between }
import ./plain
import ./room { Room }
import ./samples { hall }

fn expect_plain_view(quads: List<Quad>, from: Element) {
  shares = quads.chunks(lanes)
    .list()
    .flat_map(block => { Targets(block.list()).view_from(from)[..block.size].list() })

  var error = 0.0
  for i, quad in quads {
    error += (F64(shares[i]) - plain.view_factor(from, quad)).abs()
  }

  expect error < 2e-5
  expect shares.sum(share => F64(share)).is_near(1.0, 1e-5)
}

test "the view from a patch, or from mid-air, is the plain one" (seed: u32) {
  var rng = random.new(seed)
  room = any_room(edit rng)
  quads = room.patches(between(edit rng, 0.8, 3.0)).map(patch => patch.quad)
  expect_plain_view(quads, quads[rng.below(quads.size)].centre())
  expect_plain_view(quads, any_element(edit rng, room))
}

test "the view from any distance to a patch's corner is within a tenth of the tolerance" (
  seed: u32,
) {
  var rng = random.new(seed)
  room = any_room(edit rng)
  quads = room.patches(between(edit rng, 2.0, 4.0)).map(patch => patch.quad)
  for _ in 0..10 {
    (inside, corner) =
      (any_element(edit rng, room), quads[rng.below(quads.size)].corners[rng.below(4)])
    from = Element { ..inside, at: corner.toward(inside.at, between(edit rng, -15.0, 0.0).exp()) }
    viewers = Viewers([from])
    expect quads.sum(quad => (F64(viewers.view_of(quad)[0]) - plain.view_factor(from, quad)).abs())
      < 1e-4
  }
}

test "the view from just above a patch's edge, where the horizon cuts that, is the plain one" {
  quad =
    Quad(Vec(0.0, 2.1, 0.0), Vec(2.8, 2.1, 0.0), Vec(2.8, 4.2746165, 0.0), Vec(0.0, 4.2746165, 0.0))
  from = Element { at: Vec(1.39, 4.2746159, 3.5e-6), normal: Vec(-0.162, 0.753, 0.638).unit() }
  expect F64(Viewers([from]).view_of(quad)[0]).is_near(plain.view_factor(from, quad), 1e-6)
}

test "the view in the largest room is the plain one, even if its roof is nearly flat" {
  ridge_height = each(50.0, 50.0001, 50.01, 100.0)
  room = Room { ..hall, width: 100.0, length: 100.0, wall_height: 50.0, ridge_height }
  quads = room.patches(7.0).map(patch => patch.quad)
  expect_plain_view(quads, quads[quads.size - 1].centre())
}

test "sixteen elements that look at one patch each get the plain view" (seed: u32) {
  var rng = random.new(seed)
  room = any_room(edit rng)
  elements = List.filled_by(1 + rng.below(lanes), _ => any_element(edit rng, room))
  viewers = Viewers(elements)
  for patch in room.patches(3.0) {
    shares = viewers.view_of(patch.quad)
    for k, element in elements {
      expect F64(shares[k]).is_near(plain.view_factor(element, patch.quad), 1e-5)
    }
  }
}

test "the view from behind a patch is the negative of that from in front, however near" {
  quad = Quad(Vec(0.0, 0.0, 0.0), Vec(1.0, 0.0, 0.0), Vec(1.0, 1.0, 0.0), Vec(0.0, 1.0, 0.0))
  (x, normal) = (each(-0.01, -3.0), Vec(1.0, 0.0, 0.0))
  shares = Viewers([0.1, -0.1].map(z => Element { at: Vec(x, 0.5, z), normal })).view_of(quad)
  expect shares[0] > 0.0 and shares[1].is_near(-shares[0], 1e-7)
}
