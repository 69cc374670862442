import random
import ./generators { any_element, any_room, between }
import ./plain
import ./quarter { Quarter }
import ./samples { quads_of }
import ./scene { Scene, Source }
import ./surface { Site, Surface }

test "many probes on a surface get the plain sum over every patch" {
  (site, seed) = (each(Site.all), each(0..3))
  var rng = random.new(seed + 3 * Int(site))
  room = any_room(edit rng)
  emitter = any_element(edit rng, room)
  scene = Scene { room, patch_size: 0.35, sources: [Source { emitters: [emitter] }], probes: [] }

  // The direct heat has hotter spots than the total would, and is quicker to find.
  patches = scene.patches()
  direct = patches.map(patch => plain.view_factor(emitter, patch.quad) / patch.quad.area())
  quarter = Quarter(room, scene.patch_size)
  var sheets = List.filled(images, List.filled(quarter.patches.size, zeros))
  for i, patch in patches {
    (image, index) = quarter.locate(patch.quad.centre())
    for half in 0..images {
      if half & Int(quarter.patches[index].cut) == half {
        sheets[image ^ half][index][5] = F32(direct[i])
      }
    }
  }

  start = between(edit rng, 0.0, 1.0)
  surface = Surface {
    name: "It",
    on: site,
    across: (start, start + 1.0),
    along: (0.1, 1.9),
    limit: 1,
  }

  at = quads_of(surface, room).flat_map(face => {
    List.filled_by(600, _ => Element { ..face.centre(), at: face.point(rng.float(), rng.float()) })
  })

  heats = measure(Reflections(quarter, sheets), at)
  for p in 0..at.size by 97 {
    var expected = 0.0
    for i, patch in patches {
      expected += plain.view_factor(at[p], patch.quad) * patch.reflectance * direct[i]
    }

    // That's a twentieth of the stated tolerance.
    expect F64(heats[p][5]).is_near(expected, expected * 5e-5 + 5e-8)
  }
}
