import random
import ./geometry { Element, Vec }
import ./plain
import ./room { Reflectances }
import ./rules
import ./samples { direct_heat, small_house }

test "there's a fitting for each heater that a mount allows, and for no other" {
  pairs = Model(small_house()).fittings.map(fitting => (fitting.mount, fitting.heater))
  expect pairs == [(0, 0), (0, 1), (1, 0), (1, 1), (2, 0)]
}

test "in a black room, the floor below a lamp gets what the inverse-square law says" {
  var small = small_house()
  small.room.reflectance = Reflectances { floor: 0.0, walls: 0.0, roof: 0.0 }
  small.mounts[0].at.along = 2.5
  heat = Study(small).floor_heat([0])

  // 480 W / (π × 2.5²) is 24.45 W/m² at the middle of the patch, and its mean is 23.21.
  expect heat.size == 24 and heat.find_max_by(each => each) == 2 * 4 + 1
  expect heat[9] == 2321
}

test "each surface's readings cover the plain calculation's heat, reflections included" {
  small = small_house()
  (study, model) = (Study(small), Model(small))
  var rng = random.new(3)
  for s, surface in small.protected {
    probes = surface.faces(small.room).flat_map(face => {
      List.filled_by(30, _ => Element { ..face.centre(), at: face.point(rng.float(), rng.float()) })
    })

    for f, totals in plain.solve(Scene { ..model.scene, probes: [probes] }) {
      watts = [480.0, 900.0, 480.0, 900.0, 480.0][f]
      heats = List.filled_by(probes.size, i => {
        100.0 * watts * (totals.probes[i] + direct_heat(model.scene.sources[f], probes[i]))
      })

      hottest = heats.max() else panic("no probes")
      ceiling = rules.peak(study.exposures[s], [f]).heat
      expect hottest <= F64(ceiling) < hottest * 1.1

      // The panel has one face, so its probes are spread evenly.
      mean = heats.sum() / F64(heats.size)
      if s == 0 {
        expect F64(study.exposures[s].means[f]).is_near(mean, mean * 0.05)
      }
    }
  }
}
