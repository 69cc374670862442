import ./samples { small_house }

test "a long heater is a row of emitters, centred on its mount" {
  small = small_house()
  emitters = small.mounts[0].source(small.heaters[1]).emitters
  expect emitters.map(emitter => emitter.at.y.to_fixed(3)) == ["1.900", "2.000", "2.100"]
  expect emitters.all(emitter => emitter.normal == Vec(0.0, 0.0, -1.0))
}
