// Where guests sleep, in a full house and on each kind of night.
import ./house { Area, House, Night, Percent }
import ./units { Target }

// Returns the floor patches that have their centres in one of these areas.
fn patches_in(house: House, areas: [Area]) -> List<Size> {
  var found = List<Size>()
  for i, patch in house.room.floor().pieces(house.patch_size) {
    if areas.any(area => area.holds(patch.centre().at)) { found.push(i) }
  }

  found
}

pub fn sleeping_patches(house: House) -> List<Size> { patches_in(house, house.sleeping.areas) }

// The floor patches that are slept on, on one kind of night, and what those guests are promised.
pub data Guests {
  patches: List<Size>,
  target: Target,
  keep_percent: Percent,
  always_on: List<Size> = [],  // Positions in the house's `mounts`.
}

pub fn Guests.new(house: House, night: Night) -> Guests {
  areas = house.sleeping.areas.filter(area => area.name is some(name) and night.areas.has(name))
  Guests {
    patches: patches_in(house, areas),
    target: night.target else house.sleeping.target,
    keep_percent: night.keep_percent,
    always_on: List
      .filled_by(house.mounts.size, m => Size(m))
      .filter(m => night.always_on.has(house.mounts[m].name)),
  }
}
