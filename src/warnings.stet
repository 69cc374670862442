// The warnings that a house's patches may be too large to trust. Both commands give them.
import ./house { House, Mount, length_slack }

pub type Warning = large_patches | near_wall(mount: Text)

// Returns whether a mount allows a heater that comes less than a patch from a wall.
fn is_near_wall(house: House, mount: Mount) -> Bool {
  house.heaters.any(heater => {
    mount.heaters.has(heater.name)
      and house.room.wall_distance(mount.line(heater)) < house.patch_size - length_slack
  })
}

pub fn for_house(house: House) -> Warning? {
  // Any heater that may hang near a wall brings a warning, unless nothing is protected.
  claim (result is none)
    == (house.patch_size <= 1.0
      and (house.protected.is_empty() or every mount in house.mounts {
        every heater in house.heaters {
          not (mount.heaters.has(heater.name)
            and house.room.wall_distance(mount.line(heater)) < house.patch_size - 1e-9)
        }
      }))

  if house.patch_size > 1.0 { return :large_patches }
  if house.protected.is_empty() { return none }
  near = try house.mounts.first_where(mount => is_near_wall(house, mount))
  :near_wall(near.name)
}

// Returns a warning's line, or nothing if there's no warning.
pub fn line(warning: Warning?) -> Text {
  claim result.is_empty() == (warning is none)

  reason = match warning {
    none => return ""
    some(:large_patches) => "The patches are too large to trust these figures."
    some(:near_wall(mount)) => "Mount \"{mount}\" is too near a wall to trust the peaks."
  }

  "{reason} Try a smaller patch_size.\n"
}
