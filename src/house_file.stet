// Reads the committee's file, and refuses one that has a mistake.
import json
import scan
import unicode
import ./geometry { Line }
import ./house { House, Mount, Night, Proposal, clash, min_clearance }
import ./spelling

// The plain calculation's view factors between this many patches take 8 GB.
const max_patches = 32_000

// A mistake in the committee's file, or in what's asked about it.
pub data Mistake { message: Text }

// Returns the position of the kind of night that has this name, however its accents are stored.
pub fn find_night(house: House, typed: Str) -> Size {
  name = unicode.nfc(typed)
  house.nights.find_where(night => night.name == name)
    else fail Mistake { message: "there's no night named \"{name}\"" }
}

fn check_names(kind: Str, names: [Text]) {
  var seen = Set<Text>()
  for name in names {
    if seen.has(name) { fail Mistake { message: "two {kind} are named \"{name}\"" } }
    seen.add(name)
  }
}

fn check_sleeping_areas(house: House) {
  if house.sleeping.areas.is_empty() { fail Mistake { message: "there's no sleeping area" } }
  floor = house.room.floor().pieces(house.patch_size)
  for i, area in house.sleeping.areas {
    if area.across.1 > house.room.width or area.along.1 > house.room.length {
      fail Mistake { message: "sleeping area {i + 1} reaches outside the room" }
    }

    if not floor.any(patch => area.holds(patch.centre().at)) {
      fail Mistake { message: "sleeping area {i + 1} needs a smaller patch_size" }
    }
  }
}

fn night_fault(house: House, night: Night) -> Text? {
  if night.areas.is_empty() { return "has no areas" }
  for i, name in night.areas {
    if not house.sleeping.areas.any(area => area.name == name) {
      return "uses \"{name}\", which isn't one of the sleeping areas"
    }

    if night.areas[..i].has(name) { return "uses \"{name}\" twice" }
  }

  for i, name in night.always_on {
    if not house.mounts.any(mount => mount.name == name) {
      return "keeps \"{name}\" on, which isn't one of the mounts"
    }

    if night.always_on[..i].has(name) { return "keeps \"{name}\" on twice" }
  }

  none
}

fn check_nights(house: House) {
  for night in house.nights {
    fault = night_fault(house, night) else continue
    fail Mistake { message: "night \"{night.name}\" {fault}" }
  }

  (total, stated) = (house.nights.sum(night => night.count), house.running.nights_per_year)
  if not house.nights.is_empty() and total != stated {
    fail Mistake { message: "the nights add up to {total}, but nights_per_year is {stated}" }
  }
}

// Returns why a mounting place can't be used as it's described, if it can't.
fn mount_fault(house: House, mount: Mount) -> Text? {
  if house.room.clearance(mount.at.vec()) < 0.0 { return "is outside the room" }
  if mount.aim is some(aim) and aim.vec().distance(mount.at.vec()) < 0.001 {
    return "is aimed at itself"
  }

  for name in mount.heaters {
    heater = house.heaters.first_where(known => known.name == name)
      else return "allows \"{name}\", which isn't one of the heaters"
    line = mount.line(heater)
    if house.room.crowds(line, min_clearance) {
      return "puts \"{name}\" within 5 cm of the roof, a wall or the floor"
    }

    if house.protected.first_where(each => each.crowds(house.room, line, min_clearance))
        is some(block) {
      return "puts \"{name}\" within 5 cm of \"{block.name}\""
    }
  }

  none
}

// Returns why a layout couldn't be installed, if it couldn't. One that's merely too hot is no
// mistake, since that's what the committee is asking about.
fn proposal_fault(house: House, proposal: Proposal) -> Text? {
  var watts = 0
  for place, name in proposal.heaters {
    mount = house.mounts.first_where(known => known.name == place)
      else return "uses \"{place}\", which isn't one of the mounts"
    heater = house.heaters.first_where(known => known.name == name and mount.heaters.has(name))
      else return "puts \"{name}\" at \"{place}\", where it isn't allowed"
    watts += heater.watts
  }

  if watts == 0 { return "has no heaters" }
  if watts > house.supply_watts {
    return "draws {watts} W from a supply of {house.supply_watts} W"
  }

  (one, other) = try first_clash(house, proposal)
  "puts the heaters at \"{one}\" and \"{other}\" within 5 cm of each other"
}

// Returns the names of the first two mounts whose heaters clash, in the order of `mounts`.
fn first_clash(house: House, proposal: Proposal) -> (Text, Text)? {
  var hung = List<(Text, Line)>()
  for mount in house.mounts {
    for heater in house.heaters {
      if proposal.heaters.get(mount.name) == heater.name {
        hung.push((mount.name, mount.line(heater)))
      }
    }
  }

  for i, (name, line) in hung {
    for (later, other) in hung[i + 1..] {
      if clash(line, other) { return (name, later) }
    }
  }

  none
}

fn check(house: House) {
  patches = house.room.patch_count(house.patch_size)
  if patches > max_patches {
    (asked, most) = (patches.with_commas(), max_patches.with_commas())
    fail Mistake { message: "patch_size gives {asked} patches, but the most is {most}" }
  }

  check_names("heaters", house.heaters.map(heater => Text(heater.name)))
  check_names("mounts", house.mounts.map(mount => Text(mount.name)))
  check_names("protected surfaces", house.protected.map(surface => Text(surface.name)))
  check_names("layouts", house.layouts.map(proposal => Text(proposal.name)))
  check_names(
    "sleeping areas",
    house.sleeping.areas.filter_map(area => area.name.map(name => Text(name))),
  )
  check_names("nights", house.nights.map(night => Text(night.name)))
  check_sleeping_areas(house)
  check_nights(house)
  for surface in house.protected {
    fault = surface.fault(house.room) else continue
    fail Mistake { message: "protected surface \"{surface.name}\" {fault}" }
  }

  for mount in house.mounts {
    fault = mount_fault(house, mount) else continue
    fail Mistake { message: "mount \"{mount.name}\" {fault}" }
  }

  for proposal in house.layouts {
    fault = proposal_fault(house, proposal) else continue
    fail Mistake { message: "layout \"{proposal.name}\" {fault}" }
  }
}

// Reads the committee's file. A misspelled field is refused, since it might have held a limit.
pub fn parse(source: [u8]) -> House {
  stored = source.utf8() else fail Mistake { message: "the file isn't UTF-8 text" }
  text = spelling.composed(stored)
  house = json.decode_strict<House>(text) catch e {
    place = if e.offset is some(offset) { "line {scan.position(text, offset).line}: " } else { "" }
    fail Mistake { message: "{place}{e}" }
  }

  check(house)
  house
}
