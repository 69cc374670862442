// All that the committee supplies, and the reading of its file.
import json { Json }
import scan
import unicode
import ./geometry { Element, Line, Vec, step_count }
import ./room { Room }
import ./scene { Source }
import ./spelling
import ./surface { Span, Surface }
import ./tariff { Nights, Tariff }
import ./units { Name, Target, Watts }

// The plain calculation's view factors between this many patches take 8 GB.
const max_patches = 32_000

// In metres. A heater that's exactly far enough from something mustn't count as nearer because of
// rounding.
pub const length_slack = 1e-9

// The least distance from a heater to another, or to any surface, in metres.
pub const min_clearance = 0.05 - length_slack

// The longest piece of a heater that one emitter stands for, in metres.
const emitter_spacing = 0.1

pub type Metres = F64 where 0.0 <= it <= 100.0, "must be 0 to 100 metres"
pub type PatchSize = F64 where 0.01 <= it <= 100.0, "must be 0.01 to 100 metres"
pub type Share = F64 where 0.0 < it <= 1.0, "must be above 0, and at most 1"
pub type Percent = Int where 1 <= it <= 100, "must be 1 to 100"

pub data Position { across: Metres, along: Metres, up: Metres }

pub fn Position.vec(self) -> Vec { Vec(@across, @along, @up) }

pub data Heater { name: Name, watts: Watts, radiant_share: Share, length: Metres = 0.0 }

pub fn Heater.radiant_watts(self) -> F64 { F64(@watts) * @radiant_share }

// Returns whether two heaters differ in nothing but their names.
pub fn Heater.is_like(self, other: Heater) -> Bool { Heater { ..other, name: @name } == self }

// A mounting place, and the names of the heaters that are allowed there.
pub data Mount { name: Name, at: Position, aim: Position? = none, heaters: List<Text> }

fn Mount.facing(self) -> Vec {
  if @aim is some(aim) { aim.vec().minus(@at.vec()).unit() } else { Vec(0.0, 0.0, -1.0) }
}

// Returns the level line that a heater takes up at this place.
pub fn Mount.line(self, heater: Heater) -> Line {
  Line { centre: @at.vec(), direction: @facing().sideways(), reach: heater.length / 2.0 }
}

// Returns whether two heaters' lines are too close for both to be hung. It asks both ways round, so
// that rounding can't make the answer depend on their order.
pub fn clash(one: Line, other: Line) -> Bool {
  one.comes_within(min_clearance, point => other.nearest_to(point))
    and other.comes_within(min_clearance, point => one.nearest_to(point))
}

// Returns a heater at this place as a row of emitters along its line.
pub fn Mount.source(self, heater: Heater) -> Source {
  (line, normal) = (@line(heater), @facing())
  count = step_count(heater.length, emitter_spacing)
  emitters = List.filled_by(count, i => {
    offset = heater.length * ((F64(i) + 0.5) / F64(count) - 0.5)
    Element { at: line.point(offset), normal }
  })

  Source { emitters }
}

pub data Area { name: Name? = none, across: Span, along: Span }
pub data Sleeping { target: Target, areas: List<Area> }

pub fn Area.holds(self, point: Vec) -> Bool {
  // A point on an edge is inside, whichever way it was rounded.
  edge = 1e-9
  @across.0 - edge <= point.x <= @across.1 + edge and @along.0 - edge <= point.y <= @along.1 + edge
}

// A kind of night, how many of them a year has, and the names of the areas that are slept in.
// `always_on` names the mounts whose heaters stay on, whether or not they're needed.
pub data Night {
  name: Name,
  count: Nights,
  areas: List<Text>,
  target: Target? = none,
  keep_percent: Percent = 90,
  always_on: List<Text> = [],
}

// A layout of the committee's own. It gives the name of a heater for the name of each mount it
// uses.
pub data Proposal { name: Name, heaters: Map<Text, Text> }

pub data House {
  name: Name,
  room: Room,
  patch_size: PatchSize = 0.25,
  supply_watts: Watts,
  running: Tariff,
  sleeping: Sleeping,
  heaters: List<Heater>,
  mounts: List<Mount>,
  protected: List<Surface>,
  layouts: List<Proposal> = [],
  nights: List<Night> = [],
}

pub House is Json

// Returns the floor patches that have their centres in one of these areas.
fn House.patches_in(self, areas: [Area]) -> List<Size> {
  var found = List<Size>()
  for i, patch in @room.floor().pieces(@patch_size) {
    if areas.any(area => area.holds(patch.centre().at)) { found.push(i) }
  }

  found
}

pub fn House.sleeping_patches(self) -> List<Size> { @patches_in(@sleeping.areas) }

// The floor patches that are slept on, on one kind of night, and what those guests are promised.
pub data Guests {
  patches: List<Size>,
  target: Target,
  keep_percent: Percent,
  always_on: List<Size> = [],  // Positions in the house's `mounts`.
}

pub fn House.guests(self, night: Night) -> Guests {
  areas = @sleeping.areas.filter(area => area.name is some(name) and night.areas.has(name))
  Guests {
    patches: @patches_in(areas),
    target: night.target else @sleeping.target,
    keep_percent: night.keep_percent,
    always_on: List
      .filled_by(@mounts.size, m => Size(m))
      .filter(m => night.always_on.has(@mounts[m].name)),
  }
}

// A mistake in the committee's file, or in what's asked about it.
pub data Mistake { message: Text }

// Returns the position of the kind of night that has this name, however its accents are stored.
pub fn House.find_night(self, typed: Str) -> Size {
  name = unicode.nfc(typed)
  @nights.find_where(night => night.name == name)
    else fail Mistake { message: "there's no night named \"{name}\"" }
}

fn check_names(kind: Str, names: [Text]) {
  var seen = Set<Text>()
  for name in names {
    if seen.has(name) { fail Mistake { message: "two {kind} are named \"{name}\"" } }
    seen.add(name)
  }
}

fn House.check_sleeping_areas(self) {
  if @sleeping.areas.is_empty() { fail Mistake { message: "there's no sleeping area" } }
  floor = @room.floor().pieces(@patch_size)
  for i, area in @sleeping.areas {
    if area.across.1 > @room.width or area.along.1 > @room.length {
      fail Mistake { message: "sleeping area {i + 1} reaches outside the room" }
    }

    if not floor.any(patch => area.holds(patch.centre().at)) {
      fail Mistake { message: "sleeping area {i + 1} needs a smaller patch_size" }
    }
  }
}

fn House.night_fault(self, night: Night) -> Text? {
  if night.areas.is_empty() { return "has no areas" }
  for i, name in night.areas {
    if not @sleeping.areas.any(area => area.name == name) {
      return "uses \"{name}\", which isn't one of the sleeping areas"
    }

    if night.areas[..i].has(name) { return "uses \"{name}\" twice" }
  }

  for i, name in night.always_on {
    if not @mounts.any(mount => mount.name == name) {
      return "keeps \"{name}\" on, which isn't one of the mounts"
    }

    if night.always_on[..i].has(name) { return "keeps \"{name}\" on twice" }
  }

  none
}

fn House.check_nights(self) {
  for night in @nights {
    fault = @night_fault(night) else continue
    fail Mistake { message: "night \"{night.name}\" {fault}" }
  }

  (total, stated) = (@nights.sum(night => night.count), @running.nights_per_year)
  if not @nights.is_empty() and total != stated {
    fail Mistake { message: "the nights add up to {total}, but nights_per_year is {stated}" }
  }
}

// Returns why a mounting place can't be used as it's described, if it can't.
fn House.mount_fault(self, mount: Mount) -> Text? {
  if @room.clearance(mount.at.vec()) < 0.0 { return "is outside the room" }
  if mount.aim is some(aim) and aim.vec().distance(mount.at.vec()) < 0.001 {
    return "is aimed at itself"
  }

  for name in mount.heaters {
    heater = @heaters.first_where(known => known.name == name)
      else return "allows \"{name}\", which isn't one of the heaters"
    line = mount.line(heater)
    if @room.crowds(line, min_clearance) {
      return "puts \"{name}\" within 5 cm of the roof, a wall or the floor"
    }

    if @protected.first_where(each => each.crowds(@room, line, min_clearance)) is some(block) {
      return "puts \"{name}\" within 5 cm of \"{block.name}\""
    }
  }

  none
}

// Returns why a layout couldn't be installed, if it couldn't. One that's merely too hot is no
// mistake, since that's what the committee is asking about.
fn House.proposal_fault(self, proposal: Proposal) -> Text? {
  var watts = 0
  for place, name in proposal.heaters {
    mount = @mounts.first_where(known => known.name == place)
      else return "uses \"{place}\", which isn't one of the mounts"
    heater = @heaters.first_where(known => known.name == name and mount.heaters.has(name))
      else return "puts \"{name}\" at \"{place}\", where it isn't allowed"
    watts += heater.watts
  }

  if watts == 0 { return "has no heaters" }
  if watts > @supply_watts { return "draws {watts} W from a supply of {@supply_watts} W" }
  (one, other) = try @first_clash(proposal)
  "puts the heaters at \"{one}\" and \"{other}\" within 5 cm of each other"
}

// Returns the names of the first two mounts whose heaters clash, in the order of `mounts`.
fn House.first_clash(self, proposal: Proposal) -> (Text, Text)? {
  var hung = List<(Text, Line)>()
  for mount in @mounts {
    for heater in @heaters {
      if proposal.heaters.get(mount.name) == heater.name {
        hung.push((mount.name, mount.line(heater)))
      }
    }
  }

  for i, (name, line) in hung {
    for (later, other) in hung[i + 1..] {
      if clash(line, other) { return (name, later) }
    }
  }

  none
}

fn House.check(self) {
  patches = @room.patch_count(@patch_size)
  if patches > max_patches {
    (asked, most) = (patches.with_commas(), max_patches.with_commas())
    fail Mistake { message: "patch_size gives {asked} patches, but the most is {most}" }
  }

  check_names("heaters", @heaters.map(heater => Text(heater.name)))
  check_names("mounts", @mounts.map(mount => Text(mount.name)))
  check_names("protected surfaces", @protected.map(surface => Text(surface.name)))
  check_names("layouts", @layouts.map(proposal => Text(proposal.name)))
  check_names(
    "sleeping areas",
    @sleeping.areas.filter_map(area => area.name.map(name => Text(name))),
  )
  check_names("nights", @nights.map(night => Text(night.name)))
  @check_sleeping_areas()
  @check_nights()
  for surface in @protected {
    fault = surface.fault(@room) else continue
    fail Mistake { message: "protected surface \"{surface.name}\" {fault}" }
  }

  for mount in @mounts {
    fault = @mount_fault(mount) else continue
    fail Mistake { message: "mount \"{mount.name}\" {fault}" }
  }

  for proposal in @layouts {
    fault = @proposal_fault(proposal) else continue
    fail Mistake { message: "layout \"{proposal.name}\" {fault}" }
  }
}

// Reads the committee's file. A misspelled field is refused, since it might have held a limit.
pub fn parse(source: [u8]) -> House {
  stored = source.utf8() else fail Mistake { message: "the file isn't UTF-8 text" }
  text = spelling.composed(stored)
  house = json.decode_strict<House>(text) catch e {
    place = if e.offset is some(offset) { "line {scan.position(text, offset).line}: " } else { "" }
    fail Mistake { message: "{place}{e}" }
  }

  house.check()
  house
}
