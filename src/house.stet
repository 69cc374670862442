// All that the committee supplies. house_file.stet reads it, and refuses any mistake.
import json { Json }
import ./geometry { Element, Line, Vec, step_count }
import ./room { Room }
import ./scene { Source }
import ./surface { Span, Surface }
import ./tariff { Nights, Tariff }
import ./units { Name, Target, Watts }

// In metres. A heater that's exactly far enough from something mustn't count as nearer because of
// rounding.
pub const length_slack = 1e-9

// The least distance from a heater to another, or to any surface, in metres.
pub const min_clearance = 0.05 - length_slack

// The longest piece of a heater that one emitter stands for, in metres.
const emitter_spacing = 0.1

pub type Metres = F64 where 0.0 <= it <= 100.0, "must be 0 to 100 metres"
pub type PatchSize = F64 where 0.01 <= it <= 100.0, "must be 0.01 to 100 metres"
pub type Share = F64 where 0.0 < it <= 1.0, "must be above 0, and at most 1"
pub type Percent = Int where 1 <= it <= 100, "must be 1 to 100"

pub data Position { across: Metres, along: Metres, up: Metres }

pub fn Position.vec(self) -> Vec { Vec(@across, @along, @up) }

pub data Heater { name: Name, watts: Watts, radiant_share: Share, length: Metres = 0.0 }

pub fn Heater.radiant_watts(self) -> F64 { F64(@watts) * @radiant_share }

// Returns whether two heaters differ in nothing but their names.
pub fn Heater.is_like(self, other: Heater) -> Bool { Heater { ..other, name: @name } == self }

// A mounting place, and the names of the heaters that are allowed there.
pub data Mount { name: Name, at: Position, aim: Position? = none, heaters: List<Text> }

fn Mount.facing(self) -> Vec {
  if @aim is some(aim) { aim.vec().minus(@at.vec()).unit() } else { Vec(0.0, 0.0, -1.0) }
}

// Returns the level line that a heater takes up at this place.
pub fn Mount.line(self, heater: Heater) -> Line {
  Line { centre: @at.vec(), direction: @facing().sideways(), reach: heater.length / 2.0 }
}

// Returns whether two heaters' lines are too close for both to be hung. It asks both ways round, so
// that rounding can't make the answer depend on their order.
pub fn clash(one: Line, other: Line) -> Bool {
  one.comes_within(min_clearance, point => other.nearest_to(point))
    and other.comes_within(min_clearance, point => one.nearest_to(point))
}

// Returns a heater at this place as a row of emitters along its line.
pub fn Mount.source(self, heater: Heater) -> Source {
  (line, normal) = (@line(heater), @facing())
  count = step_count(heater.length, emitter_spacing)
  emitters = List.filled_by(count, i => {
    offset = heater.length * ((F64(i) + 0.5) / F64(count) - 0.5)
    Element { at: line.point(offset), normal }
  })

  Source { emitters }
}

pub data Area { name: Name? = none, across: Span, along: Span }
pub data Sleeping { target: Target, areas: List<Area> }

pub fn Area.holds(self, point: Vec) -> Bool {
  // A point on an edge is inside, whichever way it was rounded.
  edge = 1e-9
  @across.0 - edge <= point.x <= @across.1 + edge and @along.0 - edge <= point.y <= @along.1 + edge
}

// A kind of night, how many of them a year has, and the names of the areas that are slept in.
// `always_on` names the mounts whose heaters stay on, whether or not they're needed.
pub data Night {
  name: Name,
  count: Nights,
  areas: List<Text>,
  target: Target? = none,
  keep_percent: Percent = 90,
  always_on: List<Text> = [],
}

// A layout of the committee's own. It gives the name of a heater for the name of each mount it
// uses.
pub data Proposal { name: Name, heaters: Map<Text, Text> }

pub data House {
  name: Name,
  room: Room,
  patch_size: PatchSize = 0.25,
  supply_watts: Watts,
  running: Tariff,
  sleeping: Sleeping,
  heaters: List<Heater>,
  mounts: List<Mount>,
  protected: List<Surface>,
  layouts: List<Proposal> = [],
  nights: List<Night> = [],
}

pub House is Json
