// Chooses which of a layout's heaters to switch on for one kind of night. The searches only
// propose, and proved checks decide whether a choice is safe, and whether it falls short.
import parallel
import ./brief { Brief }
import ./cheapest
import ./guests { Guests }
import ./house { Percent }
import ./rules
import ./search
import ./study { Layout, Study }

// `is_complete` says whether its searches were sure to find the best.
pub data Choice { on: Layout, falls_short: Bool, is_complete: Bool }

// Whether the study has each of these heaters' heat at each guest's patch.
spec fn is_known(study: Study, guests: Guests, heaters: [Size]) -> Bool {
  every f in heaters {
    f < study.floors.size and every patch in guests.patches { patch < study.floors[f].size }
  }
}

// Every guest gets the promised share of the target, or of what the whole layout gives if that's
// less.
pub spec fn is_warm_enough(study: Study, layout: [Size], guests: Guests, on: [Size]) -> Bool {
  opaque
  is_known(study, guests, layout)
    and is_known(study, guests, on)
    and every patch in guests.patches {
      whole = layout.sum(f => study.floors[f][patch])
      100 * on.sum(f => study.floors[f][patch])
        >= guests.keep_percent * min(guests.target.units, whole)
    }
}

// The layout's heaters at the night's `always_on` mounts are all on, unless those alone are over a
// limit.
pub spec fn keeps_asked(study: Study, layout: [Size], guests: Guests, on: [Size]) -> Bool {
  opaque
  layout.all(f => f < study.fittings.size) and {
    asked = layout.filter(f => guests.always_on.has(study.fittings[f].mount))
    asked.all(f => on.has(f)) or not rules.is_within_limits(study, asked)
  }
}

// A choice has only the layout's own heaters, is safe, keeps on those that the night asks for, and
// says truly whether it falls short.
pub spec fn is_sound(study: Study, layout: [Size], guests: Guests, choice: Choice) -> Bool {
  choice.on.all(f => layout.has(f))
    and rules.is_safe(study, choice.on)
    and keeps_asked(study, layout, guests, choice.on)
    and choice.falls_short == not is_warm_enough(study, layout, guests, choice.on)
}

fn falls_short(study: Study, layout: [Size], guests: Guests, on: [Size]) -> Bool {
  require guests.patches.all(patch => study.floors.all(floor => patch < floor.size))
  require layout.all(f => f < study.floors.size), on.all(f => f < study.floors.size)
  claim result == not is_warm_enough(study, layout, guests, on)

  guests.patches.any(patch => {
    due = guests.keep_percent * min(guests.target.units, study.heat_on(patch, layout))
    100 * study.heat_on(patch, on) < due
  })
}

// Returns the layout's heaters that the night asks to keep on.
pub fn asked_for(study: Study, layout: [Size], guests: Guests) -> Layout {
  require layout.all(f => f < study.fittings.size)
  claim result == layout.filter(f => guests.always_on.has(study.fittings[f].mount))

  layout.filter(f => guests.always_on.has(study.fittings[f].mount))
}

// Returns those that do stay on. The limits come first, so if they're too hot together, each stays
// on only if it's safe with those kept before it.
fn kept_on(study: Study, layout: [Size], guests: Guests) -> Layout {
  claim keeps_asked(study, layout, guests, result)
  claim result.all(f => layout.has(f)) and rules.is_within_limits(study, result)

  asked = asked_for(study, layout, guests)
  if rules.keeps_limits(study, asked) { return asked }

  var kept = Layout()
  for f in asked.sorted_by(f => study.fittings[f].mount) {
    with_it = kept + [f]
    if rules.keeps_limits(study, with_it) { kept = with_it }
  }

  kept
}

// Returns the cheapest choice that's warm enough, or else the warmest, and whether that's certain.
fn propose(brief: Brief, keep_percent: Percent, max_trials: Size) -> (Layout, Bool) {
  enough = cheapest.propose(brief, keep_percent, max_trials)
  if enough.layouts.first() is some(on) { return (on, enough.is_complete) }

  warmest = search.recommend(brief, 1, max_trials)
  (warmest.layouts.first() else brief.kept, enough.is_complete and warmest.is_complete)
}

// Each search stops after `max_trials`.
fn choose(study: Study, layout: [Size], guests: Guests, max_trials: Size) -> Choice {
  proved require rules.can_be_hung(study, layout)
  claim is_sound(study, layout, guests, result)

  kept = kept_on(study, layout, guests)
  brief = Brief.for_night(study, layout, guests, kept)
  (on, is_complete) = propose(brief, guests.keep_percent, max_trials)
  if not on.all(f => layout.has(f)) or rules.breach(study, on) is not none {
    panic("the search proposed an unsafe choice")
  }

  if not kept.all(f => on.has(f)) { panic("the search switched off a heater that's kept on") }

  Choice { on, falls_short: falls_short(study, layout, guests, on), is_complete }
}

// There's a sound choice for each kind of night, in the file's order.
pub spec fn are_sound(study: Study, layout: [Size], choices: [Choice]) -> Bool {
  choices.size == study.guests.size
    and every n, choice in choices { is_sound(study, layout, study.guests[n], choice) }
}

pub fn choose_all(study: Study, layout: [Size], max_trials: Size) -> List<Choice> {
  proved require rules.can_be_hung(study, layout)
  claim are_sound(study, layout, result)

  parallel.map(study.guests, guests => choose(study, layout, guests, max_trials))
}
