// Sets the comparison out as text, for the committee to read. It searches for nothing.
import parallel
import unicode
import ./comparison { Entry, is_true_of, switched_cost, yearly_cost }
import ./floor_map
import ./rules
import ./study { Layout, Outcome, Study }
import ./switching { are_sound }
import ./tariff { Dollars }
import ./units { Flux, Target }
import ./warnings

fn flux(units: Int) -> Text { Flux.units(units).text() }

fn indented(text: Str) -> Text { text.lines().map(line => "     {line}\n").join("") }

// `tenths` of a percent of the target are met. It's rounded down, so 100% means every patch.
data Comfort { tenths: Int, coldest: Int, mean: Int }

fn comfort_on(study: Study, patches: [Size], target: Target, layout: Layout) -> Comfort {
  heats = patches.map(patch => study.heat_on(patch, layout))
  wanted = study.shortfall_on(patches, target, [])
  Comfort {
    tenths: 1000 * (wanted - study.shortfall_on(patches, target, layout)) / wanted,
    coldest: heats.min() else panic("a house is checked to have a sleeping patch"),
    mean: heats.sum() / heats.size,
  }
}

// Returns the comfort of a full house.
fn comfort(study: Study, layout: Layout) -> Comfort {
  comfort_on(study, study.sleeping, study.house.sleeping.target, layout)
}

fn Comfort.warmth(self) -> Text { "{@tenths / 10}.{@tenths % 10}%" }

fn introduction(study: Study) -> Text {
  (house, room) = (study.house, study.house.room)
  patches = room.patch_count(house.patch_size).with_commas()
  supply = house.supply_watts.with_commas()
  """
    {house.name}
    {room.length} m long and {room.width} m wide, in {patches} patches. The supply is {supply} W.
    Heat is in W/m², and the target where guests sleep is {house.sleeping.target}.

    {floor_map.plan(house)}
    """
}

fn dollars(amount: Dollars) -> Text { "${amount.text().with_commas()}" }

fn summary_row(study: Study, entry: Entry) -> List<Text> {
  proved require is_true_of(study, entry.layout, entry.verdict.words)

  // The row has the layout's own watts, their costs and a true verdict.
  spec total = rules.total_watts(study, entry.layout)
  spec running = study.house.running
  spec has_nights = not study.house.nights.is_empty()
  claim result.size == (if has_nights { 9 } else { 8 }) and result[0] == entry.title
  claim result[1] == decimal_with_commas(total)
  claim result[5] == dollars(running.cost(total, 1))
  claim result[6] == dollars(running.cost(total, running.nights_per_year))
  claim if has_nights { result[7] == dollars(switched_cost(study, entry.choices)) }
  claim is_true_of(study, entry.layout, result[result.size - 1])

  tariff = study.house.running
  watts = rules.watts(study, entry.layout)
  felt = comfort(study, entry.layout)
  var row: List<Text> = [
    entry.title,
    watts.with_commas(),
    felt.warmth(),
    flux(felt.coldest),
    flux(felt.mean),
    dollars(tariff.cost(watts, 1)),
    dollars(tariff.cost(watts, tariff.nights_per_year)),
  ]

  if not study.house.nights.is_empty() { row.push(dollars(switched_cost(study, entry.choices))) }
  row.push(entry.verdict.words)
  row
}

fn summary(study: Study, entries: [Entry]) -> Text {
  proved require every entry in entries { is_true_of(study, entry.layout, entry.verdict.words) }
  claim before unicode.format_table(rows, _) {
    rows.size == entries.size + 1
      and every i, entry in entries { rows[i + 1] == summary_row(study, entry) }
  }

  var headings: List<Text> = ["", "Watts", "Warmth", "Coldest", "Mean", "A night", "A year"]
  var key =
    "Warmth is how much of the target the sleeping areas get. At 100%, all of them reach it.\n"
  if not study.house.nights.is_empty() {
    headings.push("Switched")
    key.add("Switched is a year's cost with only the heaters that each kind of night needs.\n")
  }

  var rows: List<List<Text>> = [headings]
  for entry in entries { rows.push(summary_row(study, entry)) }
  alignments: List<unicode.Align> =
    headings.map(heading => if heading.is_empty() { :left } else { :right })
  unicode.format_table(rows, alignments) + key
}

fn heater_table(study: Study, layout: Layout) -> Text {
  // The heaters that an installer is told to hang are the layout's, each at its own mount.
  claim before unicode.format_table(rows, _) {
    rows.size == layout.size + 1 and every i, f in layout {
      (row, fitting) = (rows[i + 1], study.fittings[f])
      row.size == 4
        and row[0] == signed_decimal(fitting.mount + 1)
        and row[1] == study.house.mounts[fitting.mount].name
        and row[2] == study.house.heaters[fitting.heater].name
        and row[3] == decimal_with_commas(study.house.heaters[fitting.heater].watts)
    }
  }

  var rows: List<List<Text>> = [["", "Mounting place", "Heater", "Watts"]]
  for f in layout {
    fitting = study.fittings[f]
    heater = study.house.heaters[fitting.heater]
    place = study.house.mounts[fitting.mount].name
    rows.push(["{fitting.mount + 1}", place, heater.name, heater.watts.with_commas()])
  }

  unicode.format_table(rows, [:right, :left, :left, :right])
}

// A surface's row has its name, the total at its hottest gauge and its limit. It says OVER exactly
// when that total is over the limit.
spec fn shows_peak(study: Study, layout: [Size], s: Int, row: [Text]) -> Bool {
  require 0 <= s < study.exposures.size, layout.all(f => f < study.fittings.size)

  (surface, exposure) = (study.house.protected[s], study.exposures[s])
  row.size == 6
    and row[0] == surface.name
    and row[3] == fixed_point_text(surface.limit.units, 2)
    and any hottest in 0..exposure.gauge_count {
      peak = rules.heat_at(exposure, layout, hottest)
      row[2] == fixed_point_text(peak, 2)
        and (row[5] == "OVER") == (peak > surface.limit.units)
        and every gauge in 0..exposure.gauge_count {
          rules.heat_at(exposure, layout, gauge) <= peak
        }
    }
}

fn exposure_row(study: Study, layout: Layout, s: Size) -> List<Text> {
  require s < study.exposures.size, layout.all(f => f < study.fittings.size)
  claim shows_peak(study, layout, s, result)

  (surface, exposure) = (study.house.protected[s], study.exposures[s])
  (peak, limit) = (rules.peak(exposure, layout), surface.limit.units)
  prove peak.heat == rules.heat_at(exposure, layout, peak.gauge)
  [
    surface.name,
    flux(layout.sum(f => exposure.means[f])),
    flux(peak.heat),
    flux(limit),
    "{(100 * peak.heat).ceil_div(limit)}%",
    if peak.heat > limit { "OVER" } else { "" },
  ]
}

fn exposure_table(study: Study, layout: Layout) -> Text {
  require layout.all(f => f < study.fittings.size)
  claim before unicode.format_table(rows, _) {
    rows.size == study.house.protected.size + 1
      and every s in 0..study.house.protected.size { shows_peak(study, layout, s, rows[s + 1]) }
  }

  var rows: List<List<Text>> = [["Protected surface", "Mean", "Peak", "Limit", "Of limit"]]
  for s in 0..study.house.protected.size { rows.push(exposure_row(study, layout, s)) }
  unicode.format_table(rows, [:left, :right, :right, :right, :right])
}

fn switch_list(study: Study, on: Layout) -> Text {
  if on.is_empty() { return "none" }
  on.map(f => study.fittings[f].mount + 1).sorted().map(number => "{number}").join(" ")
}

fn night_row(study: Study, entry: Entry, n: Size) -> List<Text> {
  require n < study.guests.size
  proved require are_sound(study, entry.layout, entry.choices)

  // The row has its own night's choice, with that choice's watts and their costs. It says "falls
  // short" exactly when a guest gets less than the night promises.
  spec on = entry.choices[n].on
  spec total = rules.total_watts(study, on)
  spec running = study.house.running
  claim result.size == 9 and result[0] == study.house.nights[n].name
  claim result[2] == decimal_with_commas(total)
  claim result[5] == dollars(running.cost(total, 1))
  claim result[6] == dollars(running.cost(total, study.house.nights[n].count))
  claim result[7] == switch_list(study, on)
  claim (result[8] == "falls short")
    == not switching.is_warm_enough(study, entry.layout, study.guests[n], on)

  (night, guests, choice) = (study.house.nights[n], study.guests[n], entry.choices[n])
  tariff = study.house.running
  watts = rules.watts(study, choice.on)
  felt = comfort_on(study, guests.patches, guests.target, choice.on)
  [
    night.name,
    "{night.count}",
    watts.with_commas(),
    felt.warmth(),
    flux(felt.coldest),
    dollars(tariff.cost(watts, 1)),
    dollars(yearly_cost(study, entry.choices, n)),
    switch_list(study, choice.on),
    if choice.falls_short { "falls short" } else { "" },
  ]
}

fn night_table(study: Study, entry: Entry) -> Text {
  proved require are_sound(study, entry.layout, entry.choices)
  claim before unicode.format_table(rows, _) {
    rows.size == study.guests.size + 1
      and every n in 0..study.guests.size { rows[n + 1] == night_row(study, entry, n) }
  }

  var rows: List<List<Text>> = [
    ["Kind of night", "Nights", "Watts", "Warmth", "Coldest", "A night", "A year", "Switch on"],
  ]

  for n in 0..study.guests.size { rows.push(night_row(study, entry, n)) }
  unicode.format_table(rows, [:left, :right, :right, :right, :right, :right, :right])
}

// Returns the heaters that a night asks to keep on, but that its choice has off.
fn left_off(study: Study, entry: Entry, n: Size) -> Layout {
  require n < study.guests.size
  proved require are_sound(study, entry.layout, entry.choices)

  // None goes unmentioned, and none is mentioned unless those asked for are over a limit together.
  spec asked = entry.layout.filter(f => study.guests[n].always_on.has(study.fittings[f].mount))
  claim every f in asked { result.has(f) != entry.choices[n].on.has(f) }
  claim result.is_empty() or not rules.is_within_limits(study, asked)

  switching.asked_for(study, entry.layout, study.guests[n])
    .filter(f => not entry.choices[n].on.has(f))
}

// Has a line for each night that can't safely keep on all that it asks for.
fn left_off_notes(study: Study, entry: Entry) -> Text {
  proved require are_sound(study, entry.layout, entry.choices)

  var notes = ""
  for n, night in study.house.nights {
    off = left_off(study, entry, n)
    if off.is_empty() { continue }
    places = off.map(f => "\"{study.house.mounts[study.fittings[f].mount].name}\"").join(", ")
    notes.add("To stay within the limits, {night.name} has to leave {places} off.\n")
  }

  notes
}

// Shows a layout with everything on, or else as it's switched for one kind of night.
fn details(study: Study, entry: Entry, night: Size?) -> Text {
  require if night is some(n) { n < study.guests.size }
  proved require is_true_of(study, entry.layout, entry.verdict.words)
  proved require are_sound(study, entry.layout, entry.choices)

  // The tables are of the heaters that the heading is about.
  spec shown = if night is some(n) { entry.choices[n].on } else { entry.layout }
  claim match night {
    none => result.starts_with("{entry.title}: {entry.verdict.words}\n")
    some(n) => result.starts_with("{entry.title}: switched for {study.house.nights[n].name}\n")
  }

  claim heater_table called and exposure_table called
  claim before heater_table(_, layout) { layout == shown }
  claim before exposure_table(_, layout) { layout == shown }

  var heading = "{entry.title}: {entry.verdict.words}\n", on = copy entry.layout
  var target = study.house.sleeping.target
  if night is some(n) {
    heading = "{entry.title}: switched for {study.house.nights[n].name}\n"
    (on, target) = (entry.choices[n].on, study.guests[n].target)
  }

  mounts = on.map(f => study.fittings[f].mount)
  var parts: List<Text> = [
    heading,
    floor_map.warmth(study.house, study.floor_heat(on), target, mounts),
    indented(heater_table(study, on)),
    indented(exposure_table(study, on)),
  ]

  if not entry.choices.is_empty() { parts.push(indented(night_table(study, entry))) }
  notes = left_off_notes(study, entry)
  if not notes.is_empty() { parts.push(indented(notes)) }
  parts.join("\n")
}

fn search_caution(outcome: Outcome, entries: [Entry]) -> Text {
  // Whichever search was cut short, the report says so.
  claim result.is_empty()
    == (outcome.is_complete and every entry in entries {
      every choice in entry.choices { choice.is_complete }
    })

  if outcome.is_complete and entries.all(entry => entry.choices.all(choice => choice.is_complete)) {
    return ""
  }

  "The search was cut short, so there may be better layouts. Try a higher --effort.\n"
}

// Only a complete search for layouts can show that nothing is warmer.
fn warmth_caution(study: Study, outcome: Outcome) -> Text {
  if not outcome.is_complete { return "" }
  warmest = outcome.layouts.first()
    else return "No heater can warm the guests within the supply and the limits.\n"
  if comfort(study, warmest).tenths < 1000 {
    "No safe layout reaches the target everywhere.\n"
  } else {
    ""
  }
}

fn cautions(study: Study, outcome: Outcome, entries: [Entry]) -> Text {
  warning = warnings.line(warnings.for_house(study.house))
  search_caution(outcome, entries) + warmth_caution(study, outcome) + warning
}

// Returns the whole report. With a `night`, each layout is shown as it's switched for that one.
pub fn render(study: Study, outcome: Outcome, entries: [Entry], night: Size? = none) -> Text {
  proved require every entry in entries { is_true_of(study, entry.layout, entry.verdict.words) }
  proved require every entry in entries { are_sound(study, entry.layout, entry.choices) }

  overview = if entries.is_empty() { "" } else { summary(study, entries) }
  var sections: List<Text> = [introduction(study), overview + cautions(study, outcome, entries)]
  sections.append(parallel.map(entries, entry => details(study, entry, night)))
  sections.join("\n")
}
