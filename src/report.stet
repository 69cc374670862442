// The comparison that the committee reads.
import parallel
import unicode
import ./floor_map
import ./rules
import ./study { Layout, Outcome, Study }
import ./units { Flux }

data Entry { title: Text, layout: Layout, verdict: Text }

fn flux(units: Int) -> Text { Flux.units(units).text() }

fn indented(text: Str) -> Text { text.lines().map(line => "     {line}\n").join("") }

// `tenths` of a percent of the target are met. It's rounded down, so 100% means every patch.
data Comfort { tenths: Int, coldest: Int, mean: Int }

fn comfort(study: Study, layout: Layout) -> Comfort {
  floor = study.floor_heat(layout)
  heats = study.sleeping.map(patch => floor[patch])
  wanted = study.shortfall([])
  Comfort {
    tenths: 1000 * (wanted - study.shortfall(layout)) / wanted,
    coldest: heats.min() else panic("a house is checked to have a sleeping patch"),
    mean: heats.sum() / heats.size,
  }
}

fn introduction(study: Study) -> Text {
  (house, room) = (study.house, study.house.room)
  patches = room.patch_count(house.patch_size).with_commas()
  supply = house.supply_watts.with_commas()
  """
    {house.name}
    {room.length} m long and {room.width} m wide, in {patches} patches. The supply is {supply} W.
    Heat is in W/m², and the target where guests sleep is {house.sleeping.target}.

    {floor_map.plan(house)}
    """
}

fn summary(study: Study, entries: [Entry]) -> Text {
  tariff = study.house.running
  var rows: List<List<Text>> = [["", "Watts", "Warmth", "Coldest", "Mean", "A night", "A year"]]
  for entry in entries {
    watts = rules.watts(study, entry.layout)
    felt = comfort(study, entry.layout)
    rows.push([
      entry.title,
      watts.with_commas(),
      "{felt.tenths / 10}.{felt.tenths % 10}%",
      flux(felt.coldest),
      flux(felt.mean),
      "${tariff.cost(watts, 1).text().with_commas()}",
      "${tariff.cost(watts, tariff.nights_per_year).text().with_commas()}",
      entry.verdict,
    ])
  }

  unicode.format_table(rows, [:left, :right, :right, :right, :right, :right, :right])
    + "Warmth is how much of the target the sleeping areas get. At 100%, all of them reach it.\n"
}

fn heater_table(study: Study, layout: Layout) -> Text {
  var rows: List<List<Text>> = [["", "Mounting place", "Heater", "Watts"]]
  for f in layout {
    fitting = study.fittings[f]
    heater = study.house.heaters[fitting.heater]
    place = study.house.mounts[fitting.mount].name
    rows.push(["{fitting.mount + 1}", place, heater.name, heater.watts.with_commas()])
  }

  unicode.format_table(rows, [:right, :left, :left, :right])
}

fn exposure_table(study: Study, layout: Layout) -> Text {
  var rows: List<List<Text>> = [["Protected surface", "Mean", "Peak", "Limit", "Of limit"]]
  for s, surface in study.house.protected {
    exposure = study.exposures[s]
    (peak, limit) = (rules.peak(exposure, layout).heat, surface.limit.units)
    mean = layout.sum(f => exposure.means[f])
    rows.push([
      surface.name,
      flux(mean),
      flux(peak),
      flux(limit),
      "{(100 * peak).ceil_div(limit)}%",
      if peak > limit { "OVER" } else { "" },
    ])
  }

  unicode.format_table(rows, [:left, :right, :right, :right, :right])
}

fn details(study: Study, entry: Entry) -> Text {
  mounts = entry.layout.map(f => study.fittings[f].mount)
  [
    "{entry.title}: {entry.verdict}\n",
    floor_map.warmth(study.house, study.floor_heat(entry.layout), mounts),
    indented(heater_table(study, entry.layout)),
    indented(exposure_table(study, entry.layout)),
  ].join("\n")
}

fn cautions(study: Study, outcome: Outcome) -> Text {
  if not outcome.is_complete {
    return "The search was cut short, so there may be better layouts. Try a higher --effort.\n"
  }

  warmest = outcome.layouts.first()
    else return "No heater can warm the guests within the supply and the limits.\n"
  if comfort(study, warmest).tenths < 1000 {
    "No safe layout reaches the target everywhere.\n"
  } else {
    ""
  }
}

fn own_verdict(study: Study, layout: Layout) -> Text {
  match rules.breach(study, layout) {
    none => "your own, and safe"
    some(:too_hot(_, _)) => "your own, and OVER A LIMIT"
    some(:not_allowed | :over_supply) => panic("such a layout is refused as the file is read")
  }
}

// Compares the layouts that the search found, and all of the committee's own.
pub fn comparison(study: Study, outcome: Outcome) -> Text {
  var entries = List<Entry>()
  for i, layout in outcome.layouts {
    verdict = if i == 0 { "recommended" } else { "safe, and cheaper" }
    entries.push(Entry { title: "Layout {i + 1}", layout, verdict })
  }

  for proposal in study.house.layouts {
    layout = study.layout_of(proposal)
    entries.push(Entry { title: proposal.name, layout, verdict: own_verdict(study, layout) })
  }

  overview = if entries.is_empty() { "" } else { summary(study, entries) }
  var sections: List<Text> = [introduction(study), overview + cautions(study, outcome)]
  sections.append(parallel.map(entries, entry => details(study, entry)))
  sections.join("\n")
}
