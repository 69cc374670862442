// The gauges that have ruled a layout out. A few of these rule out nearly all that the rest would,
// so the rest are read only for a layout that's about to be kept.
import ./rules
import ./study { Study }

// A gauge, with its reading for each fitting.
data Watch { limit: Int, readings: List<Int> }

fn Watch.heat(self, layout: [Size]) -> Int { layout.sum(f => @readings[f]) }

pub type Watchlist { watched: List<Watch> = [] }

pub fn Watchlist.new() -> Watchlist { Watchlist {} }

fn share(heat: Int, limit: Int) -> F64 { F64(heat) / F64(limit) }

fn is_ruled_out(heat: Int, limit: Int, to_beat: F64) -> Bool {
  heat > limit or share(heat, limit) >= to_beat
}

// Returns a layout's strain, which is the largest share of its limit that any surface gets, or none
// if it breaks a limit or has no less strain than `to_beat`.
pub fn Watchlist.strain(edit self, study: Study, layout: [Size], to_beat: F64) -> F64? {
  if @watched.any(watch => is_ruled_out(watch.heat(layout), watch.limit, to_beat)) { return none }

  var strain = 0.0
  for s, exposure in study.exposures {
    limit = study.house.protected[s].limit.units
    peak = rules.peak(exposure, layout)
    if is_ruled_out(peak.heat, limit, to_beat) {
      @watched.push(Watch {
        limit,
        readings: exposure.readings.map(gauges => gauges.at(peak.gauge)),
      })

      return none
    }

    strain = max(strain, share(peak.heat, limit))
  }

  if strain < to_beat { strain } else { none }
}

// Drops each candidate whose fitting would put the layout over a limit at a watched gauge.
pub inline fn Watchlist.keep_possible<T>(
  self,
  layout: [Size],
  edit candidates: List<T>,
  fitting_of: fn(T) -> Size,
) {
  for watch in @watched {
    if candidates.is_empty() { break }
    headroom = watch.limit - watch.heat(layout)
    candidates.retain(candidate => watch.readings[fitting_of(candidate)] <= headroom)
  }
}
