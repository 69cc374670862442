// The quantities that the committee gives, with their ranges.

pub type Name = Text where is_printable(it), "can't be blank, or have control characters"

fn is_printable(name: Str) -> Bool {
  not name.is_blank() and not name.chars.any(c => c == '\n' or c.is_unsafe_to_print())
}

pub type Watts = Int where 1 <= it <= 1_000_000

// Radiant heat, in W/m². It's exact, so that no rounding decides whether a limit is kept. Lists of
// it hold its `units`, which are hundredths of a W/m².
pub type Flux = Decimal(2)

pub type Limit = Flux where 0 < it <= 1_000_000, "must be above 0, and at most 1,000,000"

// The search counts hundredths in 16 bits. 600 W/m² is over half of the midday sun's heat.
pub type Target = Flux where 0 < it <= 600, "must be above 0, and at most 600"

pub const units_per_watt = F64(Flux(1).units)

// Rounds some heat up to whole units.
pub fn units_above(heat: F64) -> Int {
  (heat * units_per_watt).ceil().to_int() else panic("heat is finite, away from a heater")
}

pub fn units_below(heat: F64) -> Int { -units_above(-heat) }
