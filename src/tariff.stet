// What it costs to run the heaters, which stay fully on for all the hours of use.
import json { Json }

pub type Dollars = Decimal(2)
type FinePrice = Decimal(4)
type Quantity = Decimal(2)

pub type Price = FinePrice where 0 <= it <= 100, "must be 0 to 100 dollars"
pub type Hours = Quantity where 0 <= it <= 24, "must be 0 to 24"
pub type Nights = Int where 0 <= it <= 366

// What the heaters that are on draw together. They may all be off.
type Load = Int where 0 <= it <= 1_000_000

pub data Tariff { price_per_kwh: Price, hours_per_night: Hours, nights_per_year: Nights }

pub Tariff is Json

// Watts, hundredths of an hour and hundredths of a cent per kWh multiply to this many to a cent.
const parts_per_cent = 1000 * 100 * 100

pub fn Tariff.cost(self, watts: Load, nights: Nights) -> Dollars {
  claim never panics

  // It's the exact cost to the nearest cent, and half a cent goes up.
  claim -5_000_000
    < result.units * 10_000_000 - watts * @hours_per_night.units * @price_per_kwh.units * nights
    <= 5_000_000

  parts = watts * @hours_per_night.units * @price_per_kwh.units * nights
  Dollars.units((parts + parts_per_cent / 2) / parts_per_cent)
}

test "a year's cost is rounded once, and not each night" {
  tariff = Tariff { price_per_kwh: 0.2875, hours_per_night: 9.5, nights_per_year: 60 }
  expect tariff.cost(2400, 1) == 6.56  // 22.8 kWh cost $6.555.
  expect tariff.cost(2400, 60) == 393.30
}

test "the dearest year that can be asked for" {
  tariff = Tariff { price_per_kwh: 100, hours_per_night: 24, nights_per_year: 366 }
  expect tariff.cost(1_000_000, 366) == 878_400_000
}
