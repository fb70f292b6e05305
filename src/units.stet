// The simulation works in whole numbers, so that a run repeats exactly. Time is in ticks of 100 ms,
// length in micrometers, mass in kilograms, force in newtons and temperature in millionths of a °C.

// To give a quantity, multiply by its unit, as in `12 * meter_per_second`.
pub const second = 10
pub const meter = 1_000_000
pub const millimeter = meter / 1000
pub const meter_per_second = meter / second
pub const meter_per_second_squared = meter_per_second / second
pub const degree = 1_000_000

// ## The units that callers see

pub type Meters = Decimal(3)
pub type MetersPerSecond = Decimal(3)

pub fn meters(length: Int) -> Meters { Meters.units(length / millimeter) }

pub fn meters_per_second(speed: Int) -> MetersPerSecond {
  MetersPerSecond.from_ratio(speed, meter_per_second, :half_even)
    else panic("a speed has fewer thousandths than it has units")
}

expect meters(-1500 * millimeter) == -1.5
expect meters_per_second(12 * meter_per_second - 1) == 12
