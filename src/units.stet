// The simulation works in whole numbers, so that a run repeats exactly. Time is in ticks of 100 ms,
// length in micrometers, mass in kilograms, force in newtons and temperature in millionths of a °C.

// To give a quantity, multiply by its unit, as in `12 * meter_per_second`.
pub const second = 10
pub const meter = 1_000_000
pub const millimeter = meter / 1000
pub const meter_per_second = meter / second
pub const meter_per_second_squared = meter_per_second / second
pub const degree = 1_000_000

// ## The units that callers see

pub type Seconds = Decimal(1)
pub type Celsius = Decimal(1)
pub type Tons = Decimal(3)
pub type Meters = Decimal(3)
pub type MetersPerSecond = Decimal(3)

pub fn seconds(ticks: Int) -> Seconds { Seconds.units(ticks) }

pub fn celsius(temperature: Int) -> Celsius { Celsius.units(temperature / (degree / 10)) }

pub fn tons(kg: Int) -> Tons { Tons.units(kg) }

pub fn meters(length: Int) -> Meters { Meters.units(length / millimeter) }

pub fn meters_per_second(speed: Int) -> MetersPerSecond {
  MetersPerSecond.from_ratio(speed, meter_per_second, :half_even)
    else panic("a speed has fewer thousandths than it has units")
}

expect seconds(90 * second) == 90
expect meters(-1500 * millimeter) == -1.5
expect meters_per_second(12 * meter_per_second - 1) == 12
