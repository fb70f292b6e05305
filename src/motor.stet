// The motor's strength and its heat.
import ./shaft { full_speed }
import ./units { Celsius, celsius, degree, meter_per_second, second }

pub const peak_force = 340_000
pub const weakened_force = 60_000

// Torque is given as the force that it makes at the rope.
pub type Force = Int where -peak_force <= it <= peak_force

const rated_force = 160_000
const ambient = 30 * degree
const derate_from = 100 * degree
const derate_to = 140 * degree
const derated_speed = 4 * meter_per_second

// Callers act on these, so they're compared with the temperature as it's shown.
const trip_temperature: Celsius = 155.0
const restart_temperature: Celsius = 130.0

// How far each loss would raise the temperature in the end, at rated force and at full speed.
const copper_rise = 70 * degree
const iron_rise = 60 * degree

const cooling_time = 1200 * second
const cooling_time_without_fan = 5 * cooling_time

pub type Motor {
  pub readonly force: Force = 0,
  pub readonly temperature: Int = ambient,
  pub readonly is_overheated: Bool = false,
}
  // It's overheated from when it shows 155.0 °C or more until it shows 130.0 °C or less.
  claim if @is_overheated { celsius(@temperature) > 130.0 } else { celsius(@temperature) < 155.0 }
  claim every method {
    if 130.0 < celsius(@temperature) < 155.0 { @is_overheated == old @is_overheated }
  }

pub fn Motor.new() -> Motor { Motor {} }

// Runs the motor for one tick. Heat grows with the squares of force and speed, and leaks away.
pub fn Motor.run(edit self, force: Force, speed: Int, has_fan: Bool) {
  claim @force == force

  copper = copper_rise * force / rated_force * force / rated_force
  iron = iron_rise * speed / full_speed * speed / full_speed
  time_constant = if has_fan { cooling_time } else { cooling_time_without_fan }
  @temperature += (copper + iron) / cooling_time - (@temperature - ambient) / time_constant
  @force = force
  if celsius(@temperature) >= trip_temperature { @is_overheated = true }
  if celsius(@temperature) <= restart_temperature { @is_overheated = false }
}

// The fastest that the hoist may wind with the motor this hot.
pub fn Motor.speed_limit(self) -> Int {
  claim derated_speed <= result <= full_speed

  excess = @temperature.clamp(derate_from, derate_to) - derate_from
  full_speed - (full_speed - derated_speed) * excess / (derate_to - derate_from)
}
