// Chooses the speed, and the force that gives it. No safety rule depends on this being right.
import ./ore { Payloads }
import ./ropes { Position }
import ./shaft
import ./units { meter, meter_per_second, meter_per_second_squared, millimeter }

// This is steeper than the shaft's limits fall, so the drive can follow them.
const ramp = 8 * meter_per_second_squared / 10
const final_deceleration = 4 * meter_per_second_squared / 10
const arrival_tolerance = 10 * millimeter

// Stretch and drift can put a bucket this much nearer to a landing than the counter says.
const depth_margin = 2 * meter

// The motor's limit can fall this much in a tick.
const speed_margin = meter_per_second / 100

pub fn has_arrived(counted: Int, target: Int) -> Bool {
  (target - counted).abs() <= arrival_tolerance
}

// The speed to aim for on the way from the counted position to the target.
pub fn speed_demand(counted: Int, target: Int, speed: Int, motor_limit: Int) -> Int {
  proved require motor_limit >= shaft.creep_speed

  // It's under the limits for the counted depth and for the motor, and never away from the target.
  claim result.abs() < shaft.speed_limit(counted) and result.abs() < motor_limit
  claim if counted < target { result >= 0 } else { result <= 0 }

  if has_arrived(counted, target) { return 0 }

  next_travel = speed.abs() + ramp
  depth_limit = shaft.limit_for_clearance(shaft.clearance(counted) - next_travel - depth_margin)
  to_go = target - counted
  stopping_limit = (2 * final_deceleration * to_go.abs()).isqrt()
  cruising_limit = min(depth_limit, motor_limit) - speed_margin
  is_creeping = depth_limit == shaft.creep_speed
  to_go.sign() * if is_creeping { min(cruising_limit, stopping_limit) } else { cruising_limit }
}

// The force that carries the imbalance, and takes the speed one tick's ramp toward the demand.
pub fn force_demand(demand: Int, speed: Int, position: Position, payloads: Payloads) -> Int {
  acceleration = (demand - speed).clamp(-ramp, ramp)
  inertia = ropes.moving_mass(payloads) * acceleration / meter_per_second_squared
  inertia - ropes.imbalance(position, payloads)
}
