// The shaft, and its speed limits. A depth is measured down from the dump, where buckets are
// tipped. The dump and the loading station are the two landings.
import ./units { meter, meter_per_second, meter_per_second_squared }

pub const station_depth = 1200 * meter

// The shaft goes on a little past each landing.
pub const top = -8 * meter
pub const bottom = station_depth + 10 * meter

pub const full_speed = 12 * meter_per_second
pub const creep_speed = 1 * meter_per_second
const creep_zone = 2 * meter
const approach_deceleration = 7 * meter_per_second_squared / 10

// The distance to the nearer landing, which is negative beyond it.
pub fn clearance(depth: Int) -> Int { min(depth, station_depth - depth) }

pub fn speed_limit(depth: Int) -> Int { limit_for_clearance(clearance(depth)) }

// The speed from which a bucket can slow gently to a creep before the landing.
pub fn limit_for_clearance(distance: Int) -> Int {
  claim creep_speed <= result <= full_speed

  if distance <= creep_zone { return creep_speed }
  squared = creep_speed * creep_speed + 2 * approach_deceleration * (distance - creep_zone)
  min(squared.isqrt(), full_speed)
}
