// The position counter, which is all that the drive knows of where the buckets are. It drifts as
// the rope creeps on the drum, and is corrected whenever bucket A passes a marker in the shaft.
import ./units { meter }

const marker_depths_in_meters = [10, 100, 350, 600, 850, 1100, 1190]

// A correction any larger means that the counter can't be trusted.
pub const tolerance = 2 * meter

// Drift is in millionths of the distance traveled.
pub const max_healthy_drift = 1000
pub const slipping_drift = -250_000
const drift_scale = 1_000_000

pub data Correction { marker_depth: Int, amount: Int }

pub type Counter { pub readonly position: Int, pub readonly last_correction: Correction? = none }

pub fn Counter.new(position: Int) -> Counter { Counter { position } }

pub fn Counter.count(edit self, travel: Int, drift: Int) {
  @position += travel + travel * drift / drift_scale
}

// Returns whether the counter was within its tolerance.
pub fn Counter.correct(edit self, marker_depth: Int, true_position: Int) -> Bool {
  claim @position == true_position
  claim result == (-tolerance <= old @position - true_position <= tolerance)

  amount = true_position - @position
  @position = true_position
  @last_correction = Correction { marker_depth, amount }
  amount.abs() <= tolerance
}

// The depth of the marker that a bucket passes in one tick's travel, if there is one.
pub fn marker_between(from: Int, to: Int) -> Int? {
  for meters in marker_depths_in_meters {
    depth = meters * meter
    if (from < depth) != (to < depth) { return depth }
  }

  none
}
