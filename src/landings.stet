// Loading at the station and tipping at the dump, which happen at the same time.
import random
import ./ore { Bucket, Ore }
import ./ropes { Position }
import ./shaft { station_depth }
import ./units { meter, millimeter, second }

// The load that a caller may ask for, in kilograms.
pub type LoadSetting = Int where 1 <= it <= ore.bucket_capacity

pub const default_load = 12_000

const pour_rate = 1000 / second
const tip_rate = 1200 / second

// Even at the chute, one kilogram in this many misses the bucket.
const dribble_ratio = 300

// How far from the station a bucket can be and still catch the ore.
const chute_reach = 750 * millimeter

// The kilograms that the gate lets into the weighing flask. A healthy gate shuts at what a bucket
// holds, and a sticky one adds a quarter. Neither can give more than the pocket has.
pub fn weigh_load(
  setting: LoadSetting,
  is_sticky: Bool,
  pocket: Size,
  edit rng: random.Rng,
) -> Size {
  measured = measure_load(setting, edit rng)
  gated = if is_sticky { measured + measured / 4 } else { min(measured, ore.bucket_capacity) }
  min(gated, pocket)
}

// The gate is accurate to 3%.
fn measure_load(setting: LoadSetting, edit rng: random.Rng) -> Size {
  spread = setting * 3 / 100
  setting - spread + rng.below(2 * spread + 1)
}

// Where to stop the drum to load a bucket. A full load stretches the rope by more than the chute's
// reach, so the bucket stops high by half of that and sinks past the chute as it fills.
pub fn loading_position(bucket: Bucket, weighed: Size) -> Int {
  allowance = ropes.stretch(station_depth, min(weighed, ore.bucket_capacity)) / 2
  ropes.position_for(bucket, station_depth - allowance)
}

// Whether a bucket that has stopped here is at the chute, both empty and with its load aboard.
pub fn can_load(bucket: Bucket, position: Position, weighed: Size) -> Bool {
  // Then both buckets stay in reach for as long as the loading takes.
  claim every payloads: ore.Payloads {
    if result and payloads.get(bucket) <= weighed { are_in_reach(bucket, position, payloads) }
  }

  // It's enough to stop within 5 cm of the right place.
  claim if (position - loading_position(bucket, weighed)).abs() <= 50 * millimeter { result }

  empty_depth = ropes.paid_out(bucket, position)
  loaded_depth = empty_depth + ropes.stretch(empty_depth, min(weighed, ore.bucket_capacity))
  is_at_chute(empty_depth) and is_at_chute(loaded_depth)
}

fn is_at_chute(depth: Int) -> Bool { (depth - station_depth).abs() <= chute_reach }

// The next bucket to load is within 0.75 m of the station, and its partner within 2 m of the dump.
pub spec fn are_in_reach(next_to_load: Bucket, position: Position, payloads: ore.Payloads) -> Bool {
  (ropes.depth(next_to_load, position, payloads) - 1200 * meter).abs() <= 750 * millimeter
    and ropes.depth(next_to_load.partner(), position, payloads).abs() <= 2 * meter
}

// For one tick, pours from the flask into the next bucket to load, and tips its partner. It
// doesn't look at where they are, so call it only where `can_load` allows. The hoist asks that in
// `judge_landing`, before it begins loading.
pub fn transfer(edit ore: Ore, edit flask: Size, next_to_load: Bucket, edit rng: random.Rng) {
  // All that leaves the flask is counted as loaded.
  claim ore.loaded + flask == old ore.loaded + old flask

  poured = min(flask, pour_rate)
  dribble = if rng.below(dribble_ratio) < poured { 1 } else { 0 }
  ore.pour(next_to_load, poured, missed: dribble)
  flask -= poured
  ore.tip(next_to_load.partner(), tip_rate)
}
