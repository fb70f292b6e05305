// What callers are told. Each reply is one line of JSON, and a field's name ends with its unit.
import json { Json }
import ./protocol { Query }
import ./shaft
import ./units { Meters, MetersPerSecond, meters, meters_per_second }

data Limit is Json { depth_m: Meters, limit_mps: MetersPerSecond }

pub fn error(reason: Str) -> Text { json.object().put("error", reason).finish() }

pub fn answer(query: Query) -> Text {
  match query {
    :limit(depth) => json.encode(limit(depth))
  }
}

fn limit(depth: Int) -> Limit {
  Limit { depth_m: meters(depth), limit_mps: meters_per_second(shaft.speed_limit(depth)) }
}
