// What callers are told. Each reply is one line of JSON, and a field's name ends with its unit.
import json { Json }
import ./accounts
import ./drum { Cause }
import ./flow { TonsPerHour }
import ./history { History }
import ./hoist { Hoist }
import ./logbook { Cycle, Trip }
import ./ore { Bucket }
import ./protocol { Query }
import ./ropes
import ./shaft
import ./state { State }
import ./units {
  Celsius, Meters, MetersPerSecond, Seconds, Tons, meters, meters_per_second, seconds,
}

data Status {
  time_s: Seconds,
  state: Text,
  trip: Cause?,
  brake_released: Bool,
  a: BucketStatus,
  b: BucketStatus,
  speed_mps: MetersPerSecond,
  depth_limit_mps: MetersPerSecond,
  heat_limit_mps: MetersPerSecond,
  motor_c: Celsius,
  motor_force_n: Int,
  imbalance_n: Int,
  counter_m: Meters,
  counter_error_m: Meters,
  last_marker: Marker?,
  load_setting_kg: Int,
  weighed_kg: Int,
  faults: List<Text>,
}

Status is Json { writes_null = true }

data BucketStatus { depth_m: Meters, stretch_m: Meters, aboard_kg: Int }
data Marker { depth_m: Meters, correction_m: Meters }

data Production {
  time_s: Seconds,
  delivered_t: Tons,
  loaded_kg: Int,
  aboard_kg: Int,
  delivered_kg: Int,
  spilled_kg: Int,
  cycles: Int,
  last_cycle_s: Seconds?,
  mean_cycle_s: Seconds?,
  trips: Int,
}

Production is Json { writes_null = true }

data StockReport {
  time_s: Seconds,
  feed_tph: TonsPerHour?,
  draw_tph: TonsPerHour?,
  fed_kg: Int,
  pocket_kg: Int,
  flask_kg: Int,
  bin_kg: Int,
  bin_size_kg: Int,
  drawn_kg: Int,
}

StockReport is Json { writes_null = true }

data TimeReport is Json {
  time_s: Seconds,
  working_s: Seconds,
  waiting_for_ore_s: Seconds,
  waiting_for_room_s: Seconds,
  idle_s: Seconds,
  tripped_s: Seconds,
}

data CyclePage is Json { total: Int, cycles: List<CycleReport> }

data CycleReport {
  number: Int,
  bucket: Text,
  ended_s: Seconds,
  cycle_s: Seconds,
  wind_s: Seconds,
  delay_s: Seconds,
  waiting_for_ore_s: Seconds,
  waiting_for_room_s: Seconds,
  top_speed_mps: MetersPerSecond,
  weighed_kg: Int,
  delivered_kg: Int,
  spilled_kg: Int,
}

data TripPage is Json { total: Int, trips: List<TripReport> }

data TripReport {
  number: Int,
  time_s: Seconds,
  cause: Cause,
  a_depth_m: Meters,
  b_depth_m: Meters,
  speed_mps: MetersPerSecond,
}

data Done is Json { ok: Bool, time_s: Seconds }
data Limit is Json { depth_m: Meters, limit_mps: MetersPerSecond }

pub fn error(reason: Str) -> Text { json.object().put("error", reason).finish() }

pub fn done(state: State) -> Text {
  json.encode(Done { ok: true, time_s: seconds(state.hoist.now) })
}

pub fn answer(state: State, query: Query) -> Text {
  // What's proved of these reports is also true of the JSON that's sent.
  claim if query is :status { json.spells(result, status(state.hoist)) }
  claim if query is :production { json.spells(result, production(state)) }
  claim if query is :stocks { json.spells(result, stock_report(state.hoist)) }
  claim if query is :times { json.spells(result, time_report(state)) }
  claim if query is :cycles(after) { json.spells(result, cycle_page(state.logbook.cycles, after)) }
  claim if query is :trips(after) { json.spells(result, trip_page(state.logbook.trips, after)) }

  match query {
    :status => json.encode(status(state.hoist))
    :production => json.encode(production(state))
    :stocks => json.encode(stock_report(state.hoist))
    :times => json.encode(time_report(state))
    :limit(depth) => json.encode(limit(depth))
    :cycles(after) => json.encode(cycle_page(state.logbook.cycles, after))
    :trips(after) => json.encode(trip_page(state.logbook.trips, after))
  }
}

fn status(hoist: Hoist) -> Status {
  claim result.brake_released == (hoist.drum.brake is :released)
  claim every cause: Cause {
    (result.trip == cause) == (hoist.drum.brake == :tripped(cause))
  }

  // The office is never shown a brake that's off during an emergency stop.
  claim if result.trip is not none { not result.brake_released and result.state == "tripped" }

  // Whether the motor is overheated never contradicts the temperature that the office is shown.
  claim if hoist.motor.is_overheated { result.motor_c > 130.0 } else { result.motor_c < 155.0 }

  Status {
    time_s: seconds(hoist.now),
    state: hoist.activity().name,
    trip: hoist.drum.trip_cause(),
    brake_released: hoist.drum.brake is :released,
    a: bucket_status(hoist, :a),
    b: bucket_status(hoist, :b),
    speed_mps: meters_per_second(hoist.drum.speed),
    depth_limit_mps: meters_per_second(hoist.depth_limit()),
    heat_limit_mps: meters_per_second(hoist.motor.speed_limit()),
    motor_c: units.celsius(hoist.motor.temperature),
    motor_force_n: hoist.motor.force,
    imbalance_n: hoist.imbalance(),
    counter_m: meters(hoist.counter.position),
    counter_error_m: meters(hoist.counter.position - hoist.drum.position),
    last_marker: hoist.counter.last_correction.map(last => Marker {
      depth_m: meters(last.marker_depth),
      correction_m: meters(last.amount),
    }),
    load_setting_kg: hoist.load_setting,
    weighed_kg: hoist.weighed,
    faults: hoist.faults.map(fault => fault.name),
  }
}

fn bucket_status(hoist: Hoist, bucket: Bucket) -> BucketStatus {
  depth = hoist.depth(bucket)
  BucketStatus {
    depth_m: meters(depth),
    stretch_m: meters(depth - ropes.paid_out(bucket, hoist.drum.position)),
    aboard_kg: hoist.ore.aboard.get(bucket),
  }
}

fn production(state: State) -> Production {
  // The figures that the office gets always add up.
  claim result.loaded_kg == result.aboard_kg + result.delivered_kg + result.spilled_kg
  claim result.delivered_t.units == result.delivered_kg

  // They're the simulation's own.
  claim result.loaded_kg == state.hoist.ore.loaded
  claim result.delivered_kg == state.hoist.ore.delivered
  claim result.spilled_kg == state.hoist.ore.spilled
  claim result.cycles == state.logbook.cycles.total and result.trips == state.logbook.trips.total

  ore = state.hoist.ore
  Production {
    time_s: seconds(state.hoist.now),
    delivered_t: units.tons(ore.delivered),
    loaded_kg: ore.loaded,
    aboard_kg: ore.aboard.a + ore.aboard.b,
    delivered_kg: ore.delivered,
    spilled_kg: ore.spilled,
    cycles: state.logbook.cycles.total,
    last_cycle_s: state.logbook.cycles.latest().map(cycle => seconds(cycle.times.working)),
    mean_cycle_s: state.logbook.mean_cycle_time().map(seconds),
    trips: state.logbook.trips.total,
  }
}

fn stock_report(hoist: Hoist) -> StockReport {
  // The figures that the office gets agree with those in `production`, and are possible.
  claim result.fed_kg == result.pocket_kg + result.flask_kg + hoist.ore.loaded
  claim hoist.ore.delivered == result.bin_kg + result.drawn_kg
  claim 0 <= result.pocket_kg <= 200_000 and 0 <= result.bin_kg <= result.bin_size_kg

  // They're the simulation's own.
  claim result.pocket_kg == hoist.stocks.pocket and result.bin_kg == hoist.stocks.bin
  claim result.flask_kg == hoist.flask and result.bin_size_kg == hoist.stocks.bin_size

  StockReport {
    time_s: seconds(hoist.now),
    feed_tph: hoist.feed.rate,
    draw_tph: hoist.draw.rate,
    fed_kg: hoist.stocks.fed,
    pocket_kg: hoist.stocks.pocket,
    flask_kg: hoist.flask,
    bin_kg: hoist.stocks.bin,
    bin_size_kg: hoist.stocks.bin_size,
    drawn_kg: hoist.stocks.drawn,
  }
}

fn time_report(state: State) -> TimeReport {
  // The five parts add up to the time, and the waits are those of the cycles.
  claim result.time_s.units == state.hoist.now
  claim result.time_s.units
    == result.working_s.units
      + result.waiting_for_ore_s.units
      + result.waiting_for_room_s.units
      + result.idle_s.units
      + result.tripped_s.units
  claim result.waiting_for_ore_s.units == accounts.waits_for_ore(state.logbook)
  claim result.waiting_for_room_s.units == accounts.waits_for_room(state.logbook)

  times = state.logbook.times
  TimeReport {
    time_s: seconds(state.hoist.now),
    working_s: seconds(times.working),
    waiting_for_ore_s: seconds(times.waiting_for_ore),
    waiting_for_room_s: seconds(times.waiting_for_room),
    idle_s: seconds(times.idle),
    tripped_s: seconds(times.tripped),
  }
}

fn cycle_page(history: History<Cycle>, after: Size) -> CyclePage {
  // Each cycle on the page is reported as it was logged.
  claim result.total == history.total
  claim result.cycles.size == history.page(after).size
  claim every i, (number, cycle) in history.page(after) {
    result.cycles[i].number == number and reports_cycle(result.cycles[i], cycle)
  }

  cycles = history.page(after).map(((number, cycle)) => CycleReport {
    number,
    bucket: cycle.bucket.name,
    ended_s: seconds(cycle.counted_until),
    cycle_s: seconds(cycle.times.working),
    wind_s: seconds(cycle.winding_time),
    delay_s: seconds(cycle.times.delay()),
    waiting_for_ore_s: seconds(cycle.times.waiting_for_ore),
    waiting_for_room_s: seconds(cycle.times.waiting_for_room),
    top_speed_mps: meters_per_second(cycle.top_speed),
    weighed_kg: cycle.weighed,
    delivered_kg: cycle.delivered,
    spilled_kg: cycle.weighed - cycle.delivered,
  })

  CyclePage { total: history.total, cycles }
}

fn trip_page(history: History<Trip>, after: Size) -> TripPage {
  // Each stop on the page is reported as it was logged.
  claim result.total == history.total
  claim result.trips.size == history.page(after).size
  claim every i, (number, trip) in history.page(after) {
    result.trips[i].number == number and reports_trip(result.trips[i], trip)
  }

  trips = history.page(after).map(((number, trip)) => TripReport {
    number,
    time_s: seconds(trip.at),
    cause: trip.cause,
    a_depth_m: meters(trip.depth_a),
    b_depth_m: meters(trip.depth_b),
    speed_mps: meters_per_second(trip.speed),
  })

  TripPage { total: history.total, trips }
}

fn limit(depth: Int) -> Limit {
  Limit { depth_m: meters(depth), limit_mps: meters_per_second(shaft.speed_limit(depth)) }
}

// ## What the claims ask of a report

// Times are in tenths of a second, which are ticks.
spec fn reports_cycle(report: CycleReport, cycle: Cycle) -> Bool {
  report.bucket == cycle.bucket.name
    and report.ended_s.units == cycle.counted_until
    and report.cycle_s.units == cycle.times.working
    and report.wind_s.units == cycle.winding_time
    and report.cycle_s.units + report.delay_s.units == cycle.duration()
    and report.waiting_for_ore_s.units == cycle.times.waiting_for_ore
    and report.waiting_for_room_s.units == cycle.times.waiting_for_room
    and reports_speed(report.top_speed_mps, cycle.top_speed)
    and report.weighed_kg == cycle.weighed
    and report.delivered_kg == cycle.delivered
    and report.delivered_kg + report.spilled_kg == report.weighed_kg
}

// Depths are in whole millimeters.
spec fn reports_trip(report: TripReport, trip: Trip) -> Bool {
  report.cause == trip.cause
    and report.time_s.units == trip.at
    and report.a_depth_m.units == trip.depth_a / 1000
    and report.b_depth_m.units == trip.depth_b / 1000
    and reports_speed(report.speed_mps, trip.speed)
}

// A speed is given to the nearest millimeter a second, which is 100 micrometers a tick.
spec fn reports_speed(reported: MetersPerSecond, speed: Int) -> Bool {
  (reported.units * 100 - speed).abs() <= 50
}
