// Watches the hoist, and records its cycles, its emergency stops and where its time goes.
import shared_state { Visitor }
import ./accounts
import ./drum { Cause }
import ./history { History }
import ./hoist { Activity, Hoist }
import ./ore { Bucket }

// Ticks, by what the hoist was doing before each. There's one for the whole run, and one for each
// cycle.
pub data Times {
  working: Int = 0,
  waiting_for_ore: Int = 0,
  waiting_for_room: Int = 0,
  idle: Int = 0,
  tripped: Int = 0,
}

pub fn Times.delay(self) -> Int { @waiting_for_ore + @waiting_for_room + @idle + @tripped }

pub spec fn Times.total(self) -> Int {
  @working + @waiting_for_ore + @waiting_for_room + @idle + @tripped
}

// One load's journey. Its time runs from when the bucket is ready to leave the station until its
// partner is, so cycles follow each other with no gap.
pub data Cycle {
  bucket: Bucket,
  weighed: Int,
  counted_until: Int,  // when it ended, or the present time while it's under way
  delivered: Int = 0,
  times: Times = Times {},
  winding_time: Int = 0,  // the part of the working time in which the brake was off
  top_speed: Int = 0,
}

pub spec fn Cycle.duration(self) -> Int { @times.total() }

pub spec fn Cycle.began_at(self) -> Int { @counted_until - @duration() }

spec fn Cycle.has_possible_times(self) -> Bool {
  0 <= @winding_time <= @times.working
    and @times.waiting_for_ore >= 0
    and @times.waiting_for_room >= 0
    and @times.idle >= 0
    and @times.tripped >= 0
}

// How things stood when the brake tripped.
pub data Trip { cause: Cause, at: Int, depth_a: Int, depth_b: Int, speed: Int }

pub type Logbook {
  pub readonly cycles: History<Cycle> = History(),
  pub readonly trips: History<Trip> = History(),
  pub readonly times: Times = Times {},
  total_working_time: Int = 0,
  pub readonly current: Cycle? = none,  // There's none until the first bucket has been loaded.
}
  claim @total_working_time == @cycles.entries.sum(cycle => cycle.times.working)
  claim every cycle in @cycles.entries { cycle.has_possible_times() }
  claim if @current is some(cycle) { cycle.has_possible_times() }

pub fn Logbook.new() -> Logbook { Logbook {} }

pub fn Logbook.visit_tables(edit self, edit visitor: Visitor) {
  @cycles.visit(edit visitor)
  @trips.visit(edit visitor)
}

pub fn Logbook.mean_cycle_time(self) -> Int? {
  claim match result {
    some(mean) => mean == @cycles.entries.sum(cycle => cycle.times.working) / @cycles.entries.size
    none => @cycles.entries.size == 0
  }

  if @cycles.total == 0 { none } else { @total_working_time / @cycles.total }
}

// Call this after anything that changes the hoist.
pub fn Logbook.record_trip(edit self, before: Hoist, after: Hoist) {
  if before.drum.trip_cause() is none and after.drum.trip_cause() is some(cause) {
    @trips.add(Trip {
      cause,
      at: after.now,
      depth_a: after.depth(:a),
      depth_b: after.depth(:b),
      speed: after.drum.speed,
    })
  }
}

// Call this after each tick.
pub fn Logbook.record_tick(edit self, before: Hoist, after: Hoist) {
  proved require @current is not none
    or before.activity() is not :waiting_for_room | :waiting_for_ore
  proved require if @current is some(cycle) {
    cycle.counted_until + 1 == after.now and cycle.bucket != before.next_to_load
  }

  claim if accounts.waits_add_up(old self) { accounts.waits_add_up(self) }
  claim if accounts.cycles_follow_on(old self) { accounts.cycles_follow_on(self) }

  @times.add_tick(before.activity())
  if edit @current is some(cycle) { cycle.add_tick(before, after) }
  if before.stage is :loading and after.stage is not :loading {
    if @current is some(finished) {
      @total_working_time += finished.times.working
      @cycles.add(finished)
    }

    @current = Cycle {
      bucket: before.next_to_load,
      weighed: before.weighed,
      counted_until: after.now,
    }
  }
}

fn Cycle.add_tick(edit self, before: Hoist, after: Hoist) {
  @times.add_tick(before.activity())
  if before.drum.brake is :released { @winding_time += 1 }
  @delivered += after.ore.delivered - before.ore.delivered
  @top_speed = max(@top_speed, after.drum.speed.abs())
  @counted_until = after.now
}

fn Times.add_tick(edit self, activity: Activity) {
  match activity {
    :weighing | :proving | :winding | :loading | :stopping => @working += 1
    :waiting_for_ore => @waiting_for_ore += 1
    :waiting_for_room => @waiting_for_room += 1
    :idle => @idle += 1
    :tripped => @tripped += 1
  }
}
