// What it means for the logbook to agree with the hoist. State claims each of these, so
// they hold after any commands and faults, and cover cycles that are too old to be listed.
import ./hoist { Hoist }
import ./logbook { Cycle, Logbook }

// ## Ore

// Each of the hoist's totals is that of the finished cycles, plus that of the two loads in hand:
// the one that has left the station, and the one that's being poured.
pub spec fn ore_adds_up(hoist: Hoist, logbook: Logbook) -> Bool {
  finished = logbook.cycles.entries
  loaded = (logbook.current?.weighed else 0) + hoist.poured()
  delivered = logbook.current?.delivered else 0
  spilled = loaded - delivered - hoist.ore.aboard.a - hoist.ore.aboard.b
  hoist.ore.loaded == finished.sum(cycle => cycle.weighed) + loaded
    and hoist.ore.delivered == finished.sum(cycle => cycle.delivered) + delivered
    and hoist.ore.spilled == finished.sum(cycle => cycle.weighed - cycle.delivered) + spilled
}

pub proof fn spillage_is_the_rest(cycles: [Cycle]) {
  claim cycles.sum(cycle => cycle.weighed - cycle.delivered)
    == cycles.sum(cycle => cycle.weighed) - cycles.sum(cycle => cycle.delivered)
}

// No cycle is credited with more than its own load, which would make its spillage negative.
pub spec fn loads_are_possible(hoist: Hoist, logbook: Logbook) -> Bool {
  next_to_tip = hoist.next_to_load.partner()
  aboard = hoist.ore.aboard.get(next_to_tip)
  current = logbook.current else return aboard == 0 and logbook.cycles.total == 0
  current.bucket == next_to_tip
    and 0 <= current.delivered <= current.weighed - aboard
    and every cycle in logbook.cycles.entries { 0 <= cycle.delivered <= cycle.weighed }
}

// ## Time

// Since the first cycle began, every tick has been counted once, as work or as delay.
pub spec fn time_adds_up(hoist: Hoist, logbook: Logbook) -> Bool {
  finished = logbook.cycles.entries
  current = logbook.current else return finished.size == 0
  first = finished.first() else current
  current.counted_until == hoist.now
    and hoist.now - first.began_at() == finished.sum(cycle => cycle.duration()) + current.duration()
}

// Since the server started, every tick has been counted under one heading.
pub spec fn times_cover_the_run(hoist: Hoist, logbook: Logbook) -> Bool {
  hoist.now == logbook.times.total()
}

// Every wait belongs to a cycle.
pub spec fn waits_add_up(logbook: Logbook) -> Bool {
  logbook.times.waiting_for_ore == waits_for_ore(logbook)
    and logbook.times.waiting_for_room == waits_for_room(logbook)
}

pub spec fn waits_for_ore(logbook: Logbook) -> Int {
  finished = logbook.cycles.entries
  finished.sum(cycle => cycle.times.waiting_for_ore)
    + (logbook.current?.times.waiting_for_ore else 0)
}

pub spec fn waits_for_room(logbook: Logbook) -> Int {
  finished = logbook.cycles.entries
  finished.sum(cycle => cycle.times.waiting_for_room)
    + (logbook.current?.times.waiting_for_room else 0)
}

// The buckets take turns, and each cycle begins as the one before it ends.
pub spec fn cycles_follow_on(logbook: Logbook) -> Bool {
  finished = logbook.cycles.entries
  current = logbook.current else return finished.size == 0
  last = finished.last() else return true
  follows(last, current) and every i in 1..finished.size { follows(finished[i - 1], finished[i]) }
}

spec fn follows(earlier: Cycle, later: Cycle) -> Bool {
  later.bucket != earlier.bucket and later.began_at() == earlier.counted_until
}
