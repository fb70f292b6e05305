import ./hoist { Command }
import ./units { second }

// ## Every field, as it's written

fn state_after(requests: [Str]) -> State {
  var simulation = State(1)
  for request in requests {
    match protocol.parse(request) else panic("a request is blank") {
      :command(command) => simulation.obey(command)
      :advance(step) => simulation.advance(step)
      :query(_) => panic("a query changes nothing")
    }
  }

  simulation
}

// Each of the first two cycles is held up by an emergency stop, the first of them for 30 s.
fn after_two_stops() -> State {
  state_after([
    "start",
    "advance 60",
    "estop",
    "advance 30",
    "reset",
    "start",
    "advance 140",
    "fault stuck_drive on",
    "advance 100",
    "fault stuck_drive off",
    "reset",
    "start",
    "advance 60",
  ])
}

test "a new hoist reports null or nothing for what hasn't happened yet" {
  expect answer(State(1), :status)
    == `{"time_s":0.0,"state":"idle","trip":null,`
      + `"brake_released":false,"a":{"depth_m":1200.000,"stretch_m":0.000,"aboard_kg":0},`
      + `"b":{"depth_m":0.000,"stretch_m":0.000,"aboard_kg":0},"speed_mps":0.000,`
      + `"depth_limit_mps":1.000,"heat_limit_mps":12.000,"motor_c":30.0,"motor_force_n":0,`
      + `"imbalance_n":94176,"counter_m":1200.000,"counter_error_m":0.000,"last_marker":null,`
      + `"load_setting_kg":12000,"weighed_kg":0,"faults":[]}`
  expect answer(State(1), :production)
    == `{"time_s":0.0,"delivered_t":0.000,"loaded_kg":0,`
      + `"aboard_kg":0,"delivered_kg":0,"spilled_kg":0,"cycles":0,"last_cycle_s":null,`
      + `"mean_cycle_s":null,"trips":0}`
  expect answer(State(1), :cycles(0)) == `{"total":0,"cycles":[]}`
  expect answer(State(1), :trips(0)) == `{"total":0,"trips":[]}`
}

// By hand, A would hang empty at 1,200 - 367.975 = 832.025 m. Its stretch is 12,111 kg * 9.81 *
// 882 m / 130 MN = 0.806 m, and the imbalance is (12,111 kg + 464 m * 8 kg/m) * 9.81 = 155,223 N.
test "the status in mid-shaft" {
  expect answer(state_after(["start", "advance 60"]), :status)
    == `{"time_s":60.0,"state":"winding","trip":null,"brake_released":true,`
      + `"a":{"depth_m":832.830,"stretch_m":0.806,"aboard_kg":12111},`
      + `"b":{"depth_m":367.975,"stretch_m":0.000,"aboard_kg":0},"speed_mps":-11.990,`
      + `"depth_limit_mps":12.000,"heat_limit_mps":12.000,"motor_c":36.1,"motor_force_n":-155418,`
      + `"imbalance_n":155223,"counter_m":832.036,"counter_error_m":0.012,`
      + `"last_marker":{"depth_m":850.000,"correction_m":-0.179},`
      + `"load_setting_kg":12000,"weighed_kg":11912,"faults":[]}`
}

// The brake tripped at 264.9 s, and has taken 3 m/s from the speed since. The depth limit is
// sqrt(1 + 1.4 * (14.712 - 2)) m/s, since A is 14.712 m from the station.
test "the status during an emergency stop" {
  requests = ["start", "advance 200", "fault stuck_drive on", "load 9000", "advance 65.9"]
  expect answer(state_after(requests), :status)
    == `{"time_s":265.9,"state":"tripped","trip":"too_fast_to_stop","brake_released":false,`
      + `"a":{"depth_m":1185.288,"stretch_m":0.000,"aboard_kg":0},`
      + `"b":{"depth_m":14.769,"stretch_m":0.057,"aboard_kg":11871},"speed_mps":8.990,`
      + `"depth_limit_mps":4.335,"heat_limit_mps":12.000,"motor_c":49.6,"motor_force_n":0,`
      + `"imbalance_n":-24593,"counter_m":1185.371,"counter_error_m":0.082,`
      + `"last_marker":{"depth_m":1100.000,"correction_m":-0.245},`
      + `"load_setting_kg":9000,"weighed_kg":11994,"faults":["stuck_drive"]}`
}

// The second cycle's times fill the gap since the first: 127.1 + 27.8 = 345.2 - 190.3.
test "the reports after two emergency stops" {
  simulation = after_two_stops()
  expect answer(simulation, :production)
    == `{"time_s":390.0,"delivered_t":23.982,`
      + `"loaded_kg":36052,"aboard_kg":11946,"delivered_kg":23982,"spilled_kg":124,"cycles":2,`
      + `"last_cycle_s":127.1,"mean_cycle_s":136.0,"trips":2}`
  expect answer(simulation, :cycles(0))
    == `{"total":2,"cycles":[`
      + `{"number":1,"bucket":"a","ended_s":190.3,"cycle_s":144.9,"wind_s":128.5,"delay_s":30.0,`
      + `"waiting_for_ore_s":0.0,"waiting_for_room_s":0.0,`
      + `"top_speed_mps":11.990,"weighed_kg":12146,"delivered_kg":12111,"spilled_kg":35},`
      + `{"number":2,"bucket":"b","ended_s":345.2,"cycle_s":127.1,"wind_s":112.1,"delay_s":27.8,`
      + `"waiting_for_ore_s":0.0,"waiting_for_room_s":0.0,`
      + `"top_speed_mps":11.990,"weighed_kg":11912,"delivered_kg":11871,"spilled_kg":41}]}`
  expect answer(simulation, :trips(0))
    == `{"total":2,"trips":[`
      + `{"number":1,"time_s":60.0,"cause":"operator",`
      + `"a_depth_m":832.830,"b_depth_m":367.975,"speed_mps":-11.990},`
      + `{"number":2,"time_s":302.2,"cause":"too_fast_to_stop",`
      + `"a_depth_m":1174.945,"b_depth_m":25.121,"speed_mps":11.990}]}`
}

// ## The lists, against a plain model

// Polls `status` after every command and every tick, and keeps its own lists from that alone.
type Office {
  last: Status,
  current: CycleReport? = none,
  cycles: List<CycleReport> = [],
  trips: List<TripReport> = [],
}

fn Office.poll(edit self, now: Status) {
  if @last.trip is none and now.trip is some(cause) {
    @trips.push(TripReport {
      number: @trips.size + 1,
      time_s: now.time_s,
      cause,
      a_depth_m: now.a.depth_m,
      b_depth_m: now.b.depth_m,
      speed_mps: now.speed_mps,
    })
  }

  if edit @current is some(cycle) { cycle.follow(@last, now) }
  if @last.state == "loading" and now.state is "weighing" | "waiting_for_ore" | "waiting_for_room" {
    if @current is some(finished) { @cycles.push(finished) }
    @current = cycle_leaving(now, number: @cycles.size + 1)
  }

  @last = now
}

// The whole load counts as spilled until it's seen to arrive.
fn cycle_leaving(now: Status, number: Int) -> CycleReport {
  CycleReport {
    number,
    bucket: if now.a.depth_m > now.b.depth_m { "a" } else { "b" },
    ended_s: now.time_s,
    cycle_s: 0,
    wind_s: 0,
    delay_s: 0,
    waiting_for_ore_s: 0,
    waiting_for_room_s: 0,
    top_speed_mps: 0,
    weighed_kg: now.weighed_kg,
    delivered_kg: 0,
    spilled_kg: now.weighed_kg,
  }
}

fn CycleReport.follow(edit self, last: Status, now: Status) {
  elapsed = now.time_s - last.time_s
  is_delayed = last.state is "idle" | "tripped" | "waiting_for_ore" | "waiting_for_room"
  if is_delayed { @delay_s += elapsed } else { @cycle_s += elapsed }
  if last.state == "waiting_for_ore" { @waiting_for_ore_s += elapsed }
  if last.state == "waiting_for_room" { @waiting_for_room_s += elapsed }
  if last.brake_released { @wind_s += elapsed }
  @ended_s = now.time_s
  @top_speed_mps = max(@top_speed_mps, now.speed_mps.abs())

  (before, after) = if @bucket == "a" { (last.a, now.a) } else { (last.b, now.b) }
  if before.depth_m.abs() <= 2 {
    @delivered_kg += before.aboard_kg - after.aboard_kg
    @spilled_kg -= before.aboard_kg - after.aboard_kg
  }
}

fn Office.send(edit self, edit simulation: State, command: Command) {
  // A refusal is a fair answer to a command at a random time.
  simulation.obey(command) catch _ {}
  @poll(status(simulation.hoist))
}

fn Office.watch(edit self, edit simulation: State, ticks: Int) {
  for _ in 0..ticks {
    simulation.advance(1)
    @poll(status(simulation.hoist))
  }
}

type Pause = Int where 0 <= it <= 60 * second
type Interruptions = List<(Command, Pause)> where it.size <= 8

test "the cycles and the stops are those that a caller sees by polling" (
  seed: Int,
  interruptions: Interruptions,
) {
  var simulation = State(seed)
  var office = Office { last: status(simulation.hoist) }
  for (command, pause) in interruptions {
    office.send(edit simulation, command)
    office.watch(edit simulation, pause)

    // Without a restart, few runs would finish a cycle.
    for restart in [Command.reset, :start] { office.send(edit simulation, restart) }
    office.watch(edit simulation, 70 * second)
  }

  expect cycle_page(simulation.logbook.cycles, 0).cycles == office.cycles
  expect trip_page(simulation.logbook.trips, 0).trips == office.trips

  report = production(simulation)
  times = office.cycles.map(cycle => cycle.cycle_s)
  expect (report.cycles, report.trips) == (office.cycles.size, office.trips.size)
  expect report.last_cycle_s == times.last()
  if not times.is_empty() {
    expect report.mean_cycle_s == times.sum().div(times.size, :down)
  }
}

// The generated runs above are too short to empty the pocket or fill the bin.
test "a cycle that's held up in every way is the one that a caller sees by polling" {
  var simulation = State(1)
  var office = Office { last: status(simulation.hoist) }
  steps: List<(Command, Int)> = [
    (:set_draw(0), 0),
    (:start, 1000),
    (:set_feed(0), 2600),
    (:emergency_stop, 10),
    (:reset, 20),
    (:start, 5),
    (:set_draw(none), 40),
    (:set_feed(1000), 400),
  ]
  for (command, pause) in steps {
    office.send(edit simulation, command)
    office.watch(edit simulation, pause * second)
  }

  expect cycle_page(simulation.logbook.cycles, 0).cycles == office.cycles
  held = office.cycles[24]
  expect held.waiting_for_ore_s > 40 and held.waiting_for_room_s == 106.1
  expect held.delay_s == held.waiting_for_ore_s + held.waiting_for_room_s + 30
}

// ## The stocks and the times, against a plain model

// Works out both reports from the commands, `status` and `production`.
type Storekeeper {
  stocks: StockReport,
  times: TimeReport,

  // The sum of each rate over all ticks so far, which is in 36ths of a kilogram.
  feed_offered: Int = 0,
  draw_asked: Int = 0,

  // The bucket whose load has set off for the bin, until it has been tipped.
  on_its_way: Bucket?,
}

// It takes over from the reports as they stand.
fn Storekeeper.new(simulation: State, on_its_way: Bucket? = none) -> Storekeeper {
  Storekeeper { stocks: stock_report(simulation.hoist), times: time_report(simulation), on_its_way }
}

fn Storekeeper.watch_tick(edit self, edit simulation: State) {
  shown = status(simulation.hoist)
  if shown.state is "weighing" | "waiting_for_ore" | "waiting_for_room" {
    expect shown.state == @state_at_station(shown)
  }

  before = production(simulation)
  simulation.advance(1)
  after = production(simulation)
  now = status(simulation.hoist)
  if shown.state == "weighing" {
    @on_its_way = if shown.a.depth_m > shown.b.depth_m { :a } else { :b }
  }

  if @kg_on_its_way(now) == 0 { @on_its_way = none }

  weighed = if shown.state == "weighing" { now.weighed_kg } else { 0 }
  @stocks.time_s += 0.1
  @stocks.pocket_kg -= weighed
  @stocks.flask_kg += weighed - (after.loaded_kg - before.loaded_kg)
  @stocks.bin_kg += after.delivered_kg - before.delivered_kg
  @feed_and_draw()
  @count_time(shown.state)
}

fn Storekeeper.state_at_station(self, shown: Status) -> Text {
  lower = if shown.a.depth_m > shown.b.depth_m { shown.a } else { shown.b }
  if @stocks.bin_kg + lower.aboard_kg > @stocks.bin_size_kg { return "waiting_for_room" }
  if @stocks.pocket_kg < shown.load_setting_kg { "waiting_for_ore" } else { "weighing" }
}

fn Storekeeper.kg_on_its_way(self, shown: Status) -> Int {
  bucket = @on_its_way else return 0
  if bucket is :a { shown.a.aboard_kg } else { shown.b.aboard_kg }
}

fn Storekeeper.feed_and_draw(edit self) {
  fed = share_of(@stocks.feed_tph, edit @feed_offered, most: 200_000 - @stocks.pocket_kg)
  @stocks.fed_kg += fed
  @stocks.pocket_kg += fed

  drawn = share_of(@stocks.draw_tph, edit @draw_asked, most: @stocks.bin_kg)
  @stocks.drawn_kg += drawn
  @stocks.bin_kg -= drawn
}

fn share_of(rate: TonsPerHour?, edit sum: Int, most: Int) -> Int {
  whole_before = sum / 36
  sum += rate else return most
  min(sum / 36 - whole_before, most)
}

fn Storekeeper.count_time(edit self, shown: Str) {
  @times.time_s += 0.1
  match shown {
    "waiting_for_ore" => @times.waiting_for_ore_s += 0.1
    "waiting_for_room" => @times.waiting_for_room_s += 0.1
    "idle" => @times.idle_s += 0.1
    "tripped" => @times.tripped_s += 0.1
    else => @times.working_s += 0.1
  }
}

fn Storekeeper.send_and_watch(edit self, edit simulation: State, command: Command, ticks: Int) {
  needed = @stocks.bin_kg + @kg_on_its_way(status(simulation.hoist))
  if command is :set_bin_size(size) and size >= needed { @stocks.bin_size_kg = size }

  // A refusal is a fair answer to a command at a random time.
  simulation.obey(command) catch _ {}
  if command is :set_feed(rate) { @stocks.feed_tph = rate }
  if command is :set_draw(rate) { @stocks.draw_tph = rate }
  for tick in 0..=ticks {
    if tick > 0 { @watch_tick(edit simulation) }
    expect stock_report(simulation.hoist) == @stocks
    expect time_report(simulation) == @times
  }
}

type Shift { feed: TonsPerHour, draw: TonsPerHour, command: Command, pause: Pause }
type Shifts = List<Shift> where it.size <= 5

test "the stocks, the times and the waits are those that a caller works out" (shifts: Shifts) {
  // In another 9 s, the hoist will be short of both ore and room.
  var simulation = state_after(["draw 0", "start", "advance 1000", "feed 0", "advance 2490"])
  var keeper = Storekeeper(simulation, on_its_way: simulation.hoist.next_to_load.partner())
  for shift in shifts {
    for command in [shift.command, :set_draw(shift.draw), :set_feed(shift.feed)] {
      keeper.send_and_watch(edit simulation, command, shift.pause)
    }

    keeper.send_and_watch(edit simulation, :reset, second)
    keeper.send_and_watch(edit simulation, :start, 70 * second)
  }
}

fn waiting_on_small_bin() -> State {
  state_after(["bin_size 100000", "draw 0", "start", "advance 1200"])
}

// Generated sizes seldom come near what's in the bin, so these are chosen relative to it.
type Margin = Int where -1000 <= it <= 30_000
type Resizings = List<(Margin, TonsPerHour, Pause)> where it.size <= 8

test "sizes that are close to what's in the bin give the stocks that a caller works out" (
  resizings: Resizings,
) {
  var simulation = waiting_on_small_bin()
  var keeper = Storekeeper(simulation)
  for (margin, draw, pause) in resizings {
    keeper.send_and_watch(edit simulation, :set_bin_size(keeper.stocks.bin_kg + margin), pause)
    keeper.send_and_watch(edit simulation, :set_draw(draw / 2), 20 * second)
  }
}

test "a bin that's shrunk as far as it can be at every tick of a cycle still takes the load" {
  var simulation = waiting_on_small_bin()
  var keeper = Storekeeper(simulation)
  keeper.send_and_watch(edit simulation, :set_draw(each(0, 100)), 0)
  keeper.send_and_watch(edit simulation, :set_bin_size(107_957), 1)
  for _ in 0..150 * second {
    least = keeper.stocks.bin_kg + keeper.kg_on_its_way(status(simulation.hoist))
    expect simulation.obey(:set_bin_size(least - 1)) fails :bin_too_full
    keeper.send_and_watch(edit simulation, :set_bin_size(least), 1)
  }

  expect simulation.hoist.ore.delivered == 107_957
}
