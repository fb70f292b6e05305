# Mine shaft hoist

A simulated hoist for a copper mine, which callers poll and command over TCP. Two buckets hang from one drum in a shaft 1,200 m deep, so one rises with its ore as the other descends. The hoist weighs each load, allows for rope stretch at the loading station, corrects its drifting position counter at shaft markers, and slows as its motor warms. It waits when the mine has no ore for it, or the mill has left no room.

## Running it

    stet build
    tmp/main --listen 127.0.0.1:7400 --rate 0

`--rate` is the number of simulated seconds for each real one, up to 10,000. It's 1 by default, and at 0 time only moves on `advance`. `--seed` chooses the loads, the spillage and the drift. At rate 0, the same seed and requests always give the same replies. Nothing is saved, and there's no sign-in.

Then, in bash:

    exec 3<>/dev/tcp/127.0.0.1/7400
    ask() { echo "$*" >&3; read -r reply <&3; echo "$reply"; }

    ask start
    # {"ok":true,"time_s":0.0}
    ask advance 200
    # {"ok":true,"time_s":200.0}
    ask production
    # {"time_s":200.0,"delivered_t":12.111,"loaded_kg":24058,"aboard_kg":11871,"delivered_kg":12111,"spilled_kg":76,"cycles":1,"last_cycle_s":137.6,"mean_cycle_s":137.6,"trips":0}
    ask stocks
    # {"time_s":200.0,"feed_tph":null,"draw_tph":null,"fed_kg":236052,"pocket_kg":200000,"flask_kg":11994,"bin_kg":0,"bin_size_kg":300000,"drawn_kg":12111}
    ask fault stuck_drive on
    # {"ok":true,"time_s":200.0}
    ask advance 100
    # {"ok":true,"time_s":300.0}
    ask trips
    # {"total":1,"trips":[{"number":1,"time_s":264.9,"cause":"too_fast_to_stop","a_depth_m":1174.948,"b_depth_m":25.118,"speed_mps":11.990}]}
    ask start
    # {"error":"tripped"}

## The protocol

A request is a line of up to 256 bytes, and its reply is a line of JSON. All callers share one hoist.

| Query | Reports |
|-|-|
| `status` | The buckets, the brake, the speed and its limits, the motor, the counter and any faults |
| `production` | Tons delivered, where every kilogram is, and the last and mean cycle times |
| `stocks` | The rates of feed and draw (null if unlimited), the size of the bin, and the ore that's been fed, is in the pocket, the flask or the bin, or has been drawn |
| `times` | The time since the server started, split into `working_s`, `waiting_for_ore_s`, `waiting_for_room_s`, `idle_s` and `tripped_s` |
| `cycles [N]` | Up to 100 cycles, after number N if it's given, each with its times and its load |
| `trips [N]` | Likewise for emergency stops, each with its cause, depths and speed |
| `limit DEPTH` | The speed limit at a depth, from -8 to 1210 m |

| Command | Does |
|-|-|
| `start` | Hoists load after load, carrying on from wherever it stopped. Refused with `tripped` |
| `stop` | Slows gently and sets the brake, or pauses loading |
| `estop` | Trips an emergency stop |
| `reset` | Clears an emergency stop, and leaves the hoist idle. Refused with `still_moving` or `motor_too_hot`. A standstill is exact, so it may get `still_moving` for one tick while `speed_mps` shows 0.000 |
| `load KG` | Sets the weight of the loads that haven't been weighed yet, from 1 to 14000. It starts at 12000 |
| `feed RATE` | Sets how fast the mine fills the station's 200-ton pocket, in whole tons an hour from 0 to 1000, or `unlimited`, as it starts |
| `draw RATE` | Likewise for how fast the mill empties the dump's bin |
| `bin_size KG` | Sets how much the bin holds, from 20000 to 2000000. It starts at 300000. Refused with `bin_too_full` if that wouldn't hold the ore that's in the bin, and any load that's on its way there |
| `fault NAME on`, `fault NAME off` | Causes a failure, or repairs it |
| `advance SECONDS` | Moves time on at once, by up to 3600 s, in steps of 0.1 |

A refusal is `{"error":"…"}`, and changes nothing. An argument that isn't allowed gets `bad_argument`, and so does a known word with too few or too many after it. A blank line is ignored, with no reply. A line with no newline is never run. Unless it's blank, it gets `unfinished_line` when its caller closes the sending side, or after 30 s. The server closes the connection after `unfinished_line`, `unknown_request`, `line_too_long` and `server_full`.

A field's name ends with its unit. Times are simulated seconds since the server started, and depths are below the dump. A positive speed or force lowers bucket A. In `status`:
- `state` is `idle`, `waiting_for_room` (the bin can't take the load that's aboard), `waiting_for_ore` (the pocket has less than the load setting), `weighing`, `proving` (the motor is pulling against the brake), `winding`, `loading`, `stopping` or `tripped`.
- `counter_m` is where the counter thinks that bucket A would hang if it were empty, and `counter_error_m` is how wrong that is.
- `weighed_kg` is the load that's waiting at the station or being poured. Once it's poured, it's shown until the next is weighed.

In `stocks`, `fed_kg` includes the 200,000 that the pocket starts with, and `flask_kg` has been weighed but not yet poured. In `cycles`, `waiting_for_ore_s` and `waiting_for_room_s` are parts of `delay_s`.

| Cause of a stop | Meaning | To see it |
|-|-|-|
| `too_fast_to_stop` | A bucket is too fast for the shaft that remains | `fault stuck_drive on` |
| `overspeed` | The speed is over 13.2 m/s | `fault runaway_drive on`, in mid-shaft |
| `overwind` | A bucket has gone 2 m past the dump | `fault stuck_drive on`, while creeping |
| `torque_not_proved` | The motor couldn't hold the imbalance within 8 s | `fault weak_motor on`, at a landing |
| `torque_lost` | The motor can no longer hold the imbalance | `fault weak_motor on`, early in a wind |
| `marker_mismatch` | The counter was over 2 m out at a marker | `fault slipping_counter on` |
| `off_landing` | A wind ended with the lower bucket over 0.75 m from the station, or where its load would take it that far | `fault slipping_counter on`, in a wind's last 10 m |
| `motor_overheated` | The motor reached 155 °C | `fault failed_fan on` |
| `operator` | A caller asked | `estop` |

One more fault, `sticky_gate`, overfills the buckets so that ore is spilled.

## What's proved

These hold for any seed, commands and faults.

**The brake**
- It releases only while the motor is pulling against the imbalance, and harder than it.
- It's never off while a bucket is too fast to stop in the remaining shaft, which trips an emergency stop. Only an emergency stop applies it at over 2 cm/s.
- No bucket ever goes past the top or the bottom of the shaft, or is stopped dead: the speed changes by less than 1 m/s in a tick.
- An emergency stop slows the hoist at every tick until it's at rest. It keeps its cause until a `reset` at a standstill, which doesn't restart the hoist.
- The hoist never refuses an `estop` that reaches it. But a full server turns a new caller away, whatever it sends.
- A `reset` at a standstill clears a stop, unless the motor is overheated.
- No command but `advance` moves a bucket or any ore, and one that the hoist refuses changes nothing.
- The motor is overheated from when `motor_c` shows 155.0 or more until it shows 130.0 or less. The hoist is tripped for all of that time, whatever first stopped it, and `reset` gets `motor_too_hot` at no other time.
- `status` says truly whether the brake is off, and which cause is latched.

**Emergency stops**
- One is logged each time that the brake trips, and at no other time. It has the cause that the brake latched, and the time, depths and speed at the end of that tick or command.

**Ore and cycles**
- The kilograms loaded always equal those aboard, delivered and spilled, and `production` gives those totals. Ore is poured and tipped only at a standstill, with the brake set.
- Ore is poured and tipped only with the lower bucket within 0.75 m of the station, and its partner within 2 m of the dump. A stop for `off_landing` moves no ore, and happens only if the counter is over 4 cm out.
- No load that's weighed without `sticky_gate` is more than the 14,000 kg that a bucket holds.
- The finished cycles' kilograms, with those of the loads that are still under way, add up to the totals loaded, delivered and spilled. No cycle delivers more than was weighed for it.
- The buckets take turns, and each cycle begins as the one before it ends. The `cycle_s` and `delay_s` of all cycles, with the one under way, add up to the time since the first began. `wind_s` is never more than `cycle_s`.

**Stocks and waiting**
- Every kilogram fed is in the pocket, in the flask or loaded, and every kilogram delivered is in the bin or drawn. `stocks` gives those figures.
- Neither the pocket nor the bin ever has less than nothing or more than it holds. All that's tipped is delivered.
- The bin always has room for a load that's on its way there. A load is on its way from when the next one is weighed until it has all been tipped.
- `stocks` gives the size of bin that the hoist is going by, which is the last that was accepted. Setting it moves no ore and restarts no idle or tripped hoist. A size in range is refused if, and only if, it's less than the ore that's in the bin or on its way there.
- A hoist that's ready to weigh waits if the bin has no room for the load that's aboard, or else if the pocket has less than the load setting. It waits at no other time, and weighs within a tick (0.1 s) once it has both.
- While it waits, its brake is on, its motor is off, and it makes no random choices. Time alone never restarts an idle or tripped hoist, even if ore or room comes.
- The five parts of `times` add up to `time_s`. Each of its two waits equals that of all cycles, with the one under way. A cycle's waits together are never more than its `delay_s`.

**The lists**
- A stop or a cycle that has been logged is never changed. `trips` and `cycles` give a page of the latest 100,000, in order and with none left out, and each field is what was logged. Depths are given to the millimeter, and speeds to the millimeter a second.

### Where the proofs stop

These are only tested.
- **The physics.** The proofs take the formulas for imbalance, stretch and heat as given.
- **That a healthy hoist delivers its ore, keeps to its speed limits and never trips by itself.** It's proved only that the speed which the drive aims for is under the limits for the counted depth and for the motor. That a healthy counter ends each wind near enough to avoid `off_landing` is only tested. A caller can overheat a healthy motor, as NOTES.md explains.
- **What `start`, `stop`, `load`, `feed`, `draw` and `fault` do.** The rules above hold for them. But it isn't proved that `stop` stops the hoist, that a setting takes effect, or that none of them but `start` starts an idle hoist.
- **Which cause each failure trips for,** at what threshold, and that the hoist can then be put back to work.
- **That ore flows at the rates that were set,** at the end of every tick. One tick's share and its carried fraction are proved. `stocks` is compared with a model at every tick.
- **Which time counts as work, winding, waiting or another delay,** and a cycle's top speed. Both lists, and `times`, are compared with models that poll `status` at every tick.
- **The other fields of the replies,** and the names of all of them. Whole replies are compared with samples.
- **All that's around the simulation:** the options, that a seed repeats its run, the clock, reading requests and handing them to the hoist, sending replies, a full server, and callers that act together.

It's checked at run time, and not proved, that numbers such as the totals and the temperature fit in 64 bits.

## The code

Start at src/hoist.stet, which runs the cycle. The safety rules are in src/drum.stet, and the count of ore is in src/ore.stet. src/stocks.stet has the pocket and the bin, and src/flow.stet their rates. src/logbook.stet records the cycles, stops and times, and src/accounts.stet says how they have to add up. src/talk.stet handles a connection, and src/state.stet runs the clock.
