# Mine shaft hoist

This program simulates the hoist of a deep copper mine, so that a production office can try its software on realistic data. Callers poll and command it over TCP, and can make it fail in several ways.

Two buckets, A and B, hang from one drum in a shaft 1,200 m deep, so one rises as the other descends. At the bottom is the loading *station*, where the mine feeds ore into a *pocket*. Each load is weighed into a *flask*, and poured into a bucket. At the top is the *dump*, where the load is tipped into a *bin* that the mill draws from. The station and the dump are the two *landings*.

## Running it

Build the server, and start it:

    stet build
    tmp/main --listen 127.0.0.1:7400 --rate 0

Then, in bash in another terminal, hoist a load and cause an emergency stop. The comments show the replies.

    exec 3<>/dev/tcp/127.0.0.1/7400
    ask() { echo "$*" >&3; read -r reply <&3; echo "$reply"; }

    ask start
    # {"ok":true,"time_s":0.0}
    ask advance 200
    # {"ok":true,"time_s":200.0}
    ask production
    # {"time_s":200.0,"delivered_t":12.111,"loaded_kg":24058,"aboard_kg":11871,"delivered_kg":12111,"spilled_kg":76,"cycles":1,"last_cycle_s":137.6,"mean_cycle_s":137.6,"trips":0}
    ask stocks
    # {"time_s":200.0,"feed_tph":null,"draw_tph":null,"fed_kg":236052,"pocket_kg":200000,"flask_kg":11994,"bin_kg":0,"bin_size_kg":300000,"drawn_kg":12111}
    ask fault stuck_drive on
    # {"ok":true,"time_s":200.0}
    ask advance 100
    # {"ok":true,"time_s":300.0}
    ask trips
    # {"total":1,"trips":[{"number":1,"time_s":264.9,"cause":"too_fast_to_stop","a_depth_m":1174.948,"b_depth_m":25.118,"speed_mps":11.990}]}
    ask start
    # {"error":"tripped"}

`--rate` is the number of simulated seconds for each real one, up to 10,000. It's 1 by default, and at 0 time only moves on `advance`. `--seed` chooses the loads, the spillage and the drift of the position counter. At rate 0, the same seed and requests always give the same replies.

All callers share one hoist, and anyone who can reach the port can command it. Nothing is saved, so a restart begins again from zero.

## Requests

A request is a line of text, and its reply is a line of JSON. A blank line gets no reply. NOTES.md has the finer rules.

| Query | What it reports |
|-|-|
| `status` | The state, the buckets, the brake, the speed and its limits, the motor, the counter and any faults |
| `production` | The tons delivered, where every loaded kilogram is, and the last and mean cycle times |
| `stocks` | The rates of feed and draw (null if unlimited), the bin's size, and the ore that has been fed, is in the pocket, flask or bin, or has been drawn |
| `times` | How much of the time was spent working, waiting for ore, waiting for room, idle and tripped |
| `cycles [N]` | Up to 100 cycles, after number N if it's given. A cycle is one load's journey, and the latest 100,000 are kept |
| `trips [N]` | The same for emergency stops, each with its cause, depths and speed |
| `limit DEPTH` | The speed limit at a depth, from -8 to 1210 m |

| Command | What it does |
|-|-|
| `start` | Hoists load after load, carrying on from wherever it stopped |
| `stop` | Slows gently and sets the brake, or pauses loading |
| `estop` | Trips an emergency stop |
| `reset` | Clears an emergency stop, and leaves the hoist idle |
| `load KG` | Sets the weight of the loads that haven't been weighed yet, from 1 to 14000. It starts at 12000 |
| `feed RATE` | Sets how fast the mine fills the 200-ton pocket, in whole tons an hour from 0 to 1000, or `unlimited`, as it starts |
| `draw RATE` | Does the same for how fast the mill empties the bin |
| `bin_size KG` | Sets how much the bin holds, from 20000 to 2000000. It starts at 300000 |
| `fault NAME on`, `fault NAME off` | Causes a failure, or repairs it. The names are under "Emergency stops" |
| `advance SECONDS` | Moves time on at once, by up to 3600 s, in ticks of 0.1 s |

### Reading a reply

A field's name ends with its unit. Times are simulated seconds since the server started, and depths are below the dump. A positive speed or force lowers bucket A.

- `state` is `idle`, `weighing`, `proving` (the motor is pulling against the brake), `winding`, `loading`, `stopping`, `tripped`, or one of two waits.
- Instead of weighing, the hoist is `waiting_for_room` if the bin can't take all that's aboard the bucket at the station. Otherwise it's `waiting_for_ore` if the pocket has less than the load setting. It carries on by itself once it has both.
- `counter_m` is where the counter thinks that bucket A would hang if it were empty, and `counter_error_m` is how wrong that is.
- `weighed_kg` in `status` is the latest load to be weighed, and `flask_kg` is the part of it that hasn't been poured.
- `fed_kg` includes the 200,000 kg that fill the pocket at the start.
- A cycle's `cycle_s` is its working time, of which `wind_s` had the brake off. Its `delay_s` is the time spent idle, tripped or in either wait.

### Errors

A refusal looks like `{"error":"tripped"}`, and changes nothing.

| Error | When it's sent |
|-|-|
| `tripped` | A `start` came during an emergency stop |
| `still_moving` | A `reset` came before a standstill. A standstill is exact, so this may happen for one tick while `speed_mps` shows 0.000 |
| `motor_too_hot` | A `reset` came before an overheated motor had cooled to 130.0 °C, whatever caused the stop |
| `bin_too_full` | A `bin_size` is less than the ore that's in the bin or on its way there. A load is on its way from when the next one is weighed until it has all been tipped |
| `bad_argument` | An argument isn't allowed, or a known word has too few or too many after it |

The server closes the connection after any of these four:

| Error | When it's sent |
|-|-|
| `unknown_request` | The line isn't a request |
| `line_too_long` | The line has over 256 bytes, even if it's blank |
| `unfinished_line` | A line that isn't blank had no newline when its caller closed the sending side, or after 30 s. It isn't run |
| `server_full` | There's no room for another caller, so its request isn't run, even if it's `estop` |

### Emergency stops

| Cause | What it means | How to see it |
|-|-|-|
| `too_fast_to_stop` | A bucket is too fast for the shaft that remains | `fault stuck_drive on` |
| `overspeed` | The speed is over 13.2 m/s | `fault runaway_drive on`, in mid-shaft |
| `overwind` | A bucket has gone 2 m past the dump | `fault stuck_drive on`, while creeping |
| `torque_not_proved` | The motor couldn't hold the imbalance within 8 s | `fault weak_motor on`, at a landing |
| `torque_lost` | The motor can no longer hold the imbalance | `fault weak_motor on`, early in a wind |
| `marker_mismatch` | The counter was over 2 m out at a marker in the shaft | `fault slipping_counter on` |
| `off_landing` | A wind ended with the lower bucket over 0.75 m from the station, or where its load would take it that far | `fault slipping_counter on`, in a wind's last 10 m |
| `motor_overheated` | The motor reached 155 °C | `fault failed_fan on` |
| `operator` | A caller asked | `estop` |

One more fault, `sticky_gate`, overfills the buckets so that ore is spilled.

## What's proved

The compiler proves these for any seed, commands and faults.

- **The brake** releases only while the motor is holding the imbalance. A bucket that's too fast to stop trips an emergency stop, and none ever passes either end of the shaft or is stopped dead.
- **An emergency stop** is never refused by the hoist, and brings it to rest. It keeps its cause until a `reset` at a standstill, which only an overheated motor can prevent. An overheated motor keeps the hoist tripped.
- **No ore goes missing.** Every kilogram is counted from the pocket to the mill, and `production` and `stocks` give those counts. Neither the pocket nor the bin is overfilled or overdrawn, and all that's tipped is delivered.
- **Ore is poured and tipped** only with the brake set and both buckets within reach of their landings. Only a sticky gate weighs out more than a bucket holds.
- **The hoist waits,** and refuses a size that's too small for the bin's ore, exactly when this page says. The bin has the last size that was accepted. Time alone never restarts an idle or tripped hoist.
- **The records add up.** Each emergency stop is logged once, with its cause. The cycles account for all the ore, and all the time since the first began, and the parts of `times` add up to the whole. `cycles` and `trips` list what was logged, in order and unchanged.
- **A command** that the hoist refuses changes nothing, and none but `advance` moves a bucket or any ore.

## What's only tested

- The proofs take the formulas for imbalance, rope stretch and heat as given.
- Only tests show that a healthy hoist delivers its ore, keeps to its speed limits and doesn't trip by itself.
- Only tests show that each failure trips for the right cause, and that the hoist can then be put back to work.
- The effects of `start`, `stop`, `load`, `feed`, `draw` and `fault` are tested, and so are the rates at which ore flows.
- Which time counts as work or as delay, and a cycle's top speed, are compared with simple models that poll at every tick. The replies' other fields, and all of their names, are compared with samples.
- All that's around the simulation is tested, including the options, the seed, the clock, reading requests, sending replies, and callers that act together.

That numbers such as the totals fit in 64 bits is checked as the program runs.

## The code

Start at src/hoist.stet, which runs the cycle. The brake and its governor are in src/drum.stet. src/ore.stet counts the ore that has been poured, and src/stocks.stet has the pocket and the bin. src/logbook.stet keeps the records, and src/accounts.stet says how they have to add up. src/talk.stet handles a connection, and src/state.stet runs the clock.

To check a change, run `stet prove --thorough` and `stet test --thorough --scripts`.
