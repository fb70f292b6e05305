# Notes

## Rules that must always hold
1. The brake releases only after the motor has proved that it can hold the imbalance.
2. A bucket that's going too fast to stop in the remaining shaft trips an emergency stop, whatever the position counter says.
3. An emergency stop stays latched, with its first cause, until a caller resets it at a standstill.
4. No bucket ever hits the top or the bottom of the shaft.
5. Every kilogram loaded is counted as aboard, delivered or spilled.
6. A healthy hoist keeps to the speed limits for its depth and its motor's heat, and never trips by itself. A caller who overheats its motor by stopping and starting has earned the trip.
7. Every emergency stop is reported once, with its cause.
8. Every kilogram fed is in the pocket, in the flask or loaded, and every kilogram delivered is in the bin or drawn.
9. Neither the pocket nor the bin ever has less than nothing or more than it holds, and no ore is spilled for lack of room in the bin.
10. The five parts of `times` add up to `time_s`, and its waits equal those of all cycles, with the one under way.
11. `stocks` always gives the size of bin that the hoist is going by.
12. Setting the bin's size moves no ore.
13. No ore is ever poured or tipped with a bucket out of its landing's reach, and a hoist that has had no fault never trips for that.
14. No load that's weighed without `sticky_gate` is more than a bucket holds.
15. `reset` gets `motor_too_hot` only while `motor_c` is over 130.0.

## Other rules
- The hoist starts idle, cool and empty, with bucket A at the station. Time moves in ticks of 0.1 s. A ton is 1,000 kg.
- The shaft goes on for 8 m above the dump, and 10 m below the station.
- The speed limit is 1 m/s within 2 m of a landing, and rises to 12 m/s about 104 m from it. The drive keeps just under it. Breaking it isn't a trip by itself.
- The motor's limit falls from 12 m/s at 100 °C to 4 m/s at 140 °C. `motor_c` is rounded down to a tenth. An overheated motor refuses a reset even if the stop had another cause.
- `start` doesn't wait for a hot motor. Sending `stop` as soon as the brake releases, and `start` as soon as it sets, overheats a healthy one in about 40 minutes, or 26 with the largest load. After an hour's work it takes only 23 minutes, or 13.
- To release the brake, the motor has to show 110% of the imbalance, plus 10 kN.
- The emergency brake always gives 3 m/s², and never fails. The governor trips early, by counting on 2.5 m/s² and one more tick of the worst acceleration.
- Ropes stretch with their payload and their length, by 1.13 m for 12 tons at the station. They don't bounce.
- A load is within 3% of the setting, and `sticky_gate` adds a quarter to that. Without the fault, it's cut to the 14,000 kg that a bucket holds, and the rest stays in the pocket. Either way, it's cut to what the pocket has. It's weighed before its bucket descends, so a new setting may take a cycle to show.
- A wait changes none of a seed's loads. A load that's cut short may change the later ones, as a `load` command may.
- The station's pocket holds 200,000 kg and starts full, and weighing moves a whole load from it to the flask. The dump's bin holds 300,000 kg until a size is set, starts empty, and gets delivered ore but not spilled ore.
- A new `bin_size` counts at once, so it can begin or end a wait, and it lasts through any stop or reset. It's refused if it's less than what's in the bin plus what's still aboard of a load that's on its way. Exactly enough is enough, and what the mill might draw meanwhile isn't counted on.
- A load is on its way from when the next load is weighed until it has all been tipped, even if the hoist is stopped or tripped meanwhile. Before that, a size that leaves no room for it is accepted, and it waits at the station.
- `feed` fills the pocket and `draw` empties the bin at the end of every tick, after the hoist has acted and whatever its state. A tick's share is RATE/36 kg, or all that's possible if it's `unlimited`. What the pocket can't take, or the bin can't give, isn't counted or made up later.
- Whole kilograms flow. The fraction carries over, even if the pocket is full or the bin is empty, and across any change of rate, including a spell of `unlimited`.
- A hoist that would weigh is `waiting_for_room` if the bin can't take all that's aboard the bucket at the station, or else `waiting_for_ore` if the pocket has less than the load setting. Exactly enough is enough, and a new `load` counts at once.
- A waiting hoist has its brake set and its motor off, and carries on by itself. `stop` and `estop` act as if it were weighing. Ore or room never restarts an idle or tripped hoist.
- A bucket stops above the station by half of the stretch that its load will cause.
- About 0.3% of each load is spilled at the chute. So is whatever a sticky gate weighs out that doesn't fit in the bucket.
- The station's reach is 0.75 m, and the dump's is 2 m. When a wind ends, the lower bucket has to be in reach both empty and with its weighed load aboard (14,000 kg at most), or the hoist trips in that tick. After `reset` and `start`, it proves its motor, winds to the right place, and carries on with the same loads.
- A healthy counter drifts by up to 0.1%, differently in each cycle. It's corrected as bucket A passes 10, 100, 350, 600, 850, 1,100 and 1,190 m.
- A reset also puts the counter right and clears `last_marker`, but repairs no fault. It does nothing if the hoist hasn't tripped.
- A stuck or runaway drive ignores `stop`, but not `estop`.
- A cycle is one load's journey, from when its bucket is ready to leave the station until its partner is. Time spent waiting, idle or tripped is in `delay_s`, and not in `cycle_s` or the mean. `wind_s` is the time with the brake off.
- A tick counts under the state that `status` showed before it, in `times` and in a cycle. So a wait belongs to the cycle of the load that's waiting to leave.
- The latest 100,000 cycles and 100,000 stops can be listed. The totals cover all of them.
- Whoever can reach the port can command the hoist. One caller can hold every connection, and a new one's `estop` then gets `server_full`.
- Words are parted by ASCII white space. A line that isn't UTF-8 is an unknown request, unless it begins with a known word and has too few or too many. Even a blank line is too long at 257 bytes.
- A connection is closed after 10 minutes of silence, or if a line takes 30 s to arrive. A connection that begins as HTTP or TLS is closed with no reply. An unfinished line gets none if it contains ` HTTP/` or begins as a TLS handshake does, or if the server is shutting down. The hoist carries on when its caller leaves.
