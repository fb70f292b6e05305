# Notes

## Rules that must always hold
1. The brake releases only after the motor has proved that it can hold the imbalance.
2. A bucket that's going too fast to stop in the remaining shaft trips an emergency stop, whatever the position counter says.
3. An emergency stop is reported once, and stays latched, with its first cause, until a caller resets it at a standstill.
4. No bucket ever hits the top or the bottom of the shaft.
5. Every kilogram fed is in the pocket, in the flask or loaded. Every kilogram loaded is aboard, delivered or spilled, and every kilogram delivered is in the bin or drawn.
6. A healthy hoist keeps to the speed limits for its depth and its motor's heat, and never trips by itself. A caller who overheats its motor by stopping and starting has earned the trip.
7. Neither the pocket nor the bin ever has less than nothing or more than it holds, and no ore is spilled for lack of room in the bin.
8. `stocks` always gives the size of bin that the hoist is going by, and setting that size moves no ore.
9. The five parts of `times` add up to `time_s`, and its waits equal those of all cycles, with the one under way.
10. No ore is ever poured or tipped with a bucket out of its landing's reach, which is 0.75 m at the station and 2 m at the dump. A hoist that has had no fault never trips for that.
11. No load that's weighed without `sticky_gate` is more than the 14,000 kg that a bucket holds.
12. `reset` gets `motor_too_hot` only while `motor_c` is over 130.0.

## Other rules
These add to what SPEC.md and README.md say.

### The shaft, the brake and the motor
- The hoist starts idle, cool and empty, with bucket A at the station and an empty bin.
- The shaft goes on for 8 m above the dump, and 10 m below the station.
- The speed limit is 1 m/s within 2 m of a landing, and rises to 12 m/s about 104 m from it. The drive keeps just under it. Breaking it isn't a trip by itself.
- The motor's limit falls from 12 m/s at 100 °C to 4 m/s at 140 °C. `motor_c` is rounded down to a tenth, and overheating goes by that figure.
- `start` doesn't wait for a hot motor. Sending `stop` as soon as the brake releases, and `start` as soon as it sets, overheats a healthy one in about 40 minutes, or 26 with the largest load. After an hour's work it takes only 23 minutes, or 13.
- To release the brake, the motor has to show 110% of the imbalance, plus 10 kN. Only an emergency stop applies the brake at over 2 cm/s.
- The emergency brake always gives 3 m/s², and never fails. The governor trips early, by counting on 2.5 m/s² and one more tick of the worst acceleration.
- A stuck or runaway drive ignores `stop`, but not `estop`.
- A reset puts the counter right and clears `last_marker`, but repairs no fault. It does nothing if the hoist hasn't tripped.

### Finding the landing
- Ropes stretch with their payload and their length, by 1.13 m for 12 tons at the station. They don't bounce. A bucket stops above the station by half of the stretch that its load will cause.
- A healthy counter drifts by up to 0.1%, differently in each cycle. It's corrected as bucket A passes 10, 100, 350, 600, 850, 1,100 and 1,190 m.
- `off_landing` is judged in the tick that a wind ends, by the weighed load (14,000 kg at most), and takes a counter that's over 4 cm out. After `reset` and `start`, the hoist proves its motor, winds to the right place, and carries on with the same loads.

### Loads
- A load is within 3% of the setting. `sticky_gate` adds a quarter to that, and otherwise it's cut to what a bucket holds. Either way, it's cut to what the pocket has, and whatever isn't weighed out stays there.
- A whole load moves to the flask at once, before its bucket descends, so a new setting may take a cycle to show.
- About 0.3% of each load is spilled at the chute, and so is whatever doesn't fit in the bucket. Spilled ore never reaches the bin.
- A wait changes none of a seed's loads. A load that's cut short may change the later ones, as a `load` command may.

### Ore and room
- `feed` and `draw` act at the end of every tick, after the hoist and whatever its state. A ton is 1,000 kg, so a tick's share is RATE/36 kg, or all that's possible if it's `unlimited`. What the pocket can't take, or the bin can't give, isn't counted or made up later.
- Whole kilograms flow. The fraction carries over, even if the pocket is full or the bin is empty, and across any change of rate, including a spell of `unlimited`.
- For a wait or a bin's size, exactly enough is enough, and what the mill might draw meanwhile isn't counted on. A new `load` or `bin_size` counts at once, so it can begin or end a wait.
- A waiting hoist has its brake set and its motor off. `stop` and `estop` act as if it were weighing. Ore or room never restarts an idle or tripped hoist.
- The bin's size lasts through any stop or reset, and so does the room that's kept for what's still aboard of a load on its way. A load that's still waiting to leave has no room kept for it.

### Records
- The buckets take turns. A cycle runs from when its bucket is ready to leave the station until its partner is, so a wait belongs to the cycle of the load that's waiting to leave.
- A tick counts under the state that `status` showed before it, in `times` and in a cycle. The last and mean cycle times leave out delays.
- A stop's time, depths and speed are those at the end of the tick or command that tripped it. Depths are given to the millimeter, and speeds to the millimeter a second.
- The totals cover all cycles and stops, even those that are too old to be listed.
- `status` lists the faults in the order that they began.

### Connections
- Words are parted by ASCII white space. A line that isn't UTF-8 is an unknown request, unless it begins with a known word and has too few or too many after it.
- A connection is closed after 10 minutes of silence, or if a line takes 30 s to arrive. One caller may hold every connection. The hoist carries on when its caller leaves.
- A connection that begins as HTTP or TLS is closed with no reply. An unfinished line gets none if it contains ` HTTP/` or begins as a TLS handshake does, or if the server is shutting down.
