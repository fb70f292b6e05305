# Notes

## Open questions
SPEC.md is a brief, so these were decided without the owner.
- **Does the office's software expect a particular protocol?** None is named. A request is a line of words, and a reply is a line of JSON.
- **Should every caller be allowed to command?** There's no sign-in, so whoever can reach the port can. One caller can also hold every connection, and a new one's `estop` then gets `server_full`. Listen on a trusted network.
- **Should the totals outlive a restart?** They don't. Each start is a new simulation, and the same seed repeats it.
- **Should the hoist rest its motor, against a caller's orders, to avoid overheating?** It doesn't. A caller that sends `stop` as soon as the brake releases, and `start` as soon as it sets, keeps the motor holding a full load at a standstill. After about 40 minutes of that, or 26 with the largest load, a healthy hoist trips with `motor_overheated`. After an hour's work it takes only 23 minutes, or 13. That's taken to be the caller's doing, and not the hoist tripping by itself (rule 6). The alternative is for `start` to wait, with the brake set, until a hot motor has cooled.
- **Which ton?** The metric one, of 1,000 kg.
- **Which hoist?** No sizes are given. This one lifts 12 tons from 1,200 m at up to 12 m/s.

## Rules that must always hold
1. The brake releases only after the motor has proved that it can hold the imbalance.
2. A bucket that's going too fast to stop in the remaining shaft trips an emergency stop, whatever the position counter says.
3. An emergency stop stays latched, with its first cause, until a caller resets it at a standstill.
4. No bucket ever hits the top or the bottom of the shaft.
5. Every kilogram loaded is counted as aboard, delivered or spilled.
6. A healthy hoist keeps to the speed limits for its depth and its motor's heat, and never trips by itself.
7. Every emergency stop is reported once, with its cause.

## Other rules
- The hoist starts idle, cool and empty, with bucket A at the station. Time moves in ticks of 0.1 s.
- The shaft goes on for 8 m above the dump, and 10 m below the station.
- The speed limit is 1 m/s within 2 m of a landing, and rises to 12 m/s about 104 m from it. The drive keeps just under it. Breaking it isn't a trip by itself.
- The motor's limit falls from 12 m/s at 100 °C to 4 m/s at 140 °C. After it overheats, a reset is refused until it's down to 130 °C, even if the stop had another cause.
- To release the brake, the motor has to show 110% of the imbalance, plus 10 kN.
- The emergency brake always gives 3 m/s², and never fails. The governor trips early, by counting on 2.5 m/s² and one more tick of the worst acceleration.
- Ropes stretch with their payload and their length, by 1.13 m for 12 tons at the station. They don't bounce.
- A load is within 3% of the setting. It's weighed before its bucket descends, so a new setting may take a cycle to show.
- A bucket stops above the station by half of the stretch that its load will cause.
- About 0.3% of each load is spilled at the chute. So is whatever is over 14,000 kg, poured with the bucket over 0.75 m from the station, or tipped over 2 m from the dump.
- A healthy counter drifts by up to 0.1%, differently in each cycle. It's corrected as bucket A passes 10, 100, 350, 600, 850, 1,100 and 1,190 m.
- A reset also puts the counter right and clears `last_marker`, but repairs no fault. It does nothing if the hoist hasn't tripped.
- A stuck or runaway drive ignores `stop`, but not `estop`.
- A cycle is one load's journey, from when its bucket is ready to leave the station until its partner is. Time spent idle or tripped is in `delay_s`, and not in `cycle_s` or the mean. `wind_s` is the time with the brake off.
- The latest 100,000 cycles and 100,000 stops can be listed. The totals cover all of them.
- A connection is closed after 10 minutes of silence, or if a line takes 30 s to arrive. A blank line is an unknown request, and so is one with too few or too many words. A connection that begins as HTTP or TLS is closed with no reply. The hoist carries on when its caller leaves.
