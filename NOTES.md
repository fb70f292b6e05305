# Notes

## Open questions
SPEC.md is a brief, so these were decided without the owner.
- **Does the office's software expect a particular protocol?** None is named. A request is a line of words, and a reply is a line of JSON.
- **Should every caller be allowed to command?** There's no sign-in, so whoever can reach the port can. Listen on a trusted network.
- **Should the totals outlive a restart?** They don't. Each start is a new simulation, and the same seed repeats it.
- **Which ton?** The metric one, of 1,000 kg.
- **Which hoist?** No sizes are given. This one lifts 12 tons from 1,200 m at up to 12 m/s.

## Rules that must always hold
1. The brake releases only after the motor has proved that it can hold the imbalance.
2. A bucket that's going too fast to stop in the remaining shaft trips an emergency stop, whatever the position counter says.
3. An emergency stop stays latched, with its first cause, until a caller resets it at a standstill.
4. No bucket ever hits the top or the bottom of the shaft.
5. Every kilogram loaded is counted as aboard, delivered or spilled.
6. A healthy hoist keeps to the speed limits for its depth and its motor's heat, and never trips by itself.
7. Every emergency stop is reported once, with its cause.
