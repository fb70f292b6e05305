# Reviews

## 2027-01-08, of aee12ad

**No bug was found.** All of this was tried on the built server, over TCP.

- **Random commands,** on 48 seeds, half of them with faults, polling four reports at each of about 5 million steps. The ore, the times and the count of stops added up, the brake released only after its proof, and no bucket left the shaft. No healthy hoist sped or tripped, and every hoist went back to work after repair.
- **Stopping and restarting,** by `stop` and by `estop`, every 0.7 s through the first 280 s, with loads of 1, 12,000 and 14,000 kg. The hoist always carried on. Eight loads from 1 to 14,000 kg each ran for 200 hours with no trip.
- **Edges:** a bin's size and a load setting that just fit and just don't, 80 hours of waits for both ore and room, an overheated motor, and the pages of 100,500 stops.
- **Requests:** odd numbers and spacing, lines of 256 and 257 bytes, a line that's cut off or slow, HTTP, and the largest and smallest seeds.
- **Callers:** 20 at once, one that never reads, one that leaves before its replies, and a full server. An `estop` behind another caller's 3,000 `advance 3600`s took about 10 ms. The clock kept time at rates 1, 7 and 10,000.

### For the owner to decide
Each looks deliberate, but could hurt a user. Unless it says otherwise, each begins on a fresh server at seed 1 and rate 0.

1. **An `estop` may never reach the hoist.** With a limit of 1,024 open files, one caller filled the server with about 700 connections. A new caller's `estop` got `server_full`, and the hoist stayed started. Also, `start`, a blank line and `estop`, sent together, leave it started, since the blank line closes the connection. Should a full server keep a way in for `estop`, and should a blank line be ignored?
2. **Part of a full bin can't be shut off,** though the ticket says that `bin_size` may be sent in any state. After `draw 0`, `start` and `advance 3600`, the bin has 288,482 kg, and `bin_size 150000` gets `bin_too_full`. This is the open question in NOTES.md.
3. **A brief slip after the last marker loses a whole load, with no stop.** Send `start`, `advance 133.6`, `fault slipping_counter on`, `advance 3`, `fault slipping_counter off` and `advance 200`. Cycle 2 has all 11,912 kg spilled and none delivered, and `trips` is empty. The ore is counted rightly. Should the hoist pour at all when the bucket isn't at the chute?
4. **A reset can be refused while `status` shows 130.0 °C,** which is the temperature that allows one. Send `fault failed_fan on`, `start`, `advance 3600` and `advance 212.5`. `motor_c` is 130.0, since it's rounded down, and `reset` gets `motor_too_hot` for 6 s more. A caller that waits for 130 has to be ready to try again.
5. **A caller can overheat a healthy motor.** With a loaded bucket at the station, `stop` at each release and `start` at each setting of the brake tripped it in 13 to 38 minutes, as NOTES.md says.
6. **There's no sign-in, and nothing is saved.** Any caller can trip the hoist, reset another's stop, or move everyone's time on by hours. A restart puts the totals and the numbers of cycles and stops back to 0, so an office that polls `cycles N` has to notice that by `time_s` or `total`.
