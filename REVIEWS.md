# Reviews

## 2027-01-08, of aee12ad

**No bug was found.** All of this was tried on the built server, over TCP.

- **Random commands,** on 48 seeds, half of them with faults, polling four reports at each of about 5 million steps. The ore, the times and the count of stops added up, the brake released only after its proof, and no bucket left the shaft. No healthy hoist sped or tripped, and every hoist went back to work after repair.
- **Stopping and restarting,** by `stop` and by `estop`, every 0.7 s through the first 280 s, with loads of 1, 12,000 and 14,000 kg. The hoist always carried on. Eight loads from 1 to 14,000 kg each ran for 200 hours with no trip.
- **Edges:** a bin's size and a load setting that just fit and just don't, 80 hours of waits for both ore and room, an overheated motor, and the pages of 100,500 stops.
- **Requests:** odd numbers and spacing, lines of 256 and 257 bytes, a line that's cut off or slow, HTTP, and the largest and smallest seeds.
- **Callers:** 20 at once, one that never reads, one that leaves before its replies, and a full server. An `estop` behind another caller's 3,000 `advance 3600`s took about 10 ms. The clock kept time at rates 1, 7 and 10,000.

### For the owner to decide
Each looks deliberate, but could hurt a user. Unless it says otherwise, each begins on a fresh server at seed 1 and rate 0.

1. **An `estop` may never reach the hoist.** With a limit of 1,024 open files, one caller filled the server with about 700 connections. A new caller's `estop` got `server_full`, and the hoist stayed started. Also, `start`, a blank line and `estop`, sent together, leave it started, since the blank line closes the connection. Should a full server keep a way in for `estop`, and should a blank line be ignored?
2. **Part of a full bin can't be shut off,** though the ticket says that `bin_size` may be sent in any state. After `draw 0`, `start` and `advance 3600`, the bin has 288,482 kg, and `bin_size 150000` gets `bin_too_full`. This is the open question in NOTES.md.
3. **A brief slip after the last marker loses a whole load, with no stop.** Send `start`, `advance 133.6`, `fault slipping_counter on`, `advance 3`, `fault slipping_counter off` and `advance 200`. Cycle 2 has all 11,912 kg spilled and none delivered, and `trips` is empty. The ore is counted rightly. Should the hoist pour at all when the bucket isn't at the chute?
4. **A reset can be refused while `status` shows 130.0 °C,** which is the temperature that allows one. Send `fault failed_fan on`, `start`, `advance 3600` and `advance 212.5`. `motor_c` is 130.0, since it's rounded down, and `reset` gets `motor_too_hot` for 6 s more. A caller that waits for 130 has to be ready to try again.
5. **A caller can overheat a healthy motor.** With a loaded bucket at the station, `stop` at each release and `start` at each setting of the brake tripped it in 13 to 38 minutes, as NOTES.md says.
6. **There's no sign-in, and nothing is saved.** Any caller can trip the hoist, reset another's stop, or move everyone's time on by hours. A restart puts the totals and the numbers of cycles and stops back to 0, so an office that polls `cycles N` has to notice that by `time_s` or `total`.

## 2027-01-08, of c4a4f7e

**No bug was found.** This review looked where the one above didn't, on the built server, over TCP.

- **The ticket:** its six cases give the figures that it states. Over 60,000 random commands on 40 seeds, every reply was the same as that of 3f02a63, from before `bin_size`, but for the new field.
- **Repeats:** splitting an `advance`, sending a command twice, and adding queries and refused requests changed no report. Waits for room changed no load on 30 seeds. The clock at rate 10,000 gave the same cycles as `advance`.
- **The physics:** at every tick of six hours, the stretch, imbalance, travel, heat and both speed limits in `status` matched the same formulas worked in floating point, to within rounding.
- **Restarting without a repair:** each fault and each pair of faults, begun at 146 moments with two loads, with 12 rounds of `reset` and `start`. No bucket came to rest within 1.9 m of the top, and the hoist always went back to work once repaired. Each fault in README.md's table of causes gave its cause.
- **Long runs:** 343,949 cycles and a million stops. The server didn't slow, its memory leveled off at 21 MB, and the pages gave just the latest 100,000 cycles.
- **Connections:** a silent one closed at 600 s, while one that spoke at 590 s stayed open. All 5,000 replies to a batch arrived after a half close, an unknown request or an overlong line, and nothing after the bad line ran.
- **The process:** bad options, a port in use, IPv6, SIGTERM while busy, and a restart on the same port. After a 20 s suspension at rate 10,000, it answered an `estop` in 4 ms and made up the time in 4 s.

### For the owner to decide
The six points above still stand. These two also look deliberate. Each begins on a fresh server at seed 1 and rate 0.

1. **An `estop` with no newline is dropped, with no reply.** Send just those five bytes and close the sending side, as a script that uses `printf estop` would. The hoist doesn't trip, and the caller gets no error. Dropping a cut line is right for `load 12`, which may be the start of `load 12000`. Should the caller be told?
2. **A healthy hoist overfills its buckets at the largest load setting.** Send `load 14000`, `start`, and `advance 3600` six times. Of the first 100 loads, 44 weigh over the 14,000 kg that a bucket holds, and one spills 412 kg. In all, 0.87% is spilled, against the usual 0.3%. It's counted rightly, and follows from NOTES.md, but README.md gives only `sticky_gate` as a cause of overfilling. Should the weighing stop at what a bucket holds?
