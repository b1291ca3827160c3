# Reviews

## 2027-01-07, at fcf29b1

### Bug: another racer's soap can still carry a boat through a whole lap, posted with 0 soap
It takes only two boats, and no crowded gate.

**Input.** On a new pond, one connection types `join idle`, and never cuts or loads. Another types `join ann`, `cut rear 2`, `cut left 2`, `cut right 1` and `load`. Then each line below is sent 0.1 seconds after that second, counting from the server's `listening` line. They're ann's unless they say `idle`.

    1 idle: launch 3; 1 launch 3; 1 rear 50; 5 rear 150; 5 left 34; 8 rear 150; 11 rear 150;
    14 rear 150; 17 rear 150; 20 rear 150; 23 rear 150; 23 left 34; 26 rear 150; 26 left 80; 29 wipe;

    32 tow; 34 tow; 39 rear 40; 42 rear 80; 46 rear 150; 46 left 150; 49 rear 150; 49 left 118;
    52 rear 150; 52 left 28; 55 rear 150; 55 left 32; 58 rear 150; 58 left 24; 61 wipe;

    64 tow; 69 idle: tow; 73 tow; 78 rear 60; 82 rear 60; 82 rear 150; 82 right 32; 85 rear 150;
    85 right 36; 88 rear 150; 88 left 30; 91 rear 150; 91 left 50; 94 rear 150; 94 left 54;
    97 rear 150; 97 left 150; 100 wipe;

    103 idle: tow; 108 tow; 113 rear 50; 118 rear 150; 118 left 128; 121 rear 150; 121 left 72;
    124 rear 150; 124 left 54; 127 rear 150; 127 left 84; 130 wipe

**The right answer.** Only ann is on the board. Rules 7 and 8 in NOTES.md say that nobody else can steer my boat, or carry it round in step with theirs. The owner's ticket "Mend the free rides" called a lap like this the worst fault, since no real lap can beat it in thrift.

**What it did.** idle followed ann through every gate, and everyone was told `* idle posted 121.4s with 0 soap`. idle then led `board soap`, ahead of ann's `121.4s with 4656 soap`. That happened in all three runs of the built server.

**How easily.** The whole lap was found by a search, and fails if it's sent one tick later. But each leg can be tried again, since tows are unlimited, and a slow lap of 0 soap still leads that board. The first leg needs no tow and no care: idle and then ann type `launch 3`, and she types `rear 50`, waits four seconds and steers as `sail_until` in src/main.tests does. In a test, that carried idle through gate 1 for 18 of 100 starting times.

### Known gaps, for the owner to decide
- **Six boats are enough to crowd a gate,** where the open question in NOTES.md says dozens. In a test, six boats that had passed gate 2 were towed in turn. The first then sailed on, steered as `steer` in src/race.tests does, and carried an idle one through gate 3. With seven at gate 3, the fourth carried an idle one over the finish.
- **A lap that can't be saved is lost.** With the data folder replaced while the server ran, the racer was told `your lap couldn't be posted`, and it wasn't tried again.
- **Idle boats can give a friend a head start in a heat.** With four of them launched in lane 4, that lane's entrant started about one and a half cells ahead of lane 1's. The heats ticket allows this.

The gaps that NOTES.md lists as settled by the owner aren't raised again.

### Tried, and found right
- Odd lines: capitals, tabs, CR LF, NUL, bad UTF-8, HTTP, 1,024 and 1,025 bytes, half a line while watching, and numbers at and past each limit.
- A heat with tows, a disconnect, a newcomer under the same name, and a next heat that's off.
- Floods of `map`, `tow`, `wipe` and relaunches from up to 490 connections. The race kept time, and a racer's `status` took under 0.1 seconds.
- A kill and a restart, a data folder reached through a link, and two servers on one folder. With the store's files cut short or removed one at a time, the server either kept the lap or refused to start.

## 2027-01-07, at 12559f7

No code has changed since the review above, so its bug and its gaps still stand.

### Bug: beside a bank, a dab can steer or drive a boat the wrong way
One racer meets it alone, on clean water. It costs seconds of a lap, and no trapped boat or wrong record was seen.

**Input.** On a new pond, type `join ann`, `cut rear 2`, `cut left 2`, `cut right 1` and `load`. Then send a row's first lines together, and wait. The boat stops against a bank, and `status` shows 0.00 cells/s, with a film of 0 or 1 on each side. Type the dab, and read `status` each second.

| First lines | Wait | Dab | The right answer | What it did in three seconds |
|-|-|-|-|-|
| `launch 6`, `left 25`, `rear 150` | 30s | `left` | Turns right | Turned left, from heading 95 to 85 |
| `launch 6`, `right 200`, `rear 350` | 60s | `right` | Turns left | Turned right, from heading 77 to 91 |
| `launch 1`, `left 200`, `rear 100` | 30s | `rear` | Goes forward | Went backward, at up to 0.14 cells/s, and swung 43 degrees left |

**Why that's the right answer.** `help` says "release soap on the left, to turn RIGHT", "on the right, to turn LEFT" and "at the rear, to go forward", and README.md agrees. NOTES.md says only that a bank slows and turns a boat that hits it, and these boats were at rest. With `launch 3` in the first row, the boat stops in open water, and `left` turns it 25 degrees right.

**What it did.** The soap showed on the wrong side of the hull. A second after the first row's `left`, the status had `film: bow 16, right 22, rear 16, left 15`. There `right` turned the boat left too, so neither dab could turn it right. With no dab, each boat kept its heading to within a degree over those three seconds.

**How easily.** On the built server, the first and third rows went wrong at all three starting times that were tried, and the second was run once. A separate model, which gives the exact laps of "a lone boat's laps keep their exact times and soap", tried random first dabs. Of 3,475 boats that had touched a bank and were left until a minute after their launch, 1,224 were then turned the wrong way by `left` or by `right`.

### Tried, and found right
- Half an hour of three racers lapping, with nine heats. The places and both boards agreed with the laps and finishes that were announced, and the server stayed under 6 MB.
- The 30 minutes of quiet, in real time, for a silent visitor, a racer, a watcher and half a line.
- A disk that refused writes and then recovered. The racer was told of the lost lap, and the next was posted and outlasted a restart.
- A stall of 20 seconds, which paused the lap's clock, and a shutdown with a client that had stopped reading.
- Clients that close their sending side, lines sent after `quit` or after a stranger's nonsense, and 3,000 quick rejoins under one name.
- A full pond. A newcomer took a silent connection's place, though only once that had been silent for a few seconds.
- In the model only: films of up to two million units a cell cleared within 20 minutes, and no lone unit was trapped. No bank held a boat that kept its rear notch wet. An idle boat that only relaunched or was towed at fixed intervals finished no lap in 320 hours among one to four ordinary racers.
