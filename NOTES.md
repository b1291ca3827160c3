# Notes

## Rules that must always hold
1. **Only differences in the film push my boat.** Evenly soapy water gives it no thrust and no turn, however thick the film is.
2. **A bank never makes my dab work backward.** From rest on clean water, with no skimmer or outflow within two cells, that holds for the second after a dab of the default size.
3. **No soap appears or vanishes.** Every whole unit that a boat has released is still on the water, or was skimmed, or went down the outflow.
4. **I can't release soap that I haven't loaded,** and my boat never holds more than the small supply.
5. **Spoiled water recovers.** Left alone, the pond becomes clean again.
6. **A lap counts only if I sailed through every gate in order,** and it shows the time and the soap that it really took. A tow never earns me a gate, and never takes time or soap off my lap.
7. **A lap that used too little soap of its own is never posted.**
8. **A lap that I was told is posted stays posted,** until a better one under my name replaces it.
9. **Nobody else can steer my boat, or stop the race,** though they can spoil my water. A `tow` moves only the boat of the racer who typed it, and a heat never lifts, loads or launches my boat unless I entered it.
10. **My boat never starts on another's spot,** from a launch or a tow, so nobody's orders carry it round in step with theirs.
11. **What happens on the water never depends on the racers' names, or on who joined first.**
12. **A heat's places are earned on the water, after GO.** No boat begins ahead of another. I finish only by passing every gate in order, and I'm never placed behind a boat that finished later, or not at all.

## Other rules
These are the ones that neither SPEC.md nor README.md gives.

### On the water
- Laps are timed in ticks, so if the server stalls, the race pauses for everyone.
- A gate that's missed doesn't end the lap, and the racer can go back for it.
- Boats pass through each other, and through skimmers. The current carries the film, but not boats.
- A bank slows a boat that hits it, and turns it toward open water unless it was going backward.
- A boat that's less than half a cell from land feels the film, shows it in its status and lets out soap as if it were half a cell off. Beside a bank, a notch's soap goes to the water that its side of the hull feels more than the opposite side does. Two cells from every bank, neither has any effect.
- Soap in a hull isn't in the pond. It's thrown away when the hull is refolded, or its racer disconnects.

### Launches and tows
- A lane's mark is the middle of its cell in column 11 of the map, counting from 0. A place is free if no other floating boat's center is less than one cell from it.
- If a launch finds its mark and the three places behind it taken, the boat goes where that lane has most room, in columns 8 to 12.
- If the middle of a gate isn't free, a tow takes the nearest free place that's a whole number of cells along the gate's line and inside its ends, trying the outer side of the course first. If those are all taken, the boat goes where the gate has most room. The reply is the same wherever it goes.
- No launch or tow is refused for want of room, and no heat is off for that reason.
- The film moves a towed boat like any other. One that's pushed back behind S, and crosses it again, is told that this doesn't count.
- A launch advises `lift` if the hull has no rear notch, or else `load` with under 500 spare, or else `rear`. A racer who has too little soap is advised to `load` by the dock, and elsewhere to sail there or `lift`.

### Heats
- A countdown lasts its 150 ticks whoever enters or withdraws. Only those who are entered with five seconds to go get the warning.
- A countdown ends after that tick's moves, so a lap that's finished then is posted, and counts for nothing in the heat. It uses up every entry, even if the heat is off.
- A heat's boats are all lifted before any is launched. They start in the first of columns 11, 10, 9 and 8 where all their places are free. Failing that, they start wherever in columns 8 to 12 the most crowded of them has most room. Each is then in the middle of its lane if that's free, or else where the lane has most room at that distance from the start line, lowest lane first.
- A heat that runs out of time ends after the moves of the tick that's 240 seconds after GO.
- A racer is racing until they finish or retire, or the heat ends. Only while they're racing does their status have the heat's line, under the map too.
- Finishes are told to all who started and haven't disconnected, even if they've finished or lifted. Those on one tick are told by lane.
- Each line of a result that's sent as news starts with `*`, and it has no `next:` line.
- If nobody is entered during a countdown, `heat` ends like `next: in 12.4s`.

### The board
- On the board, a tie in time or soap is settled by the other measure, and then by name.
- A lap that can't be saved, or may not have been, is tried again every two seconds, with any others that are waiting. The notice that it isn't saved yet goes to whoever holds the name when its first try fails.
- At a shutdown, the racers are sent home first, and finished laps, including any that are waiting for another try, then get five seconds to be saved. If one can't be, only the log says so.

### Connections
- Commands and names ignore case. A name is up to 16 ASCII letters, digits and dashes, and starts with a letter.
- A line that isn't a command closes the connection, with a farewell that says so, unless it has joined.
- Up to 64 KB of news waits for a racer. If there's more, they get what was kept and then a farewell, their connection closes, and their name is freed.
- The server closes a connection that sends a line of over 1,024 bytes, sends nothing for 30 minutes (even while watching), or stops reading what it's sent.
- When the pond is full, a newcomer is told so and turned away, unless some connection has waited five seconds without sending its first line. The newcomer then takes its place, and it gets that farewell instead.
- When the pond is three quarters full, an Internet address that holds half the places gets no more.
