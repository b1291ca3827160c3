# Notes

## Open questions
None.

## Rules that must always hold
1. **Only differences in the film push my boat.** Evenly soapy water gives it no thrust and no turn, however thick the film is.
2. **No soap appears or vanishes.** Every whole unit that a boat has released is still on the water, or was skimmed, or went down the outflow.
3. **I can't release soap that I haven't loaded,** and my boat never holds more than the small supply.
4. **A lap counts only if I passed every gate in order,** and it shows the time and the soap that it really took.
5. **A lap that I was told is posted stays posted,** until a better one under my name replaces it.
6. **Spoiled water recovers.** Left alone, the pond becomes clean again.
7. **Nobody else can steer my boat, or stop the race.** They can spoil my water.
8. **My boat never starts on another's spot,** from a launch or a tow, so nobody's orders carry it round in step with theirs.
9. **What happens on the water never depends on the racers' names, or on who joined first.**
10. **A heat's places are earned on the water, after GO.** I finish only by passing every gate in order, and I'm never placed behind a boat that finished later, or not at all.
11. **A heat never lifts, loads or launches my boat unless I entered it.**
12. **A tow never earns me a gate,** and never takes time or soap off my lap.
13. **My `tow` moves no boat but mine.**
14. **A lap that used too little soap of its own is never posted.**
15. **A bank never makes my dab work backward.** From rest on clean water, with no skimmer or outflow within two cells, that holds for the second after a dab of the default size.
16. **No heat begins with one boat ahead of another.**

## Other rules
- The pond moves in ticks of 0.2 seconds, and laps are timed in ticks. If the server stalls, the race pauses for everyone.
- In a tick, every boat lets out its soap first, and then all move on that one film.
- A lane's mark is the middle of its cell in column 11 of the map, counting from 0. A place is free if no floating boat's center is less than one cell from it.
- If a launch finds its mark and the three places behind it taken, the boat goes where that lane has most room, in columns 8 to 12. That's at least a fiftieth of a cell from each boat, so a launch is never refused for want of room.
- A lap's time and soap count from the start line, so the run-up is free. Finishing a lap starts the next.
- A gate counts only in the direction of the race, and only if the boat's center meets its line between its ends. A missed gate doesn't end the lap, and the racer can go back for it.
- Boats pass through each other, and through skimmers. The current carries the film, but not boats.
- A bank slows a boat that hits it, and turns it toward open water unless it was going backward. A boat can sail off any bank.
- A boat that's less than half a cell from land feels the film, shows it in its status and lets out soap as if it were half a cell off. Beside a bank, a notch's soap goes to the water that its side of the hull feels more than the opposite side does. Two cells from every bank, neither has any effect.
- Soap in a hull isn't in the pond. It's thrown away when the hull is refolded, or its racer disconnects.
- The board keeps each name's fastest lap and its thriftiest. A tie is settled by the other measure, and then by name. Every racer is told of a new best.
- A lap that can't be saved, or may not have been, is tried again every two seconds, with any others that are waiting. The notice that it isn't saved yet goes to whoever holds the name when its first try fails.
- At a shutdown, the racers are sent home first, and finished laps, including any that are waiting for another try, then get five seconds to be saved. If one can't be, only the log says so.
- A launch advises `lift` if the hull has no rear notch, or else `load` with under 500 spare, or else `rear`. A racer who has too little soap is advised to `load` by the dock, and elsewhere to sail there or `lift`.
- Up to 64 KB of news waits for a racer. If there's more, they get what was kept and then a farewell, their connection closes, and their name is freed.
- Commands and names ignore case. A name is up to 16 ASCII letters, digits and dashes, and starts with a letter.
- A line that isn't a command closes the connection, with a farewell that says so, unless it has joined.
- The server takes 500 connections. It closes one that sends a line of over 1,024 bytes, sends nothing for 30 minutes (even while watching), or stops reading what it's sent. When it's full, a newcomer takes the place of one that hasn't sent a line yet. When it's three quarters full, an Internet address that holds half the places gets no more.

### Tows
- A tow goes to the middle of the gate if that place is free, not counting the towed boat. Otherwise it takes the nearest free place that's a whole number of cells along the gate's line and inside its ends, trying the outer side of the course first.
- If those are all taken, the boat goes where the gate has most room, on its line or less than half a cell past it. That's at least a fiftieth of a cell from each boat, so a tow is never refused for want of room. The reply is the same wherever it goes.
- The film moves a towed boat like any other. One that's pushed back behind S, and crosses it again, is told that this doesn't count.

### Heats
- A countdown begins as soon as someone is entered and no heat or countdown is running. It lasts 150 ticks, whoever enters or withdraws. Only those who are entered with five seconds to go get the warning.
- A countdown ends after that tick's moves, so a lap that's finished then is posted, and counts for nothing in the heat. It uses up every entry, even if the heat is off.
- A heat's boats are all lifted before any is launched. They start level, in the first of columns 11, 10, 9 and 8 where all their places are free. Failing that, they start level wherever in columns 8 to 12 the most crowded of them has most room. Each is then in the middle of its lane if that's free, or else where the lane has most room at that distance from the line, lowest lane first. That's at least a fiftieth of a cell from each boat, so a heat is never off for want of room.
- A heat ends at once when its last racer finishes or retires, or else after the moves of the tick that's 240 seconds after GO. Nothing changes its places after that, and a heat that's off leaves them showing.
- A racer is racing until they finish or retire, or the heat ends. Only while they're racing does their status have the heat's line, under the map too.
- Finishes are told to all who started and haven't disconnected, even if they've finished or lifted. Those on one tick are told by lane.
- Each line of a result that's sent as news starts with `*`, and it has no `next:` line.
- If nobody is entered during a countdown, `heat` ends like `next: in 12.4s`.

### Settled by the owner
- Names have no passwords. Laps belong to the name, so news of one goes to whoever holds it.
- Only posted laps outlast a restart. The film, the count of soap and the heats begin again.
- The pond has one size, and soap isn't rationed, since a new connection would get round a ration.
- Tows stay as they are, though a boat can be carried from a crowded gate. Rule 14 covers that.
- Visitors keep their places, since they could as easily join.
- A boat whose move panics isn't lifted out, as no input is known to cause that.
