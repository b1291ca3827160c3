# The Soap Boat Pond

This is a server for an endless race of paper boats that are driven by soap. Players reach it over TCP with a plain line-by-line client, such as `nc`, and all sail on one pond.

A dab of soap behind a boat makes the cleaner water ahead pull it forward. The soap spreads into a film, which lingers until springs and skimmers clear it, so every burst of speed spoils the water for whoever comes next. Racers look for clean water, and post their lap times along with the soap that they used.

## Running it
Build the server, and tell it where to listen:

    stet build
    tmp/main --listen 127.0.0.1:9000

There are no passwords, so anyone who can reach that address can play.

Posted laps are saved in the folder `data`, or the one that `--data` names. Only one server can use a folder at a time. If a lap can't be saved, its racer is told once, and it's tried again until it's saved or the server stops, even if they've left.

The command `stet prove --thorough` checks the proofs, and `stet test --thorough --scripts` runs the tests. AGENTS.md says where things are in the code.

## Racing
Connect with `nc 127.0.0.1 9000`, and type one command on each line. You join under a name, cut notches in your hull, load soap and launch. Soap in the rear notch then drives you forward, and soap in a side notch turns you the other way.

A lap goes clockwise through the start line S, gates 1, 2 and 3, and S again. Its time and its soap count from the start line, so the run-up is free, and finishing one lap starts the next. A good lap takes about 75 seconds.

### An example
The pond runs in real time, so this example is a shell script. Run it after `stet build`, with no other server running. It starts a new pond, sails east for 14 seconds, turns right through gate 1, and asks for the map. Afterward, press Ctrl-C to stop the server.

    tmp/main --listen 127.0.0.1:9000 | {
      read listening
      {
        printf 'join ann\ncut rear 2\ncut left 2\ncut right 1\nload\nlaunch\nrear 2000\n'
        sleep 14.1; echo 'left 300'
        sleep 12; echo 'map'; echo 'quit'
      } | nc 127.0.0.1 9000
    }

Its output ends like this:

    ok: you're afloat in lane 3. To go forward, type: rear
    ok: 2000 in the rear notch, 6000 spare
    * you've crossed the start line, and the clock is running
    ok: 300 in the left notch, 5700 spare
    * gate 1 in 20.0s with 1300 soap
    ################==========================##############################
    ################ . .,,,,,,S,,,,,,,,,,,,,::::::::::::::,,################
    ########## .   . .,,,,,,::S,::::[]   . .,,,,,,::::++::::,, . .##########
    ######   .   .  (),,::::::S:::::::::::::::::::::::++++++::,,      ######
    ####       .     .,,::::::S:::,,,,,,,,,,,,,,,,,,,,::::::::,, .      ####
    ##         . . . .,,,,,,,,S,,,,,,,,,,, . . . . .,,,,,,()::,, .        ##
    ##         . . .,,,,,,,,,,S, . . .   .   .       . .,,,,++::,,        ##
    ##       .   .,, .,,,,,,########################     .,,++++,,        ##
    ##         . . .,,,,################################  1.1:1+1,1 1     ##
    ##    3 3 3 3.3.3, .################################     .++::        ##
    ##    [] . .   . . . . .########################       .    @\        ##
    ##       .   . . . . .                                                ##
    ##               . . .              2               ()          []    ##
    ####             .                  2       []                      ####
    ######                              2                             ######
    ##########           .              2                         ##########
    ################ .VVVVVV                                ################
    ########################################################################
    soap: . 1  ,, 4  :: 10  ++ 20  ** 50  %% 100 or more   @ you   a-z others
    S start, then gates 1 2 3   == dock   () spring   [] skimmer   VV outflow
    heading 149 (SE) at 0.93 cells/s | film: bow 0, right 0, rear 15, left 2
    soap: 5700 spare | left 0 (width 2), right 0 (width 1), rear 700 (width 2)
    gate 2: 12 cells, 104 degrees to your right | lap: 22.0s with 1400 soap
    ok: goodbye

Each square of the map is a *cell*, and is drawn two characters wide. Your boat is the `@\` below gate 1, and the stroke is its bow. The film behind it shows the way that it came. Gate 2 is now to its right, so the next thing to type would be another `left`. If you type the same lines by hand, your numbers will differ, since the skimmers keep moving and every fifth of a second counts.

### Commands
| Command | What it does |
|-|-|
| `join NAME` | Gives you an uncut, empty boat. Without one, you can still look. |
| `cut SIDE WIDTH` | Cuts the `left`, `right` or `rear` notch, ashore. Each step of width, from 1 to 3, lets out 25 units a second. The widths can add up to 5. |
| `fold` | Starts again with a new hull, ashore, since a notch can't be narrowed. |
| `load` | Fills the boat to 8000 units, ashore or as it passes the dock. |
| `launch [LANE]` | Puts the boat behind the start line, in lane 1 to 6 from the dock. By default that's the first of 3, 4, 2, 5, 1 and 6 whose mark is free, or else 3. If the mark is taken, you start at the first free place up to three cells behind it, or else elsewhere in that lane. |
| `rear [UNITS]` | Puts soap in the rear notch, to go forward (500 by default). |
| `left [UNITS]`, `right [UNITS]` | Puts soap in that notch, which turns you **the other way** (50 by default). |
| `wipe` | Takes back what hasn't seeped out yet. |
| `tow` | Puts the boat back in the last gate that it passed in order, counting S. The lap goes on. |
| `lift` | Carries the boat back to the dock, and gives up the lap. |
| `status`, `map` | Shows your boat, or the pond too. An empty line is `map`. |
| `watch [SECONDS]`, `watch off` | Sends the map every 1 to 60 seconds (2 by default), or stops. |
| `board [time]`, `board soap` | Lists the ten fastest laps, or the ten thriftiest, with one for each name. |
| `enter [LANE]`, `withdraw` | Takes a lane in the next heat, or gives it up. By default that's the first open one of 3, 4, 2, 5, 1 and 6. You need a rear notch. |
| `heat` | Shows the places in the latest heat, and who's in the next. |
| `help`, `quit` | Lists the commands, or leaves. |

A refusal starts with `no:`, and news that you didn't ask for starts with `*`.

A narrow rear notch is slower, but goes further. A dab turns or drives you in the same direction beside a bank as in open water. In a thick film you can barely steer, so look for the water behind a skimmer or downstream of a spring, or `wipe` and wait.

If you've stalled or you're facing the wrong way, `tow` leaves you at rest in the middle of your last gate, facing through it, with your notches wiped. Your lap keeps its gates, its clock and its count of soap, and in a heat you race on. It works as often as you like, once you've crossed the start line. If another boat is less than a cell from the middle, you're put elsewhere in the gate.

### Which laps are posted
Your laps are posted for you. The board keeps each name's fastest lap and its thriftiest, and every racer is told of a new best.

But another boat's soap can push yours along, and nobody can tell just whose soap moved a boat. So there's one simple rule:
- A lap's *nearby soap* is all that other boats let out during it, while their centers were less than two cells from yours. That's measured five times a second, just before the boats move, and a tow takes none of it off.
- A lap is posted only if its own soap is more than half of its nearby soap. So a lap of 0 soap never is.
- Otherwise you're told so after the `LAP` line. The next lap still begins, and a heat's finish still counts.
- A lap shows only its own soap. The board may still hold laps from before there was such a rule.

The rule has its limits. A boat that's partly carried is still posted if it uses enough of its own, and soap that was let out farther away or before the lap isn't counted, even if it pushes the boat. And an honest, thrifty lap isn't posted if others let out twice as much beside it.

### Heats
A heat is one lap from one start, for two to six boats. The first `enter` begins a 30-second countdown, once any heat that's running has ended, and every racer is told. You can sail or refold until GO. Your boat is then lifted, loaded and launched in its lane, level with the others however crowded the dock is. An entrant with no rear notch is left out, and with fewer than two the heat is off. Everyone else sails on as usual, in the same water.

    heat at 91.0s
     1. ann              finished in 81.2s
     2. bo               gate 2 at 47.0s
     3. cy               no gate yet
      - zed              retired
    next: ann (3), bo (4)

- Times count from GO. Your lap is also timed from the start line, and posted, as any other is.
- Finishers come first, by time. The rest follow by gates passed, and then by who passed the latest one sooner. Equals share a place. While you race, your status shows yours.
- If you `lift` or disconnect before finishing, you've retired from that heat for good.
- A heat ends when nobody is still racing, or after 240 seconds. Every racer is sent the result, and `heat` shows it until another starts.

### Sharing the pond
- Names have no passwords, so yours is held only while you're connected. Laps belong to the name, and news of one goes to whoever holds it.
- Only posted laps outlast a restart. The film, the count of soap and the heats begin again.
- The pond has one size, however many race, and soap isn't rationed. A crowd, or one racer who keeps dumping soap, can spoil it for everyone.
- There are 500 places. A visitor who only looks keeps theirs, just as a racer does.

## What's proved, and what's only tested
What's *proved* has been checked by the compiler for every possible case, and not only for those that a test tries. A *tick* is one step of the race, and there are five a second.

**No proof stops one boat's soap from carrying another along, and that can happen.** A boat that has released nothing can be carried through gates, for instance from a crowded one, and can even finish a heat, though its lap isn't posted. So where it says below that a boat sailed through a gate, or that nobody else's orders move it, the push may still have come from a rival's soap.

### How a boat moves
It's proved that:
- On each tick, all the boats let out their soap first. Every floating boat is then moved once, by that same film.
- A boat's move depends only on the soap in the square that reaches two cells each way from it.
- If the film in that square is even, it gives no thrust. The boat's speed and spin only die down, a boat at rest stays as it is, and only a bank can turn one that isn't spinning.
- A boat is never on land, and `tow` is the only order that moves a boat while it stays afloat.

It's only tested which way an uneven film pushes and how hard, and how a bank turns a boat. Nothing is proved about dabs beside a bank. Tests show that a dab from rest works the right way, at random places and in every corner of the shore, that a boat can sail off any bank, and that boats in open water keep their recorded moves. It's also only tested that a tick takes 0.2 seconds, and that other names, or another order of joining, give the very same race.

### Where the soap goes
It's proved that:
- A racer begins with no soap, and gets it only by loading or by starting a heat, which both fill the boat. A boat never holds more than 8000 units, and `fold` is the only order that throws any away.
- As the boats sail, the water gains exactly what they lose, and a boat's soap lands within two cells of it.
- The soap on the water, the soap skimmed and the soap drained always add up to the soap released.
- Soap leaves the pond only under a skimmer, which takes it all, or at the outflow. Spreading and drifting lose none, and leave none on land.
- The pond by itself never adds soap. Joining, leaving, giving an order and starting a heat don't change the film.

It's only tested where a boat can load, how fast a notch lets soap out, where the skimmers go, and which way and how fast the film spreads, drifts and drains. So is the map, and so is that the pond becomes clean in the end, even with nobody there.

### What counts as a lap
It's proved that:
- A boat crosses a gate exactly when its center meets the gate's line between its ends, in the direction of the race, at any slant. Every move counts toward its lap.
- A lap ends exactly when a boat crosses the start line after crossing each gate in order.
- A lap is charged for every tick since the start line, and for the soap that left its own hull in that time. A launch keeps nothing of an earlier lap.
- A lap's nearby soap is just what other boats let out during it from less than two cells away.
- A finished lap is queued for the board exactly when its own soap is more than half of its nearby soap, so a lap of 0 soap never is. It's queued once, under its racer's name, and nothing else is queued.

It's only tested that the gates stand on the cells that the map marks, and what a racer is told about a lap. So is that each lap stays in the queue until it reaches the board, once, even at a shutdown.

### The board
These proofs assume that what was saved stays saved. It's proved that:
- Once your lap is posted, your name has that lap or a better one, both by time and by soap. Posting makes up no lap, and changes nobody else's.
- No save removes a posted lap or makes it worse. That's also checked on every save as the server runs.
- A lap is announced to everyone only after the board has taken it as a new best, and saved it. The one exception is when an earlier try may have saved it, and a later try finds it on the board.
- A try that fails announces nothing, and hands the lap back for another. A try that succeeds doesn't hand it back.

It's only tested that an announced lap survives a crash, that the further tries are made and how soon, and that a lap is announced once at most and its racer told once of a fault. So are the order of the standings, and what happens when the disk is slow.

### Who controls a boat
It's proved that:
- A name can be taken exactly when no racer at the pond has it.
- A connection gives orders, enters a heat and withdraws only under the name that it joined with.
- No order, not even `tow`, changes another racer's boat, and nor does joining or leaving.
- A heat changes a boat only as the countdown ends, and only if its racer is entered and starts in it. Nobody is entered but by their own `enter`, and withdrawing or leaving ends their entry.

It's only tested that a name is held until its connection ends, and that neither a flood of commands nor a client who stops reading stops the race. So are the limits on connections, lines, quiet time and unread news.

### Launches and tows
It's proved that:
- A launched boat starts at rest, by the dock and behind the start line, and in its lane if one was named.
- A tow is accepted exactly when the boat is afloat and has crossed the start line since its launch.
- A towed boat ends at rest, with no spin, between the ends of the last gate that it passed in order, on its line or less than half a cell past it. It's in the very middle unless another boat is less than a cell from there.
- A tow changes nothing of the lap, its nearby soap, the film or any heat, and leaves all the soap aboard as spare.
- With up to 500 racers, a launch or a tow leaves a boat at least a fiftieth of a cell from every other.

It's only tested which lane and place a launch picks, which way a towed boat faces, where it goes if the middle is taken, and that a tow brings no news.

### Racing in a heat
It's proved that:
- No lane is taken twice, and nobody has two.
- A heat's boats start as launched boats do, each in its own lane and as far clear of the others. They're all exactly the same distance behind the start line, however many others are afloat.
- Every boat starts with no gates. While it's racing, it gains one exactly when it sails through the next in order, and that moment is its time for the gate. It has finished exactly when it has passed S, 1, 2, 3 and S.
- A finisher has a place, ahead of every boat that finished later or hasn't finished.
- A racer who lifts or leaves while racing has retired for good, and nothing changes a heat's places once it's over.

It's only tested which entries are refused, which lane `enter` picks, how long the countdown takes, that a heat starts whenever two entrants have rear notches, and how far behind the start line it starts. So are the order of those who haven't finished, that equals share a place, when a heat ends, who is told what, and how the places are listed.

### Commands and replies
Reading commands and wording replies are only tested. So is that nothing a racer types leads to an internal error (a panic). An error in a command would undo that command, and end its connection. An error in a tick would undo the tick, and would likely come again, so the race would stand still for everyone until its cause was gone.
