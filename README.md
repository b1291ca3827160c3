# The Soap Boat Pond

An endless race of paper boats driven by soap, played over TCP with a plain line-by-line client. Cleaner water pulls a boat, so every burst of speed spoils the water for whoever comes next.

## Running it

    stet build
    tmp/main --listen 127.0.0.1:9000

Posted laps are saved in the folder `data`, or the one that `--data` names. There are no passwords, so anyone who can reach the address can play.

## Playing
Connect with any line client, such as `nc 127.0.0.1 9000`, and type:

    join ann
    cut rear 2
    cut left 2
    cut right 1
    load
    launch
    rear 2000
    watch

The pond runs in real time, and a good lap takes about 75 seconds. Go clockwise through S, 1, 2, 3 and S again. Here your boat, `<@`, is heading west for gate 2:

    ################==========================##############################
    ################ ....... .S. . . . .     .   .     .    ################
    ########## . . . .........S. . . . . . . . . .  []         .  ##########
    ###### . . . . .() .......S......... ... ... . . . . .   .   .   .######
    #### . . . . . .  ........S:::::::................ . . . . . . . .  ####
    ##   . .   . . . .....::::S:::::::::::::::::::...... .() ..... . .   .##
    ##     . . . . .....::::::S:::::::::++++++++++::::.... .....::.... . .##
    ##     .   . .....::::::########################::::....:::::::: .....##
    ##    [] . . .......################################::1:1:1:1:1:1.::..##
    ##    3 3 3.3.3.3...################################:::::::::::: .::::##
    ##   .     . ...........########################::::::::..::..:: .++++##
    ##     .     . ....... .               .   .::++++++++++::...... .++++##
    ##         . . ....... .            2    . .<@++++::()++++::..::[]****##
    ####     . .   . . . .  []          2        . .......++++++++++**%%####
    ######         . . . .              2            .....::::++++****######
    ##########           .              2                . ...::++##########
    ################  VVVVVV                               .################
    ########################################################################
    soap: . 1  .. 4  :: 10  ++ 20  ** 50  %% 100 or more   @ you   a-z others
    S start, then gates 1 2 3   == dock   () spring   [] skimmer   VV outflow
    heading 253 (W) at 1.00 cells/s | film: bow 1, right 8, rear 28, left 4
    soap: 4796 spare | left 0 (width 2), right 0 (width 1), rear 230 (width 2)
    gate 2: 4 cells, 7 degrees to your left | lap: 39.2s with 2736 soap

| Command | What it does |
|-|-|
| `join NAME` | Gives you an uncut, empty boat. Without one, you can still look. |
| `cut SIDE WIDTH` | Cuts the `left`, `right` or `rear` notch, ashore. Each step of width, from 1 to 3, lets out 25 units a second. The widths can add up to 5. |
| `fold` | Starts again with a new hull, ashore, since a notch can't be narrowed. |
| `load` | Fills the boat to 8000 units, ashore or as it passes the dock. |
| `launch [LANE]` | Puts the boat behind the start line, in lane 1 to 6 from the dock (3 by default). |
| `rear [UNITS]` | Puts soap in the rear notch, to go forward (500 by default). |
| `left [UNITS]`, `right [UNITS]` | Puts soap in that notch, which turns you **the other way** (50 by default). |
| `wipe` | Takes back what hasn't seeped out yet. |
| `lift` | Carries the boat back to the dock, and gives up the lap. |
| `status`, `map` | Shows your boat, or the pond too. An empty line is `map`. |
| `watch [SECONDS]`, `watch off` | Sends the map every 1 to 60 seconds (2 by default), or stops. |
| `board [time]`, `board soap` | Lists the ten fastest laps, or the ten thriftiest. Laps are posted for you. |
| `help`, `quit` | Lists the commands, or leaves. |

A refusal starts with `no:`, and news that you didn't ask for starts with `*`.

A narrow rear notch is slower, but goes further. In a thick film you can barely steer, so look for the water behind a skimmer or downstream of a spring, or `wipe` and wait.

## What's proved
- On an evenly soapy pond, a boat's speed and spin only die down, and a boat at rest stays as it is. A boat is never on land.
- The soap on the water, the soap skimmed and the soap drained always add up to the soap released. On each tick, the water gains exactly what a boat loses.
- Soap comes aboard only by loading, and a boat never holds more than its capacity.
- A lap ends exactly when a boat crosses the start line after crossing each gate in order. Its time and soap are those of all its ticks. Telling whether a move crosses a gate is only tested.
- Adding a lap to a name's bests keeps the lowest time and the least soap, each as a whole lap.
- A name can be taken exactly when no racer at the pond has it.

These cover the calls that return. A panic would undo one command or one tick.

## What's checked at run time, or only tested
Every save is checked, and refused if it would remove a posted lap or worsen it.

The rest is only tested. That includes which way soap pushes a boat, where the film is skimmed and drained, that a pond left alone becomes clean, that a connection steers only its own boat, that an announced lap survives a crash, and that a full server keeps its pace.
