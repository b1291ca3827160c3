# Notes

## Open questions
- Should a name have a password? The spec has no accounts, so a name is held only while its racer is connected, as in an arcade. Whoever takes it next can better its posted laps, but can't spoil them.
- What should outlast a restart? Posted laps do. The film and the boats don't, so a restarted server begins with a new, clean pond.

## Rules that must always hold
1. **Only differences in the film push my boat.** Evenly soapy water gives it no thrust and no turn, however thick the film is.
2. **No soap appears or vanishes.** Every whole unit that a boat has released is still on the water, or was skimmed, or went down the outflow.
3. **I can't release soap that I haven't loaded,** and my boat never holds more than the small supply.
4. **A lap counts only if I passed every gate in order,** and it shows the time and the soap that it really took.
5. **A lap that I was told is posted stays posted,** until a better one under my name replaces it.
6. **Spoiled water recovers.** Left alone, the pond becomes clean again.
7. **Nobody else can steer my boat, or stop the race.**
