# Notes
## Open questions
- **What is a "sequence"?** Nobody knows in advance when the operator will press GO. So a sequence here is a cue and the cues that follow it by themselves, and performance mode checks each one from a stage at rest. A GO that comes while earlier fades are running is checked when it's pressed, and refused if it would overload. Should it wait until it's safe instead?
- **How much does a dimmed lamp draw?** It's taken to draw its watts times its level, so half at 50%. A tungsten lamp on a real dimmer can draw more than that, so leave a margin in each limit, or give us the dimmers' curve.
- **Who may connect?** The brief names no accounts, so whoever can reach the port can run the console.

## What must always hold
1. Jumping to a cue gives the same final levels as playing there from the beginning.
2. An edit to one cue only leaves every other cue's finished look unchanged.
3. A lamp that a cue doesn't touch keeps its earlier level, so an edit that carries forward lasts until the next cue that sets that lamp.
4. Editing blind leaves the stage alone.
5. Performance mode refuses a sequence whose fades overload a circuit.
6. Nothing that I do at the console overloads a circuit or the supply, even for an instant in the middle of a fade.
7. An edit that the console has confirmed is still there after a power cut.
