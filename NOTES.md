# Notes
README.md explains the words that are used here, such as look, sequence, run-through and move.

## What must always hold
### Cues
1. Jumping to a cue gives the same final levels as playing there from the beginning.
2. An edit to one cue only leaves every other cue's finished look unchanged.
3. A lamp that a cue doesn't touch keeps its earlier level, so an edit that carries forward lasts until the next cue that sets that lamp.
4. AT and RELEASE change no cue, and a cue recorded from the stage looks just as the stage did.

### The stage
5. Nothing that's done at the console, including holding lamps, overloads a circuit or the supply, even for an instant in the middle of a fade.
6. Editing blind leaves the stage alone, and so do TIME and FOLLOW, even live.
7. A plain RELEASE is never refused, and leaves the stage just where the cues have it.

### Performances
8. Performance mode refuses a sequence whose fades overload a circuit.
9. A show that PERFORM accepted can be played from the top to the end, if each GO waits for the stage to come to rest and no lamp is held.
10. In a show that PERFORM accepted, a JUMP to any of its cues is accepted, at once or timed, whatever the stage is doing.
11. In a performance, nothing adds or removes a cue, or changes a cue's finished look or the rig.

### The disk
12. An edit that the console has confirmed is still there after a power cut.
13. Once the console has started, a slow, full or failed disk never holds up a watcher's levels or a move, or gets a move refused. The one exception is that a connection's requests run in order, so its later ones, even moves, wait for its own change to be saved.

### Connections
14. A watcher whose connection is open keeps getting the levels until it asks for something else.
15. A line that isn't a command changes neither the show nor the stage.

## Other rules
### The rig and its load
- A load that's exactly at a limit fits. Loads are worked out to a hundredth of a watt, and levels in a fade are rounded down to whole percents.
- Only a patched lamp can be given a level, and a lamp can't be unpatched while a cue or the stage lights it.
- A change to the rig is refused if what's on stage, or about to be, would overload it. That includes a cue that's fired, or a lamp that's held, while the change is being saved.

### Editing cues
- A connection has one open question at most. Its edit is applied to the show as it is when the answer comes, live or blind as the connection is then, and a refused answer ends the question.
- A blind edit may record a cue that overloads. A live edit that would overload is refused, and isn't recorded.
- A live DELETE shows the cue before the deleted one.
- A cue that sets a lamp to the level that it already had still stops earlier edits from carrying through.
- ONLY puts the old levels back in the next cue. The last cue has none, so a cue that's added after it later inherits the edit.
- STAGE takes a lamp that isn't patched to be at 0, so the cue turns off one that's patched and lit before the answer. The answer gets `ERR unpatched` only if a lamp that was lit has been unpatched.
- SET with STAGE never removes a change from its cue, even one that it brings back to the level of the cue before.

### Playing cues
- A cue follows whichever cue is before it now, so adding or deleting one can change what sets it off. The first cue always waits for GO.
- GO fires the cue after the one on stage, even if that was waiting to follow by itself.
- GO fades to the cue's complete look, so it brings in earlier blind edits. A lamp that's already heading for the right level keeps its old fade.
- A GO is checked when it's pressed, with any earlier fades that are still running. If its cue, or any that would follow by itself, would overload, it's refused as a whole, and never delayed.
- A refused GO says "wait" until the cues are at rest, even if it will still be refused then. A cue's fade under a held lamp counts as running. An AT's fade doesn't, and nor does one that moves no lamp, such as a timed JUMP to the look that's on stage.
- A cue whose finished look overloads can be played through in rehearsal, if one that follows cuts it short in time.
- JUMP, OUT and a live edit stop the running fades and any cues that were waiting to follow, but a lamp that stays held finishes its AT's fade.

### Held lamps
- A live edit releases a lamp that it names with `keep` too. A live DELETE names none, and so releases none.
- Under a hold, a cue's fade sets off from where the cues have the lamp, and not from its held level.
- RELEASE may name a lamp that isn't patched. If it leaves no lamp held, it's never refused.

### Performing and retiming
- PERFORM doesn't look at the stage, and leaves it alone. So a GO from rest can be refused as an overload if a blind edit has left the stage on a look or a cue that's out of date. So can one after a JUMP, a live edit or a FOLLOW in rehearsal has left it in the middle of a sequence. JUMP or OUT gets past either.
- In a performance, a retime is checked against the whole run-through, even the cues that have been played. It ignores finished looks, which it can't change. A change that takes two commands may have to be sent in the order that fits at each step.
- The next GO from the middle of a sequence gets a retime refused only if the cues will come to rest on their cue's look, and that GO fits now and wouldn't then. That protects the GO after a FOLLOW or a JUMP, but no later one.
- A cue that's waiting to follow still does after `FOLLOW cue off`, and a cue that's set to follow one that has already been fired still waits for GO.

### Saving and restarting
- Changes to the cues, the rig or the mode are saved one at a time, and each takes effect once it's saved.
- A change that "may not be" saved isn't in effect, but a restart may bring it back, until another change is saved.
- A show that was saved in performance mode opens in it, even with a cue whose finished look overloads, which can't be jumped to. It can be retimed, but its next PERFORM is refused, and leaves the mode as it was.
- While the disk is stuck, up to 1,000 of the log's lines wait for it, and any more are dropped.

### Requests and connections
- `IN` anywhere but before AT's last word, or `STAGE` with any other word after the cue, gets `ERR usage`.
- Moves run in the order that they arrive, and OUT overtakes none.
- In a batch, a move's reply is sent before a later change is saved, but other replies may wait for it. So a client that hangs up without reading may lose the rest of a batch in which changes follow moves.
- CUES lists the show as it was when it was asked for, however slowly it's read. LOOK and CHECK are answered one client at a time, and no other command waits in that line.
- A connection that's silent for four hours is closed, unless it's watching. One that leaves a line unfinished is closed after a minute in which it's sent nothing. A watcher's line begins at its first byte that isn't white space.
- White space is spaces, tabs, carriage returns and form feeds. Any whole line that has more than those ends WATCH, even if it's refused.
- A typo closes a watcher only if it's the line that ends WATCH. Once a command has ended WATCH, even one that's refused, the connection is like the operator's.
