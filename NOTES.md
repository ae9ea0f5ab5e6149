# Notes
## Open questions
- A watcher that stops reading is closed a minute after its connection's buffers have filled, like any client. Does rule 10 count that connection as open? WATCH was to stay as it is, so it's taken not to.

## What must always hold
1. Jumping to a cue gives the same final levels as playing there from the beginning.
2. An edit to one cue only leaves every other cue's finished look unchanged.
3. A lamp that a cue doesn't touch keeps its earlier level, so an edit that carries forward lasts until the next cue that sets that lamp.
4. Editing blind leaves the stage alone.
5. Performance mode refuses a sequence whose fades overload a circuit.
6. Nothing that I do at the console overloads a circuit or the supply, even for an instant in the middle of a fade.
7. An edit that the console has confirmed is still there after a power cut.
8. A show that performance mode accepted can be played from the top to the end, if each GO waits for the stage to come to rest and no lamp is held.
9. Once the console has started, a slow, full or failed disk never holds up a watcher's levels, or a move that isn't behind its own connection's change, or gets a move refused. The moves are GO, JUMP, OUT, AT and RELEASE.
10. A watcher whose connection is open keeps getting the levels until it asks for something else.
11. A line that isn't a command changes neither the show nor the stage.
12. In a show that PERFORM has accepted, a JUMP to any of its cues is accepted, at once or timed, whatever the stage is doing.
13. Held lamps never overload a circuit or the supply, even for an instant.
14. A plain RELEASE is never refused, and leaves the stage just where the cues have it.
15. AT and RELEASE change no cue, and a cue recorded from the stage looks just as the stage did.
16. In a performance, nothing adds or removes a cue, or changes a cue's finished look or the rig.
17. TIME and FOLLOW never move the stage.

## Other rules
- The rig, the cues and the mode are saved, but the stage and the holds aren't. After a restart it's dark and before the first cue, and JUMP picks the show up.
- A blind edit may record a cue that overloads. A live edit that would overload is refused, and isn't recorded.
- A cue whose finished look overloads can be played through in rehearsal, if one that follows cuts it short in time.
- A show that was saved in performance mode opens in it, even with such a cue, which can't be jumped to. It can be retimed, but its next PERFORM is refused, and leaves the mode as it was.
- A sequence is a cue and those that follow it by themselves, and PERFORM checks each one from a stage at rest. A GO that comes while earlier fades are running is checked when it's pressed. If it would overload, it's refused, and never delayed.
- PERFORM doesn't look at the stage, and leaves it alone. So a GO from rest can be refused as an overload if a blind edit has left the stage on a look or a cue that's out of date. So can one after a JUMP, a live edit or a FOLLOW in rehearsal has left it in the middle of a sequence. JUMP or OUT gets past either.
- In a performance, TIME or FOLLOW gets `ERR overload` if the show's run-through would then overload, even in a cue that's been played. It ignores holds and running fades, and finished looks, which it can't change. A change that takes two commands may have to be sent in the order that fits at each step.
- FOLLOW can leave the stage waiting in the middle of a sequence, where the run-through never rests. So if the cues will come to rest on their cue's look, a retime in a performance is also refused if the GO from there fits now, and wouldn't then. That protects the next GO after a JUMP too, but only that GO, and it ignores holds.
- New timing counts from the next GO. So a cue that's waiting to follow still does after `FOLLOW cue off`, and a cue that's set to follow one that has already been fired still waits for GO.
- A refused GO says "wait" until the stage is at rest, even if it will still be refused then. A fade that moves no lamp, such as a timed JUMP to the look that's on stage, doesn't count as running.
- The choice between "wait" and "waiting won't help" goes by the cues alone, as the check that refused the GO did. So a cue's fade under a held lamp counts as running, and an AT's fade doesn't.
- Moves run in the order that they arrive, and OUT overtakes none.
- GO is refused as a whole if any cue that would follow it by itself overloads.
- GO fires the cue after the one on stage, even if that was waiting to follow by itself.
- GO fades to the cue's complete look, so it brings in earlier blind edits. A lamp that's already heading for the right level keeps its old fade.
- JUMP, OUT and a live edit stop the running fades and any cues that were waiting to follow, but a lamp that stays held finishes its AT's fade.
- A live edit releases the lamps that it names, even with `keep`. So a live DELETE releases none.
- Under a hold, a cue's fade sets off from where the cues have the lamp, and not from its held level.
- RELEASE may name a lamp that isn't patched. If it leaves no lamp held, it's never refused.
- A live DELETE shows the cue before the deleted one.
- A cue follows whichever cue is before it now, so adding or deleting one can change what sets it off. The first cue always waits for GO.
- A cue that sets a lamp to the level that it already had still stops earlier edits from carrying through.
- ONLY puts the old levels back in the next cue. The last cue has none, so a cue that's added after it later inherits the edit.
- A connection has one open question at most. Its edit is applied to the show as it is when the answer comes, live or blind as the connection is then, and a refused answer ends the question.
- Only a patched lamp can be given a level, and a lamp can't be unpatched while it's held, or a cue or the stage lights it.
- STAGE takes a lamp that isn't patched to be at 0, so the cue turns off one that's patched and lit before the answer. The answer gets `ERR unpatched` only if a lamp that was lit has been unpatched.
- SET with STAGE never removes a change from its cue, even one that it brings back to the level of the cue before.
- `IN` anywhere but before AT's last word, or `STAGE` with any other word after the cue, gets `ERR usage`.
- A change to the rig is refused if what's on stage, or about to be, would overload it. That includes a cue that's fired, or a lamp that's held, while the change is being saved.
- A load that's exactly at a limit fits. Loads are worked out to a hundredth of a watt, and levels in a fade are rounded down to whole percents.
- A change to the cues, the rig or the mode takes effect once it's saved, and these are saved one at a time. A connection's requests run in order, so its later ones wait for that, even a move. That's the one exception to the rule on slow disks.
- In a batch, a move's reply is sent before a later change is saved, but other replies may wait for it. So a client that hangs up without reading may lose the rest of a batch in which changes follow moves.
- A change that "may not be" saved isn't in effect, but a restart may bring it back, until another change is saved.
- CUES lists the show as it was when it was asked for, however slowly it's read. LOOK and CHECK are answered one client at a time, and no other command waits in that line.
- A connection that's silent for four hours is closed, unless it's watching. One that leaves a line unfinished is closed after a minute in which it's sent nothing. A watcher's line begins at its first byte that isn't white space.
- White space is spaces, tabs, carriage returns and form feeds. Any whole line that has more than those ends WATCH, even if it's refused.
- While the disk is stuck, up to 1,000 of the log's lines wait for it, and any more are dropped.
- A typo closes a watcher only if it's the line that ends WATCH. Once a command has ended WATCH, even one that's refused, the connection is like the operator's.
