# Reviews
## 2027-01-08, at f9f6c5f
**No bug found.** All of this was tried on the built server, over TCP.
- **Against a separate model, in exact fractions:** 715 random shows built with TRACK and ONLY, and 15,000 retimes and 2,300 GOs from rest in a performance. Every look, CHECK peak and refusal agreed. GOs in mid-fade and held lamps weren't in this model.
- **Odd input:** the edges and spellings of each kind of number, odd white space, bytes that aren't UTF-8, the longest line, a line cut off by a close, and an HTTP request.
- **Restarts:** 25 kills and shutdowns while three clients retimed and one ran the stage, which lost none of 109,000 confirmed edits. Also a client that left in mid-save.
- **The data folder:** slow syncs, a second server on it, a link to it, removing or replacing it while in use, and each file removed, cut short or damaged.
- **The largest show:** 1,000 overlapping cues on 512 lamps, with the longest circuit names and every lamp held. The slowest command that was timed took 0.17 s.

### For the owner to decide
These are gaps that NOTES.md names or implies, or the store's own behavior, so they aren't counted as bugs. The likeliest to hurt come first. "The first show" is README.md's, once PERFORM has accepted it.

1. **On a slow disk, a retime holds up the GO or OUT that's typed after it.** With syncs slowed to 3 s, `TIME 3 5 2` and then `GO` on the same connection delayed the GO by 2.8 s, and the same went for OUT. From another connection, OUT took 1 ms. Rule 9 says "never", and NOTES.md excuses this by giving the operator a connection of their own. But now the operator is the one who retimes. Is a second connection for retimes acceptable?
2. **A retime can get the next GO refused while a blown lamp is covered.** Send `CIRCUIT a 1300`, `PATCH 1-4 a 1000`, `RECORD 1 1=30 2=50` and `RECORD 2 2=0 3=50` (each with `TRACK`), `PERFORM`, `JUMP 1` and `AT 1=0 4=60`. A GO would now be accepted. `TIME 2 1 4` gets `OK`, and then GO gets `ERR overload: circuit a peaks at 1475 W of 1300 W, 1 s into cue 2; RELEASE, or JUMP 2`. Both of those drop the cover. Should the retime warn, or be refused?
3. **PERFORM can say OK when the very next GO will be refused, with no JUMP and no stale look.** In the first show, send `GO`, wait for rest, and send `REHEARSE`, `FOLLOW 2 0` and `TIME 2 1 4`. CHECK says `FITS` and PERFORM says `OK`. GO gets `ERR overload: circuit left peaks at 1750 W of 1000 W, 1 s into cue 2; waiting won't help, JUMP 2`. In a performance that TIME is refused for this reason. NOTES.md's list of GOs that can be refused from rest doesn't plainly have this one. Should PERFORM make the same check?
4. **A retime protects only the GO that the stage is waiting for, and only from its cue's look.** In the first show, before any GO, `FOLLOW 2 0` and `TIME 2 1 4` each get `OK`. If the show is then picked up with `JUMP 1`, as after a power cut, GO gets the refusal in 3. So it does after `REHEARSE`, `JUMP 1`, a blind `SET 1 1=0`, `PERFORM` and `TIME 2 1 4`, in a fresh first show. `JUMP 2 4` gets past it.
5. **A retime of a cue that's been played can be refused.** In the first show, `JUMP 2` and then `TIME 2 1 4` gets `ERR overload`. This is NOTES.md's first open question.
6. **A dimmer driver that keeps its connection alive with a space, and no newline, is cut off in a still scene.** A watcher that sent one space was found closed 70 s later, and missed the next JUMP. A silent one was sent it.
7. **Tampering with the data folder can lose confirmed edits.** After a kill, cutting `state.1` to half of what was written made the console start with no cues, and only the log said that bytes were dropped. After a clean stop, it refuses to start. And a retime sent right after the folder was swapped for a copy got `OK`, but was saved only in the old folder. Half a second after the swap, it gets `ERR unsaved`.
