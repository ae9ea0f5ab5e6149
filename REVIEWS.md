# Reviews
## 2027-01-08, at 4ca26d8
**Two bugs found, both against rule 9:** "a slow, full or failed disk never holds up GO, JUMP, OUT, AT or RELEASE". README.md excuses only a network mount that hangs. Both were seen on the built server, with its data on a local disk and its system calls slowed by strace. "The first show" is README.md's, once PERFORM has accepted it.

### Bug 1: on a slow disk, the whole console freezes a minute after it starts
- **Input:** start the console on a new folder, and enter the first show. Slow its syncs with `strace -f -p PID -e inject=fsync,fdatasync:delay_enter=3s`. Then send only `GO` and `OUT`, in turn, for 100 s.
- **Right answer:** each is answered at once, by rule 9. Nobody is editing.
- **What it did:** 60 s after the start, a GO took **6 s**, and at 69 s another took **18 s**. OUT and RELEASE are held up in the same way. A watcher of a 100 s fade was sent nothing in those gaps, so its lamp stuck and then jumped from 59 to 65, and from 68 to 86. With syncs of 0.3 s, the waits were 0.6 s and 1.8 s.
- **It also happens after a kill and a restart,** with no edit since, which is when a show is being picked up after a power cut.
- **To see it,** slow `fsync` too, since `fdatasync` alone doesn't show it. With no strace, and 1 GB files being written beside the console, OUT took 0.15 s and 0.19 s at that same moment. The test "a performance on a slow disk is never held up, however long it goes on" is meant for this case, and misses it.
- **Later in a run,** a retime didn't bring it back within seven minutes. `stet doc saved_state.Options` says that the store rewrites its files every eight hours if anything has been saved, and I didn't wait for that.

### Bug 2: a slow write of one connection's edit holds up another's OUT
- **Input:** in the first show, slow the writes with `strace -f -p PID -e inject=pwrite64:delay_enter=3s`. Send `TIME 2 5 5` on one connection, and 0.1 s later `OUT` on another.
- **Right answer:** OUT is answered at once, by rule 9. README.md says to "retime from a second connection" for just this reason.
- **What it did:** OUT took **2.9 s**. Slow reads (`preadv2`) during a save hold up a JUMP too.

### Also tried, with nothing wrong
- **A separate model with held lamps and moves in mid-fade,** which the last review left out: 400 shows and 60,000 moves, edits and changes to the rig. The levels, holds, cues, refusals and advice all agreed. Its fades were instant or over half an hour, so none ended during a run, and it didn't judge a load within 1 W of a limit.
- **A disk that fails, fills or turns read-only** for 150 s: no move was held up or refused, and edits were saved again afterwards.
- **Repeating or undoing a change that wasn't or "may not be" saved,** and then restarting: in 60 runs, what was confirmed came back.
- **Data folders from four earlier versions,** after a kill and after a clean stop.
- **Connections:** a batch from a client that then hangs up, and a full listener, where the operator and the watcher kept working.

### For the owner to decide
1. **A dimmer driver that reads slowly gets the blackout late.** Old levels queue up, and aren't skipped. After a 10 s fade of 24 lamps, a watcher that read 20 lines a second got OUT 8 s late. Should README.md tell drivers to use only the newest line?
2. **A watcher that closes just its sending side is cut off,** as `echo WATCH | nc -N` would. It got one line, and missed the next JUMP. Does rule 10 count that connection as open?

## 2027-01-08, at f9f6c5f
**No bug found.** All of this was tried on the built server, over TCP.
- **Against a separate model, in exact fractions:** 715 random shows built with TRACK and ONLY, and 15,000 retimes and 2,300 GOs from rest in a performance. Every look, CHECK peak and refusal agreed. GOs in mid-fade and held lamps weren't in this model.
- **Odd input:** the edges and spellings of each kind of number, odd white space, bytes that aren't UTF-8, the longest line, a line cut off by a close, and an HTTP request.
- **Restarts:** 25 kills and shutdowns while three clients retimed and one ran the stage, which lost none of 109,000 confirmed edits. Also a client that left in mid-save.
- **The data folder:** slow syncs, a second server on it, a link to it, removing or replacing it while in use, and each file removed, cut short or damaged.
- **The largest show:** 1,000 overlapping cues on 512 lamps, with the longest circuit names and every lamp held. The slowest command that was timed took 0.17 s.

### For the owner to decide
These are gaps that NOTES.md names or implies, or the store's own behavior, so they aren't counted as bugs. The likeliest to hurt come first. "The first show" is README.md's, once PERFORM has accepted it.

1. **On a slow disk, a retime holds up the GO or OUT that's typed after it.** With syncs slowed to 3 s, `TIME 3 5 2` and then `GO` on the same connection delayed the GO by 2.8 s, and the same went for OUT. From another connection, OUT took 1 ms. Rule 9 says "never", and NOTES.md excuses this by giving the operator a connection of their own. But now the operator is the one who retimes. Is a second connection for retimes acceptable?
2. **A retime can get the next GO refused while a blown lamp is covered.** Send `CIRCUIT a 1300`, `PATCH 1-4 a 1000`, `RECORD 1 1=30 2=50` and `RECORD 2 2=0 3=50` (each with `TRACK`), `PERFORM`, `JUMP 1` and `AT 1=0 4=60`. A GO would now be accepted. `TIME 2 1 4` gets `OK`, and then GO gets `ERR overload: circuit a peaks at 1475 W of 1300 W, 1 s into cue 2; RELEASE, or JUMP 2`. Both of those drop the cover. Should the retime warn, or be refused?
3. **PERFORM can say OK when the very next GO will be refused, with no JUMP and no stale look.** In the first show, send `GO`, wait for rest, and send `REHEARSE`, `FOLLOW 2 0` and `TIME 2 1 4`. CHECK says `FITS` and PERFORM says `OK`. GO gets `ERR overload: circuit left peaks at 1750 W of 1000 W, 1 s into cue 2; waiting won't help, JUMP 2`. In a performance that TIME is refused for this reason. NOTES.md's list of GOs that can be refused from rest doesn't plainly have this one. Should PERFORM make the same check?
4. **A retime protects only the GO that the stage is waiting for, and only from its cue's look.** In the first show, before any GO, `FOLLOW 2 0` and `TIME 2 1 4` each get `OK`. If the show is then picked up with `JUMP 1`, as after a power cut, GO gets the refusal in 3. So it does after `REHEARSE`, `JUMP 1`, a blind `SET 1 1=0`, `PERFORM` and `TIME 2 1 4`, in a fresh first show. `JUMP 2 4` gets past it.
5. **A retime of a cue that's been played can be refused.** In the first show, `JUMP 2` and then `TIME 2 1 4` gets `ERR overload`. This is NOTES.md's first open question.
6. **A dimmer driver that keeps its connection alive with a space, and no newline, is cut off in a still scene.** A watcher that sent one space was found closed 70 s later, and missed the next JUMP. A silent one was sent it.
7. **Tampering with the data folder can lose confirmed edits.** After a kill, cutting `state.1` to half of what was written made the console start with no cues, and only the log said that bytes were dropped. After a clean stop, it refuses to start. And a retime sent right after the folder was swapped for a copy got `OK`, but was saved only in the old folder. Half a second after the swap, it gets `ERR unsaved`.
