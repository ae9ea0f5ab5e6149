# Basement theater lighting cues
A lighting console, over TCP, for a playhouse that has more lamps than its wiring can feed at once. Cues record only their changes, and can be edited live or blind. The console works out the load throughout every fade, and refuses to start one that would overload a circuit or the supply.

    stet build
    tmp/main --listen 127.0.0.1:9000 --data data

The show is saved in the `--data` folder. There's no sign-in, so listen only on a network that you trust.

## A first show
Connect with `nc 127.0.0.1 9000`, and type what's after each `>`. Both cues fit the circuit, but at first the new lamp rises faster than the old one falls.

    > CIRCUIT left 1000
    OK
    > PATCH 1-2 left 1000
    OK
    > RECORD 1 1=100
    ASK carry this forward (TRACK), change cue 1 alone (ONLY), or CANCEL?
    > TRACK
    OK
    > RECORD 2 1=0 2=100
    ASK carry this forward (TRACK), change cue 2 alone (ONLY), or CANCEL?
    > TRACK
    OK
    > TIME 2 1 4
    OK
    > PERFORM
    ERR overload: circuit left peaks at 1750 W of 1000 W, 1 s into cue 2
    > TIME 2 4 4
    OK
    > PERFORM
    OK
    > GO
    OK 1 1=100 2=0

## The protocol
A request is one line, in upper or lower case. A reply is one line, or `LIST n` and then n lines. A refusal is `ERR reason: explanation`, and changes nothing, unless it's an `ERR unsaved` that says the change "may not be" saved. A line that doesn't begin with a command, or is over 8,192 bytes, closes the connection.

Lamps are numbered 1 to 512, and `lamps` is one of them or a range such as `1-4`. Levels are whole percents. There's room for 1,000 cues, numbered from 0.01 to 9999.99. Times are in seconds, up to an hour.

| Request | What it does |
|-|-|
| **The rig** | |
| `SUPPLY watts`, `SUPPLY off` | Limits all the circuits together, or removes that limit |
| `CIRCUIT name watts`, `UNWIRE name` | Adds a circuit or changes its limit, or removes it |
| `PATCH lamps circuit watts`, `UNPATCH lamps` | Plugs in lamps that each draw that much at full, or unplugs them |
| `RIG` | Lists all of that |
| **Editing** | |
| `BLIND`, `LIVE` | Chooses how this connection edits. It starts blind, which leaves the stage alone. A live edit puts its cue on stage at once |
| `RECORD cue [lamps=level ...]` | Adds a cue |
| `SET cue lamps=level ...` | Changes a cue. With `7=keep`, the cue no longer touches lamp 7 |
| `DELETE cue` | Removes a cue |
| `TRACK`, `ONLY`, `CANCEL` | Answers the `ASK` that those three get. `TRACK` carries the edit forward until a cue sets that lamp. `ONLY` keeps every other cue's look |
| `TIME cue up down` | Sets how long lamps take to rise and to fall, which is 3 seconds at first |
| `FOLLOW cue seconds`, `FOLLOW cue off` | Has the cue start by itself, that long after the one before starts, or wait for GO |
| `CUES`, `LOOK cue` | Lists the cues with their changes, or gives one cue's complete finished levels |
| **Playing** | |
| `CHECK` | Lists the show's peak load on each circuit and the supply, as `FITS …` or `OVER …` |
| `PERFORM`, `REHEARSE` | Enters performance mode if the show fits, which locks the cues and the rig, or leaves it |
| `STATUS` | Gives the mode, and whether this connection is live or blind |
| `GO` | Fires the next cue and those that follow it by themselves |
| `JUMP cue [seconds]` | Goes to a cue's look and stays there, at once or by an even crossfade |
| `OUT` | Blacks out at once, and goes back to before the first cue |
| `LEVELS` | Gives the cue on stage, or `out`, and every patched lamp's level now |
| `WATCH` | Sends that line whenever it changes, up to 40 times a second in a fade, until you send another line |

GO, JUMP and OUT work in both modes, and reply with the cue and the complete levels that the stage will end on. WATCH is for whatever drives the dimmers, which should keep any lamp that isn't listed off.

## What's proved
- **Jumping** to a cue ends on the same levels as playing there from the beginning. Those are the levels that the cues set in turn, with untouched lamps keeping theirs. GO ends on its last cue's levels too, whatever was on stage. That GO and JUMP pick the right cue is only tested.
- **Changing, adding or deleting one cue only** leaves every other cue's finished look unchanged. An edit that carries forward alters no other cue's recorded changes. This is proved of a list of cues. Finding the cue by its number, and saving the result, are only tested.
- **A blind edit** leaves the stage as it was, including its running fades and the cues that are about to follow.
- **No command that's accepted overloads** a circuit or the supply, at any millisecond from then on. That takes a lamp to draw its watts times its level (see NOTES.md). That every patched lamp is on exactly one circuit is only tested.
- **Performance mode** begins only if a run-through of the show never overloads, and the cues and the rig can't change during it. That the run-through has the same timing as the real show is only tested.

The last three assume that the store's tables work as they're documented to.

The rest is only tested: that a show which fits isn't refused, the timing of fades, reading requests and wording replies, WATCH, that a refused command changes nothing, clients that act at once, and that a confirmed edit survives a crash or a power cut. src/model.tests compares the console with a slow model, and test/run.stet plays the largest show. The range of each number is checked as it's read.

## The code
| In src/ | |
|-|-|
| cues, sheet | How levels carry forward, and the saved cues |
| fades, stage | What each lamp does over time |
| rig, load, safety | The wiring, the peak of overlapping fades, and the check against the limits |
| desk | The shared state, and the one function that changes it |
| protocol, session, replies, refusal, units | Requests, the question about each edit, and replies |
| talk, main | Connections and startup |
