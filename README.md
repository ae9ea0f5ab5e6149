# Basement theater lighting cues
This is a lighting console for a playhouse that has more lamps than its wiring can feed at once. You connect to it over TCP, describe the wiring, record the show's cues and play them. The console works out the load throughout every fade, and refuses to start one that would overload a circuit or the supply that feeds them all.

## Two warnings
- **Leave a margin for tungsten lamps** in each circuit's limit and the supply's. A dimmed lamp is taken to draw its watts times its level, so half at 50%, and a tungsten lamp on a real dimmer can draw more than that.
- **There's no sign-in,** so listen only on a network that you trust.

## The words used here
- The **rig** is the supply, the circuits and the lamps that are **patched**, or plugged, into them.
- A **cue** is a numbered step of the show, which fades some lamps to new levels. The lamps that it doesn't touch keep their earlier levels.
- A cue's **look** is the level of every lamp once that cue and those before it have finished.
- A cue usually waits for the operator to send GO, but it can be set to follow the one before by itself. A **sequence** is a cue and those that follow it in that way, so one GO plays it all.
- The **run-through** is the console's own trial of the show, which lights no lamp. It plays every cue from the top, and waits for the stage to come to rest before each GO.
- A **move** is a command that changes what's on stage, and not the recorded show. The moves are GO, JUMP, OUT, AT and RELEASE.
- A **held** lamp stays at a level that you gave it by hand, whatever the cues do.
- A **live** edit puts its cue on stage at once, and a **blind** one leaves the stage alone.
- The console's **mode** is rehearsal, in which anything can be edited, or performance, in which only the cues' timing can.

## A first show
Build the console and start it. It saves the show in the `--data` folder, which it creates.

    stet build
    tmp/main --listen 127.0.0.1:9000 --data data

In another terminal, connect with `nc 127.0.0.1 9000`, and type what's after each `>`. This show has two lamps of 1,000 W, on a circuit that can feed only one of them. Cue 1 brings up the first lamp, and cue 2 crossfades to the second.

    > CIRCUIT left 1000
    OK
    > PATCH 1-2 left 1000
    OK
    > RECORD 1 1=100
    ASK carry this forward (TRACK), change cue 1 alone (ONLY), or CANCEL?
    > TRACK
    OK
    > RECORD 2 1=0 2=100
    ASK carry this forward (TRACK), change cue 2 alone (ONLY), or CANCEL?
    > TRACK
    OK
    > TIME 2 1 4
    OK
    > PERFORM
    ERR overload: circuit left peaks at 1750 W of 1000 W, 1 s into cue 2
    > TIME 2 4 4
    OK
    > PERFORM
    OK
    > GO
    OK 1 1=100 2=0

The console asks about each edit, and `TRACK` lets it carry forward into later cues. `TIME 2 1 4` has cue 2's new lamp rise in 1 second while the old one takes 4 to fall. Both looks fit the circuit, but that fade doesn't, so `PERFORM` refuses to begin the performance until the times are mended. `GO` then plays cue 1, and replies with the levels that it will end on. Another `GO` would play cue 2, and `OUT` blacks out.

To light real lamps, a program has to pass the console's levels on to them. See [Driving the dimmers](#driving-the-dimmers).

### Retiming during a performance
`TIME` and `FOLLOW` work without leaving performance mode. The new timing is saved, and counts from the next GO, so what's already running or waiting to follow carries on as it was. Go on typing where the first show left off:

    > TIME 2 8 8
    OK
    > TIME 2 1 4
    ERR overload: circuit left peaks at 1750 W of 1000 W, 1 s into cue 2

The show has to stay playable, so a retime is refused if the run-through would then overload. It's also refused if the stage is going to wait in the middle of a sequence, and the GO from there would no longer fit. Held lamps and running fades don't count, since each GO is still checked when it's pressed.

In a real performance, **retime from a second connection.** A connection's requests run in order, so otherwise a slow disk can delay your next GO or OUT.

## Covering a blown lamp
This example has a show of its own, so stop the console with Ctrl-C, start it with a new folder, and connect again.

    tmp/main --listen 127.0.0.1:9000 --data tmp/blown-lamp

Cues 1 and 2 both have lamp 1 at 60, and lamp 3 is a spare.

    > CIRCUIT left 1000
    OK
    > PATCH 1-3 left 1000
    OK
    > RECORD 1 1=60
    ASK carry this forward (TRACK), change cue 1 alone (ONLY), or CANCEL?
    > TRACK
    OK
    > RECORD 2 2=40
    ASK carry this forward (TRACK), change cue 2 alone (ONLY), or CANCEL?
    > TRACK
    OK
    > PERFORM
    OK
    > JUMP 1
    OK 1 1=60 2=0 3=0

Now lamp 1 blows. Hold it at 0 with `AT`, and hold the spare at the level that's wanted. This works in a performance, and changes no cue. `RELEASE` gives the lamps back to the cues.

    > AT 1=0 3=60
    OK 1 1=0 2=0 3=60
    > GO
    OK 2 1=0 2=40 3=60
    > HELD
    HELD 1=0 3=60
    > RELEASE
    OK 2 1=60 2=40 3=0

The spare stays at its level whatever the cues do, so send another `AT` where lamp 1 would have changed. JUMP, OUT and a restart release every lamp, so cover it again after those. To keep a look that you've built this way, send `REHEARSE`, `SET 2 STAGE` and `TRACK` before you release it.

## The protocol
A request is one line, in upper or lower case. A line that's empty, or only white space, is ignored. A reply is one line, or `LIST n` and then n lines. A refusal is `ERR reason: explanation`, and changes nothing, unless it's an `ERR unsaved` that says the change "may not be" saved.

A line that doesn't begin with a command gets `ERR unknown`. The connection stays open, live or blind as it was and with any open question, unless it was watching or has had no reply but `ERR`. A line that's over 8,192 bytes closes any connection, but white space at the start of a watcher's line doesn't count.

Lamps are numbered 1 to 512, and `lamps` is one of them or a range such as `1-4`. Levels are whole percents. There's room for 1,000 cues, numbered from 0.01 to 9999.99. Times are in seconds, up to an hour. A cue's number or a time is digits with one point at most, as in `.5`, `5.` or `01`, and has no sign or exponent.

| Request | What it does |
|-|-|
| **The rig** | |
| `SUPPLY watts`, `SUPPLY off` | Limits all the circuits together, or removes that limit |
| `CIRCUIT name watts`, `UNWIRE name` | Adds a circuit or changes its limit, or removes it |
| `PATCH lamps circuit watts`, `UNPATCH lamps` | Plugs in lamps that each draw that much at full, or unplugs them |
| `RIG` | Lists all of that |
| **Editing** | |
| `BLIND`, `LIVE` | Chooses how this connection edits. It starts blind, which leaves the stage alone. A live edit puts its cue on stage at once |
| `RECORD cue [lamps=level ...]` | Adds a cue |
| `SET cue lamps=level ...` | Changes a cue. With `7=keep`, the cue no longer touches lamp 7 |
| `RECORD cue STAGE`, `SET cue STAGE` | Has the cue finish on the levels that LEVELS gives as it's asked. It writes just the lamps that would otherwise finish at another level |
| `DELETE cue` | Removes a cue |
| `TRACK`, `ONLY`, `CANCEL` | Answers the `ASK` that those get. `TRACK` carries the edit forward until a cue sets that lamp. `ONLY` keeps every other cue's look |
| `TIME cue up down` | Sets how long lamps take to rise and to fall, which is 3 seconds at first |
| `FOLLOW cue seconds`, `FOLLOW cue off` | Has the cue start by itself, that long after the one before starts, or wait for GO |
| `CUES`, `LOOK cue` | Lists the cues with their changes, or gives one cue's complete finished levels |
| **Playing** | |
| `CHECK` | Lists the show's peak load on each circuit and the supply, as `FITS …` or `OVER …`. Then it lists each cue whose finished look overloads, with the first of those limits that it breaks, as `OVER cue 1 holds …` |
| `PERFORM`, `REHEARSE` | Enters performance mode, which locks the cues and the rig against all but TIME and FOLLOW, or leaves it. PERFORM is refused for the first `OVER` that CHECK would list |
| `STATUS` | Gives the mode, and whether this connection is live or blind |
| `GO` | Fires the next cue and those that follow it by themselves |
| `JUMP cue [seconds]` | Goes to a cue's look and stays there, at once or by an even crossfade |
| `OUT` | Blacks out at once, and goes back to before the first cue |
| `AT lamps=level ... [IN seconds]` | Holds lamps at those levels, whatever the cues do. They go there at once, or in a straight line |
| `RELEASE [lamps]` | Puts those lamps, or all of them, at once where the cues have them now |
| `HELD` | Gives the held lamps, with the levels that they'll end on |
| `LEVELS` | Gives the cue on stage, or `out`, and every patched lamp's level now |
| `WATCH` | Sends that line whenever it changes, up to 40 times a second in a fade, until you send a line that isn't empty |

The moves work in both modes, live or blind, and reply with the cue and the complete levels that the stage will end on.

Holds belong to the console, and not to a connection. LEVELS, WATCH and each move's reply include them, and LOOK, CUES, CHECK and PERFORM ignore them. JUMP and OUT release every lamp, and a live edit releases those that it names, which with STAGE is all of them. A held lamp can't be unpatched. A move, a live edit or a change to the rig has to fit the wiring twice: as if no lamp were held, and then with the holds that it leaves.

In performance mode, a GO that's refused as an overload says what to do, where n is the cue that it would have fired. The reply ends with `; wait, or JUMP n` if a fade is running or a cue is waiting to follow, and with `; waiting won't help, JUMP n` if the stage is at rest. If only the holds are in the way, it ends with `; RELEASE, or JUMP n`.

## Driving the dimmers
Whatever drives the dimmers sends `WATCH`, and should keep any lamp that isn't listed off.

- **Read all that has arrived, and use only the newest whole line.** Each line has every lamp's level, and old ones queue up. So a driver that acts on each in turn, and can't keep up with a fade, gets a blackout late.
- **Keep reading.** A watcher that stops reading is closed a minute after its connection's buffers fill.
- **Keep the sending side open.** A watcher that closes it has closed its connection, as `echo WATCH | nc -N` does.
- **To keep the connection alive,** send any amount of white space, with or without a newline. The console doesn't need it.

## The disk and the log
- **The rig, the cues and the mode are saved, but the stage and the holds aren't.** After a restart the stage is dark and before the first cue, and JUMP picks the show up.
- **The console needs a working local disk to start.** It starts on a full disk, but exits if syncs fail. Once it has started, a bad disk holds up only changes to the cues, the rig or the mode, and what's sent after one on the same connection.
- **Leave the data folder's files alone.** Changing or replacing them by hand can lose confirmed edits.
- **The log is safest in a pipe or a terminal.** In a file on a slow disk, the console's own lines hold up no move, but a report from Stet's runtime, such as of a panic, still can.

## What's proved
The compiler proves these rules for every show and every input. Most of them are claims on `Desk.run`, which the server calls for every change.

### The wiring
- **No command that's accepted overloads** a circuit or the supply, at any millisecond from then on, with the held lamps or if they were all released. Every lamp that's lit or held is patched, and counts once against the supply and against exactly one circuit. That takes a lamp to draw its watts times its level, so see the warning about tungsten lamps.
- **PERFORM** is accepted only if the run-through never overloads and every cue's look fits.

### Editing
- **An edit** to a cue's levels gives it those that were asked for, and leaves that cue's other lamps alone. With ONLY, changing, adding or deleting a cue leaves every other cue's look unchanged. With TRACK, it lasts until the next cue that sets that lamp. No other cue is lost or retimed. RECORD, SET and DELETE act only once their question is answered, and as it was answered.
- **A blind edit** leaves the stage as it was, including its running fades and the cues that are about to follow. In rehearsal, it's never refused as an overload.
- **A live RECORD or SET** shows its cue at once, apart from lamps that stay held.
- **A cue that's recorded from the stage** finishes on the levels that the lamps had when it was asked about, whatever has changed by the answer. It gains a change only for a lamp that would otherwise finish at another level.
- **TIME and FOLLOW** change just that timing of that cue, and leave the stage, the cues that are about to follow and the held lamps as they were. One that has valid times is refused only for a missing cue, or as an overload in a performance.

### Moves
- **Jumping** to a cue ends on the same levels as playing there from the beginning, with no lamp held, however early or late each GO is pressed. Those are the levels that the cues set in turn, with untouched lamps keeping theirs. JUMP goes there from where the lamps really are, in the time that's given.
- **GO** fires the lowest cue after the one on stage, and then just those that follow it by themselves, each when its wait is up. Each heads for its own look. A lamp that it moves goes from where the cues have it, in a straight line, in the cue's up or down time.
- **A held lamp** goes from where it is to its level, in a straight line in the time that's given, and stays there. Every other lamp does what the cues say. AT and RELEASE change no cue, and leave the cues running as they were. A hold is ended by RELEASE, JUMP, OUT or a live edit that names its lamp, and by no other command.
- **OUT and a plain RELEASE** are never refused. That RELEASE leaves the stage just where the cues have it.

### Performances
- **During a performance,** no cue is added or removed, and neither the rig nor any look changes. After a retime, the run-through still never overloads, and the looks still fit if they did. REHEARSE is never refused.
- **A show that PERFORM accepted can be played to its end,** while no lamp is held. Starting from OUT, each GO is accepted if it's pressed once the stage has come to rest, however the show is retimed during that performance. Starting anywhere else, a GO is sure to be accepted if the stage is at rest on its cue's look, any JUMP's time is up, and the next cue has no FOLLOW. It may be refused if a blind edit has changed that look, or if the stage is waiting in the middle of a sequence, as it can be after a JUMP, a live edit or a FOLLOW in rehearsal.
- **A show that PERFORM accepted can be picked up anywhere.** A JUMP to any of its cues is accepted, at once or timed, whatever the stage is doing.
- **A GO that's refused as an overload in a performance** names the cue that it would have fired. It says "waiting won't help" only if no cue is moving a lamp or waiting to follow. It never says "wait" once the cues' fades are over, and says "RELEASE" only if a lamp is held.

### Connections and the disk
- **A line that can't be read as a command** changes neither the show nor the stage, and leaves the connection live or blind as it was, with any open question.
- **WATCH** goes on until a whole line arrives that has more than white space, or the connection is closed.
- **A move never saves anything,** or waits in line behind other connections' changes. Any other change takes effect only after a save has succeeded.
- **The code that runs the connections and the stage uses no file,** and nor does it use the store that keeps the saved show.

### Where the proofs stop
Most proofs begin with a request that's been read, and all end before its reply is worded. "Accepted" and "never refused" leave out the disk: a bad one can still get any change to the cues, the rig or the mode refused, even REHEARSE. The proofs assume that the store, the shared state and the mailbox between the console's two threads work as they're documented to, that the clock never goes back, and that the saved cues were written by this program. They don't rule out a panic, which is a bug that's caught as the console runs. One ends that connection and discards its change.

Two things are checked as the console runs: the range of each number as it's read, and that a saved rig has each lamp on exactly one circuit.

## What's only tested
- The rig has the limits and watts that you typed.
- A command is refused as an overload only if it is one. That includes an AT, a RELEASE of some lamps and a retime.
- When a refused GO says so, waiting really wouldn't help, or RELEASE would.
- A refused command changes nothing.
- A live DELETE puts the cue before on stage.
- Requests are read and replies are worded as described here. That includes LOOK, CHECK, HELD and WATCH, which overload a refusal names, which lines aren't commands, and which connections those lines close.
- A watcher is sent each change, and isn't closed without cause.
- What's saved has the change in it, and a confirmed edit survives a crash or a power cut.
- The stage runs on a bad disk. It has a thread apart from the disk's, and leaves its log lines to that one, so a slow disk holds up no move and no watcher.
- The rules hold when several clients act at once.

## Speed
These were measured by hand on the largest show, in which 1,000 overlapping cues each move 512 lamps. A GO or an AT takes about 50 ms there, and a GO takes twice that while a lamp is held. A retime in a performance takes up to 0.2 s. The console needs under 100 MB of memory.

Dozens of other clients' reports, retimes or PERFORMs held up an OUT for at most 0.2 s. But moves run one at a time, so 50 clients that each sent GO held it up for 2 s.

## Working on the console
To prove the claims and run the tests, use these commands:

    stet prove --thorough
    stet test --thorough --scripts

| In src/ | What it has |
|-|-|
| cues, sheet | How levels carry forward, and the show's cues |
| fades, stage, holds | What each lamp does over time, by the cues or by hand |
| rig, load, safety | The wiring, the peak of overlapping fades, and the check of fades and looks against the limits |
| desk | The show, the stage and the holds, and the one function that changes them, with what it promises of each command |
| console, archive | The desk that all connections share, and its copy on disk |
| protocol, session, replies, refusal, units | Requests, the question about each edit, and replies |
| talk, turns | Connections, and how they take turns |
| main, logbook | Startup, with a thread for the stage and one for the disk, and the log lines that pass between them |
| terms/desk | The terms that the desk's claims use |
| proofs/ | Lemmas, and in proofs/desk the rules that take several commands to state |

| Tests | What they do |
|-|-|
| A module's .tests file | Tests that module, often by typing lines at the desk in src/booth.tests |
| src/model.tests | Compares the console with a slow model, a millisecond at a time, with moves, edits, retimes and changes to the rig in the middle of fades |
| src/main.tests, src/scenes/ | Run the whole console on a simulated network, disk and clock, and type in this page's examples |
| test/run.stet | Plays the largest show on the built console, holds every lamp, retimes it, and times an OUT behind a crowd of other clients |
| test/half_close.stet | Has a watcher close just its sending side |
| test/slow_disk.stet | Times the moves and a watcher while strace slows the disk, and is skipped where strace can't run |
| slow/long_run.stet | Does that through the store's first rewrite of its files |

The last takes four minutes, so run it by hand, with `PROGRAM=tmp/main PORT=9000 stet run slow/long_run.stet`. The store's later rewrites, every eight hours, run on the same thread as the first, and no test waits for them.
