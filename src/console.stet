// The desk that all connections share. It's in memory, and a change to the show is saved before it
// takes effect there.
import shared_state { SharedState }
import tasks
import ./archive { Unsaved }
import ./desk { Command, Desk }
import ./turns
import ./units { Instant }

pub type State { desk: Frozen<Desk>, version: Int = 0 }

pub locked port Running = SharedState<State>

// Wakes its waiters whenever the version changes.
pub const changed = tasks.Notify.new()

pub fn start() -> SharedState<State> { shared_state.new(State { desk: Frozen.of(archive.load()) }) }

// The desk as it is now. Later commands don't change this copy.
pub fn current() -> Frozen<Desk> { shared_state.read(Running, state => state.desk) }

pub fn version() -> Int { shared_state.read(Running, state => state.version) }

// Fades go by the steady clock, so setting the machine's time doesn't disturb them.
pub type ShowClock { started: MonotonicTime }

pub fn ShowClock.start() -> ShowClock { ShowClock { started: Clock.monotonic() } }

pub fn ShowClock.now(self) -> Instant { (Clock.monotonic() - @started).ms() }

// Returns the desk as the command left it.
pub fn run(command: Command, clock: ShowClock) -> Frozen<Desk> {
  // The stage runs whatever state the disk is in.
  claim if command is :operate(_) { archive.save never called and turns.in_line never called }

  // Nothing else takes effect, or is confirmed, unless the store has said that it's saved.
  claim before apply(_, _) { command is :operate(_) or archive.save returned _ }
  claim if succeeds { apply returned _ }

  if command is :operate(_) { return apply(command, clock) }
  turns.in_line("edits", () => save_and_apply(command, clock))
}

// Only one of these runs at a time, so nothing but the stage can change during the save.
fn save_and_apply(command: Command, clock: ShowClock) -> Frozen<Desk> {
  var draft = copy current().value

  // allow(lost-edit): it's a dry run, to find what to save
  draft.run(command, clock.now())
  archive.save(Frozen.of(draft))

  // A change may not suit a cue that was fired meanwhile, and then it has to come off the disk.
  apply(command, clock) catch refusal {
    archive.save(current()) catch _ { fail Unsaved { is_certain: false } }
    fail refusal
  }
}

fn apply(command: Command, clock: ShowClock) -> Frozen<Desk> {
  shared_state.change(Running, (state, tx) => {
    // A refusal has to reach `change`, or it would keep a command that was only partly carried out.
    claim if succeeds { Desk.run returned _ }

    // The time is read inside the change, so that it never goes back from one change to the next.
    now = clock.now()
    state.desk.edit_value(desk => desk.run(command, now))
    state.version += 1
    tx.wake_all(changed)
    state.desk
  })
}
