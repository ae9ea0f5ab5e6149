// Tasks share one core and switch only when they wait. These keep the operator from being held up.
import tasks
import server/listener
import server/slots

// Reads and sends seldom have to wait, so a long batch of either would keep the core.
pub fn let_others_run() { _ = tasks.sleep(0s) }

// Runs `work` once all that came before it in the named line has ended.
pub fn in_line<R, E>(line: Str, work: fn() -> R fails E) -> R {
  slots.run_when_free(line, () => 1, forever, () => {
    let_others_run()  // Any that want a turn now queue up behind this one.
    work()
  }) else fail listener.EndReason.aborted
}
