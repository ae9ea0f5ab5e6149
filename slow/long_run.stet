// The store rewrites its files by itself, a minute after it starts and then every eight hours. This
// runs the stage through the first of those, with each sync taking 3 s. It takes four minutes.
import tasks
import /test/bench { with_first_show }
import /test/harness { at_once, connect }

const syncs = "/sync"

fn move_for_two_minutes() {
  with_first_show(bench => {
    var operator = connect()
    bench.slow_down(syncs, 3s)
    started = Clock.monotonic()
    while Clock.monotonic() - started < 130s {
      operator.exchange_at_once("GO", "OK 1 1=100 2=0")
      operator.exchange_at_once("OUT", "OK out 1=0 2=0")
      _ = tasks.sleep(20ms)
    }
  })
}

fn watch_a_long_fade_after_a_restart() {
  with_first_show(bench => {
    bench.restart()
    bench.slow_down(syncs, 3s)
    var dimmers = connect(), operator = connect()
    dimmers.exchange_at_once("WATCH", "LEVELS out 1=0 2=0")
    pressed = Clock.monotonic()
    operator.exchange_at_once("JUMP 1 100", "OK 1 1=100 2=0")
    for level in 0..=100 {
      dimmers.expect_line("LEVELS 1 1={level} 2=0")
      delay = Clock.monotonic() - pressed - 1s * level
      if delay > at_once { panic("level {level} came {delay} late") }
    }
  })
}

fn main() {
  move_for_two_minutes()
  watch_a_long_fade_after_a_restart()
}
