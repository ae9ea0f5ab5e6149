// While one connection's retime waits for the disk, nobody else does. slow/long_run.stet has the
// cases that take over a minute.
import tasks
import ./bench { Bench, connect, with_first_show }
import ./harness { exchange, time_of }

fn expect_retime_after_restart(edit bench: Bench) {
  bench.restart()
  var reader = connect()
  exchange(edit reader.connection, "CUES", "LIST 2")
  reader.expect_line("CUE 1 up 3 down 3 1=100")
  reader.expect_line("CUE 2 up 5 down 5 1=0 2=100")
}

fn move_during_retime(calls: Str, move: Str, reply: Str) {
  with_first_show(bench => {
    var designer = connect(), operator = connect()
    bench.slow_down(calls, 3s)
    retime_time = time_of(() => {
      designer.post("TIME 2 5 5")
      _ = tasks.sleep(100ms)
      operator.exchange_at_once(move, reply)
      designer.expect_line("OK")
    })

    if retime_time < 3s { panic("the retime made none of these calls: {calls}") }
    expect_retime_after_restart(edit bench)
  })
}

fn main() {
  move_during_retime("/write", "OUT", "OK out 1=0 2=0")
  move_during_retime("/read", "JUMP 1", "OK 1 1=100 2=0")
}
