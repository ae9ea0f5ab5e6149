// While a change or the log waits for the disk, the stage doesn't. slow/long_run.stet has the
// cases that take over a minute.
import tasks
import ./bench { Bench, with_first_show }
import ./harness { at_once, Client, connect, time_of }

fn expect_retime_after_restart(edit bench: Bench) {
  bench.restart()
  var reader = connect()
  reader.exchange("CUES", "LIST 2")
  reader.expect_line("CUE 1 up 3 down 3 1=100")
  reader.expect_line("CUE 2 up 5 down 5 1=0 2=100")
}

fn move_during_retime(calls: Str, move: Str, reply: Str) {
  with_first_show(bench => {
    var designer = connect(), operator = connect()
    bench.slow_down(calls, 3s)
    _ = tasks.sleep(1s)  // A save that comes right after another reads nothing.
    retime_time = time_of(() => {
      designer.post("TIME 2 5 5")
      _ = tasks.sleep(100ms)
      operator.exchange_at_once(move, reply)
      designer.expect_line("OK")
    })

    if retime_time < 3s { panic("the retime made none of these calls: {calls}") }
    expect_retime_after_restart(edit bench)
  })
}

// Every kind of call on the disk is slow, and every kind of move is made all through the save.
fn run_stage_during_save() {
  with_first_show(bench => {
    var designer = connect(), operator = connect(), dimmers = connect()
    dimmers.exchange("WATCH", "LEVELS out 1=0 2=0")
    bench.slow_down("all", at_once * 2)
    designer.post("REHEARSE")
    var status = ""
    while status != "STATUS rehearsal blind" {
      delay = time_of(() => {
        make_every_move(edit operator, edit dimmers)
        status = operator.send("STATUS")
      })

      if delay > at_once { panic("the stage was held up for {delay}") }
      _ = tasks.sleep(20ms)
    }

    designer.expect_line("OK")
  })
}

fn make_every_move(edit operator: Client, edit dimmers: Client) {
  for (move, look) in [
    ("JUMP 2", "2 1=0 2=100"),
    ("AT 1=40 2=60", "2 1=40 2=60"),
    ("RELEASE 1", "2 1=0 2=60"),
    ("RELEASE", "2 1=0 2=100"),
    ("OUT", "out 1=0 2=0"),
    ("GO", "1 1=100 2=0"),
  ] {
    operator.exchange(move, "OK {look}")

    // GO's fade is cut short by the next move, and some of its levels may come first.
    shown = if move == "GO" { "LEVELS 1 " } else { "LEVELS {look}" }
    while not dimmers.read_line().starts_with(shown) {}
  }
}

// The listener logs the first connection that speaks HTTP.
fn black_out_while_logging() {
  with_first_show(bench => {
    var browser = connect(), operator = connect()
    bench.slow_down("/write", 3s)
    browser.post("GET / HTTP/1.1")
    _ = tasks.sleep(100ms)
    operator.exchange_at_once("OUT", "OK out 1=0 2=0")
    _ = tasks.sleep(5s)
    if not bench.log().contains("HTTP") { panic("the browser wasn't logged") }
  })
}

fn main() {
  black_out_while_logging()
  run_stage_during_save()
  move_during_retime("/write", "OUT", "OK out 1=0 2=0")
  move_during_retime("/read", "JUMP 1", "OK 1 1=100 2=0")
}
