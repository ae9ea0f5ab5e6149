// A watcher that closes just its sending side has closed its connection. A scene's clients can only
// close both sides.
import ./bench { with_first_show }
import ./harness { connect }

fn main() {
  with_first_show(_ => {
    var dimmers = connect(), operator = connect()
    dimmers.exchange("WATCH", "LEVELS out 1=0 2=0")
    dimmers.stop_sending()
    dimmers.expect_close()
    operator.exchange("JUMP 1", "OK 1 1=100 2=0")
  })
}
