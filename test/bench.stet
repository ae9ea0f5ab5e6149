// The built console in README.md's first show, on a disk that strace can slow down. No scene can do
// that, since its threads and its clients all stop while any of them is in a call on the disk.
import exec
import io
import system
import tasks
import ./harness { connect }
import ./shows

// The console's log is in `folder`, beside its data. The tracer is first, so it's dropped first.
pub type Bench { tracer: exec.Child? = none, server: exec.Child, folder: Path }

pub fn with_first_show<E>(work: fn(edit Bench) fails E) {
  io.with_temp_folder(folder => {
    var bench = Bench { server: start_in(folder), folder }, designer = connect()
    for line in shows.first_show {
      if designer.send(line).starts_with("ERR") { panic("{line} was refused") }
    }

    work(edit bench)
    bench.kill()
  })
}

fn start_in(folder: Path) -> exec.Child {
  harness.start("{folder}/data", :file("{folder}/log", :append))
}

// Delays the system calls that `calls` lists, when they're on the log or the data folder's files.
pub fn Bench.slow_down(edit self, calls: Str, delay: Duration) {
  var words: List<Text> = ["-f", "-o", "/dev/null", "-p", "{Exec.pid(@server)}"]
  words += ["-e", "inject={calls}:delay_enter={delay.ms()}ms", "-P", "{@folder}/log"]
  for name in io.list_names("{@folder}/data") { words += ["-P", "{@folder}/data/{name}"] }

  :started(tracer) = exec.start(exec.any_program("strace", words), exec.Start { error: :pipe })
    else skip("strace isn't installed")
  report = (Exec.stream(tracer, :error)?.next() else []).utf8_lossy()
  if report.contains("not permitted") { skip("strace may not trace the console") }
  if not report.contains("attached") { panic("strace didn't start: {report}") }
  @tracer = tracer
}

pub fn Bench.log(self) -> Text { io.read_text("{@folder}/log") }

fn skip(reason: Str) -> never {
  io.save(system.any_path(Env.get("SKIP_FILE") else panic("{reason}")), reason)
  tasks.quit(0)
}

fn Bench.kill(edit self) {
  if @tracer.take() is some(tracer) { _ = exec.stop(tracer, :kill, 0s) }
  _ = Exec.signal(@server, :kill, false)
  _ = Exec.wait(@server)
}

// Kills the console, and starts it again on a disk that isn't slow.
pub fn Bench.restart(edit self) {
  @kill()
  @server = start_in(@folder)
}
