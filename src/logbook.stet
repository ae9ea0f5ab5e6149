// The log may be a file on a slow disk, so the stage's core hands its lines to the disk's core.
import queue { Queue, Request, Response }
import system { LogLevel, LogRecord }

const max_unwritten_lines = 1_000  // Any more are dropped, as they are if a pipe isn't being read.

pub locked port Unwritten = Queue<LogLine> { handle }

pub fn new() -> Queue<LogLine> { Queue<LogLine>.new(max_unwritten_lines) }

fn unwritten(take request: Request<LogLine>) -> Response<LogLine> { Unwritten.handle(request) }

// A log that never waits.
pub data Relay {}

pub Relay is Log {
  fn line(self, line: LogLine) { _ = queue.try_put(unwritten, line) }
  fn record(self, record: LogRecord) { _ = queue.try_put(unwritten, record.text()) }
  fn is_enabled(self, _level: LogLevel) -> Bool { true }
}

// Runs on the disk's core until it's canceled, and then writes whatever is left.
pub fn write_lines() {
  while queue.pop(unwritten) is :ok(line) { Log.line(line) }
  for line in queue.drain(unwritten) { Log.line(line) }
}
