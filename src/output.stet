// Passes log lines and printed lines to a thread that writes them. Either may go to a file, and a
// write to a disk that has hung blocks its whole thread.
import queue
import system { LogLevel, LogRecord }

// Once this many are waiting, more are dropped.
const max_waiting = 1000

type Line = logged(LogLine) | printed(LogLine)

pub locked port Output = queue.Queue<Line> { handle }

pub fn new() -> queue.Queue<Line> { queue.Queue<Line>.new(max_waiting) }

fn waiting(take request: queue.Request<Line>) -> queue.Response<Line> { Output.handle(request) }

pub fn log(line: LogLine) { _ = queue.try_put(waiting, :logged(line)) }

pub fn print(line: LogLine) { _ = queue.try_put(waiting, :printed(line)) }

// For a library that writes to the log itself.
pub data QueuedLog {}

pub QueuedLog is Log {
  fn line(self, line: LogLine) { log(line) }

  fn record(self, record: LogRecord) { log(record.text()) }

  fn is_enabled(self, _level: LogLevel) -> Bool { true }
}

// Returns once `close` has been called and every line is written.
pub fn write_lines() {
  while queue.pop(waiting) is :ok(line) {
    match line {
      :logged(text) => Log.line(text)
      :printed(text) => Console.line(text)
    }
  }
}

pub fn close() { queue.close(waiting) }
