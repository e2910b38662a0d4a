// Writing a line waits while the log is full, and a process that had a lock would make the others
// wait too. So each lock comes with a Hold, and lines are kept back while there is one.
import system { LogRecord }

pub port Holds {
  begin()

  // Returns the lines that were kept back, if this was the last hold.
  end() -> List<LogLine>
}

pub unique type Hold {} cleanup release()

pub fn Hold.new() -> Hold {
  Holds.begin()
  Hold {}
}

fn release() {
  for line in Holds.end() { Log.line(line) }
}

pub shared type HeldLog { holds: Size = 0, lines: List<LogLine> = [] }

pub fn HeldLog.new() -> HeldLog { HeldLog {} }

pub HeldLog is Holds {
  fn begin(edit self) { @holds += 1 }

  fn end(edit self) -> List<LogLine> {
    @holds -= 1
    if @holds > 0 { [] } else { replace(edit @lines, []) }
  }
}

// As the provider of Log, it also gets the lines of libraries.
pub HeldLog is Log {
  fn line(edit self, line: LogLine) {
    if @holds > 0 { @lines.push(line) } else { Log.line(line) }
  }

  fn record(edit self, record: LogRecord) { @line(record.text()) }

  forward is_enabled
}
