// The command line, and the message and exit code for each failure.
import cli
import exec
import io
import sockets
import ./attendance
import ./changes
import ./checker { Checker }
import ./claims
import ./comment { Article, Comment, Id }
import ./held_log { HeldLog, Holds }
import ./history
import ./moves
import ./outage
import ./report
import ./resume
import ./retry
import ./safety
import ./schedule
import ./settings { ByteCount, Percent, Settings, TryCount }
import ./spool { Spool }
import ./state
import ./status { Status }
import ./tries
import ./worker

// No comment is ever removed or replaced. These are the only ways in which a file is changed, and
// each of our functions here has claims on what it may do.
claim never uses files except [
  files.read,
  spool.create,
  spool.Spool.open,
  spool.Spool.deliver,
  history.record,
  state.lock,
  attendance.attend,
  attendance.has_worker,
  state.Lock.save,
  tries.save,
  tries.forget,
  outage.save_health,
  outage.begin_trial,
  claims.open_claim_file,
  claims.remove_claim_file,
  moves.keep_arrival,
  moves.rename,
  moves.set_aside_duplicate,
  changes.touch,
  io.Folder.sync,
  io.File.sync,
  io.File.lock,
  exec.run,
]

// No comment is hidden, given another ID or moved out of the spool.
claim before moves.rename(_, _, from, to) { safety.is_a_step(from, to) }

// A comment is only released if its checker passed it, and its parent has been released. That's
// synced after it was seen, so that a power cut can't keep the reply alone.
claim before io.Folder.rename_new(_, _, to, _, _) {
  every id: Text {
    if to == "released/{id}" {
      any spool.Spool.read(_, place, name, _) returned contents {
        place == :checking
          and name == id
          and contents is :found(found)
          and checker.Checker.check(_, id, found.bytes) returned :passed
          and if found.comment.parent is some(parent) {
            spool.Spool.has(_, :released, parent) returned true
              and after spool.Spool.has(_, _, _) returned true {
                io.Folder.sync(_, "released") returned _
              }
          }
      }
    }
  }
}

// A comment is only filed as rejected if its checker rejected it. Nothing brings one back from
// there.
claim before moves.rename(_, id, _, to) {
  if to == "rejected" { checker.Checker.check(_, id, _) returned :rejected }
}

// A power cut can't keep a verdict and lose the comment's bytes: they're synced first.
claim before moves.rename(_, id, from, to) {
  if from == "checking" and to != "catch-up" {
    any claims.hold(_, _, name) returned some(held) { name == id and claims.is_synced(held) }
  }
}

// Only a worker's turn changes the mode, the share or whose turn it is.
claim never uses state.Lock.save except [worker.Worker.take_turn]

// A checker is only given the comment that the latest turn picked.
claim before checker.Checker.check(_, id, _) {
  last schedule.Schedule.take_turn returned turn and turn.pick?.ticket.id == id
}

// Checks a folder of comments, and turns to the fresh ones when it's swamped.
type Command =
  | init(spool: cli.File, Init)  // make a spool, or replace its settings
  | submit(spool: cli.File, id: Id, Submit)  // add a comment, whose text is on standard input
  | work(spool: cli.File, Work)  // check comments, beside any other workers
  | status(spool: cli.File)  // show the mode, and how many comments are in each folder
  | report(spool: cli.File, Report)  // show who waited, and why
  | retry(spool: cli.File, ids: List<Id>)  // check set-aside comments again: these, or else all
  | resume(spool: cli.File)  // end any outage and every rest

// It's written with a unit, as in 30s, where a settings.Span is a bare number of milliseconds.
type DurationOption = Duration where it >= 1ms, "has to be at least 1ms"

const usual = Settings {}

data Init {
  target: DurationOption = usual.target,  // a comment that has waited longer than this is late
  // how long overload, or calm, has to last to change the mode
  interval: DurationOption = usual.interval,
  fresh: DurationOption = usual.fresh,  // under overload, an older comment moves to catch-up
  share: Percent = usual.share,  // the least percentage of turns that catch-up gets
  max_bytes: ByteCount = usual.max_bytes,  // a larger comment is set aside unread
  tries: TryCount = usual.tries,  // a comment is set aside once this many of its checks have failed
  // the first pause after a failed check, or when the checker is down
  pause: DurationOption = usual.pause,
  max_pause: DurationOption = usual.max_pause,  // each next pause doubles, up to this
}

data Submit {
  article: Article,  // the article that it's about
  parent: Id?,       // the comment that it replies to
  urgent: Bool,      // check it ahead of the ordinary comments
}

data Work {
  check: cli.Setting,  // reads a comment, and exits with 0 to release it or 10 to reject it
  timeout: DurationOption = 1m,  // the time limit for each check
  until_idle: Bool,  // exit once there's nothing to check
}

data Report {
  top: Size = 20,  // the most rows to show in each table
}

Command is cli.Cli

Init is cli.Cli {
  target as "--target DURATION"
  interval as "--interval DURATION"
  fresh as "--fresh DURATION"
  share as "--share PERCENT"
  pause as "--pause DURATION"
  max_pause as "--max-pause DURATION"
}

Work is cli.Cli { check as "--check PROGRAM", timeout as "--timeout DURATION" }
Submit is cli.Cli { article as "--article NAME", parent as "--parent ID" }

// How long a worker has after a signal, to stop its checker and put the comment back.
const grace = 10s

fn work(folder: Path, options: Work) {
  chosen = Checker { program: options.check, timeout: options.timeout }
  _ = sockets.until_signal(
    [:int, :term, :hup],
    grace,
    () => worker.run(folder, chosen, options.until_idle),
  )
}

// A reader that goes away, as head does, ends the program quietly.
fn print(text: Str) { io.with_stdout(add => add(text)) }

fn run(command: Command) {
  match command {
    :init(folder, Init { target, interval, fresh, share, max_bytes, tries, pause, max_pause }) =>
      spool.create(folder.path(), Settings {
        target,
        interval,
        fresh,
        share,
        max_bytes,
        tries,
        pause,
        max_pause,
      })
    :submit(folder, id, Submit { article, parent, urgent }) => {
      folders = Spool.open(folder.path())
      text = io.read_stdin().into_text() else fail io.error("standard input", :not_utf8)
      folders.deliver(id, Comment { article, parent, text }, urgent)
    }
    :work(folder, options) => work(folder.path(), options)
    :status(folder) => print(Status.of(Spool.open(folder.path())).text())
    :report(folder, options) => print(report.text(Spool.open(folder.path()), options.top))
    :retry(folder, ids) => {
      count = retry.run(Spool.open(folder.path()), ids)
      print("moved {count.with_noun("comment", "comments")} to catch-up\n")
    }
    :resume(folder) => {
      count = resume.run(Spool.open(folder.path()))
      print(if count == 1 { "woke 1 comment\n" } else { "woke {count} comments\n" })
    }
  }
}

fn main() -> u8 {
  command = cli.read<Command>("spool") catch e { return cli.report(e) }
  with Log, Holds = HeldLog() { run(command) } catch e {
    return match e {
      io.Error(cause) => io.report(1, "spool: {cause}")
      spool.NotASpool(_) =>
        io.report(1, "spool: that folder isn't a spool, so run `spool init` first")
      spool.BadSettings(bad) => io.report(1, "spool: settings.json: {bad.cause}")
      changes.FolderGone(_) => io.report(1, "spool: one of the spool's folders has gone")
      checker.CannotRun(why) => io.report(1, "spool: can't run the checker: {why.cause}")
      retry.NotSetAside(wrong) => io.report(1, "spool: {wrong.id} isn't set aside")
      spool.IdTaken(taken) => io.report(3, "spool: there's already a comment {taken.id}")
      worker.CheckerDown(_) => io.report(4, "spool: the checker is down")
    }
  }

  0
}
