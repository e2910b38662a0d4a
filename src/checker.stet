// Runs the operator's program on one comment.
import cli
import exec

pub data Checker { program: cli.Setting, timeout: Duration }

// Most programs exit with 1 when they crash, and that mustn't pass for a rejection.
const reject_code = 10

// EX_TEMPFAIL, in sysexits.h.
const down_code = 75

pub type Verdict = passed | rejected | down | failed(reason: Text) | interrupted(reason: Text)

// That's no fault of the comment's, and the next one would fare no better.
pub data CannotRun { cause: exec.RunError }

pub fn Checker.check(self, id: Str, contents: [u8]) -> Verdict {
  // The checker is given the whole comment, and only passes it by exiting with 0.
  claim before exec.run(input: given) { given == contents }
  claim if succeeds and result == :passed {
    (any exec.run returned ran { ran.status == :exited(0) })
      or any exec.run failed problem { problem.result.status == :exited(0) }
  }

  // It only rejects it by exiting with 10.
  claim if succeeds and result == :rejected {
    (any exec.run returned ran { ran.status == :exited(10) })
      or any exec.run failed problem { problem.result.status == :exited(10) }
  }

  // Exiting with 75 is never taken for a failure.
  claim if succeeds and result != :down {
    (any exec.run returned ran { ran.status != :exited(75) })
      or any exec.run failed problem { problem.result.status != :exited(75) }
  }

  options = exec.Start {
    output: :inherit,
    error: :inherit,
    group: :tree(0s),  // Whatever it starts ends with it, even if this worker is killed.
    settings: [exec.any_env("COMMENT_ID", id)],
    input_permit: exec.any_input(),
    overrides: exec.any_environment(),
  }

  program = @program.setting()
  ended = exec.run("{program}", options, timeout: @timeout, input: contents) catch cause {
    if cause.result.status is :not_runnable | :failed(_) { fail CannotRun { cause } }
    cause.result
  }

  verdict_of(ended.status)
}

fn verdict_of(status: exec.ExitStatus) -> Verdict {
  claim (result == :passed) == (status == :exited(0))
  claim (result == :rejected) == (status == :exited(10))
  claim (result == :down) == (status == :exited(75))

  match status {
    :exited(0) => :passed
    :exited(code) if code == reject_code => :rejected
    :exited(code) if code == down_code => :down
    :exited(code) => :failed("the checker exited with {code}")
    :killed(signal) => :failed("the checker was killed by signal {signal}")
    :timed_out => :failed("the checker took too long")
    :needs_terminal => :failed("the checker asked for the terminal")
    :canceled => :interrupted("its worker was stopped")
    :too_large | :not_runnable | :failed(_) =>
      panic("no output is kept, and the checker has started")
  }
}
