// Why a comment waited. If several reasons are true, a report gives the first of these:
//
// 1. It's a reply, and is still waiting for its parent.
// 2. It has rested, after a failed check or a 75.
// 3. It was put back, or retried.
// 4. Most of its wait was for its parent.
// 5. For most of its wait, no worker was running.
// 6. For most of its wait, the checker was down.
// 7. Other comments went first, as its folder and the mode have it.
//
// A worker knows 2, 4 and 7 when it claims a comment, and saves the first of those as its Cause.
// Only a report knows the rest, and `Evidence.why` ranks them around that.
import ./backlog { Lane }
import ./gauge { Mode }
import ./tries { Tries }

// What a comment mainly waited for. The history has these by name.
pub table Cause | why: Str {
  parent        | "its parent had to be released first"
  queue         | "earlier comments came first"
  rotation      | "articles and newer comments took their turns"
  catch_up      | "it was moved to catch-up under overload"
  failed        | "an earlier check failed"
  down          | "the checker was down"
}

// What's known of a wait without the history.
pub data Wait {
  record: Tries?,  // If the comment has rested, it has one until it's set aside or has a verdict.
  is_mostly_for_parent: Bool,
  lane: Lane,
  mode: Mode,
}

pub fn Wait.cause(self) -> Cause {
  if @record is some(record) {
    return if record.down is none { :failed } else { :down }
  }

  if @is_mostly_for_parent { return :parent }
  if @lane == :catch_up { return :catch_up }
  if @mode == :calm { :queue } else { :rotation }
}

// A parent that isn't released.
pub data Awaited { id: Text, has_arrived: Bool }

// All that a report knows of a wait.
pub data Evidence {
  awaited: Awaited? = none,
  cause: Cause,
  put_back: Text?,  // the latest reason that a comment with this ID was put back
  is_mostly_unattended: Bool,
  is_mostly_in_outages: Bool,
}

pub fn Evidence.why(self) -> Why {
  if @awaited is some(parent) {
    return :parent(parent.id, if parent.has_arrived { "isn't released" } else { "hasn't arrived" })
  }

  if @cause is :failed | :down { return :other(@cause.why) }
  if @put_back is some(reason) { return :other(reason) }
  if @cause == :parent { return :other(@cause.why) }
  if @is_mostly_unattended { return :other("no worker was running") }
  if @is_mostly_in_outages { return :other(Cause.down.why) }
  :other(@cause.why)
}

pub type Why = parent(id: Text, standing: Text) | other(Text)

pub fn Why.in_full(self) -> Text {
  match self {
    :parent(id, standing) => "its parent {id} {standing}"
    :other(reason) => reason
  }
}

// It names no comment, so that those that waited for the same reason are counted together.
pub fn Why.in_general(self) -> Text {
  match self {
    :parent(_, standing) => "its parent {standing}"
    :other(reason) => reason
  }
}
