// The terms of the claims in main.stet on what happens to a comment's file. They spell out the
// folders' names, so that they share nothing with the code that they judge.

pub spec fn is_for_duplicates(folder: Str) -> Bool {
  any repeat: Int { folder == "duplicates/{repeat}" }
}

// Whether a comment may go from one folder to the other. `status` counts all of them, and nothing
// leaves released/, rejected/ or duplicates/.
pub spec fn is_a_step(from: Str, to: Str) -> Bool {
  leaves_queue = to == "checking" or to == "set-aside" or is_for_duplicates(to)
  has_verdict = to == "released" or to == "rejected" or to == "set-aside"
  (from == "inbox" and (leaves_queue or to == "catch-up"))
    or (from == "catch-up" and leaves_queue)
    or (from == "checking" and (has_verdict or to == "catch-up"))
    or (from == "set-aside" and to == "catch-up")
}
