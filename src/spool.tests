// These cut the power at each change that a move makes, and lose what wasn't synced in many ways.
import system { FakeDisk }
import ./claims { Claim }
import ./held_log { HeldLog, Holds }
import ./job
import ./schedule { Schedule }

with Fs, Disk, FileInfo, FileControl = FakeDisk.new(), Holds = HeldLog()

fn new_spool() -> Spool {
  create("s", Settings {})
  Spool.open("s")
}

fn Spool.start_check(self, id: Str) -> Claim {
  lock = state.lock(self)
  expect claims.move_in(self, lock, id, :inbox)
  claims.hold(self, lock, id) else panic("nobody else holds it")
}

// Returns whether `work` had finished by the time that the power failed.
fn with_power_cut<E>(work: fn() fails E) -> Bool {
  changes = each(0..=8)
  Disk.power_loss_after = changes
  has_finished = {
    work()
    true
  } catch _ {
    false
  }

  if changes == 8 { expect has_finished }  // So no change was left out.
  Disk.restart(each(0..30))
  has_finished
}

test "a reply doesn't outlast a parent whose worker died before its sync" {
  folders = new_spool()
  folders.deliver("parent", Comment { article: "a" })
  folders.deliver("reply", Comment { article: "a", parent: "parent" })
  _ = folders.start_check("parent")
  held = folders.start_check("reply")
  :found(reply) = folders.read(:checking, "reply", 100) else panic("it was just claimed")
  io.rename_new("s/checking/parent", "s/released/parent", durable: false)

  has_finished = with_power_cut(() => _ = job.release(folders, held, "reply", reply))
  if has_finished { expect io.exists("s/released/reply") }
  if io.exists("s/released/reply") { expect io.exists("s/released/parent") }
}

test "a comment with a verdict has all its bytes, though its sender didn't sync them" {
  folders = new_spool()
  sent = `{"article":"a"}`
  io.create_new("s/inbox/a", replacing: none).add(sent)
  io.sync("s/inbox")
  held = folders.start_check("a")

  to = each(Place.released, Place.rejected, Place.set_aside)
  has_finished = with_power_cut(() => claims.settle(folders, held, "a", to))
  filed: Path = "s/{to.folder}/a"
  if has_finished { expect io.exists(filed) and not io.exists("s/checking/a") }
  if io.exists(filed) {
    expect io.read_text(filed) == sent
  } else {
    expect io.exists("s/checking/a")
  }
}

test "a power cut during a save leaves the old schedule or the new one" {
  short = Schedule { owed: 80 }
  long = Schedule { owed: 60, inbox_article: "a".repeat(100), waits_ms: List.filled(10, 1h) }
  (earlier, latest) = each((short, long), (long, short))
  lock = state.lock(new_spool())
  lock.save(earlier)
  lock.sync()

  has_finished = with_power_cut(() => {
    lock.save(latest)
    lock.sync()
  })

  left = state.lock(Spool.open("s")).schedule()
  expect left == latest or (left == earlier and not has_finished)
}

test "a schedule reads back as it was saved, over any other" (earlier: Schedule, latest: Schedule) {
  lock = state.lock(new_spool())
  lock.save(earlier)
  lock.save(latest)
  expect lock.schedule() == latest
}
