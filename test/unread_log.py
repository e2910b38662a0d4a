#!/usr/bin/env python3
# Runs the built program, $PROGRAM, with a log that nobody reads, and sees that the others go on.
import contextlib
import fcntl
import os
import subprocess
import time

from newsroom import comment, deliver, running, spool, wait_for, write, write_script

# The seconds after which a worker counts as being held up.
PATIENCE = 60


def others_go_on(folder):
    # This only ends once no other worker holds a comment.
    deliver(folder, "healthy")
    spool("work", folder, "--check", "true", "--until-idle")
    assert os.path.exists(f"{folder}/released/healthy")
    for command in ["status", "report", "retry"]:
        spool(command, folder)


def a_flood_fills_the_log():
    spool("init", "flood")
    for n in range(3000):
        deliver("flood", f"reply-to-itself-{n}", parent=f"reply-to-itself-{n}")
    with running("work", "flood", "--check", "true", "--until-idle", stderr=subprocess.PIPE) as worker:
        worker.stderr.peek(1)
        others_go_on("flood")

        # The lines were only held up, and none was lost.
        assert worker.stderr.read().count(b"is set aside: ") >= 3000


@contextlib.contextmanager
def with_full_log(arguments, line):
    """Starts a command whose log has no room. It has to write `line` once there is some."""
    reader, writer = os.pipe()
    os.write(writer, b"\n" * fcntl.fcntl(writer, fcntl.F_GETPIPE_SZ))
    with running(*arguments, stdout=subprocess.DEVNULL, stderr=writer) as command:
        os.close(writer)
        yield
        assert command.poll() is None, f"it didn't wait to write: {line}"
        with open(reader) as log:
            assert line in log.read(), line


CALM_FOR_LONG = '{"gauge":{"mode":"swamped","streak":{"since":0,"first_arrival":"2020-01-01T00:00:00Z"}}}'

# Each thing that's logged: the files that bring it about, the checker, and the line.
CAUSES = [
    ({"inbox/a": comment(parent="a")}, "true", "it's a reply to itself"),
    ({"inbox/a": comment(), "released/a": comment()}, "true", "its ID is taken"),
    ({"checking/a": comment()}, "true", "whoever held it has gone"),
    ({"inbox/a": comment()}, "false", "the checker exited with 1"),
    ({"inbox/a": comment()}, "./down", "the checker is down"),
    ({"inbox/a": comment()}, "./edit", "it changed during its check"),
    ({"inbox/a": comment()}, "./missing", "the checker couldn't be started"),
    ({"state": CALM_FOR_LONG}, "true", "the spool is now calm"),
    ({"state": "junk"}, "true", "the state file is damaged"),
]


def any_line_of_a_workers(folder, files, checker, line, has_next_comment):
    spool("init", folder, "--interval", "1s")
    for path, text in files.items():
        write(f"{folder}/{path}", text)

    # The turn that has something to say may also claim a comment.
    if has_next_comment:
        deliver(folder, "next")
    write_script("down", "exit 75")
    write_script("edit", f"printf ' ' >> {folder}/checking/$COMMENT_ID")

    # Every turn writes the state file, so its date shows when the first has been taken.
    os.utime(f"{folder}/state", (0, 0))
    with with_full_log(["work", folder, "--check", checker, "--until-idle"], line):
        wait_for(lambda: os.stat(f"{folder}/state").st_mtime > 0, PATIENCE)
        if checker == "./down":
            wait_for(lambda: any(os.path.exists(f"{folder}/catch-up/{name}") for name in ["a", "next"]), PATIENCE)
            spool("resume", folder)
        others_go_on(folder)


def any_line_of_a_commands(command):
    spool("init", command)
    write(f"{command}/state", "junk")
    with with_full_log([command, command], "the state file is damaged"):
        time.sleep(2)
        others_go_on(command)


def a_line_of_the_runtimes():
    # A wait for a lock is logged after 10 s. This worker holds a comment while it waits.
    spool("init", "slow")
    deliver("slow", "a")
    write_script("pause", "touch started; until [ -e go ]; do sleep 0.05; done")
    with open("slow/state") as state:
        with with_full_log(["work", "slow", "--check", "./pause", "--until-idle"], "lock"):
            wait_for(lambda: os.path.exists("started"), PATIENCE)
            fcntl.flock(state, fcntl.LOCK_EX)
            write("go")
            wait_for(lambda: '"checked"' in open("slow/history.jsonl").read(), PATIENCE)
            time.sleep(15)
            fcntl.flock(state, fcntl.LOCK_UN)
            others_go_on("slow")


a_flood_fills_the_log()
for n, cause in enumerate(CAUSES):
    any_line_of_a_workers(f"alone-{n}", *cause, has_next_comment=False)
    any_line_of_a_workers(f"busy-{n}", *cause, has_next_comment=True)
any_line_of_a_commands("status")
any_line_of_a_commands("report")
a_line_of_the_runtimes()
