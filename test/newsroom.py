# What the scripts beside this one share: ways to run the built program, $PROGRAM, and to feed it.
import contextlib
import itertools
import json
import os
import signal
import subprocess
import time

PROGRAM = os.environ["PROGRAM"]
checker_numbers = itertools.count()


def spool(*arguments, stdin=""):
    """Runs a command, which has to succeed within a minute. Returns what it printed."""
    ended = subprocess.run([PROGRAM, *arguments], input=stdin, capture_output=True, text=True, timeout=60)
    assert ended.returncode == 0, (arguments, ended.returncode, ended.stderr)
    return ended.stdout


def write(path, text=""):
    with open(path, "w") as file:
        file.write(text)


def write_script(path, commands):
    write(path, f"#!/bin/sh\n{commands}\n")
    os.chmod(path, 0o755)


def comment(article="vote", parent=None):
    return json.dumps({"article": article, "parent": parent})


def deliver(folder, name, article="vote", parent=None):
    write(f"{folder}/inbox/.new", comment(article, parent))
    os.rename(f"{folder}/inbox/.new", f"{folder}/inbox/{name}")


def count(path):
    return len(os.listdir(path))


def wait_for(condition, seconds=120):
    deadline = time.monotonic() + seconds
    while not condition():
        assert time.monotonic() < deadline, "it never happened"
        time.sleep(0.02)


def lose_events(folder):
    """Overflows the kernel's queue of events for any worker that's busy."""
    with open("/proc/sys/fs/inotify/max_queued_events") as file:
        limit = int(file.read())
    write(f"{folder}/inbox/.0")
    for n in range(limit):
        os.rename(f"{folder}/inbox/.{n}", f"{folder}/inbox/.{n + 1}")


@contextlib.contextmanager
def running(*arguments, **streams):
    """Starts a command, and kills it afterwards if it hasn't ended."""
    process = subprocess.Popen([PROGRAM, *arguments], **streams)
    try:
        yield process
    finally:
        process.kill()
        process.wait()


@contextlib.contextmanager
def workers(folder, crew, commands):
    """Starts workers whose checker runs these shell commands. Afterwards they have to stop cleanly."""
    checker = f"./checker-{next(checker_numbers)}"
    write_script(checker, commands)
    with contextlib.ExitStack() as stack:
        started = [stack.enter_context(running("work", folder, "--check", checker)) for _ in range(crew)]
        yield started
        for worker in started:
            worker.send_signal(signal.SIGCONT)
            worker.terminate()
        codes = [worker.wait() for worker in started]
        assert codes == [0] * crew, codes
