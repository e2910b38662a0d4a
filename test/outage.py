#!/usr/bin/env python3
# Runs real workers of the built program, $PROGRAM, through outages and with many comments resting.
import contextlib
import json
import os
import subprocess
import time

PROGRAM = os.environ["PROGRAM"]
RESTING = int(os.environ.get("RESTING", 100_000))


def spool(*arguments):
    return subprocess.run([PROGRAM, *arguments], check=True, stdout=subprocess.PIPE, text=True).stdout


def write(path, text=""):
    with open(path, "w") as file:
        file.write(text)


def words(path):
    if not os.path.exists(path):
        return []
    with open(path) as file:
        return file.read().split()


def deliver(folder, name):
    write(f"{folder}/inbox/.new", json.dumps({"article": "vote"}))
    os.rename(f"{folder}/inbox/.new", f"{folder}/inbox/{name}")


def count(path):
    return len(os.listdir(path))


def wait_for(condition):
    deadline = time.monotonic() + 120
    while not condition():
        assert time.monotonic() < deadline, "it never happened"
        time.sleep(0.02)


@contextlib.contextmanager
def workers(folder, crew, script):
    write(f"{folder}.sh", f"#!/bin/sh\n{script}\n")
    os.chmod(f"{folder}.sh", 0o755)
    command = [PROGRAM, "work", folder, "--check", f"./{folder}.sh"]
    started = [subprocess.Popen(command, stderr=subprocess.DEVNULL) for _ in range(crew)]
    try:
        yield started
    finally:
        for worker in started:
            worker.terminate()
        codes = [worker.wait() for worker in started]
    assert codes == [0] * crew, codes


def trials_take_turns():
    # The longest name that a file can have is the one that always gets 75.
    bad = "0" * 255
    spool("init", "down", "--tries", "1", "--pause", "1ms", "--max-pause", "20ms")
    for name in [bad, *(f"c{n}" for n in range(10))]:
        deliver("down", name)
    with workers("down", 1, "exit 75"):
        wait_for(lambda: os.path.exists(f"down/tries/{bad}"))

    script = f"""
        if [ -e up ] && [ $COMMENT_ID != {bad} ]; then exit 0; fi
        echo begin >> trials; sleep 0.03; echo end >> trials; exit 75"""
    with workers("down", 4, script):
        wait_for(lambda: len(words("trials")) >= 60)
        assert words("trials")[:60] == ["begin", "end"] * 30
        assert spool("status", "down").endswith("checker       down\n")
        write("up")
        wait_for(lambda: count("down/released") == 10)
    assert count("down/set-aside") == 0


def a_rest_begins_while_events_are_lost():
    # One worker knows "a" to be ready, and is busy while another fails it.
    spool("init", "lost", "--pause", "1h", "--max-pause", "1h", "--share", "1")
    deliver("lost", "slow")
    time.sleep(0.05)
    write("lost/catch-up/a", json.dumps({"article": "vote"}))
    with workers("lost", 1, "echo $COMMENT_ID >> seen; until [ -e go ]; do sleep 0.05; done"):
        wait_for(lambda: words("seen") == ["slow"])
        write("lost/inbox/.0")
        for n in range(int(words("/proc/sys/fs/inotify/max_queued_events")[0])):
            os.rename(f"lost/inbox/.{n}", f"lost/inbox/.{n + 1}")
        other = subprocess.Popen([PROGRAM, "work", "lost", "--check", "false"])
        try:
            wait_for(lambda: os.path.exists("lost/tries/a"))
        finally:
            other.terminate()
            other.wait()

        deliver("lost", "z")
        write("go")
        wait_for(lambda: os.path.exists("lost/released/z"))
        assert words("seen") == ["slow", "z"]
        assert spool("resume", "lost") == "woke 1 comment\n"
        wait_for(lambda: os.path.exists("lost/released/a"))


def processor_time(process):
    user, system = words(f"/proc/{process.pid}/stat")[13:15]
    return (int(user) + int(system)) / os.sysconf("SC_CLK_TCK")


def time_checks(folder):
    """A worker's processor time for 500 comments, once it has started. Its waits vary with the disk."""
    with workers(folder, 1, "true") as [worker]:
        deliver(folder, "first")
        wait_for(lambda: os.path.exists(f"{folder}/released/first"))
        began = processor_time(worker)
        for n in range(500):
            deliver(folder, f"new{n}")
        wait_for(lambda: count(f"{folder}/released") == 501)
        return processor_time(worker) - began


def many_comments_rest():
    spool("init", "none")
    spool("init", "many", "--pause", "1h", "--max-pause", "1h")
    deliver("many", "r0")
    with workers("many", 1, "exit 1"):
        wait_for(lambda: os.path.exists("many/catch-up/r0"))

    # To fail each of them would take minutes, so they get copies of that one's files.
    for folder in ["many/tries", "many/catch-up"]:
        with open(f"{folder}/r0") as file:
            text = file.read()
        for n in range(1, RESTING):
            write(f"{folder}/r{n}", text)
    os.sync()

    usual, crowded = time_checks("none"), time_checks("many")
    print(f"500 checks took {usual:.1f}s of processor time, and {crowded:.1f}s with {RESTING} resting")
    assert crowded < 3 * usual + 1

    for command, line in [
        ("status", f"resting       {RESTING}\n"),
        ("report", f"resting       {RESTING}\n"),
        ("resume", f"woke {RESTING} comments\n"),
    ]:
        began = time.monotonic()
        assert line in spool(command, "many")
        print(f"{command} took {time.monotonic() - began:.1f}s")
    with workers("many", 1, "true"):
        wait_for(lambda: count("many/released") > 600)


trials_take_turns()
a_rest_begins_while_events_are_lost()
many_comments_rest()
