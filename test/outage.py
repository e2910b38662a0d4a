#!/usr/bin/env python3
# Runs real workers of the built program, $PROGRAM, through outages and with many comments resting.
import os
import time

from newsroom import comment, count, deliver, lose_events, spool, wait_for, workers, write

RESTING = int(os.environ.get("RESTING", 100_000))


def words(path):
    if not os.path.exists(path):
        return []
    with open(path) as file:
        return file.read().split()


def trials_take_turns():
    # The longest name that a file can have is the one that always gets 75.
    bad = "0" * 255
    spool("init", "down", "--tries", "1", "--pause", "1ms", "--max-pause", "20ms")
    for name in [bad, *(f"c{n}" for n in range(10))]:
        deliver("down", name)
    with workers("down", 1, "exit 75"):
        wait_for(lambda: os.path.exists(f"down/tries/{bad}"))

    script = f"""
        if [ -e up ] && [ $COMMENT_ID != {bad} ]; then exit 0; fi
        echo begin >> trials; sleep 0.03; echo end >> trials; exit 75"""
    with workers("down", 4, script):
        wait_for(lambda: len(words("trials")) >= 60)
        assert words("trials")[:60] == ["begin", "end"] * 30
        assert spool("status", "down").endswith("checker       down\n")
        write("up")
        wait_for(lambda: count("down/released") == 10)
    assert count("down/set-aside") == 0


def a_rest_begins_while_events_are_lost():
    # One worker knows "a" to be ready, and is busy while another fails it.
    spool("init", "lost", "--pause", "1h", "--max-pause", "1h", "--share", "1")
    deliver("lost", "slow")
    time.sleep(0.05)
    write("lost/catch-up/a", comment())
    with workers("lost", 1, "echo $COMMENT_ID >> seen; until [ -e go ]; do sleep 0.05; done"):
        wait_for(lambda: words("seen") == ["slow"])
        lose_events("lost")
        with workers("lost", 1, "exit 1"):
            wait_for(lambda: os.path.exists("lost/tries/a"))

        deliver("lost", "z")
        write("go")
        wait_for(lambda: os.path.exists("lost/released/z"))
        assert words("seen") == ["slow", "z"]
        assert spool("resume", "lost") == "woke 1 comment\n"
        wait_for(lambda: os.path.exists("lost/released/a"))


def processor_time(process):
    user, system = words(f"/proc/{process.pid}/stat")[13:15]
    return (int(user) + int(system)) / os.sysconf("SC_CLK_TCK")


def time_checks(folder):
    """A worker's processor time for 500 comments, once it has started. Its waits vary with the disk."""
    with workers(folder, 1, "true") as [worker]:
        deliver(folder, "first")
        wait_for(lambda: os.path.exists(f"{folder}/released/first"))
        began = processor_time(worker)
        for n in range(500):
            deliver(folder, f"new{n}")
        wait_for(lambda: count(f"{folder}/released") == 501)
        return processor_time(worker) - began


def many_comments_rest():
    spool("init", "none")
    spool("init", "many", "--pause", "1h", "--max-pause", "1h")
    deliver("many", "r0")
    with workers("many", 1, "exit 1"):
        wait_for(lambda: os.path.exists("many/catch-up/r0"))

    # To fail each of them would take minutes, so they get copies of that one's files.
    for folder in ["many/tries", "many/catch-up"]:
        with open(f"{folder}/r0") as file:
            text = file.read()
        for n in range(1, RESTING):
            write(f"{folder}/r{n}", text)
    os.sync()

    usual, crowded = time_checks("none"), time_checks("many")
    print(f"500 checks took {usual:.1f}s of processor time, and {crowded:.1f}s with {RESTING} resting")
    assert crowded < 3 * usual + 1

    for command, line in [
        ("status", f"resting       {RESTING}\n"),
        ("report", f"resting       {RESTING}\n"),
        ("resume", f"woke {RESTING} comments\n"),
    ]:
        began = time.monotonic()
        assert line in spool(command, "many")
        print(f"{command} took {time.monotonic() - began:.1f}s")
    with workers("many", 1, "true"):
        wait_for(lambda: count("many/released") > 600)


trials_take_turns()
a_rest_begins_while_events_are_lost()
many_comments_rest()
