#!/usr/bin/env python3
# Runs real workers of the built program, $PROGRAM, through lost events, a storm and a large backlog.
import fcntl
import json
import os
import signal
import time

from newsroom import count, deliver, lose_events, spool, wait_for, workers, write

BACKLOG = int(os.environ.get("BACKLOG", 40_000))
CORRECTIONS = [f"u{n}" for n in range(5)]


def history(folder, event):
    if not os.path.exists(f"{folder}/history.jsonl"):
        return []
    with open(f"{folder}/history.jsonl") as file:
        entries = [json.loads(line) for line in file if line.endswith("\n")]
    return [entry for entry in entries if entry["event"] == event]


def modes(folder):
    return [entry["mode"] for entry in history(folder, "mode_changed")]


def storm():
    # Three workers check at most 60 comments a second, and 150 arrive.
    parents, began = {}, time.monotonic()
    for n in range(600):
        parents[f"f{n}"] = f"f{n - 7}" if n % 10 == 9 else None
        deliver("storm", f"f{n}", "furious", parents[f"f{n}"])
        time.sleep(max(0, began + n / 150 - time.monotonic()))

    wait_for(lambda: modes("storm") == ["swamped"])
    deliver("storm", "quiet", "gardening")
    wait_for(lambda: modes("storm") == ["swamped", "calm"])

    order = [entry["id"] for entry in history("storm", "checked")]
    assert sorted(order) == sorted([*parents, "quiet"]) == sorted(os.listdir("storm/released"))
    assert all(order.index(parent) < order.index(name) for name, parent in parents.items() if parent)
    assert order.index("quiet") < len(order) - 100, "the quiet article was buried"
    print(spool("report", "storm", "--top", "3"))


def corrections_skip_the_backlog():
    # While this holds the lock, no worker takes a turn.
    with open("large/state") as state:
        fcntl.flock(state, fcntl.LOCK_EX)
        for name in CORRECTIONS:
            spool("submit", "large", name, "--article", "furious-0", "--urgent", stdin="x" * 1_000_000)
        time.sleep(1.1)

    began = time.monotonic()
    wait_for(lambda: all(os.path.exists(f"large/released/{name}") for name in CORRECTIONS))
    print(f"corrections took {time.monotonic() - began:.2f}s")

    # They were older than --fresh, but none went to catch-up.
    entries = [entry for entry in history("large", "checked") if entry["id"] in CORRECTIONS]
    assert [entry["cause"] for entry in entries] == ["rotation"] * len(CORRECTIONS), entries


def large_backlog(crew):
    # While the workers are stopped, far more happens than the kernel will queue events for.
    deliver("large", "first", "furious")
    deliver("large", "reply", "gardening", "parent")
    wait_for(lambda: os.path.exists("large/released/first"))
    for worker in crew:
        worker.send_signal(signal.SIGSTOP)
    for n in range(BACKLOG):
        deliver("large", f"f{n}", f"furious-{n % 3}")
    deliver("large", "parent", "gardening")
    began = time.monotonic()
    for worker in crew:
        worker.send_signal(signal.SIGCONT)

    # A backlog is only overload if comments keep coming.
    trickle = 0
    while not modes("large"):
        assert trickle < 1000, "the mode never changed"
        trickle += 1
        deliver("large", f"t{trickle}", "furious-0")
        time.sleep(0.1)

    wait_for(lambda: os.path.exists("large/released/reply"))
    print(f"a quiet thread behind {BACKLOG} comments took {time.monotonic() - began:.1f}s")
    checked, began = len(history("large", "checked")), time.monotonic()
    assert checked < BACKLOG / 10
    wait_for(lambda: count("large/released") > checked + 1000)
    print(f"1,000 more took {time.monotonic() - began:.1f}s")
    corrections_skip_the_backlog()

    began = time.monotonic()
    lines = spool("report", "large", "--top", "3").split("\n\n")[0].splitlines()
    print(f"a report took {time.monotonic() - began:.1f}s")
    assert sum(int(line.split()[-1]) for line in lines[2:]) == BACKLOG + trickle + 3 + len(CORRECTIONS)


def repeat_while_events_are_lost():
    # The worker knows of "twice", and is busy with "slow" while the kernel's queue overflows.
    wait_for(lambda: os.path.exists("started"))
    lose_events("lost")

    # Meanwhile another worker rejects it, and it's sent again.
    os.rename("lost/inbox/twice", "lost/rejected/twice")
    deliver("lost", "twice", "gardening")
    deliver("lost", "z", "gardening")
    write("go")
    wait_for(lambda: os.path.exists("lost/released/z"))
    assert sorted(os.listdir("lost/released")) == ["slow", "z"]
    assert os.listdir("lost/duplicates/1") == ["twice"]


spool("init", "lost")
deliver("lost", "slow", "gardening")
deliver("lost", "twice", "gardening")
with workers("lost", 1, "touch started; until [ -e go ]; do sleep 0.1; done"):
    repeat_while_events_are_lost()

spool("init", "storm", "--target", "300ms", "--interval", "1s", "--fresh", "1s")
with workers("storm", 3, "sleep 0.05"):
    storm()

spool("init", "large", "--target", "300ms", "--interval", "1s", "--fresh", "1s")
with workers("large", 2, "true") as crew:
    large_backlog(crew)
