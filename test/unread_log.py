#!/usr/bin/env python3
# Runs the built program, $PROGRAM, with a log that nobody reads, and sees that the others go on.
import json
import os
import subprocess
import time

PROGRAM = os.environ["PROGRAM"]


def spool(*arguments):
    subprocess.run(
        [PROGRAM, *arguments], check=True, timeout=60, stdout=subprocess.DEVNULL, stderr=subprocess.DEVNULL
    )


def write(path, text):
    with open(path, "w") as file:
        file.write(text)


def comment(parent=None):
    return json.dumps({"article": "vote", "parent": parent})


def wait_for(condition):
    deadline = time.monotonic() + 60
    while not condition():
        assert time.monotonic() < deadline, "it never happened"
        time.sleep(0.05)


def others_go_on(folder):
    write(f"{folder}/inbox/healthy", comment())
    spool("work", folder, "--check", "true", "--until-idle")
    assert os.path.exists(f"{folder}/released/healthy")
    for command in ["status", "report", "retry"]:
        spool(command, folder)


def a_flood_fills_the_log():
    spool("init", "flood")
    for n in range(3000):
        write(f"flood/inbox/reply-to-itself-{n}", comment(f"reply-to-itself-{n}"))
    worker = subprocess.Popen([PROGRAM, "work", "flood", "--check", "true", "--until-idle"], stderr=subprocess.PIPE)
    try:
        worker.stderr.peek(1)
        others_go_on("flood")

        # The lines were only held up, and none was lost.
        assert worker.stderr.read().count(b"is set aside: ") >= 3000
    finally:
        worker.kill()
        worker.wait()


a_flood_fills_the_log()
