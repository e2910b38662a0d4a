#!/usr/bin/env python3
# Rotates the history under busy workers and reports of the built program, $PROGRAM.
import os
import shutil
import subprocess
import time

from newsroom import PROGRAM, count, deliver, spool

COMMENTS = int(os.environ.get("COMMENTS", 1000))


def copy_and_empty(path):
    shutil.copy(path, "old")
    os.truncate(path, 0)


def rename_and_remove(path):
    os.rename(path, "old")
    os.remove("old")


def rotate_while_busy(rotate):
    folder = rotate.__name__
    spool("init", folder)
    for n in range(COMMENTS):
        deliver(folder, f"c{n}")

    def report():
        return subprocess.Popen([PROGRAM, "report", folder], stdout=subprocess.DEVNULL)

    command = [PROGRAM, "work", folder, "--check", "true", "--until-idle"]
    workers, reports = [subprocess.Popen(command) for _ in range(2)], [report()]
    while any(worker.poll() is None for worker in workers):
        if os.path.exists(f"{folder}/history.jsonl"):
            rotate(f"{folder}/history.jsonl")
        if reports[-1].poll() is not None:
            reports.append(report())
        time.sleep(0.01)

    assert {process.wait() for process in workers + reports} == {0}, folder
    assert count(f"{folder}/released") == COMMENTS


for way in [copy_and_empty, os.remove, rename_and_remove]:
    rotate_while_busy(way)
