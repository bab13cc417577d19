#!/usr/bin/env python3
"""Runs the program with a log that can't be written, which takes a real pipe or device."""
import fcntl
import os
import subprocess
import time


def start(command, schedule, log):
    with open("night", "w") as file:
        file.write(schedule)
    quick = ["--load", "10ms", "--start", "10ms", "--fade", "10ms"]
    return subprocess.Popen([os.environ["PROGRAM"], command, "night", *quick], stdout=log)


def exit_code(run):
    try:
        return run.wait(timeout=15)
    finally:
        run.kill()


def stalled_pipe():
    _, writer = os.pipe()
    os.write(writer, bytes(fcntl.fcntl(writer, fcntl.F_GETPIPE_SZ)))
    return writer


def signals_stop_a_run_whose_log_is_stalled(schedule, signals):
    run = start("run", schedule, stalled_pipe())
    time.sleep(3)
    for _ in range(signals):
        time.sleep(1)
        run.terminate()
    assert exit_code(run) == 3, (schedule, signals)


def a_full_disk_exits_with_3(command):
    with open("/dev/full", "w") as log:
        code = exit_code(start(command, "talk 10ms", log))
    assert code == 3, (command, code)


a_full_disk_exits_with_3("run")
a_full_disk_exits_with_3("rehearse")
signals_stop_a_run_whose_log_is_stalled("talk 1m", 2)  # The second signal ends the night.
signals_stop_a_run_whose_log_is_stalled("news 1m at +1m", 2)  # The first does.
signals_stop_a_run_whose_log_is_stalled("talk 10ms", 1)  # It's already over.
