#!/usr/bin/env python3
"""Takes a run off the air with real signals, against the real stand-in."""
import os
import pty
import signal
import subprocess
import time


def command(schedule):
    with open("night", "w") as file:
        file.write(schedule)
    quick = ["--load", "10ms", "--start", "10ms", "--fade", "200ms"]
    return [os.environ["PROGRAM"], "run", "night", *quick]


def read_until(log, text):
    assert any(text in line for line in log), text


def ctrl_c_at_the_terminal_fades_the_bed():
    """The key signals the whole foreground group, and the player has to outlive that."""
    arguments = command("bed 30s shorten-to 100ms\n")
    pid, terminal = pty.fork()
    if pid == 0:
        signal.signal(signal.SIGINT, signal.SIG_DFL)
        os.execv(arguments[0], arguments)
    with open(terminal) as log:
        read_until(log, "started   bed")
        os.write(terminal, b"\x03")
        read_until(log, "faded     bed")
        assert next(log) == "1 started, 1 shortened, 0 dropped, 0 faults.\n"
        assert os.waitpid(pid, 0)[1] == 0


def a_suspended_run_that_is_killed_starts_nothing():
    """It wakes to both the signal and an Enter that's due. Either may be noticed first."""
    arguments = command("news 1s at +6s window 1m\n")
    runs = [subprocess.Popen(arguments, stdout=subprocess.PIPE, text=True) for _ in range(10)]
    try:
        for run in runs:
            read_until(run.stdout, "holding   start news")
        time.sleep(0.2)  # Now each is inside its wait.
        for run in runs:
            run.send_signal(signal.SIGSTOP)
        time.sleep(6)
        for run in runs:
            run.terminate()
            run.send_signal(signal.SIGCONT)
        for run in runs:
            log = run.stdout.read()
            assert run.wait() == 1 and "ABANDONED news" in log and "\n0 started" in log, log
    finally:
        for run in runs:
            run.kill()


ctrl_c_at_the_terminal_fades_the_bed()
a_suspended_run_that_is_killed_starts_nothing()
