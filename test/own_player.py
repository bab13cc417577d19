#!/usr/bin/env python3
"""Drives a player that shares no code with the operator, and judges by that player's own record.

It turns the echo back on and moves the line-kill key to Ctrl-X, so the erasing is the kernel's,
with a key that the operator had to look up.
"""
import datetime
import json
import os
import signal
import subprocess
import time

PLAYER = r'''#!/usr/bin/env python3
import json, os, subprocess, sys, termios, threading, time

modes = termios.tcgetattr(0)
modes[3] |= termios.ECHO
modes[6][termios.VKILL] = b"\x18"
if os.environ.get("RAW"):
    modes[3] &= ~termios.ICANON
termios.tcsetattr(0, termios.TCSANOW, modes)

def say(text):
    os.write(1, f"* {text}\n".encode())

say("ready")
for line in sys.stdin:
    verb, name = line.split()[:2]
    time.sleep(0.8 if verb == "start" else 0.05)
    with open("heard", "a") as heard:
        print(json.dumps([line.strip(), time.time()]), file=heard)
    if name == "missing":
        sys.stdout.buffer.write(b"* refused " + b"cannot open caf\xe9.mp3 " * 250_000 + b"\n")
        sys.stdout.flush()
        continue
    say({"load": "loaded", "start": "started", "fade": "faded"}[verb] + " " + name)
    if name == "crash":
        subprocess.Popen(["sleep", "30"], start_new_session=True)
        os._exit(1)
    if verb == "start" and name != "(silence)":
        # The talk runs far over its stated length.
        threading.Timer(7 if name == "talk" else 0.2, say, [f"ended {name}"]).start()
'''


def drive(schedule, **variables):
    for name, text in [("player", PLAYER), ("night", schedule), ("heard", "")]:
        with open(name, "w") as file:
            file.write(text)
    os.chmod("player", 0o755)
    command = [os.environ["PROGRAM"], "drive", "night", "--player", "./player"]
    return subprocess.Popen(command, stdout=subprocess.PIPE, text=True, env=os.environ | variables)


def heard():
    with open("heard") as file:
        return [json.loads(line) for line in file if "(silence)" not in line]


def a_missed_start_is_erased_and_the_next_is_on_time():
    due = time.time() + 16
    stamp = datetime.datetime.fromtimestamp(due, datetime.timezone.utc).isoformat()
    run = drive(f"talk 1s\npips 1s at +6s window 1s\nnews 1s at {stamp}\n")
    log = run.communicate(timeout=60)[0]
    assert run.returncode == 1 and "SKIPPED   pips" in log, log
    lines = [line for line, _ in heard()]
    assert lines == ["load talk 1s", "start talk", "load pips 1s", "load news 1s", "start news"], log
    assert abs(heard()[-1][1] - due) < 0.3, log


def a_signal_lets_a_protected_item_finish():
    run = drive("talk 1s\npips 1s at +6s\n")
    for line in run.stdout:
        if "holding   start pips" in line:
            break
    run.send_signal(signal.SIGTERM)
    log = run.stdout.read()
    assert run.wait() == 1 and "ABANDONED pips" in log and "ended     talk" in log, log


def a_crash_is_noticed_though_a_helper_keeps_the_terminal_open():
    run = drive("talk 1s\ncrash 1s\n")
    log = run.communicate(timeout=20)[0]
    assert run.returncode == 1 and "loaded    crash" in log and "LOST      the player" in log, log


def a_refusal_is_heard_with_megabytes_of_latin_1_for_its_reason():
    run = drive("missing 1s\nsong 1s\n")
    log = run.communicate(timeout=50)[0]
    assert "REFUSED   load missing" in log and "\n1 started, 0 shortened, 0 dropped, 1 fault." in log, log


def a_player_with_no_line_editor_is_refused():
    assert drive("talk 1s\n", RAW="1").wait(timeout=60) == 2 and heard() == []


a_missed_start_is_erased_and_the_next_is_on_time()
a_signal_lets_a_protected_item_finish()
a_crash_is_noticed_though_a_helper_keeps_the_terminal_open()
a_refusal_is_heard_with_megabytes_of_latin_1_for_its_reason()
a_player_with_no_line_editor_is_refused()
