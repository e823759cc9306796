#!/usr/bin/env python3
"""Sends signals while the report is waiting for a slow reader, and checks that all of it arrives."""
import json
import os
import socket
import subprocess
import time
from concurrent.futures import ThreadPoolExecutor
from signal import SIG_DFL, SIGHUP, SIGINT, SIGTERM, signal

signals = (SIGTERM, SIGINT, SIGHUP)  # strongest first
for each in signals:
    signal(each, SIG_DFL)  # If this script ignored one, as under nohup, so would the program.

clocks = [f"K{i}" for i in range(1000)]
counters = [f"c{i}" for i in range(1500)]
for name, gate_ms in (("quick.json", 1), ("slow.json", 50_000)):
    with open(name, "w") as file:
        json.dump({"reference": "REF", "clocks": clocks, "counters": counters, "tolerance_ps": 0,
                   "settle_ms": 0, "gate_ms": gate_ms, "deadline_ms": 60_000}, file)
with open("bench.json", "w") as file:
    file.write("{}")


def start(plan, interruption=None):
    """Returns the program and its output, once it has begun a report that it has no room to end."""
    ours, theirs = socket.socketpair()
    theirs.setsockopt(socket.SOL_SOCKET, socket.SO_SNDBUF, 4096)
    ours.settimeout(40)
    command = [os.environ["PROGRAM"], "--json", plan, "bench.json"]
    process = subprocess.Popen(command, stdout=theirs)
    theirs.close()
    if interruption:
        time.sleep(2)
        process.send_signal(interruption)
    ours.recv(1, socket.MSG_PEEK)
    return process, ours


def check_report_arrives(plan, interruption, late_signal):
    process, output = start(plan, interruption)
    process.send_signal(late_signal)
    time.sleep(6)  # Stet usually gives a program only 5 s after a signal.
    written = output.makefile("rb").read()
    case = (plan, interruption, late_signal)
    assert written.endswith(b"\n"), f"the report was cut short: {case}"
    report = json.loads(written)
    assert [entry["clock"] for entry in report["clocks"]] == clocks, case
    assert report["ending"] == ("interrupted" if interruption else "finished"), case

    strongest = next(each for each in signals if each in case)
    assert process.wait(10) == -strongest, case


def check_ctrl_c_gives_up(interruption):
    process, _unread = start("slow.json", interruption)
    time.sleep(0.5)
    process.send_signal(SIGINT)
    assert process.wait(10) == -SIGINT, interruption


cases = [("quick.json", None, late) for late in signals]
cases += [("slow.json", first, late) for first in signals for late in (SIGTERM, SIGHUP)]
with ThreadPoolExecutor(len(cases)) as pool:
    list(pool.map(lambda case: check_report_arrives(*case), cases))
    list(pool.map(check_ctrl_c_gives_up, signals))
