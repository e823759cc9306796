#!/usr/bin/env python3
"""Runs a campaign far larger than any lab's, and audits the report from its own evidence."""
import json
import os
import subprocess

# No float can hold these offsets.
truth = {f"K{i}": (-1) ** i * (2**61 + i) for i in range(3000)}
counters = [f"c{i}" for i in range(90)]
faults = {
    "c1": {"bias_ps": 1},
    "c20": {"fault": "late"},
    "c40": {"fault": "bouncing_switch"},
    "c60": {"fault": "jammed_switch"},
}

with open("plan.json", "w") as file:
    times = {"settle_ms": 20, "gate_ms": 10, "deadline_ms": 50_000}
    json.dump({"reference": "REF", "clocks": list(truth), "counters": counters,
               "tolerance_ps": 0, **times}, file)
with open("bench.json", "w") as file:
    clocks = {name: {"offset_ps": offset} for name, offset in truth.items()}
    json.dump({"clocks": clocks, "counters": faults}, file)

command = [os.environ["PROGRAM"], "--json", "plan.json", "bench.json"]
report = json.loads(subprocess.check_output(command))

measurements = {}
for loop in report["loops"]:
    for measurement in loop["measurements"]:
        key = (loop["round"], measurement["counter"])
        assert key not in measurements, f"two jobs at once: {key}"
        measurements[key] = measurement
    if "sum_ps" in loop:
        assert int(loop["sum_ps"]) == sum(int(m["difference_ps"]) for m in loop["measurements"])

assert any(loop["verdict"] == "bad" for loop in report["loops"])
assert [entry["clock"] for entry in report["clocks"]] == list(truth)
for entry in report["clocks"]:
    assert entry["status"] == "cross-checked", entry
    assert int(entry["offset_ps"]) == truth[entry["clock"]], entry
    one, other = entry["routes"]
    assert not set(one["counters"]) & set(other["counters"]), entry
    for route in (one, other):
        for counter in route["counters"]:
            assert measurements[route["round"], counter]["interval"] == one["interval"], entry
