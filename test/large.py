#!/usr/bin/env python3
"""Runs campaigns far larger than any lab's, and audits each report from its own evidence."""
import json
import os
import statistics
import subprocess

# No float can hold these offsets.
truth = {f"K{i}": (-1) ** i * (2**61 + i) for i in range(3000)}
counters = [f"c{i}" for i in range(90)]
faults = {
    "c1": {"bias_ps": 1},
    "c20": {"fault": "late"},
    "c40": {"fault": "bouncing_switch"},
    "c60": {"fault": "jammed_switch"},
}


def run(models, exit_code, **plan_extras):
    with open("plan.json", "w") as file:
        times = {"settle_ms": 20, "gate_ms": 10, "deadline_ms": 50_000}
        json.dump({"reference": "REF", "clocks": list(truth), "counters": counters,
                   "tolerance_ps": 0, **times, **plan_extras}, file)
    with open("bench.json", "w") as file:
        clocks = {name: {"offset_ps": offset} for name, offset in truth.items()}
        json.dump({"clocks": clocks, "counters": models}, file)

    command = [os.environ["PROGRAM"], "--json", "plan.json", "bench.json"]
    finished = subprocess.run(command, stdout=subprocess.PIPE)
    assert finished.returncode == exit_code, finished.returncode
    return json.loads(finished.stdout)


def run_and_audit(models, **plan_extras):
    report = run(models, 0, **plan_extras)

    measurements = {}
    loops_of = {clock: [] for clock in truth}
    for loop in report["loops"]:
        for measurement in loop["measurements"][:-1]:
            loops_of[measurement["to"]].append(loop)
        for measurement in loop["measurements"]:
            key = (loop["round"], measurement["counter"])
            assert key not in measurements, f"two jobs at once: {key}"
            measurements[key] = measurement
        if "sum_ps" in loop:
            assert int(loop["sum_ps"]) == sum(int(m["difference_ps"]) for m in loop["measurements"])

    assert any(loop["verdict"] == "bad" for loop in report["loops"])
    last_first_try = max(loops[0]["round"] for loops in loops_of.values())
    assert all(loop["round"] >= last_first_try for loops in loops_of.values() for loop in loops[1:])
    assert [entry["clock"] for entry in report["clocks"]] == list(truth)
    for entry in report["clocks"]:
        assert entry["status"] == "cross-checked", entry
        assert int(entry["offset_ps"]) == truth[entry["clock"]], entry
        bad_loops = sum(loop["verdict"] == "bad" for loop in loops_of[entry["clock"]])
        assert entry.get("bad_loops") == (bad_loops or None), entry
        one, other = entry["routes"]
        assert not set(one["counters"]) & set(other["counters"]), entry
        for route in (one, other):
            for counter in route["counters"]:
                assert measurements[route["round"], counter]["interval"] == one["interval"], entry
    return report


run_and_audit(faults)

# Every counter now has a delay of its own. Zeroing catches three of the faults, but c1 steps later.
delays = {counter: (-1) ** i * (2**55 + i) for i, counter in enumerate(counters)}
models = {counter: {**faults.get(counter, {}), "bias_ps": delays[counter]} for counter in counters}
models["c1"].update(step_ps=1, step_after=5)
report = run_and_audit(models, zeroing={"readings": 4, "max_spread_ps": 0, "max_delay_ps": 2**56})

assert [entry["counter"] for entry in report["counters"]] == counters
reasons = {each["counter"]: each["reason"] for each in report["counters"] if "reason" in each}
assert reasons == {"c20": "late", "c40": "settling", "c60": "switch_failed"}, reasons

verdicts = {counter: [] for counter in counters}
for loop in report["loops"]:
    for measurement in loop["measurements"]:
        counter = measurement["counter"]
        verdicts[counter].append(loop["verdict"])
        assert counter not in reasons, loop
        assert int(measurement["difference_ps"]) == int(measurement["raw_ps"]) - delays[counter], loop
for entry in report["counters"]:
    own = verdicts[entry["counter"]]
    assert (entry["good_loops"], entry["bad_loops"]) == (own.count("good"), own.count("bad")), entry

# Every counter steps after the first round, so no later loop is good. c0 spoils its first loop too,
# which leaves some counters in doubt.
models = {counter: {"step_ps": 1 + i % 4, "step_after": 1} for i, counter in enumerate(counters)}
models["c0"]["bias_ps"] = 1
report = run(models, 1, last_resort=True, max_repeats=1)

counters_in = {"good": set(), "bad": set()}
clocks_in = {"good": set(), "bad": set()}
direct = {clock: [] for clock in truth}
for loop in report["loops"]:
    for m in loop["measurements"]:
        counters_in.setdefault(loop["verdict"], set()).add(m["counter"])
        clocks_in.setdefault(loop["verdict"], set()).add(m["to"])
        if "difference_ps" in m and "REF" in (m["from"], m["to"]):
            clock, sign = (m["to"], 1) if m["from"] == "REF" else (m["from"], -1)
            direct[clock].append({"round": loop["round"], "counters": [m["counter"]],
                                  "offset_ps": str(sign * int(m["difference_ps"])),
                                  "interval": m["interval"]})

in_doubt = counters_in["bad"] - counters_in["good"]
given = withheld = 0
for entry in report["clocks"]:
    clock = entry["clock"]
    if "is_last_resort" not in entry and entry.get("reason") != "routes_disagree":
        continue
    assert clock in clocks_in["bad"] and clock not in clocks_in["good"], entry
    median = str(statistics.median_low(int(route["offset_ps"]) for route in direct[clock]))
    allowed = [route for route in direct[clock]
               if route["offset_ps"] == median and route["counters"][0] not in in_doubt]
    if allowed:
        assert entry == {"clock": clock, "status": "unchecked", "offset_ps": median,
                         "is_last_resort": True, "routes": allowed[:1]}, entry
        given += 1
    else:
        assert entry["status"] == "unavailable", entry
        withheld += 1
assert given > 0 and withheld > 0, (given, withheld)
