#!/usr/bin/env python3
"""Runs the built program, $PROGRAM, on a large model, and checks every case from its JSON.

Usage: large.py [SIDE FAULTS], for a square panel of SIDE x SIDE parts.
"""
import itertools
import json
import os
import random
import subprocess
import sys

SIGMA = 5.670374419e-8
FLUX = 1361


def make_model(side, fault_count):
    rng = random.Random(1)
    cells = list(itertools.product(range(side), repeat=2))
    names = {cell: "p%d-%d" % cell for cell in cells}
    parts, links, heaters = [], [], []
    for (x, y), name in names.items():
        parts.append({"name": name, "power_w": rng.uniform(0, 2),
                      "sunlit_area_m2": 0.01 if x < side // 3 else 0, "absorptivity": 0.2})
        links.append({"name": "sky-" + name, "from": name, "to": "space", "radiation_m2": 0.008})
        for other in [(x + 1, y), (x, y + 1)]:
            if other in names:
                links.append({"from": name, "to": names[other],
                              "conductance_w_k": 10 ** rng.uniform(-2, 0.5)})
        if rng.random() < 0.2:
            heaters.append({"name": "heat-" + name, "part": name, "power_w": rng.uniform(1, 12),
                            "setpoint_c": rng.choice([-10, 0, 10])})

    unit = names[0, 0]
    faults = [{"name": "f%d" % i, "add": {name + ".power_w": rng.uniform(1, 20)}}
              for i, name in enumerate([unit] + rng.sample(list(names.values()), fault_count - 1))]
    return {"unit": unit, "parts": parts, "links": links, "heaters": heaters, "faults": faults,
            "boundaries": [{"name": "space", "temperature_c": -270}],
            "exclusive": [["f0", "f1", "f2"]], "observed": [{"part": unit, "min_c": 40, "max_c": 90}]}


def check_case(model, case):
    solution = case["solution"]
    celsius = dict(solution["temperatures_c"], space=-270)
    surplus = {part["name"]: part["power_w"] + FLUX * part["sunlit_area_m2"] * part["absorptivity"]
               for part in model["parts"]}
    for fault in model["faults"]:
        if fault["name"] in case["faults"] or fault["name"] == case.get("given"):
            for quantity, watts in fault["add"].items():
                surplus[quantity.split(".")[0]] += watts

    for heater, found in zip(model["heaters"], solution["heaters"], strict=True):
        above = celsius[heater["part"]] - heater["setpoint_c"]
        assert {"off": above >= 0, "cycling": above == 0, "fully_on": above <= 0}[found["state"]]
        assert {"off": found["duty"] == 0, "cycling": 0 < found["duty"] < 1,
                "fully_on": found["duty"] == 1}[found["state"]]
        surplus[heater["part"]] += found["duty"] * heater["power_w"]

    for link in model["links"]:
        a, b = celsius[link["from"]] + 273.15, celsius[link["to"]] + 273.15
        flow = link.get("conductance_w_k", 0) * (a - b)
        flow += SIGMA * link.get("radiation_m2", 0) * (a ** 4 - b ** 4)
        surplus[link["from"]] -= flow
        if link["to"] != "space":
            surplus[link["to"]] += flow

    # Temperatures are printed to 1e-6 K, and no part's links add up to 15 W/K.
    assert max(map(abs, surplus.values())) < 1.5e-5, case["faults"]
    assert case["verdict"] == ("consistent" if 40 <= celsius[model["unit"]] <= 90 else "ruled_out")


def check_report(model, suspects, *options):
    output = subprocess.check_output([os.environ["PROGRAM"], "large.json", "--json", *options])
    cases = [json.loads(line) for line in output.splitlines()]
    pairs = [list(pair) for pair in itertools.combinations(suspects, 2)
             if not set(pair) <= set(model["exclusive"][0])]
    assert [case["faults"] for case in cases] == [[]] + [[name] for name in suspects] + pairs
    for case in cases:
        check_case(model, case)
    return cases


def main():
    side, fault_count = map(int, sys.argv[1:] or [20, 30])
    model = make_model(side, fault_count)
    with open("large.json", "w") as file:
        json.dump(model, file)

    names = [fault["name"] for fault in model["faults"]]
    cases = check_report(model, names)
    assert {case["verdict"] for case in cases} == {"consistent", "ruled_out"}

    # The first three faults exclude each other.
    cases = check_report(model, names[3:], "--given", "f1")
    assert {case["given"] for case in cases} == {"f1"}


if __name__ == "__main__":
    main()
