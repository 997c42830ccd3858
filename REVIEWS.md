# Reviews

## 2027-01-07, at 655470a
I found two small bugs, both in the heat paths at the exact edge of a rule. No verdict or
temperature broke a rule, and nothing panicked.

### What I tried
- 48,000 drawn models of 2 to 25 parts, with shared setpoints, rigid joints and boundaries at 0 K.
  One case from every fifth model went to a separate 70-digit solver, which agreed wherever it had
  an answer. It also solved the first undecided case of each model that had one. All of those pass a
  million kelvins, which is a limit that NOTES.md gives.
- 2,000 drawn sets of faults on the example, with `--given`, sweeps, exclusions and impossible
  values. The 10,567 cases, and their verdicts, shown sizes, fits and temperatures, match a separate
  account of the README's rules.
- Temperatures at a range's very ends, and heaters with exactly enough power.
- Odd names, repeated keys, extreme numbers, wrong command lines and a full disk. Files that were
  cut short, doubled, nested, linked or in another encoding, and the report fed back as a model.
- 50,000 parts in a chain (3 s), 300 that all radiate to each other with 30 faults (8 s), 1,000
  faults (9 s), and 20 sweeps of 101 sizes (4 s).

### Bugs
**1. A heat path with exactly a tenth of the largest may be left out.**

    {"unit":"u","parts":[{"name":"u","power_w":1.2}],
     "boundaries":[{"name":"sink","temperature_c":0}],
     "links":[{"from":"u","to":"sink","conductance_w_k":1}],
     "heaters":[{"name":"h","part":"u","power_w":12,"setpoint_c":20}],
     "observed":[{"part":"u","min_c":0}]}

- Right: "Heat into u" lists 12 W of heaters and 1.2 W of dissipation. NOTES.md says that a path is
  shown "if it carries at least a tenth as much as the largest".
- Seen: the text has `1.20 W   9%  smaller paths`, and JSON's `heat_in` has only the heaters. With
  11 W and 1.1 W it's right. It's wrong for 35 of the whole wattages from 1 to 100.
- The same rule's "at least a microwatt" slips too. With no heater, a `power_w` of 1e-6 and a link
  of 0.7 W/K, `heat_out` is empty. With 0.5 W/K it has the path.

**2. A heat path may stop early, and name another source, where a part's own heat ties with the flow
into it.**

    {"unit":"u","parts":[{"name":"u"},{"name":"near","power_w":1},{"name":"far"}],
     "boundaries":[{"name":"sink","temperature_c":0}],
     "links":[{"from":"far","to":"near","conductance_w_k":0.3},
              {"from":"near","to":"u","conductance_w_k":1},
              {"from":"u","to":"sink","conductance_w_k":1}],
     "heaters":[{"name":"h","part":"far","power_w":1,"setpoint_c":20}],
     "observed":[{"part":"u","min_c":0}]}

- Right: `heaters: far -[1.00 W]-> near -[2.00 W]-> u`. By NOTES.md a path stops at a part "whose own
  source is larger than any flow into it", and at `near` both are exactly 1 W.
- Seen: `dissipation: near -[2.00 W]-> u`. With 0.5 W/K in place of 0.3 the flows are the same, and
  the path is right.

### For the owner to decide
These gaps are in README.md, so they aren't bugs. But each can rule out a fault that may be the real
one, and the report gives no warning.

**Should the report warn that a sweep can step over a peak?** One thermostat that runs out of power
is enough to make a temperature turn back. Here `short` is ruled out as "1.98 K too cold". With a
step of 0.1 it's consistent, at 54.57 °C.

    {"unit":"u","parts":[{"name":"u"},{"name":"a"},{"name":"b"}],
     "boundaries":[{"name":"sink","temperature_c":0}],
     "links":[{"name":"j","from":"a","to":"b","conductance_w_k":0},
              {"from":"b","to":"sink","conductance_w_k":1},
              {"from":"u","to":"a","conductance_w_k":0.001},
              {"from":"u","to":"b","conductance_w_k":0.001}],
     "heaters":[{"name":"h","part":"a","power_w":10,"setpoint_c":100}],
     "faults":[{"name":"short","set":{"j.conductance_w_k":{"from":0,"to":2,"step":0.2}}}],
     "observed":[{"part":"u","min_c":52,"max_c":56}]}

**Should `--given` refuse, or warn, when it leaves a change with nothing to act on?** This is the
open question in NOTES.md. To the example, add a fault `exposed` that sets `battery.sunlit_area_m2`
to 0.01 and is exclusive with `loose-strap`, and a fault `paint` that sets `battery.absorptivity` to
0.9. With `--given loose-strap`, `paint` is ruled out alone and in all 5 of its pairs, though it
does nothing in any of them. That misleads a board that only forgot the battery's area.

The solver's named limits fail safely. A part with no heat path, joints of 10²⁰ W/K and a chain of
1,000 heaters each gave "undecided".

## 2027-01-07, at 162e3e5
A second review of the same code, which looked where the first didn't. I found three more small
bugs: one slow input, and two slips in the reports at extreme numbers. No verdict or temperature
broke a rule, and nothing panicked. The finding that matters most is the first question for the
owner, since it can rule out the true fault.

### What I tried
- 24,000 models of 10 to 150 parts, shaped like hardware: heated lines and panels, layered blankets,
  cryogenic stages, and parts with several setpoints. A separate check of the balance and the
  thermostats passed every solution. 47 heated lines ran out of steps, and converged with more.
- The text against the JSON for 175,276 cases, each under `--show`, with sweeps and `--given`: the
  lists, Faults table, sizes, temperatures and heaters. The unit's heat in and out also agree.
- Those models again, with their entries shuffled and links turned round. No verdict, shown size,
  temperature or heater's state changed.
- Repeated keys, `null`, `"NaN"` and wrong shapes in place of an amount or inside a sweep. Faults
  named like options or lists, in `--given` and `--show`. A description that imitates the report.
- A hub with 50,000 links (2 s), a cube of 8,000 parts (4 s), and 1,000 parts with 40 faults where
  every part is observed, changed by every fault, or seen by the unit (5 to 6 s each).

### Bugs
**1. Exclusions that are written as pairs take minutes, where the same ones as groups take a
second.** It takes hundreds of faults, as in a list that a script wrote. This makes the input:

    import itertools, json
    model = json.load(open("examples/battery.json"))
    model["faults"] = [{"name": f"f{i}", "add": {"battery.power_w": i / 10}} for i in range(800)]
    groups = [[f"f{i}" for i in range(k, 800, 3)] for k in range(3)]
    model["exclusive"] = [pair for group in groups for pair in itertools.combinations(group, 2)]
    print(json.dumps(model))

- Right: a few seconds. The file is 2 MB, and with `model["exclusive"] = groups` the same report,
  byte for byte, takes 0.9 s.
- Seen: 183 s. With 600 faults it's 50 s, and with 200 it's 1 s.

**2. A very large heater is reported as off while it holds its setpoint.** An engineer may write
such a power to mean "as much as it takes". In the example, give `tank-heater` a `power_w` of 1e10.

- Right: under `torn-blanket`, `2.82 W  cycling, on under 0.1% of the time`, as it is with 1e9. It
  holds the tank at 15 °C with a duty between 0 and 100%, which NOTES.md calls cycling.
- Seen: `tank-heater  2.82 W  off`. The nominal case's JSON has
  `"state":"off","duty":0,"mean_power_w":3.30596`.

**3. The text drops a whole side of the budget if each of its paths is under a microwatt.**

    {"unit":"u","parts":[{"name":"u","power_w":1.8e-6}],
     "boundaries":[{"name":"a","temperature_c":0},{"name":"b","temperature_c":0}],
     "links":[{"from":"u","to":"a","conductance_w_k":1e-6},
              {"from":"u","to":"b","conductance_w_k":1e-6}],
     "observed":[{"part":"u","min_c":0}]}

- Right: "Heat out of u" has `0.0000018 W  100%  smaller paths`. NOTES.md says that the text adds up
  the rest "if that's at least 5 mW or 0.5% of its side".
- Seen: "Heat into u" has 0.0000018 W, and there's no "Heat out of u".

### For the owner to decide
Both follow from rules in NOTES.md, so I haven't counted them as bugs.

**Should a range's ends be rounded as temperatures are?** A part that's held exactly at an end can
miss it, if that end has more than six decimals. A script that converts from kelvins or °F writes
such numbers. In the example, set `tank-heater`'s `setpoint_c` to 14.850000000000023, which is
288 − 273.15 in floats, and also observe `{"part":"tank","min_c":14.850000000000023}`. All 21 cases
are then ruled out, `torn-blanket` as "tank at 14.85 °C is 0.000000 K too cold". With 14.85 in both
places, it and two pairs are consistent. A held part misses like this at 30 of the 68 whole
setpoints from 33 to 100 °F.

**Should README.md warn that a few dozen heaters can use up the 1,000 steps?** It says that "a chain
of hundreds" may need more, but 30 are enough. Chain 30 parts by links of 10 W/K. Give each a 1 W
heater set to 10 °C, and 0.0001 m² of radiation to space at −270 °C. Join the first by 1 W/K to a
boundary at −40 °C, and have the last dissipate 1 W. The nominal case is undecided, and converges
with `--max-iterations 1500`. This fails safely, and the reason names the option.
