# Reviews

## 2027-01-07, at 655470a
I found two small bugs, both in the heat paths at the exact edge of a rule. No verdict or
temperature broke a rule, and nothing panicked.

### What I tried
- 48,000 drawn models of 2 to 25 parts, with shared setpoints, rigid joints and boundaries at 0 K.
  One case from every fifth model went to a separate 70-digit solver, which agreed wherever it had
  an answer. It also solved the first undecided case of each model that had one. All of those pass a
  million kelvins, which is a limit that NOTES.md gives.
- 2,000 drawn sets of faults on the example, with `--given`, sweeps, exclusions and impossible
  values. The 10,567 cases, and their verdicts, shown sizes, fits and temperatures, match a separate
  account of the README's rules.
- Temperatures at a range's very ends, and heaters with exactly enough power.
- Odd names, repeated keys, extreme numbers, wrong command lines and a full disk. Files that were
  cut short, doubled, nested, linked or in another encoding, and the report fed back as a model.
- 50,000 parts in a chain (3 s), 300 that all radiate to each other with 30 faults (8 s), 1,000
  faults (9 s), and 20 sweeps of 101 sizes (4 s).

### Bugs
**1. A heat path with exactly a tenth of the largest may be left out.**

    {"unit":"u","parts":[{"name":"u","power_w":1.2}],
     "boundaries":[{"name":"sink","temperature_c":0}],
     "links":[{"from":"u","to":"sink","conductance_w_k":1}],
     "heaters":[{"name":"h","part":"u","power_w":12,"setpoint_c":20}],
     "observed":[{"part":"u","min_c":0}]}

- Right: "Heat into u" lists 12 W of heaters and 1.2 W of dissipation. NOTES.md says that a path is
  shown "if it carries at least a tenth as much as the largest".
- Seen: the text has `1.20 W   9%  smaller paths`, and JSON's `heat_in` has only the heaters. With
  11 W and 1.1 W it's right. It's wrong for 35 of the whole wattages from 1 to 100.
- The same rule's "at least a microwatt" slips too. With no heater, a `power_w` of 1e-6 and a link
  of 0.7 W/K, `heat_out` is empty. With 0.5 W/K it has the path.

**2. A heat path may stop early, and name another source, where a part's own heat ties with the flow
into it.**

    {"unit":"u","parts":[{"name":"u"},{"name":"near","power_w":1},{"name":"far"}],
     "boundaries":[{"name":"sink","temperature_c":0}],
     "links":[{"from":"far","to":"near","conductance_w_k":0.3},
              {"from":"near","to":"u","conductance_w_k":1},
              {"from":"u","to":"sink","conductance_w_k":1}],
     "heaters":[{"name":"h","part":"far","power_w":1,"setpoint_c":20}],
     "observed":[{"part":"u","min_c":0}]}

- Right: `heaters: far -[1.00 W]-> near -[2.00 W]-> u`. By NOTES.md a path stops at a part "whose own
  source is larger than any flow into it", and at `near` both are exactly 1 W.
- Seen: `dissipation: near -[2.00 W]-> u`. With 0.5 W/K in place of 0.3 the flows are the same, and
  the path is right.

### For the owner to decide
These gaps are in README.md, so they aren't bugs. But each can rule out a fault that may be the real
one, and the report gives no warning.

**Should the report warn that a sweep can step over a peak?** One thermostat that runs out of power
is enough to make a temperature turn back. Here `short` is ruled out as "1.98 K too cold". With a
step of 0.1 it's consistent, at 54.57 °C.

    {"unit":"u","parts":[{"name":"u"},{"name":"a"},{"name":"b"}],
     "boundaries":[{"name":"sink","temperature_c":0}],
     "links":[{"name":"j","from":"a","to":"b","conductance_w_k":0},
              {"from":"b","to":"sink","conductance_w_k":1},
              {"from":"u","to":"a","conductance_w_k":0.001},
              {"from":"u","to":"b","conductance_w_k":0.001}],
     "heaters":[{"name":"h","part":"a","power_w":10,"setpoint_c":100}],
     "faults":[{"name":"short","set":{"j.conductance_w_k":{"from":0,"to":2,"step":0.2}}}],
     "observed":[{"part":"u","min_c":52,"max_c":56}]}

**Should `--given` refuse, or warn, when it leaves a change with nothing to act on?** This is the
open question in NOTES.md. To the example, add a fault `exposed` that sets `battery.sunlit_area_m2`
to 0.01 and is exclusive with `loose-strap`, and a fault `paint` that sets `battery.absorptivity` to
0.9. With `--given loose-strap`, `paint` is ruled out alone and in all 5 of its pairs, though it
does nothing in any of them. That misleads a board that only forgot the battery's area.

The solver's named limits fail safely. A part with no heat path, joints of 10²⁰ W/K and a chain of
1,000 heaters each gave "undecided".
