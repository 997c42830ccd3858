# Notes

## Open questions about the spec
There are none.

## Rules that must always hold
README.md says what a case, a suspect, a trial, a gap and a slip are.

1. A case is called consistent exactly if one of its trials converged with its temperatures inside
   every observed range. The trial that it shows is such a one.
2. Any other case is listed as undecided if a trial didn't converge or a gap is open. It's never
   ruled out.
3. Each suspect and each permitted pair of them is tried, counted and listed exactly once, as one
   case.
4. Mutually exclusive faults are never combined, even if one of them is given.
5. In a converged trial, the heat balances at every part and every heater obeys its thermostat.
6. A trial has the temperatures of a model with its faults written in, each exactly once and at that
   trial's size. That includes a given fault's changes and stuck heaters.
7. The order of a model's faults changes no case's result, nor whether the model has a slip.
8. A model with a mistake, such as a slip, is refused with a message and never gets a report. The
   mistake is never skipped or guessed at.
9. A part that's held at a setpoint fits any range that has that same number as an end, however many
   decimals it has. Above eight billion degrees it may miss, since a float there is too coarse to
   show a millionth of a degree.
10. A heat path that meets a rule exactly on paper is reported as meeting it.
11. A heater that gives a microwatt or more is never called off, whatever its power.

## Other rules
### The model
- Parts, boundaries, links and heaters share one set of names. A fault's name can't be `nominal` or
  have a `+`.
- A `min_c` or `max_c` of `null` counts as left out. A part's numbers may not be `null`.
- A range includes its ends. A part may have several ranges, and has to fit them all.
- An end's decimals are those of the shortest number that reads as the same float. So zeros at its
  end don't count, and nor does anything past about 17 digits.

### Faults
- A temperature can be set or added to, but not scaled.
- Changes are worked in decimals, as on paper, so taking 0.1 and 0.2 from 0.3 leaves exactly 0.
- A fault that makes a value impossible by itself, such as an absorptivity above 1, is a mistake in
  the model. A trial whose faults do so together is undecided. Only the value after all of the
  changes counts.
- Two faults that set one value differently, or stick one heater both on and off, have to be
  declared exclusive, or the model is refused.
- A sweep's sizes are counted on paper. Any that are too close for a float to tell apart, at about
  16 digits, are then tried as one size.
- Each change is judged by itself, so a slip is refused even if its fault's other changes work.

### Which mistake is reported
- A slip is reported only if the model has no other mistake, and from the first fault that has one.
- A sweep that's wrongly written is reported ahead of a mistake in its fault's other changes.
- `--show` says that a fault is given before any other problem with that case's name, even if the
  name has three faults.

### Undecided cases
- A case is undecided if any part, observed or not, has no heat path to a boundary.
- A case may be undecided if a joint conducts more than about 10¹⁶ W/K, or if parts that radiate to
  each other pass a million kelvins, since the heat between them can't then be worked out.
- A trial that runs out of Newton steps is undecided, and its reason names `--max-iterations`.

### Heaters
- A thermostat has one setpoint, with no dead band, and senses the part that it heats. A cycling
  heater is averaged over time: it holds its part at the setpoint with a duty between 0 and 100%.
- Heaters on one part with the same setpoint share a duty. A heater with no power counts as off.
- A heater is called off if its duty rounds to 0 at nine places and it gives under half a microwatt.
  So JSON's `duty`, which has nine places, may be 0 for a huge heater that's `cycling`. The duty is
  exactly 0 if the part lacks under half a microwatt, and passes the check of the balance without
  it.
- A thermostat can't tell its setpoint from a temperature within 10⁻⁹ K of it. So where a rigid
  joint keeps a part that near, its heater may be off while the heat comes across the joint.

### Heat paths
- A heat path follows the largest flow at each part, and a path out goes on to a boundary. Of two
  flows or two sources that are equal, it may take either.
- The text adds up the paths that a side of the budget doesn't list as "smaller paths", if that's at
  least 5 mW or 0.5% of the side, to one part in a billion. But it leaves out a side whose paths are
  each under a microwatt, "smaller paths" included.
- The text shows watts to two places, or to two digits if that takes more.
