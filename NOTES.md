# Notes

## Open questions about the spec
- Should the text show a side of the budget whose paths are each under a microwatt, as one line of
  "smaller paths"? And down to what total, since rounding leaves traces? For now it leaves that side
  out. REVIEWS.md has an input.

## Rules that must always hold
A case has a trial at each size of its sweep, or each combination of its two sweeps' sizes. With no
sweep it has one trial. The suspects are all of the faults, except one that `--given` names and any
that are exclusive with it.

1. A case is called consistent exactly if one of its trials converged with its temperatures inside
   every observed range. The trial that it shows is such a one.
2. Any other case is listed as undecided if a trial didn't converge or a gap is open. It's never
   ruled out. A gap lies between two neighboring trials or, with two sweeps, four that form a
   square. It's open unless all of them miss one and the same observed range on the same side.
3. Each suspect and each permitted pair of them is tried, counted and listed exactly once, as one
   case.
4. Mutually exclusive faults are never combined, even if one of them is given.
5. In a converged trial, the heat balances at every part and every heater obeys its thermostat.
6. A pair's result doesn't depend on which of its faults is listed first.
7. A mistake in the model is refused with a message. It's never skipped or guessed at.
8. A model never gets a report if a fault's change has nothing to act on, whatever the order of its
   faults. A field is left out if it's missing or `null`, and a fault's partners are itself and the
   faults that it may be paired with. Just these two changes are such slips:
   - Scaling a part's `power_w` or `sunlit_area_m2`, or a link's `conductance_w_k` or
     `radiation_m2`, that's left out and that no partner sets above 0.
   - Changing a part's `absorptivity`, if its `sunlit_area_m2` is left out and no partner sets it
     above 0 or adds more than 0 to it.

   A sweep is above 0 if its `to` is. A model is checked for slips without regard to `--given`.
9. Each trial has the temperatures of a model with its sizes written in, whatever the order of the
   faults.
10. Every trial has the given fault's changes and stuck heaters exactly once, whatever the order of
    the faults.
11. A part that's held at a setpoint fits any range that has that same number as an end, however
    many decimals it has.
12. A heat path that meets a rule exactly on paper is reported as meeting it.
13. A heater that gives a microwatt or more is never called off, whatever its power.

## Other rules
- A range includes its ends. Temperatures are rounded to a millionth of a degree before they're
  judged. Above eight billion degrees a float is too coarse for that, and rule 11 may not hold.
- An end's decimals are those of the shortest number that reads as the same float. So zeros at its
  end don't count, and nor does anything past about 17 digits.
- A part may have several observed ranges, and has to fit them all.
- A case is undecided if any part, observed or not, has no heat path to a boundary.
- A case may be undecided if a joint conducts more than about 10¹⁶ W/K, or if parts that radiate to
  each other pass a million kelvins, since the heat between them can't then be worked out.
- The limit is 1,000 Newton steps for a model of any size, unless `--max-iterations` is given. A
  trial that needs more is undecided, and its reason names the option.
- A thermostat has one setpoint, with no dead band, and senses the part that it heats. A cycling
  heater is averaged over time: it holds its part at the setpoint with a duty between 0 and 100%.
- A heater is called off if its duty rounds to 0 at nine places and it gives under half a microwatt.
  So JSON's `duty`, which has nine places, may be 0 for a huge heater that's `cycling`. The duty is
  exactly 0 if the part lacks less than that, and passes the check of the balance without it.
- A thermostat can't tell its setpoint from a temperature within 10⁻⁹ K of it. So where a rigid
  joint keeps a part that near, its heater may be off while the heat comes across the joint.
- A fault that makes a value impossible, such as an absorptivity above 1, is a mistake in the model.
  A trial whose faults do so together, counting a given one, is undecided. Only the value after all
  of the changes counts.
- Each change is judged by itself, so a slip is refused even if its fault's other changes work.
- A slip is reported only if the model has no other mistake, and from the first fault that has one.
- A link's `conductance_w_k` or `radiation_m2` may be `null`, but a part's numbers may not.
- Changes are worked in decimals, as on paper, so taking 0.1 and 0.2 from 0.3 leaves exactly 0.
- A sweep's sizes are counted on paper. Any that are too close for a float to tell apart, at about
  16 digits, are then tried as one size.
- Two faults that set one value differently, or stick one heater both on and off, have to be
  declared exclusive, or the model is refused.
- `--show` says that a fault is given before any other problem with that case's name, even if the
  name has three faults.
- A temperature can be set or added to, but not scaled.
- Parts, boundaries, links and heaters share one set of names. A fault's name can't be `nominal` or
  have a `+`.
- Heaters on one part with the same setpoint share a duty. A heater with no power counts as off.
- A heat path follows the largest flow at each part, and a path out goes on to a boundary. Of two
  flows or two sources that are equal, it may take either.
- On a side that lists a path, the text adds up the rest as "smaller paths", if that's at least 5 mW
  or 0.5% of the side, to one part in a billion.
- The text shows watts to two places, or to two digits if that takes more.
