# Notes

## Open questions about the spec
- **Does a thermostat need a dead band, or a sensor on another part?** Either can give a network
  several steady states, and then one solution couldn't rule a fault out. So a thermostat has one
  setpoint (use the middle of its band) and senses the part that it heats. A cycling heater is
  averaged over time: it holds its part at the setpoint with a duty between 0 and 100%.
- **Is a fault's size known?** Each fault is tried at the one size that the model gives, so "ruled
  out" means ruled out at that size. To try several sizes, list each as a fault, and make them
  mutually exclusive.
- **Should a fault that has no effect alone be refused?** Scaling the `radiation_m2` of a link that
  only conducts, or darkening a part with no sunlit area, is accepted. That fault gets the nominal
  verdict, so a slip in the model can look like "ruled out". Refusing it would also refuse a fault
  that only matters in a pair, such as one that widens a path which another opens.
- **Should the limit on Newton steps grow with the model?** It's 1,000 unless `--max-iterations` is
  given. A row of about 300 heaters that all end up fully on needs more, and is undecided with a
  message that names the option. A higher default would make a case that never converges slower.

## Rules that must always hold
1. A case is called consistent only if it converged and its temperatures are inside every observed
   range.
2. A case that didn't converge is listed as undecided. It's never ruled out.
3. Each fault and each permitted pair is tried exactly once.
4. Mutually exclusive faults are never combined.
5. In a converged case, the heat balances at every part and every heater obeys its thermostat.
6. A pair's result doesn't depend on which of its faults is listed first.
7. A mistake in the model is refused with a message. It's never skipped or guessed at.

## Other rules
- A range includes its ends. Temperatures are rounded to a millionth of a degree before they're
  judged.
- A part may have several observed ranges, and has to fit them all.
- A case is undecided if any part, observed or not, has no heat path to a boundary.
- A case may be undecided if a joint conducts more than about 10¹⁶ W/K, or if parts that radiate to
  each other pass a million kelvins, since the heat between them can't then be worked out.
- A thermostat can't tell its setpoint from a temperature within 10⁻⁹ K of it. So where a rigid
  joint keeps a part that near, its heater may be off while the heat comes across the joint.
- A fault that makes a value impossible, such as an absorptivity above 1, is a mistake in the model.
  A pair that does so is undecided. Only the value after all of the changes counts.
- Changes are worked in decimals, as on paper, so taking 0.1 and 0.2 from 0.3 leaves exactly 0.
- Two faults that set one value differently, or stick one heater both on and off, have to be
  declared exclusive, or the model is refused.
- A temperature can be set or added to, but not scaled.
- Parts, boundaries, links and heaters share one set of names. A fault's name can't be `nominal` or
  have a `+`.
- Heaters on one part with the same setpoint share a duty. A heater with no power counts as off.
- A heat path is shown if it carries at least a tenth as much as the largest on its side of the
  unit's budget, and at least a microwatt. It follows the largest flow at each part: onward to a
  boundary, or back to a boundary or a part whose own source is larger than any flow into it.
  The text adds up the rest as "smaller paths", if that's at least 5 mW or 0.5% of its side.
- The text shows watts to two places, or to two digits if that takes more.
