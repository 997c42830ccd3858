# Notes

## Open questions about the spec
- **Does a thermostat need a dead band, or a sensor on another part?** Either can give a network
  several steady states, and then one solution couldn't rule a fault out. So a thermostat has one
  setpoint (use the middle of its band) and senses the part that it heats. A cycling heater is
  averaged over time: it holds its part at the setpoint with a duty between 0 and 100%.
- **Is a fault's size known?** Each fault is tried at the one size that the model gives, so "ruled
  out" means ruled out at that size. To try several sizes, list each as a fault, and make them
  mutually exclusive.

## Rules that must always hold
1. A case is called consistent only if it converged and its temperatures are inside every observed
   range.
2. A case that didn't converge is listed as undecided. It's never ruled out.
3. Each fault and each permitted pair is tried exactly once.
4. Mutually exclusive faults are never combined.
5. In a converged case, the heat balances at every part and every heater obeys its thermostat.
6. A pair's result doesn't depend on which of its faults is listed first.
7. A mistake in the model is refused with a message. It's never skipped or guessed at.
