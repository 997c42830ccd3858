// A heater's duty is the fraction of the time that it's on. This says when one counts as off.
//
// Rounding can make a part that's exactly at its setpoint seem to lack a trace of heat, which
// mustn't make its heater look busy. Neither a duty nor watts can tell that alone: a small heater
// needs a visible duty to give a trace, and a huge one does real work with an invisible duty.
import ./network { Heater }

// Less heat than this may be just a trace. It's the least that rounds to a microwatt.
const working_w = 0.5e-6

pub type Activity = off | cycling | fully_on

// The duty at which heaters of this power hold their part. Without them, the part has a surplus of
// 0 or less. The duty is exactly 0 if it lacks only a trace that the check of the balance allows.
pub fn to_hold(surplus_w: F64, allowed_imbalance_w: F64, power_w: F64) -> F64 {
  lacking_w = surplus_w.abs()  // Negating a surplus of 0 could give a duty of -0.
  if lacking_w < min(allowed_imbalance_w, working_w) { 0.0 } else { lacking_w / power_w }
}

// A heater may still be left with a trace that the balance needed. It's off if neither its duty nor
// its heat shows in a report.
pub fn activity(heater: Heater, duty: F64) -> Activity {
  // A heater that gives a microwatt or more is never called off, and one that gives nothing is.
  claim if duty * heater.power_w >= 1e-6 { result is not :off }
  claim if duty == 0.0 { result is :off }

  rounded = duty.round_to(9)
  is_working = heater.mean_power_w(duty) >= working_w
  if rounded == 0.0 and not is_working { return :off }
  if rounded == 1.0 { :fully_on } else { :cycling }
}
