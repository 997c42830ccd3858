// How numbers and tables look in the text report.
import unicode { Align }
import ./model { Observation }

// Two decimal places, and never "-0.00".
pub fn fixed(value: F64) -> Text {
  (if value.abs() < 0.005 { 0.0 } else { value }).to_fixed(2)
}

// Two decimal places, or as many as it takes to show two digits. Less than a nanowatt is none.
pub fn watts(watts: F64) -> Text {
  if watts < 1e-9 { return "0.00 W" }

  // Without the rounding, a milliwatt that's solved as 0.000999… would get a third digit. Twelve
  // places are finer than any that are shown.
  places = 1.0 - watts.round_to(12).log10().floor()
  "{watts.to_fixed(places.to_int_clamped(2, 10))} W"
}

expect watts(0.0009999999999999) == "0.0010 W"

// The share of the time that a cycling heater is on, which is never shown as none or all.
pub fn duty(duty: F64) -> Text {
  if duty < 0.001 { return "under 0.1%" }
  if duty > 0.999 { return "over 99.9%" }
  "{(100.0 * duty).to_fixed(1)}%"
}

pub fn range(observation: Observation) -> Text {
  if not observation.min_c.is_finite() { return "at most {observation.max_c} °C" }
  if not observation.max_c.is_finite() { return "at least {observation.min_c} °C" }
  "{observation.min_c} to {observation.max_c} °C"
}

// A narrow miss gets more places, so that it doesn't look like none.
pub fn miss(miss_k: F64) -> Text {
  size = miss_k.abs().to_fixed(if miss_k.abs() < 0.01 { 6 } else { 2 })
  "{size} K too {if miss_k > 0.0 { "warm" } else { "cold" }}"
}

// A heading with its rows indented below it, after a blank line. It's empty if there are no rows.
pub fn section<n>(heading: Str, rows: [[Text; n]], alignments: [Align] = []) -> Text {
  if rows.is_empty() { return "" }
  var text = "\n{heading}\n"
  for line in unicode.format_table(rows.map(row => copy row[..]), alignments).lines() {
    text.add("  {line}\n")
  }

  text
}
