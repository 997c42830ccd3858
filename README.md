# heatcase

heatcase helps a review board find out why a unit on a spacecraft runs warm. Engineers give it a
thermal model, the temperatures that were observed and the faults that they suspect. It shows which
of those faults, alone or in pairs, could explain the observations, and traces where the unit's heat
comes from and where it goes.

A *case* is the spacecraft with no fault (the `nominal` case), with one fault, or with a permitted
pair of faults. heatcase solves each case's steady temperatures, and gives it one of three verdicts.

| Verdict | Meaning |
|-|-|
| consistent | It converged, and its temperatures are inside every observed range. |
| ruled out | It converged, and a temperature is outside a range. |
| undecided | It didn't converge, or a sweep may have stepped over a fit, so it's still possible. The report says why. |

A fault is tried at the size that the model gives, so "ruled out" means ruled out at that size. If
its size isn't known, give it a [sweep](#sweeps). Once it's confirmed,
[take it as given](#a-confirmed-fault).

## An example
In [examples/battery.json](examples/battery.json), a battery that should be at 10 °C was seen at 38
to 44 °C, and the engineers suspect six faults. Build the command with
`stet release -o out/heatcase`, and run it on that model. Each `...` stands for lines that are left
out here.

    $ out/heatcase examples/battery.json
    21 cases: 3 consistent, 0 undecided, 18 ruled out.

    Observed
      battery   38 to 44 °C
      avionics  18 to 28 °C
    ...
    Consistent
      torn-blanket                     battery at 40.75 °C
      torn-blanket + heater-open       battery at 40.75 °C
      heater-stuck-on + dark-radiator  battery at 40.28 °C

    Ruled out, with the widest miss
      nominal                          battery at 10.00 °C is 28.00 K too cold
      heater-stuck-on                  battery at 28.00 °C is 10.00 K too cold
    ...
    == torn-blanket: consistent ==
    ...
    Heaters
      battery-heater  0.00 W  off
      tank-heater     2.82 W  cycling, on 94.1% of the time

    Heat into battery
      24.18 W  75%  sunlight: blanket -[24.18 W]-> battery
       8.00 W  25%  dissipation

    Heat out of battery
      28.78 W  89%  battery -[28.78 W]-> battery-radiator -[34.22 W]-> space
       3.40 W  11%  battery -[3.40 W]-> deck -[48.10 W]-> main-radiator -[56.27 W]-> space

    == heater-stuck-on + dark-radiator: consistent ==
    ...
    Heaters
      battery-heater  15.00 W  fully on (stuck)
    ...

This tells the board three things.
- Something is wrong, since the nominal case is ruled out.
- There are two explanations, and no case is left undecided. A torn blanket is enough by itself,
  because it lets 24 W of the sun's heat reach the battery. A stuck heater isn't enough, but it is
  with a darkened radiator. The third consistent case adds nothing, since with a torn blanket the
  heater is off anyway.
- The heater's power would tell the two apart. It's 0 W in one and 15 W in the other.

The report lists every case. It then explains each consistent case that needs all of its faults.

In a heat path, each arrow shows all of the heat between its two ends, wherever that heat began. A
path is listed if it carries at least a tenth as much as the largest on its side, and at least a
microwatt. It's traced back to a boundary, or to a part whose own source is larger than any flow
into it. For these rules, amounts of heat that agree to one part in a billion count as equal.

## The command line
The command takes a model's file, or `-` to read the model from standard input.

| Option | What it does |
|-|-|
| `--show CASE` | Explains this case in place of the usual ones, whatever its verdict. It can be repeated, as in `--show nominal --show torn-blanket+loose-strap`. |
| `--json` | Prints a line of JSON for each case, in place of the text. |
| `--given FAULT` | Takes [a confirmed fault](#a-confirmed-fault) as present in every case. |
| `--max-iterations N` | Gives each case, or each trial of a sweep, N Newton steps. The default is 1,000 for a model of any size, and a chain of just 30 heaters can need more. |

The exit code is 0 for a report, whatever its verdicts, 1 for a mistake in the model, 2 for a wrong
command line or a file that can't be read, 3 if output was lost, and 141 if its reader went away, as
with `| head`.

On four cores, 1,000 parts with 100 faults (about 5,000 cases) take some 40 seconds and 150 MB. A
trial takes as long as a case, so there one pair of sweeps with 101 sizes each takes some 80
seconds. Exclusions may be written as pairs: 600 faults with 59,700 of them take under a second.

## The model
A model is a JSON object, like [examples/battery.json](examples/battery.json). Fields in brackets
are optional, and an unknown field is refused.

| Field | What it holds |
|-|-|
| `unit` | The part whose heat paths are traced. |
| [`solar_flux_w_m2`] | The strength of sunlight, 1361 by default. |
| `parts` | `name`, [`power_w`] that it dissipates, [`sunlit_area_m2`] as seen from the sun, and [`absorptivity`], 1 by default. |
| `boundaries` | `name` and `temperature_c` of what's at a fixed temperature, such as space. |
| `links` | [`name`], `from`, `to`, and one or both of `conductance_w_k` (G) and `radiation_m2` (R, the product of area, emissivity and view factor). A link carries G (T₁ − T₂) + σR (T₁⁴ − T₂⁴). |
| [`heaters`] | `name`, `part`, `power_w` and `setpoint_c`. A heater is on while its part is below the setpoint. |
| [`faults`] | `name`, [`description`], and one or more of `set`, `scale`, `add`, `stuck_on` and `stuck_off`. |
| [`exclusive`] | Lists of faults' names. No two faults in one list are combined. |
| `observed` | `part`, and one or both of `min_c` and `max_c`. |

Temperatures are judged to a millionth of a degree. So an observed end with more than six decimals
is widened to the next millionth, `min_c` down and `max_c` up, and any other stays as it is. The
widened ends are the range: verdicts, gaps, misses and margins use them, and the report shows them.
A `min_c` that's above its `max_c`, as they're written, is refused.

`set`, `scale` and `add` map a name and one of its numeric fields to an amount, as in
`"scale": {"insulation.radiation_m2": 12}`. In a pair, values are set first, then scaled and then
added to. `stuck_on` and `stuck_off` list heaters. For a fault that opens a new path, give the model
a named link of 0 and have the fault set it.

A change that has nothing to act on is a mistake, since its fault could be ruled out without really
being tried. A field is *left out* if its part or link doesn't give it, or a link gives `null`. A
fault's *partners* are itself and every fault that it may be paired with. Two slips are refused:
- Scaling a part's `power_w` or `sunlit_area_m2`, or a link's `conductance_w_k` or `radiation_m2`,
  when it's left out and no partner sets it above 0. Adding comes after scaling, so it doesn't
  count.
- Setting, scaling or adding to a part's `absorptivity`, when its `sunlit_area_m2` is left out and
  no partner sets that area above 0 or adds more than 0 to it.

A field that's written as 0 is taken as meant. So is a solar flux of 0, a scale of 1, adding 0, and
setting a value to what it was. Such a fault may change nothing, and then gets the nominal verdict.

## Sweeps
One amount in each fault's `set`, `scale` or `add` may be a sweep:

    "scale": {"insulation.radiation_m2": {"from": 4, "to": 30, "step": 1}}

Its *sizes* are `from`, each further step that's below `to`, and `to` itself, worked in decimals.
`from` has to be below `to`, and `step` above 0. There may be up to 101 sizes, and the fault alone
has to be possible at each. A swept `set` disagrees with any other fault's `set` of that value, so
the two have to be exclusive. For slips, a sweep is above 0 if its `to` is.

A case has a *trial* at each size, or at each combination of two sweeps' sizes. Trials are ordered
by rising size, first of the fault whose name sorts first by bytes.
- A *gap* lies between two neighboring trials or, with two sweeps, four that form a square. It's
  open unless all of them miss one and the same observed range on the same side.
- A trial's *margin* is the least distance by which its temperatures are inside any end of an
  observed range, to a millionth of a degree. A miss is negative.

The case is listed once. The first row that applies gives its verdict, and the trial whose changes,
temperatures, heaters and heat paths are shown. Ties go to the earlier trial.

| If | Verdict | Shown trial |
|-|-|-|
| a trial is consistent | consistent | the consistent one with the greatest margin |
| a trial is undecided | undecided, with its reason | the first such |
| a gap is open | undecided: "a fit may lie between sizes, so try a smaller step" | the first at any open gap |
| otherwise | ruled out | the one with the greatest margin |

A size *fits* if a consistent trial of the case has it. For each swept fault, the reports give the
shown size and each run of neighboring sizes that fit. With the sweep above in the example:

    torn-blanket  battery at 40.75 °C; torn-blanket at 12 (fits 11 to 14)

    "sizes":[{"fault":"torn-blanket","at":12,"fits":[[11,14]]}]

With two sweeps, each size in a run fits with some size of the other fault, but maybe not with all.

**A temperature that turns back within one step can hide a fit.** The trials on both sides then miss
on the same side, so the gap is closed and the case may be ruled out. A smaller step may find it.

## A confirmed fault
`--given FAULT` asks what else is wrong. That fault is present in every trial, and is no longer a
suspect. Cases are made from the other faults, so three may act at once. Their changes combine as in
a pair, and a value that's then impossible leaves that trial undecided.

    $ out/heatcase examples/battery.json --given heater-stuck-on
    11 cases: 1 consistent, 0 undecided, 10 ruled out.
    Given in every case: heater-stuck-on.
    ...

- Cases' names, JSON's `faults` and the Faults table leave the given fault out. So `nominal` means
  the given fault alone, also where temperatures are compared with it.
- Each line of JSON has `"given":"FAULT"` after `faults`.
- An explained case lists the given fault's description and changes first. Changes still start from
  the model's own values.
- A fault that's exclusive with the given one isn't a suspect either, and is in no case. The text
  lists it only under "Mutually exclusive, so not tried", as it does `heater-open` here.

It's a wrong command line to use `--given` twice, to give an unknown fault or one with a sweep, or
to `--show` a case that names the given fault or one that it excludes. The model is checked just as
it is without `--given`. So a change whose only supplying partner is excluded isn't a slip, though
it then does nothing.

## How far to trust it
The way from solved temperatures to a verdict is proved. The solver isn't, so each of its answers is
checked before it's used. No proof rules out a crash.

### What is proved
These hold for the results that both reports are written from.
- The nominal case, each suspect and each permitted pair of suspects gets exactly one verdict. Every
  fault is a *suspect*, except a given one and those that it excludes.
- No case combines mutually exclusive faults, counting a given one, or has the given one twice.
- A case is consistent exactly if one of its trials converged with its temperatures inside every
  observed range. A case with no sweep has one trial.
- Any other case is undecided exactly if a trial didn't converge or a gap is open, so such a case is
  never ruled out.
- A consistent or ruled-out case shows one of its own trials, which has that verdict.
- No trial counts as converged without passing [the check](#what-is-checked-on-every-trial).

These hold for the faults.
- A converged trial's network has every change and stuck heater of each of its faults, and of any
  given one, once and at that trial's sizes. It's otherwise the model's own.
- At any sizes, a permitted pair gives exactly the same network, or the same impossible value,
  whichever fault is first, with or without a given fault.

These hold for any model that's accepted.
- Its network's numbers are physically possible. It has an observed range, and none is backward.
- Each fault has its own name and lists a change or a heater, and no permitted pair sets a value or
  sticks a heater in two ways. Nor do a given fault and a suspect.
- None of its faults has either of [the two slips](#the-model), and the check for slips refuses
  nothing else. That check ignores `--given`, which can still leave a change with nothing to act on.
- Widening a range never moves an end inward.

These hold for the reports.
- The JSON report has one object for each case, with its faults, any given fault and its verdict,
  unless output is lost.
- Without `--show`, a case is chosen to be explained exactly if it's consistent and wouldn't be with
  fewer of its faults.
- The state that's worked out for a heater is never "off" if it gives a microwatt or more, and
  always is if its duty is exactly 0.

### What is checked on every trial
Before a solution counts as converged, each boundary has to be at that trial's temperature, and each
heater has to obey its thermostat. The heat at each part also has to balance to within 10⁻¹² of the
flows in its links, plus at most 10⁻¹² W for each link.

### What is only tested
The tests try these on examples, and most of them on random models too.

These are about the solver.
- It converges and agrees with a slow model, and the check rejects a wrong answer.
- Temperatures are converted to °C, and rounded to a millionth of a degree.
- A part that's held at a setpoint fits a range with that same number as an end.
- A heater that isn't needed is off, even with its part exactly at the setpoint.
- Rigid joints of up to 10¹⁶ W/K change no temperature and unbalance no budget, even in a model of
  microwatts.

These are about faults and sweeps.
- A case has the temperatures of a model with its faults' numbers written in, and any given one's.
  Values are set, then scaled and then added to, in decimals, and one that ends up outside its
  limits is impossible.
- A whole model's results don't depend on the order of its faults.
- A sweep is tried at the right sizes, margins and ties choose the shown trial, and a report names
  the sizes that fit. A swept case's line of JSON follows from models with its sizes written in.

These are about reading a model.
- A good file is accepted, and the model matches it. A range's end is widened to just the next
  millionth.
- The mistakes that no proof covers are refused, and a message names the right mistake.

These are about the command and its reports.
- The command passes its options and its results along.
- The text lists each case once under its own verdict, explains the chosen cases, and has the same
  watts as the JSON. Nothing about the text is proved.
- Each object of JSON is on one line, and its other fields are right, such as a heater's state.
- Each side of the unit's budget adds up, and each heat path is joined and follows the largest flow.
- A heat path that meets a rule exactly on paper is reported as meeting it.

## Working on it
`stet prove` proves the claims, and `stet test --scripts` runs the tests. [NOTES.md](NOTES.md) has
the rules that a change has to keep.

src/main.stet reads a model with model_file.stet, and study.stet judges each case from the
temperatures that steady.stet solves. Then summary.stet and detail.stet write the text, or
json_report.stet writes the JSON.

A module's own tests are beside it, and those that run the whole command are in src/end_to_end, by
subject. They share the helpers in src/testing, where test_model.tests builds a model and
reports.tests runs the command on it. The `drawn` files there make random inputs, and the `slow`
files work out the expected answers from this page's rules. The scripts in test/ try the built
command, mostly on large models.
