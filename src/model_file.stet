// Reads a model from JSON, and refuses one that has a mistake in it.
part model_file/fault_entries, model_file/slips, model_file/soundness

import json { Json }
import ./cases { Exclusions, Group }
import ./faults { Amount, Change, Fault, Kind, Operation, Property, Quantity, Range, StuckHeater }
import ./model { Model, Observation }
import ./network { Boundary, Control, Heater, Link, Network, Part }
import ./on_paper

pub data Mistake { message: Text }

data ModelFile is Json {
  unit: Text,
  solar_flux_w_m2: F64 = 1361.0,
  parts: List<PartEntry>,
  boundaries: List<BoundaryEntry>,
  links: List<LinkEntry>,
  heaters: List<HeaterEntry> = [],
  observed: List<ObservedEntry>,
  faults: List<FaultEntry> = [],
  exclusive: List<List<Text>> = [],
}

data PartEntry { name: Text, power_w: F64?, sunlit_area_m2: F64?, absorptivity: F64 = 1.0 }

PartEntry is Json { null_is_none = false }

data BoundaryEntry { name: Text, temperature_c: F64 }
data LinkEntry { name: Text?, from: Text, to: Text, conductance_w_k: F64?, radiation_m2: F64? }
data HeaterEntry { name: Text, part: Text, power_w: F64, setpoint_c: F64 }
data ObservedEntry { part: Text, min_c: F64?, max_c: F64? }

pub fn parse(source: [u8]) -> Model fails Mistake {
  claim if succeeds { is_physical(result.network) }
  claim if succeeds { can_judge(result.observed) }
  claim if succeeds { are_distinct(result.faults) }
  claim if succeeds {
    are_pairs_compatible(result.faults, result.exclusions.groups)
  }

  claim if succeeds {
    not has_slip(
      json.decode_strict<ModelFile>(source, accepts_non_finite: false),
      result.faults,
      result.exclusions.groups,
    )
  }

  file = json.decode_strict<ModelFile>(source, accepts_non_finite: false) catch e {
    fail mistake(if e.path.is_empty() { "the model" } else { e.path }, "{e.reason}")
  }

  names = Names.of(file)
  network = read_network(file, names)
  if file.observed.is_empty() { fail mistake("observed", "needs at least one range") }
  all_faults = read_faults(file.faults, names, network)
  model = Model {
    network,
    unit: names.index_of(:part, file.unit, "unit"),
    observed: List.filled_by(file.observed.size, i => {
      file.observed[i].to_observation(names, "observed[{i}]")
    }),
    faults: all_faults,
    exclusions: read_exclusions(file.exclusive, all_faults),
  }

  // This comes last, so that any other mistake is the one that's reported.
  check_slips(file, model.faults, model.exclusions)
  model
}

fn mistake(place: Str, problem: Str) -> Mistake { Mistake { message: "{place}: {problem}" } }

fn checked(value: F64, range: Range, place: Str) -> F64 fails Mistake {
  if not range.has(value) { fail mistake(place, range.rule) }
  value
}

fn check_name(name: Str, place: Str) fails Mistake {
  if name.is_empty() or name.trim() != name or name.char_list().any(c => c.is_unsafe_to_print()) {
    fail mistake(place, "a name can't be empty, have a control character or have a space at an end")
  }
}

// Parts, boundaries, links and heaters share one set of names.
type Names { found: Map<Text, (Kind, Size)> = Map(), part_count: Size }

fn Names.of(file: ModelFile) -> Names fails Mistake {
  var names = Names { part_count: file.parts.size }
  for i, part in file.parts { names.add(part.name, :part, i, "parts") }
  for i, boundary in file.boundaries { names.add(boundary.name, :boundary, i, "boundaries") }
  for i, link in file.links {
    if link.name is some(name) { names.add(name, :link, i, "links") }
  }

  for i, heater in file.heaters { names.add(heater.name, :heater, i, "heaters") }
  names
}

fn Names.add(edit self, name: Str, kind: Kind, index: Size, list: Str) fails Mistake {
  place = "{list}[{index}].name"
  check_name(name, place)
  if @found.get(name) is some((other, _)) {
    fail mistake(place, "a {other.name} is already named '{name}'")
  }

  @found[name] = (kind, index)
}

fn Names.index_of(self, kind: Kind, name: Str, place: Str) -> Size fails Mistake {
  if @found.get(name) is some((found, index)) and found == kind { return index }
  fail mistake(place, "no {kind.name} is named '{name}'")
}

fn Names.node(self, name: Str, place: Str) -> Size fails Mistake {
  match @found.get(name) {
    some((:part, index)) => index
    some((:boundary, index)) => @part_count + index
    else => fail mistake(place, "no part or boundary is named '{name}'")
  }
}

fn read_network(file: ModelFile, names: Names) -> Network fails Mistake {
  claim if succeeds { is_physical(result) }

  Network {
    solar_flux_w_m2: checked(file.solar_flux_w_m2, :not_negative, "solar_flux_w_m2"),
    parts: List.filled_by(file.parts.size, i => file.parts[i].to_part("parts[{i}]")),
    boundaries: List.filled_by(
      file.boundaries.size,
      i => file.boundaries[i].to_boundary("boundaries[{i}]"),
    ),
    links: List.filled_by(file.links.size, i => file.links[i].to_link(names, "links[{i}]")),
    heaters: List.filled_by(
      file.heaters.size,
      i => file.heaters[i].to_heater(names, "heaters[{i}]"),
    ),
  }
}

fn PartEntry.to_part(self, place: Str) -> Part fails Mistake {
  Part {
    name: @name,
    power_w: checked(@power_w else 0.0, :not_negative, "{place}.power_w"),
    sunlit_area_m2: checked(@sunlit_area_m2 else 0.0, :not_negative, "{place}.sunlit_area_m2"),
    absorptivity: checked(@absorptivity, :fraction, "{place}.absorptivity"),
  }
}

fn BoundaryEntry.to_boundary(self, place: Str) -> Boundary fails Mistake {
  Boundary {
    name: @name,
    temperature_c: checked(@temperature_c, :temperature, "{place}.temperature_c"),
  }
}

fn LinkEntry.to_link(self, names: Names, place: Str) -> Link fails Mistake {
  if @from == @to { fail mistake(place, "joins '{@from}' to itself") }
  if @conductance_w_k is none and @radiation_m2 is none {
    fail mistake(place, "needs conductance_w_k, radiation_m2 or both")
  }

  Link {
    from: names.node(@from, "{place}.from"),
    to: names.node(@to, "{place}.to"),
    conductance_w_k: checked(@conductance_w_k else 0.0, :not_negative, "{place}.conductance_w_k"),
    radiation_m2: checked(@radiation_m2 else 0.0, :not_negative, "{place}.radiation_m2"),
  }
}

fn HeaterEntry.to_heater(self, names: Names, place: Str) -> Heater fails Mistake {
  Heater {
    name: @name,
    part: names.index_of(:part, @part, "{place}.part"),
    power_w: checked(@power_w, :not_negative, "{place}.power_w"),
    setpoint_c: checked(@setpoint_c, :temperature, "{place}.setpoint_c"),
  }
}

fn ObservedEntry.to_observation(self, names: Names, place: Str) -> Observation fails Mistake {
  claim if succeeds { result.min_c <= result.max_c }

  // Nothing that's inside the range as it's written is outside the one that's used.
  claim if succeeds and @min_c is some(low) { result.min_c <= low }
  claim if succeeds and @max_c is some(high) { result.max_c >= high }

  if @min_c is none and @max_c is none { fail mistake(place, "needs min_c, max_c or both") }
  part = names.index_of(:part, @part, "{place}.part")
  min_c = @min_c.map(low => checked(low, :temperature, "{place}.min_c")) else -F64.infinity()
  max_c = @max_c.map(high => checked(high, :temperature, "{place}.max_c")) else F64.infinity()
  if min_c > max_c { fail mistake(place, "min_c is above max_c") }

  // Temperatures are rounded to a millionth, which could take one across an end that's finer.
  Observation {
    part,
    min_c: on_paper.down_to_millionth(min_c),
    max_c: on_paper.up_to_millionth(max_c),
  }
}
