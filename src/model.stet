// What the engineers supply: a network, what was observed, and the suspected faults.
import ./cases { Case, Group }
import ./faults { Fault }
import ./network { Network }

// A range that includes its ends. An end that wasn't given is infinite.
pub data Observation { part: Size, min_c: F64, max_c: F64 }

pub data Model {
  network: Network,
  unit: Size,  // The part that overheats, whose heat paths are traced.
  observed: List<Observation>,
  faults: List<Fault> = [],
  exclusive: List<Group> = [],
}
