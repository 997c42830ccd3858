// What a report says of a swept fault's sizes.
import ./faults { Fault }
import ./trials { Grid, Trial }

// A swept fault's size in the shown trial, and the ends of each run of its sizes that fit.
pub data Sizing { fault: Text, at: F64, fits: List<(F64, F64)> }

pub fn sizings_of(present: [Fault], grid: Grid, shown: Trial) -> List<Sizing> {
  (positions, fits) = (shown.positions(), grid.fits())
  var sizings = List<Sizing>()
  for index, fault in present {
    sizes = fault.swept_sizes() else continue
    sizings.push(Sizing {
      fault: fault.name,
      at: sizes[positions[index]],
      fits: runs(sizes, fits[index]),
    })
  }

  sizings
}

fn runs(sizes: [F64], fits: [Bool]) -> List<(F64, F64)> {
  var found = List<(F64, F64)>()
  for at, size in sizes {
    if not fits[at] { continue }
    if at > 0 and fits[at - 1] { found[found.size - 1].1 = size } else { found.push((size, size)) }
  }

  found
}
