// Traces where a part's heat comes from and where it goes.
import ./network { Network }
import ./steady { State }

// A path is dominant if it carries this much of the largest single amount on its side of the
// budget.
const dominant_fraction = 0.1
const negligible_w = 1e-6

// Whether an amount of heat is at least `level_w`. Amounts that agree to one part in a billion
// count as equal, so that rounding doesn't decide a rule that's met exactly on paper.
pub fn reaches(watts: F64, level_w: F64) -> Bool { watts >= (1.0 - 1e-9) * level_w }

pub type Source = dissipation | sunlight | heaters | boundary

// The heat that all the links between two nodes carry. It's positive.
pub data Hop { from: Size, to: Size, watts: F64 }

// Its hops are in the order that the heat flows, and `watts` is that of the one at the traced part.
pub data Route { watts: F64, hops: List<Hop> }

// Heat that starts in the traced part itself has a route with no hops.
pub data Inflow { source: Source, route: Route }

// The dominant paths, largest first. The "other" amounts are the rest of each side.
pub data Budget { inflows: List<Inflow>, other_in_w: F64, outflows: List<Route>, other_out_w: F64 }

pub fn budget(network: Network, state: State, part: Size) -> Budget {
  flows = Flows(network, state)
  own = own_sources(network, state, part)
    .map(((source, watts)) => { Inflow { source, route: Route { watts, hops: [] } } })
  inflows = own + flows.into[part].map(hop => flows.upstream(network, state, hop))
  outflows = flows.out_of[part].map(hop => flows.downstream(network, hop))
  (main_in, other_in_w) = dominant(inflows, inflow => inflow.route.watts)
  (main_out, other_out_w) = dominant(outflows, route => route.watts)
  Budget { inflows: main_in, other_in_w, outflows: main_out, other_out_w }
}

// Returns the dominant items, and the total of the others.
fn dominant<T: Copy>(items: [T], watts: fn(T) -> F64) -> (List<T>, F64) {
  var sorted = items.sorted_by(item => -watts(item))
  largest = sorted.first() else return ([], 0.0)
  least = max(dominant_fraction * watts(largest), negligible_w)
  others = sorted.split_off(sorted.count(item => reaches(watts(item), least)))
  (sorted, others.sum(item => watts(item)))
}

fn own_sources(network: Network, state: State, part: Size) -> [(Source, F64); 3] {
  var heaters_w = 0.0
  for index, heater in network.heaters {
    if heater.part == part { heaters_w += heater.mean_power_w(state.duties[index]) }
  }

  [
    (:dissipation, network.parts[part].power_w),
    (:sunlight, network.sunlight_w(part)),
    (:heaters, heaters_w),
  ]
}

// Each node's hops. Heat only flows to a colder node, so following them never leads in a circle.
type Flows { into: List<List<Hop>>, out_of: List<List<Hop>> }

fn Flows.new(network: Network, state: State) -> Flows {
  var totals = Map<(Size, Size), F64>()
  for link in network.links {
    flow = link.flow_w(state.temperatures)
    if flow > 0.0 { totals.get_or_insert((link.from, link.to), 0.0) += flow }
    if flow < 0.0 { totals.get_or_insert((link.to, link.from), 0.0) -= flow }
  }

  empty = List.filled(network.node_count(), List<Hop>())
  var flows = Flows { into: empty, out_of: empty }
  for (from, to), watts in totals {
    flows.into[to].push(Hop { from, to, watts })
    flows.out_of[from].push(Hop { from, to, watts })
  }

  flows
}

// Follows the largest flow onward from each part, as far as a boundary.
fn Flows.downstream(self, network: Network, first: Hop) -> Route {
  var hops: List<Hop> = [first], node = first.to
  while network.is_part(node) and @out_of[node].max_by(hop => hop.watts) is some(next) {
    hops.push(next)
    node = next.to
  }

  Route { watts: first.watts, hops }
}

// Follows the largest flow back from each part, as far as a boundary or a part where a source of
// its own is larger.
fn Flows.upstream(self, network: Network, state: State, last: Hop) -> Inflow {
  var hops: List<Hop> = [last], node = last.from, source = Source.boundary
  while network.is_part(node) {
    (own, own_w) = own_sources(network, state, node).max_by(((_, watts)) => watts)
      else panic("there are three sources")
    if @into[node].max_by(hop => hop.watts) is some(previous) and reaches(previous.watts, own_w) {
      hops.push(previous)
      node = previous.from
    } else {
      source = own
      break
    }
  }

  Inflow { source, route: Route { watts: last.watts, hops: hops.reversed() } }
}
