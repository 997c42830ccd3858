import random
import ./on_paper
import ./testing/drawn_edges { add_source, near_edge, random_chain, random_watts }

test "smaller paths are added up exactly if they have 5 mW or 0.5% of their side on paper" (
  seed: u32,
) {
  var rng = random.new(seed), network = random_chain(edit rng, 2)
  total_w = random_watts(edit rng)
  (small_w, does_reach) = near_edge(edit rng, min(0.005, on_paper.product(total_w, 0.005)))
  small_part = rng.below(2)
  _ = add_source(edit rng, edit network, small_part, small_w)
  _ = add_source(edit rng, edit network, 1 - small_part, on_paper.sum(total_w, -small_w))
  state = steady.solve(network, steady.plan_for(network), 1000)
  expect paths(network, state, 0).contains("smaller paths") == does_reach
}
