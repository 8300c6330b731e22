import wardrop { Assignment, Goal, Options }

test "a congested grid with a thousand demands converges in a few dozen rounds" {
  var rng = random.new(1)
  network = street_grid(15, edit rng)
  demands = trips(15, 32, edit rng)
  found = wardrop.compare_with_plan(network, demands, Options { tolerance: 1e-9, max_rounds: 60 })
  expect found.price_of_anarchy is some(price) and price > 1.01
}

test "three classes converge on the grid of 3,480 links" {
  var rng = random.new(1)
  network = street_grid(30, edit rng).with_classes(cars_and_trucks(30))
  demands = split_in_three(trips(30, 100, edit rng))
  expect network.links.size == 3480 and demands.size == 30_000
  expect wardrop.assign(network, demands, each(Goal.all), Options { tolerance: 1e-5 }).is_converged
}

test "on that grid an answer is given again exactly, and saves rounds with 2% more traffic" {
  var rng = random.new(1), network = street_grid(30, edit rng), demands = trips(30, 100, edit rng)
  if each(false, true) {
    (network, demands) = (network.with_classes(cars_and_trucks(30)), split_in_three(demands))
  }

  (goal, options) = (each(Goal.all), Options { tolerance: 1e-5 })
  start = wardrop.assign(network, demands, goal, options)
  expect start.is_converged
  expect wardrop.assign(network, demands, goal, options, start) == Assignment { ..start, rounds: 0 }

  fresh = wardrop.assign(network, next_year(demands), goal, options)
  resumed = wardrop.assign(network, next_year(demands), goal, options, start)
  expect resumed.is_converged and resumed.rounds < fresh.rounds
}

// Adds a node, and a road from it to the junction.
fn with_access_road(grid: Network, junction: Int, capacity: F64) -> Network {
  road = Link { from: grid.node_count, to: junction, curve: Curve.bpr(1.0, capacity) }
  Network(grid.node_count + 1, grid.links + [road])
}

// One zone's trips all leave by an access road, so its capacity shouldn't affect any load.
test "a mistyped capacity leaves the rest of a town's loads as they were" {
  var rng = random.new(each(0..3))
  grid = street_grid(15, edit rng)
  var demands = trips(15, 60, edit rng)
  (zone, junction) = (grid.node_count, demands[0].from)
  for edit demand in demands {
    if demand.from == junction { demand.from = zone }
  }

  goal = each(Goal.all)
  expected = wardrop.assign(with_access_road(grid, junction, 600.0), demands, goal)
  found = wardrop.assign(with_access_road(grid, junction, 1.0), demands, goal)
  expect found.is_converged
  for link, load in found.loads { expect load.is_near(expected.loads[link], 30.0) }
}
