test "a congested grid with a thousand demands converges in a few dozen rounds" {
  var rng = random.new(1)
  network = street_grid(15, edit rng)
  demands = trips(15, 32, edit rng)
  found = wardrop.compare_with_plan(network, demands, Options { tolerance: 1e-9, max_rounds: 60 })
  expect found.price_of_anarchy is some(price) and price > 1.01
}
