import ./curves { Curve }
import ./networks { Link }

fn served_in(network: Network, demands: [Demand]) -> List<Bool> {
  served(network, network.road_maps(), demands)
}

test "a demand is served only along open links, in their direction" {
  links = [(0, 1), (1, 2), (2, 1), (3, 3)].map(((from, to)) => Link {
    from,
    to,
    curve: Curve.constant(1.0),
  })

  network = Network(5, links)
  demands =
    [(0, 2), (2, 0), (4, 4), (0, 3), (2, 1)].map(((from, to)) => Demand { from, to, amount: 1.0 })
  expect served_in(network, demands) == [true, false, true, false, true]
  expect served_in(network.without([1]), demands) == [false, false, true, false, true]
  expect served_in(Network(0, []), []).is_empty()
}
