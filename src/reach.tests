import ./curves { Curve }
import ./networks { Link }

test "a demand is served only along open links, in their direction" {
  links = [(0, 1), (1, 2), (2, 1), (3, 3)].map(((from, to)) => Link {
    from,
    to,
    curve: Curve.constant(1.0),
  })

  network = Network(5, links)
  demands =
    [(0, 2), (2, 0), (4, 4), (0, 3), (2, 1)].map(((from, to)) => Demand { from, to, amount: 1.0 })
  expect served(network, demands) == [true, false, true, false, true]
  expect served(network.without([1]), demands) == [false, false, true, false, true]
  expect served(Network(0, []), []).is_empty()
}
