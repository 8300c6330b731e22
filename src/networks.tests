fn link(from: Int, to: Int) -> Link { Link { from, to, curve: Curve.constant(1.0) } }

expect Network(-1, []) fails :bad_size
expect Network(1 << 32, []) fails :bad_size
expect Network(2, [link(0, 1), link(1, 2)]) fails :bad_link_end(1)
expect Network(2, [link(-1, 1)]) fails :bad_link_end(0)
expect Network(2, [Link { from: 0, to: 1, curve: Curve.linear(1.0, -1.0) }]) fails :bad_curve(0)

test "a closed link keeps its number, and is no way out" {
  network = Network(2, [link(0, 1), link(0, 1), link(1, 0)]).without([0])
  expect network.links.size == 3
  expect network.road_map(0).exits == [[Exit { link: 1, to: 1 }], [Exit { link: 2, to: 0 }]]
  expect network.without([2, 2]).is_open == [false, true, false]
  expect network.without([3]) fails :no_such_link(3)
  expect network.without([-1]) fails :no_such_link(-1)
}

test "a bad demand is named" {
  network = Network(2, [])
  good = Demand { from: 0, to: 1, amount: 0.0 }
  network.check_demands([good])
  expect network.check_demands([good, Demand { ..good, from: each(-1, 2) }]) fails :bad_demand_end(
    1
  )
  expect network.check_demands([Demand { ..good, to: 2 }]) fails :bad_demand_end(0)

  amount = each(-1.0, F64.nan(), F64.infinity())
  expect network.check_demands([good, Demand { ..good, amount }]) fails :bad_amount(1)
}

fn may_take(network: Network, path: [u32], from: Int, to: Int) -> Bool {
  network.permits(network.road_map(0), path, Demand { from, to, amount: 1.0 })
}

test "a path has to lead, link by link, from the origin to the destination" {
  network = Network(3, [link(0, 1), link(1, 2), link(0, 2)])
  expect may_take(network, [0, 1], 0, 2) and may_take(network, [], 1, 1)
  expect not may_take(network, [0, 1], 1, 2) and not may_take(network, [0, 1], 0, 1)
  expect not may_take(network, [0, 2], 0, 2) and not may_take(network, [], 0, 2)
  expect not may_take(network, [0, 3], 0, 2)
}

test "a path can't use a closed or a barred link, or pass through a no-through node" {
  network = Network(3, [link(0, 1), link(1, 2)])
  blocked = each(0, 1)
  expect not may_take(network.without([blocked]), [0, 1], 0, 2)
  expect not may_take(network.with_classes([Class { barred_links: [blocked] }]), [0, 1], 0, 2)
  expect not may_take(network.with_classes([Class { no_through_nodes: [1] }]), [0, 1], 0, 2)
  expect may_take(network.with_classes([Class { no_through_nodes: [0, 2] }]), [0, 1], 0, 2)
}
