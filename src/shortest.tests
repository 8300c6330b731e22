import ./costs { sum_over }
import ./curves { Curve }
import ./networks { Link }

type Node = Int where 0 <= it < 6

test "the search agrees with relaxing every link over and over" (
  edges: List<(Node, Node, u8)>,
  targets: List<Node>,
) {
  links = edges.map(((from, to, _)) => Link { from, to, curve: Curve.constant(0.0) })
  link_costs = edges.map(((_, _, tenths)) => F64(tenths) / 10.0)
  var least = List.filled(6, F64.infinity())
  least[0] = 0.0
  for _ in 0..6 {
    for index, link in links {
      least[link.to] = min(least[link.to], least[link.from] + link_costs[index])
    }
  }

  network = Network(6, links)
  tree = Tree(
    network,
    0,
    network.road_map(0),
    ClassCosts { base: link_costs, tolls: [] },
    0,
    targets.map(node => Int(node)),
  )
  for target in targets {
    expect tree.cost_to(target) == least[target]
    if not least[target].is_finite() { continue }

    path = tree.path_to(target)
    expect sum_over(path, link_costs) == least[target]
    expect [0] + path.map(link => links[link].to)
      == path.map(link => links[link].from) + [Int(target)]
  }
}
