// What a link or a path costs one class.

import ./networks { are_below }

// What each link costs one class. The parts are kept apart, since all classes share the first, and
// it changes with every shift of flow. `tolls` is empty if none count.
internal data ClassCosts { base: [F64], tolls: [F64] }

internal spec fn ClassCosts.all(self) -> [F64] {
  range_list(0, @base.size)
    .map(link => if link < @tolls.size { @base[link] + @tolls[link] } else { @base[link] })
}

internal fn ClassCosts.of_link(self, link: u32) -> F64 {
  proved require link < @base.size
  claim identical(result, @all()[link])

  if link < @tolls.size { @base[link] + @tolls[link] } else { @base[link] }
}

// This adds in the same order as the search, so even after rounding no path costs less than the
// tree's.
internal fn ClassCosts.of_path(self, path: [u32]) -> F64 {
  proved require are_below(path, @base.size)
  claim identical(result, cost_of(path, @all()))

  var total = 0.0
  for link in path { total += @of_link(link) }
  total
}

// The part of a path's cost that's tolls.
internal fn ClassCosts.tolls_on(self, path: [u32]) -> F64 {
  proved require @tolls.is_empty() or are_below(path, @tolls.size)

  if @tolls.is_empty() { 0.0 } else { sum_over(path, @tolls) }
}

// The sum of the links' costs, added from the start of the path.
pub spec fn cost_of(path: [u32], link_costs: [F64]) -> F64 {
  claim not identical(result, -0.0)
  claim if every cost in link_costs { cost >= 0.0 } { result >= 0.0 }

  last = path.last() else return 0.0
  cost_of(path[..path.size - 1], link_costs) + (link_costs.get(last) else 0.0)
}

// Adds up these links' values, such as their delays, tolls or slopes.
internal fn sum_over(links: [u32], values: [F64]) -> F64 {
  proved require are_below(links, values.size)
  claim identical(result, cost_of(links, values))

  var total = 0.0
  for link in links { total += values[link] }
  total
}
