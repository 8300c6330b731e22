// A kind of traffic, such as cars or trucks, and the rules that it travels under.

import ./curves { Goal, is_positive }

// The price for one unit of flow to cross a link.
pub data Toll { link: Int, price: F64 }

pub data Class {
  // The load that one unit of its flow puts on a link.
  weight: F64 = 1.0,
  // The links that it never uses.
  barred_links: List<Int> = [],
  // The nodes where its routes may start or end, but that they never pass through.
  no_through_nodes: List<Int> = [],
  // At most one for each link.
  tolls: List<Toll> = [],
  // The money that one unit of delay is worth.
  value_of_time: F64 = 1.0,
}

// Whether it can be used on a network of this size.
pub spec fn Class.is_valid(self, node_count: Size, link_count: Size) -> Bool {
  is_positive(@weight)
    and @has_links_below(link_count)
    and @has_nodes_below(node_count)
    and is_positive(@value_of_time)
    and @has_valid_prices()
    and @has_one_toll_per_link()
}

internal fn Class.has_links_below(self, link_count: Size) -> Bool {
  @barred_links.all(link => 0 <= link < link_count)
    and @tolls.all(toll => 0 <= toll.link < link_count)
}

internal fn Class.has_nodes_below(self, node_count: Size) -> Bool {
  @no_through_nodes.all(node => 0 <= node < node_count)
}

internal fn Class.has_valid_prices(self) -> Bool {
  @tolls.all(toll => toll.price >= 0.0 and (toll.price / @value_of_time).is_finite())
}

pub spec fn Class.has_one_toll_per_link(self) -> Bool {
  every later in 0..@tolls.size {
    every earlier in 0..later { @tolls[earlier].link != @tolls[later].link }
  }
}

internal fn Class.repeats_a_toll(self) -> Bool {
  claim result == not @has_one_toll_per_link()

  var tolled = Set<Int>()
  for done, toll in @tolls {
    invariant every link: Int {
      tolled.has(link) == any earlier in 0..done { @tolls[earlier].link == link }
    }

    if tolled.has(toll.link) { return true }
    tolled.add(toll.link)
  }

  false
}

pub spec fn Class.price_of(self, link: Int) -> F64 {
  @tolls.last_where(toll => toll.link == link)?.price else 0.0
}

// What each link costs this class, given its delay, or for a plan its marginal delay.
pub spec fn Class.costs(self, goal: Goal, link_costs: [F64]) -> [F64] {
  if goal is :planned or @tolls.is_empty() { return link_costs }
  range_list(0, link_costs.size).map(link => link_costs[link] + @price_of(link) / @value_of_time)
}

// Each link's toll, as the delay that it's worth. It's empty if no toll sways the class.
internal fn Class.toll_costs(self, goal: Goal, link_count: Size) -> List<F64> {
  proved require @has_links_below(link_count)
  claim @has_toll_costs(result, goal, link_count)

  if goal is :planned or @tolls.is_empty() { return [] }
  @prices(link_count).map(price => price / @value_of_time)
}

internal spec fn Class.has_toll_costs(self, tolls: [F64], goal: Goal, link_count: Int) -> Bool {
  tolls.size == (if goal is :planned or @tolls.is_empty() { 0 } else { link_count })
    and every link, toll in tolls { identical(toll, @price_of(link) / @value_of_time) }
}

internal fn Class.prices(self, link_count: Size) -> List<F64> {
  proved require @has_links_below(link_count)
  claim result.size == link_count
  claim every link, price in result { identical(price, @price_of(link)) }

  var prices = List.filled(link_count, 0.0)
  for toll in @tolls { prices[toll.link] = toll.price }
  prices
}
