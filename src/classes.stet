// A kind of traffic, such as cars or trucks, and the rules that it travels under.

import ./curves { is_positive }

pub data Class {
  // The load that one unit of its flow puts on a link.
  weight: F64 = 1.0,
  // The links that it never uses.
  barred_links: List<Int> = [],
  // The nodes where its routes may start or end, but that they never pass through.
  no_through_nodes: List<Int> = [],
}

// Whether it can be used on a network of this size.
pub spec fn Class.is_valid(self, node_count: Size, link_count: Size) -> Bool {
  is_positive(@weight) and @has_links_below(link_count) and @has_nodes_below(node_count)
}

internal fn Class.has_links_below(self, link_count: Size) -> Bool {
  @barred_links.all(link => 0 <= link < link_count)
}

internal fn Class.has_nodes_below(self, node_count: Size) -> Bool {
  @no_through_nodes.all(node => 0 <= node < node_count)
}
