// Why a call was refused. Links, classes and demands are named by their index in the caller's list.

pub type Problem =
  | bad_size
  | bad_link_end(Int)
  | bad_curve(Int)
  | no_such_link(Int)
  | bad_demand_end(Int)
  | bad_amount(Int)
  | bad_options
  | bad_delay(Int)
  | out_of_range
  | no_classes
  | bad_weight(Int)
  | bad_value_of_time(Int)
  | bad_class_link(Int)
  | bad_class_node(Int)
  | bad_toll(Int)
  | repeated_toll(Int)
  | bad_demand_class(Int)
  | bad_start

// Whether it's about the numbers that the work reached, on a network with this many links.
pub spec fn Problem.is_numeric(self, link_count: Int) -> Bool {
  self is :out_of_range or (self is :bad_delay(link) and 0 <= link < link_count)
}

Problem is Shown {
  fn text(self) -> Text {
    match self {
      :bad_size => "a network needs a count of nodes, and of links, from 0 to 2^32 - 1"
      :bad_link_end(link) => "link {link} starts or ends at a node that isn't in the network"
      :bad_curve(link) => "link {link} has a curve with a parameter that's out of range"
      :no_such_link(link) => "the network has no link {link}"
      :bad_demand_end(demand) =>
        "demand {demand} starts or ends at a node that isn't in the network"
      :bad_amount(demand) => "demand {demand} has an amount that's negative or not finite"
      :bad_options =>
        "both tolerances must be finite, and neither they nor max_rounds may be negative"
      :bad_delay(link) =>
        "link {link} has a delay that's negative, falling or not finite at its load"
      :out_of_range =>
        "the total demand, delay or toll is beyond a float's range, so use other units"
      :no_classes => "a network needs at least one class"
      :bad_weight(class) => "class {class} has a weight that isn't positive and finite"
      :bad_value_of_time(class) =>
        "class {class} has a value of time that isn't positive and finite"
      :bad_class_link(class) => "class {class} lists a link that isn't in the network"
      :bad_class_node(class) => "class {class} lists a node that isn't in the network"
      :bad_toll(class) =>
        "class {class} has a toll that's negative, or not finite once divided by its value of time"
      :repeated_toll(class) => "class {class} has two tolls on one link"
      :bad_demand_class(demand) => "demand {demand} has a class that isn't in the network"
      :bad_start =>
        "the start doesn't fit: it has another number of demands, or more links than the network"
    }
  }
}
