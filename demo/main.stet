// A town has two ways from its suburb to its center, and has built a bridge between them. This
// shows that everyone would get to work sooner without it, which is Braess's paradox.

import wardrop { Assignment, Curve, Demand, Link, Network }

table Place | title: Str {
  suburb    | "Suburb"
  north     | "North"
  south     | "South"
  center    | "Center"
  island    | "Island"
}

fn road(from: Place, to: Place, take curve: Curve) -> Link {
  Link { from: Int(from), to: Int(to), curve }
}

fn trips(from: Place, to: Place, cars: F64) -> Demand {
  Demand { from: Int(from), to: Int(to), amount: cars }
}

fn show(title: Str, network: Network, demands: [Demand], found: Assignment) {
  status = if found.is_converged {
    "converged"
  } else {
    "stopped at a gap of {found.gap}, and {found.worst_gap} at worst"
  }

  Console.print("{title}: {found.total_delay.to_fixed(0)} minutes in all ({status})")
  for index, demand in demands {
    origin = Place.all[demand.from].title
    if found.unserved.has(index) {
      Console.print("  no way from {origin} to {Place.all[demand.to].title}")
    }

    for route in found.routes[index].sorted_by(route => (route.flow, route.links[..])) {
      stops = route.links.map(link => " > {Place.all[network.links[link].to].title}").join("")
      minutes = found.route_delay(route).to_fixed(1)
      Console.print(
        "  {route.flow.to_fixed(0).pad_start(4)} cars, {minutes} minutes: {origin}{stops}"
      )
    }
  }
}

fn main() {
  // Delays are in minutes, and loads in cars an hour.
  lane = Curve.linear(0.0, 0.01)
  highway = Curve.constant(45.0)
  bridge = 4
  network = Network(Place.all.size, [
    road(:suburb, :north, lane),
    road(:north, :center, highway),
    road(:suburb, :south, highway),
    road(:south, :center, lane),
    road(:north, :south, Curve.constant(0.0)),
  ])
  demands = [trips(:suburb, :center, 4000.0), trips(:island, :center, 50.0)]

  plan = wardrop.compare_with_plan(network, demands)
  show("Selfish", network, demands, plan.selfish)
  show("Planned", network, demands, plan.planned)
  if plan.price_of_anarchy is some(price) { Console.print("Price of anarchy: {price.to_fixed(3)}") }

  closure = wardrop.compare_with_closure(network, demands, [bridge])
  show("Selfish, with the bridge closed", network, demands, closure.after)
  Console.print(match closure.effect {
    :changes_delay(minutes) => "Closing it changes the total by {minutes.to_fixed(0)} minutes."
    :strands(stranded) => "Closing it cuts off demands {stranded}."
    :not_converged => "More rounds are needed to say what closing it does."
  })
}
