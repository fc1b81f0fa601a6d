// Notices when places that differ in two attributes can't be filled, as when two of a team's
// positions only have players from one club. Each attribute has enough values by itself, so the
// search would try every way to fill the other positions first.
//
// Each member pairs a value of one attribute with a value of the other. That's a flow, from the
// first's values through the items to the second's, in which each value carries one member.

import graph { Network }
import ../input/plan { Cell, Team }
import ./choices { Choices, Domain }
import ./twins { have_same_domains }

// The flow goes from one side's end to the other's. Members whose value there is undecided pass
// through the hub for their domain, and then the value's gate, which only lets one through.
type Node = end(Side) | hub(Side, Domain) | gate(Side, Size) | value(Side, Size) | wild(Side, Size)

type Side = first | second

data Pairing { capacities: Map<(Node, Node), Size> = Map() }

// A smaller team is quicker to search.
const min_size = 4

// Whether some team can't be completed with this many wilds.
pub fn falls_short(choices: Choices, max_wilds: Size) -> Bool {
  for team in choices.plan.teams {
    if team.places.size < min_size { continue }

    needed = Pairing(choices, team).fewest_wilds(team.places.size) else return true
    if needed > max_wilds { return true }
  }

  false
}

fn Pairing.new(choices: Choices, team: Team) -> Pairing {
  plan = choices.plan
  var pairing = Pairing {}
  for at, number in team.places {
    cells = team.attributes.map(attribute => {
      plan.cells_in(number).first_where(cell => cell.attribute == attribute)
        else panic("the attribute matters to the team")
    })

    for side in Side.all {
      inner = entry(side, cells[Int(side)], choices)
      pairing.capacities.get_or_insert(edge(side, :end(side), inner), 0) += 1
    }

    if at == 0 or not fit_the_same_items(choices, team.places[at - 1], number) {
      pairing.add_items(choices, number, cells, team.places.size)
    }
  }

  pairing
}

// A run's places never do, since each has its own step.
fn fit_the_same_items(choices: Choices, first: Size, second: Size) -> Bool {
  plan = choices.plan
  (one, other) = (plan.places[first], plan.places[second])
  plan.layouts[one.group].first_twin == plan.layouts[other.group].first_twin
    and plan.pattern.groups[one.group].run is none
    and have_same_domains(choices, one.start, other.start, one.end - one.start)
}

// Adds the items that fit a place. It has one of the cells on each side.
fn Pairing.add_items(edit self, choices: Choices, place: Size, cells: [Cell], size: Size) {
  bag = choices.bag
  for (first, second) in enough_pairs(choices, place, cells, size) {
    from = @add_value(:first, first, cells[0], choices)
    to = @add_value(:second, second, cells[1], choices)
    @capacities[(from, to)] = 1
  }

  for item in bag.first_wild..bag.items.size {
    if not choices.fits(place, item) { continue }

    @capacities[(:wild(:first, item), :wild(:second, item))] = 1
    for side in Side.all {
      cell = cells[Int(side)]
      outers: List<Node> = if few_values(choices, cell, item, 2 * size) is some(values) {
        values.map(value => @add_value(side, value, cell, choices))
      } else {
        [entry(side, cell, choices)]
      }

      for outer in outers { @capacities[edge(side, outer, :wild(side, item))] = 1 }
    }
  }
}

// Returns the values of ordinary items that fit the place. The team's other members can't block
// `size` of one value's pairs, or `2 * size * size` of the pairs that leaves, so no more are
// needed.
fn enough_pairs(choices: Choices, place: Size, cells: [Cell], size: Size) -> Set<(Size, Size)> {
  var pairs = Set<(Size, Size)>(), firsts = Map<Size, Int>(), seconds = Map<Size, Int>()
  holders = choices.candidates(place) else panic("the place has cells")
  for holder in holders {
    item = choices.bag.items[holder.item]
    first = item.value(cells[0].attribute) else continue
    second = item.value(cells[1].attribute) else continue
    if firsts.get(first) == size or seconds.get(second) == size { continue }
    if pairs.has((first, second)) or not choices.fits(place, holder.item) { continue }

    pairs.add((first, second))
    firsts.increment(first)
    seconds.increment(second)
    if pairs.size == 2 * size * size { break }
  }

  pairs
}

// Returns the values that a wild could have in the cell, or none if it would take looking at more
// than `most`. Then it's assumed that one of them is free.
fn few_values(choices: Choices, cell: Cell, wild: Size, most: Int) -> List<Size>? {
  domain = choices.domains[cell.variable]
  to_try = cell.values_to_try(choices.bag.items[wild])
  values = if domain.high - domain.low < most {
    List
      .filled_by(domain.high - domain.low + 1, at => cell.value_at(domain.low + at))
      .filter(value => to_try.has(value))
  } else if not to_try.is_unlimited and to_try.listed.size <= most {
    copy to_try.listed
  } else {
    return none
  }

  values.filter(value => choices.admits(cell, value))
}

fn Pairing.add_value(edit self, side: Side, value: Size, cell: Cell, choices: Choices) -> Node {
  node = Node.value(side, value)
  outer = entry(side, cell, choices)
  if outer != node {
    @capacities[edge(side, outer, :gate(side, value))] = 1
    @capacities[edge(side, :gate(side, value), node)] = 1
  }

  node
}

// Returns the node that joins a cell's member to its side's end.
fn entry(side: Side, cell: Cell, choices: Choices) -> Node {
  domain = choices.domains[cell.variable]
  if domain.is_decided { :value(side, cell.value_at(domain.low)) } else { :hub(side, domain) }
}

// The outer node is the one that's nearer to its side's end.
fn edge(side: Side, outer: Node, inner: Node) -> (Node, Node) {
  if side is :first { (outer, inner) } else { (inner, outer) }
}

// Returns none if there can't be this many members.
fn Pairing.fewest_wilds(self, size: Size) -> i128? {
  var numbers = Map<Node, Int>.of_pairs([(:end(:first), 0), (:end(:second), 1)])
  var edges = List<(Int, Int)>(), costs = List<u32>()
  for (from, to), _ in @capacities {
    for node in [from, to] { _ = numbers.get_or_insert(node, numbers.size) }
    edges.push((numbers[from], numbers[to]))
    costs.push(if from is :wild(:first, _) { 1 } else { 0 })
  }

  network = Network.from_edges(numbers.size, edges) else panic("every node has been numbered")
  flow = network.min_cost_flow(0, 1, @capacities.values().map(it => u32(it)), costs, size)
  if flow.total == size { flow.cost(costs) } else { none }
}
