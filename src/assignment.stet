// Decides who moves where, as a minimum-cost flow.
//
// Each offer is one unit of flow. It goes from its volunteer to the shift where it ends up, and on
// to the sink through one of that shift's places. Everyone staying put is a full flow, so every
// offer always ends up somewhere, and the costs choose the best way.
import graph
import ./replacements
import ./roster { Roster, Shift, ShiftId, Volunteer, VolunteerId }

// A volunteer gives up a place on one shift for a place on another.
pub data Move { volunteer: VolunteerId, from: ShiftId, to: ShiftId }

// Between plans that trade equally many shifts, these prefer to bring a shift up to its minimum,
// and otherwise to refill an offered place, so that none is left empty for nothing.
table Place     | cost: Int {
  below_minimum | 0
  offered       | 1
  vacant        | 2
}

// One more trade outweighs any choice of place.
const kept_shift_cost = Place.vacant.cost + 1

const source = 0
const sink = 1

// The places that may be filled or not all drain through this node.
const optional_places = 2

// The shifts' nodes come next, and then those of each volunteer.
fn shift_node(shift: ShiftId) -> Int { 3 + shift }

type Network {
  node_count: Size,
  edges: List<(Int, Int)> = [],
  capacities: List<u32> = [],
  costs: List<u32> = [],
}

fn Network.add_node(edit self) -> Int {
  @node_count += 1
  @node_count - 1
}

fn Network.add_edge(edit self, from: Int, to: Int, capacity: Int, cost: Int = 0) -> ignorable Size {
  @edges.push((from, to))
  @capacities.push(u32(capacity))
  @costs.push(u32(cost))
  @edges.size - 1
}

// Returns how many of the shift's offered places must be filled in the end. Those drain straight
// to the sink, whose edges have just enough room for all the offers, so they can't stay empty.
fn Network.add_places(edit self, node: Int, shift: Shift, offered: Int, all_offers: Int) -> Int {
  required = max(offered - shift.spare(), 0)
  usable = min(shift.vacant(), all_offers)
  urgent = min(shift.shortfall(), usable)
  @add_edge(node, sink, required)
  @add_edge(node, optional_places, urgent, Place.below_minimum.cost)
  @add_edge(node, optional_places, offered - required, Place.offered.cost)
  @add_edge(node, optional_places, usable - urgent, Place.vacant.cost)
  required
}

// An edge from a volunteer to a shift. It carries flow if they end up on that shift.
type Choice { shift: ShiftId, edge: Size }
type Choices { keep: List<Choice>, join: List<Choice> }

fn Network.add_choices(edit self, node: Int, shifts: [ShiftId]) -> List<Choice> {
  shifts.map(shift => Choice { shift, edge: @add_edge(node, shift_node(shift), 1) })
}

// Several alternatives are all reached through one edge, which has room for just one of them.
fn Network.add_alternatives(edit self, node: Int, shifts: [ShiftId]) -> List<Choice> {
  if shifts.size == 1 { return @add_choices(node, shifts) }

  group = @add_node()
  @add_edge(node, group, 1)
  @add_choices(group, shifts)
}

fn Network.add_volunteer(
  edit self,
  volunteer: Volunteer,
  roster: Roster,
  unmoved_cost: Int,
) -> Choices {
  node = @add_node()
  keeping = @add_node()
  @add_edge(source, node, volunteer.offers.size)

  // The dearer edge is only used by someone who keeps every shift that they offered.
  @add_edge(node, keeping, max(volunteer.offers.size - 1, 0), kept_shift_cost)
  @add_edge(node, keeping, 1, kept_shift_cost + unmoved_cost)

  Choices {
    keep: @add_choices(keeping, volunteer.offers),
    join: replacements.shifts_by_group(roster, volunteer)
      .flat_map(group => @add_alternatives(node, group)),
  }
}

// Moves as many people as possible, and then trades as many of their shifts as possible.
pub fn best_moves(roster: Roster) -> List<Move> {
  offer_counts = roster.offer_counts()
  all_offers = offer_counts.sum()
  var network = Network { node_count: shift_node(roster.shifts.size) }, required = 0
  for id, shift in roster.shifts {
    required += network.add_places(shift_node(id), shift, offer_counts[id], all_offers)
  }

  network.add_edge(optional_places, sink, all_offers - required)

  // One more person moved outweighs all the trades together.
  unmoved_cost = kept_shift_cost * (all_offers + 1)
  choices =
    roster.volunteers.map(volunteer => network.add_volunteer(volunteer, roster, unmoved_cost))

  built = graph.Network.from_edges(network.node_count, network.edges) else {
    panic("every edge joins two nodes of the network")
  }

  flow = built.min_cost_flow(source, sink, network.capacities, network.costs, all_offers)

  var moves = List<Move>()
  for volunteer, choice in choices {
    left = choice.keep.filter(kept => flow.edge_flows[kept.edge] == 0)
    joined = choice.join.filter(wanted => flow.edge_flows[wanted.edge] == 1)
    for at, given_up in left {
      moves.push(Move { volunteer, from: given_up.shift, to: joined[at].shift })
    }
  }

  moves
}
