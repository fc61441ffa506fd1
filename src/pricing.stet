// Finds the prices at which a plan reaches its ceiling, if it's a best plan. Like the solver, this
// only proposes, and src/ceiling.stet decides.
//
// Each edge is a change that could still be made to the plan, and costs the score that it would
// lose. A cycle that costs less than nothing leads to a better plan. If there's none, the least
// costs of reaching the nodes are the prices.
import graph
import ./assignment { Move }
import ./ceiling { Advance, Prices }
import ./replacements
import ./roster { Roster, ShiftId, VolunteerId }

// Chains begin and end at this node.
const outside = 0

fn shift_node(shift: ShiftId) -> Int { 1 + shift }
fn giving_node(roster: Roster, id: VolunteerId) -> Int { 1 + roster.shifts.size + 2 * id }
fn taking_node(roster: Roster, id: VolunteerId) -> Int { giving_node(roster, id) + 1 }

type Changes { edges: List<(Int, Int)> = [], costs: List<i32> = [] }

fn Changes.add(edit self, from: Int, to: Int, cost: Int = 0) {
  @edges.push((from, to))
  @costs.push(i32(cost))
}

// A step that's been taken can only be undone.
fn Changes.add_step(edit self, from: Int, to: Int, is_taken: Bool) {
  if is_taken { @add(to, from) } else { @add(from, to) }
}

fn Changes.add_volunteer(edit self, roster: Roster, id: VolunteerId, own: [Move], person: Int) {
  volunteer = roster.volunteers[id]
  (giving, taking) = (giving_node(roster, id), taking_node(roster, id))
  for shift in volunteer.offers {
    @add_step(shift_node(shift), giving, own.any(move => move.from == shift))
  }

  // Someone who has one of several alternatives can only take another in its place.
  for group in replacements.shifts_by_group(roster, volunteer) {
    received = own.first_where(move => group.has(move.to))?.to
    for shift in group {
      if received is some(other) and other != shift {
        @add(shift_node(other), shift_node(shift))
      } else {
        @add_step(taking, shift_node(shift), received == shift)
      }
    }
  }

  // One trade more, and one trade fewer.
  @add(giving, taking, if own.is_empty() { -1 - person } else { -1 })
  if not own.is_empty() {
    @add(taking, giving, if own.size == 1 { 1 + person } else { 1 })
  }
}

// Returns none if there's a better plan.
pub fn find(roster: Roster, moves: [Move]) -> Prices? {
  var gains = List.filled(roster.shifts.size, 0)
  var moves_by = List.filled(roster.volunteers.size, List<Move>())
  for move in moves {
    gains[move.from] -= 1
    gains[move.to] += 1
    moves_by[move.volunteer].push(move)
  }

  // One more person moved outweighs all the trades together.
  person = roster.offer_counts().sum() + 1
  var changes = Changes {}
  for id, own in moves_by { changes.add_volunteer(roster, id, own, person) }
  for id, shift in roster.shifts {
    if gains[id] < shift.vacant() { changes.add(shift_node(id), outside) }
    if -gains[id] < shift.spare() { changes.add(outside, shift_node(id)) }
  }

  node_count = giving_node(roster, roster.volunteers.size)
  network = graph.Network.from_edges(node_count, changes.edges) else {
    panic("every edge joins two nodes of the network")
  }

  paths = network.bellman_ford(List.filled_by(node_count, node => node), changes.costs) catch _ {
    return none
  }

  costs = List.filled_by(node_count, node => paths.cost(node) else panic("every node is a start"))
  Prices {
    person,
    places: List.filled_by(roster.shifts.size, id => costs[outside] - costs[shift_node(id)]),
    advances: List.filled_by(roster.volunteers.size, id => Advance {
      giving: costs[giving_node(roster, id)] - costs[outside],
      taking: costs[outside] - costs[taking_node(roster, id)],
    }),
  }
}
