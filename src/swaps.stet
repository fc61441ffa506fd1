// Separates the moves into rings and open chains.
import ./assignment { Move }
import ./roster { ShiftId, VolunteerId }

// Each mover takes the place that the next one gives up. In a ring, the last takes the first one's
// place. In a chain, the last takes a vacant place, and the first one's place is left empty.
pub data Swap { moves: List<Move> } where moves.size > 0

pub fn Swap.first_shift(self) -> ShiftId { @moves[0].from }
pub fn Swap.last_shift(self) -> ShiftId { @moves[@moves.size - 1].to }
pub fn Swap.is_ring(self) -> Bool { @first_shift() == @last_shift() }

// The trades that aren't in a swap yet. Any shift that someone joins may replace any that they
// leave, so the two are only paired up into a move as a route passes through.
type Pending {
  leaving: List<List<VolunteerId>>,  // Who leaves each shift.
  joining: List<List<ShiftId>>,      // What each volunteer joins.
}

// The fewest pending moves that lead from `start` to a goal. There's always at least one, so a
// route from a shift to itself is a ring.
fn Pending.shortest_route(self, start: ShiftId, is_goal: fn(ShiftId) -> Bool) -> List<Move>? {
  var reached_by = Map<ShiftId, Move>(), queue = Deque<ShiftId>()
  queue.push_back(start)
  while queue.pop_front() is some(shift) {
    for volunteer in @leaving[shift] {
      for to in @joining[volunteer] {
        move = Move { volunteer, from: shift, to }
        if is_goal(to) { return trace_back(move, start, reached_by) }
        if to != start and not reached_by.has(to) {
          reached_by[to] = move
          queue.push_back(to)
        }
      }
    }
  }

  none
}

fn trace_back(last: Move, start: ShiftId, reached_by: Map<ShiftId, Move>) -> List<Move> {
  var route: List<Move> = [last], shift = last.from
  while shift != start {
    earlier = reached_by.get(shift) else panic("the search records how it reached each shift")
    route.push(earlier)
    shift = earlier.from
  }

  route.reversed()
}

fn Pending.take_swap(edit self, take moves: List<Move>) -> Swap {
  for move in moves {
    @leaving[move.from].retain(volunteer => volunteer != move.volunteer)
    @joining[move.volunteer].retain(shift => shift != move.to)
  }

  Swap { moves }
}

// Takes the shortest rings first, since fewer people then depend on each other.
fn Pending.take_rings(edit self) -> List<Swap> {
  // Each shift waits with a size that no ring through it is below. Taking moves only raises that.
  var rings = List<Swap>(), waiting = Heap<(Int, ShiftId)>()
  for shift in 0..@leaving.size { waiting.push((0, shift), (a, b) => a < b) }

  while waiting.pop((a, b) => a < b) is some((least_size, shift)) {
    route = @shortest_route(shift, goal => goal == shift) else continue
    waiting.push((route.size, shift), (a, b) => a < b)
    if route.size == least_size { rings.push(@take_swap(route)) }
  }

  rings
}

// Each chain runs from a shift that loses people overall to one that gains them. So no chain
// relies on a place that another chain frees or refills.
fn Pending.take_chains(edit self) -> List<Swap> {
  var chains = List<Swap>(), gains = List.filled(@leaving.size, 0)
  for shift, volunteers in @leaving { gains[shift] -= volunteers.size }
  for shifts in @joining {
    for shift in shifts { gains[shift] += 1 }
  }

  for shift in 0..@leaving.size {
    while gains[shift] < 0 {
      route = @shortest_route(shift, goal => gains[goal] > 0) else {
        panic("those who leave a shift arrive somewhere")
      }

      chain = @take_swap(route)
      gains[shift] += 1
      gains[chain.last_shift()] -= 1
      chains.push(chain)
    }
  }

  chains
}

// Returns the rings and then the chains, each with the longest first. Everyone gives up and takes
// the same shifts as in `moves`, but they may be paired differently.
pub fn separate(moves: [Move], shift_count: Size) -> List<Swap> {
  volunteer_count = moves.map(move => move.volunteer + 1).max() else 0
  var pending = Pending {
    leaving: List.filled(shift_count, List<VolunteerId>()),
    joining: List.filled(volunteer_count, List<ShiftId>()),
  }

  for move in moves {
    pending.leaving[move.from].push(move.volunteer)
    pending.joining[move.volunteer].push(move.to)
  }

  rings = pending.take_rings()
  chains = pending.take_chains()
  (rings + chains).sorted_by(swap => (not swap.is_ring(), -swap.moves.size))
}
