import random
import ./samples { random_roster }

// Each pair of shifts is a move by a different volunteer.
fn moves_along(pairs: [(Int, Int)]) -> List<Move> {
  List.filled_by(pairs.size, at => Move { volunteer: at, from: pairs[at].0, to: pairs[at].1 })
}

// The shifts that each swap passes through, such as "0>1>0".
fn routes(pairs: [(Int, Int)]) -> List<Text> {
  separate(moves_along(pairs), 6)
    .map(swap => "{swap.first_shift()}" + swap.moves.map(move => ">{move.to}").join(""))
}

expect routes([]) == []
expect routes([(1, 2), (2, 0), (0, 1)]) == ["0>1>2>0"]
expect routes([(1, 0), (2, 1)]) == ["2>1>0"]

test "a figure of eight is two rings" {
  expect routes([(0, 1), (1, 2), (2, 0), (1, 3), (3, 1)]) == ["0>1>2>0", "1>3>1"]
}

test "a ring isn't left inside a chain" {
  expect routes([(0, 1), (1, 2), (2, 1), (1, 3)]) == ["1>2>1", "0>1>3"]
}

test "three pairs are better than two rings of three" {
  expect routes([(0, 1), (1, 2), (2, 0), (1, 0), (2, 1), (0, 2)]) == ["0>1>0", "0>2>0", "1>2>1"]
}

type SmallShift = Int where 0 <= it < 6

test "every move is in exactly one swap, which links up and repeats no shift" (
  pairs: List<(SmallShift, SmallShift)>,
) {
  moves = moves_along(pairs.map(pair => (Int(pair.0), Int(pair.1))))
  found = separate(moves, 6)
  expect found.flat_map(swap => swap.moves).sorted_by(move => move.volunteer) == moves

  chains = found.filter(swap => not swap.is_ring())
  expect chains.all(one => chains.all(other => one.last_shift() != other.first_shift()))
  for swap in found {
    expect Set.of(swap.moves.map(move => move.from)).size == swap.moves.size
    for at in 1..swap.moves.size { expect swap.moves[at - 1].to == swap.moves[at].from }
  }
}

// Tries every walk, one step longer each time. A step is from any shift that someone gives up to
// any that they take.
fn shortest_ring(moves: [Move]) -> Int? {
  steps = moves.flat_map(
    one => moves
      .filter(other => other.volunteer == one.volunteer)
      .map(other => (one.from, other.to))
  )

  var walks = Set.of(steps)
  for length in 1..=moves.size {
    if walks.any(((start, end)) => start == end) { return length }
    walks = Set.of(walks.keys().flat_map(((start, end)) => {
      steps.filter(step => step.0 == end).map(step => (start, step.1))
    }))
  }

  none
}

fn expect_shortest_rings_first(seed: Int, found: [Swap]) {
  // Rings are returned longest first, and those of one size may have been taken in any order.
  var left = found.flat_map(swap => swap.moves)
  for ring in found.filter(swap => swap.is_ring()).reversed() {
    expect (seed, shortest_ring(left)) == (seed, ring.moves.size)
    left.retain(move => not ring.moves.has(move))
  }

  expect (seed, shortest_ring(left)) == (seed, none)
}

test "no ring is taken while a shorter one is left, and none is left in the chains" {
  for seed in 0..300 {
    var rng = random.new(seed)
    starts = List.filled_by(30, _ => rng.below(16))
    moves = moves_along(starts.map(from => (Int(from), (from + rng.between(1, 4)) % 16)))
    found = separate(moves, 16)
    expect found.flat_map(swap => swap.moves).sorted_by(move => move.volunteer) == moves
    expect_shortest_rings_first(seed, found)
  }
}

test "with several trades each, the shortest rings are taken first, and nobody is in one twice" {
  for seed in 0..300 {
    roster = random_roster(seed, most_shifts: 16, most_volunteers: 40, most_offers: 5, leeway: 2)
    found = separate(assignment.best_moves(roster), roster.shifts.size)
    expect_shortest_rings_first(seed, found)
    for swap in found {
      expect Set.of(swap.moves.map(move => move.volunteer)).size == swap.moves.size
    }
  }
}
