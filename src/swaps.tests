import random

// Each pair of shifts is a move by a different volunteer.
fn moves_along(pairs: [(Int, Int)]) -> List<Move> {
  List.filled_by(pairs.size, at => Move { volunteer: at, from: pairs[at].0, to: pairs[at].1 })
}

// The shifts that each swap passes through, such as "0>1>0".
fn routes(pairs: [(Int, Int)]) -> List<Text> {
  separate(moves_along(pairs), 6)
    .map(swap => "{swap.first_shift()}" + swap.moves.map(move => ">{move.to}").join(""))
}

expect routes([]) == []
expect routes([(1, 2), (2, 0), (0, 1)]) == ["0>1>2>0"]
expect routes([(1, 0), (2, 1)]) == ["2>1>0"]

test "a figure of eight is two rings" {
  expect routes([(0, 1), (1, 2), (2, 0), (1, 3), (3, 1)]) == ["0>1>2>0", "1>3>1"]
}

test "a ring isn't left inside a chain" {
  expect routes([(0, 1), (1, 2), (2, 1), (1, 3)]) == ["1>2>1", "0>1>3"]
}

test "three pairs are better than two rings of three" {
  expect routes([(0, 1), (1, 2), (2, 0), (1, 0), (2, 1), (0, 2)]) == ["0>1>0", "0>2>0", "1>2>1"]
}

type SmallShift = Int where 0 <= it < 6

test "every move is in exactly one swap, which links up and repeats no shift" (
  pairs: List<(SmallShift, SmallShift)>,
) {
  moves = moves_along(pairs.map(pair => (Int(pair.0), Int(pair.1))))
  found = separate(moves, 6)
  expect found.flat_map(swap => swap.moves).sorted_by(move => move.volunteer) == moves

  chains = found.filter(swap => not swap.is_ring())
  expect chains.all(one => chains.all(other => one.last_shift() != other.first_shift()))
  for swap in found {
    expect Set.of(swap.moves.map(move => move.from)).size == swap.moves.size
    for at in 1..swap.moves.size { expect swap.moves[at - 1].to == swap.moves[at].from }
  }
}

// Tries every walk, one step longer each time.
fn shortest_ring(moves: [Move]) -> Int? {
  var walks = Set.of(moves.map(move => (move.from, move.to)))
  for steps in 1..=moves.size {
    if walks.any(((start, end)) => start == end) { return steps }
    walks = Set.of(walks.keys().flat_map(((start, end)) => {
      moves.filter(move => move.from == end).map(move => (start, move.to))
    }))
  }

  none
}

test "no ring is taken while a shorter one is left, and none is left in the chains" {
  for seed in 0..300 {
    var rng = random.new(seed)
    starts = List.filled_by(30, _ => rng.below(16))
    moves = moves_along(starts.map(from => (Int(from), (from + rng.between(1, 4)) % 16)))
    rings = separate(moves, 16).filter(swap => swap.is_ring())

    // Rings are returned longest first, and those of one size may have been taken in any order.
    var left = copy moves
    for ring in rings.reversed() {
      expect (seed, shortest_ring(left)) == (seed, ring.moves.size)
      left.retain(move => not ring.moves.has(move))
    }

    expect shortest_ring(left) is none
  }
}
