// Each pair of shifts is a move by a different volunteer.
fn moves_along(pairs: [(Int, Int)]) -> List<Move> {
  List.filled_by(pairs.size, at => Move { volunteer: at, from: pairs[at].0, to: pairs[at].1 })
}

// The shifts that each swap passes through, such as "0>1>0".
fn routes(pairs: [(Int, Int)]) -> List<Text> {
  separate(moves_along(pairs), 6)
    .map(swap => "{swap.first_shift()}" + swap.moves.map(move => ">{move.to}").join(""))
}

expect routes([]) == []
expect routes([(1, 2), (2, 0), (0, 1)]) == ["0>1>2>0"]
expect routes([(1, 0), (2, 1)]) == ["2>1>0"]

test "a figure of eight is two rings" {
  expect routes([(0, 1), (1, 2), (2, 0), (1, 3), (3, 1)]) == ["0>1>2>0", "1>3>1"]
}

test "a ring isn't left inside a chain" {
  expect routes([(0, 1), (1, 2), (2, 1), (1, 3)]) == ["1>2>1", "0>1>3"]
}

test "three pairs are better than two rings of three" {
  expect routes([(0, 1), (1, 2), (2, 0), (1, 0), (2, 1), (0, 2)]) == ["0>1>0", "0>2>0", "1>2>1"]
}

type SmallShift = Int where 0 <= it < 6

test "every move is in exactly one swap, which links up and repeats no shift" (
  pairs: List<(SmallShift, SmallShift)>,
) {
  moves = moves_along(pairs.map(pair => (Int(pair.0), Int(pair.1))))
  found = separate(moves, 6)
  expect found.flat_map(swap => swap.moves).sorted_by(move => move.volunteer) == moves

  chains = found.filter(swap => not swap.is_ring())
  expect chains.all(one => chains.all(other => one.last_shift() != other.first_shift()))
  for swap in found {
    expect Set.of(swap.moves.map(move => move.from)).size == swap.moves.size
    for at in 1..swap.moves.size { expect swap.moves[at - 1].to == swap.moves[at].from }
  }
}
