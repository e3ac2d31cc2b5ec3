import ./helpers { hidden, loop_of, own, seeing }
import ./piece { Shape }
import ./sight { SeenPiece }

fn is_close(a: F64, b: F64) -> Bool { (a - b).abs() < 1e-9 }

test "a player is certain about a track of their own pieces" (pieces: List<Piece>) {
  finishes = marble.run(pieces).size > pieces.size
  expect chance_to_finish(seeing(pieces.map(own))) == if finishes { 1.0 } else { 0.0 }
}

test "a stranger's loop is probably one that the marble can clear" {
  // Seven loops need 6 or less, and the three that need more count for half.
  expect is_close(chance_to_finish(seeing([hidden(:loop)])), 7.0 / 8.5)
}

test "a hidden piece can't be a card that the player holds or has built" {
  expect is_close(
    chance_to_finish(seeing([hidden(:loop)], [loop_of(7), loop_of(8), loop_of(9)])),
    1.0,
  )
  expect is_close(chance_to_finish(seeing([own(loop_of(6)), hidden(:loop)])), 6.0 / 7.5)
}

test "past bluffs make a builder's pieces less believable, and honest ones more" {
  stranger = seeing([hidden(:loop)])
  var liar = copy stranger, honest = copy stranger
  liar.histories[1] = History { tried: 3, bluffs: 3 }
  honest.histories[1] = History { tried: 3, bluffs: 0 }
  expect chance_to_finish(liar) < chance_to_finish(stranger) < chance_to_finish(honest)
}

test "a piece is judged by its builder's record, and nobody else's" {
  (builder, liar) = (each(1..4), each(0..4))
  stranger = seeing([SeenPiece { ..hidden(:loop), builder }])
  var known = copy stranger
  known.histories[liar] = History { tried: 3, bluffs: 3 }
  expect is_close(chance_to_finish(known), chance_to_finish(stranger)) == (liar != builder)
}

test "the estimate is between 0 and 1" (shapes: List<Shape>) {
  expect 0.0 <= chance_to_finish(seeing(shapes.map(hidden))) <= 1.0 + 1e-9
}
