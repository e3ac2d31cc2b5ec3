import ./game { Placed }
import ./marble
import ./piece { Piece }

test "the pieces turn over first, and the marble then visits each joint that it reaches" (
  pieces: List<Piece>,
) {
  track = pieces.map(card => Placed { builder: 0, piece: card })
  showdown = Showdown { track, joints: marble.run(pieces), builder: 0, challenger: 1, loser: 0 }

  var visited = List<Int>()
  for ticks in 0..=duration(showdown) {
    now = progress(showdown, ticks)
    expect now.turned_over == pieces.size or (now.joint == 0 and now.along == 0.0)
    expect 0.0 <= now.along < 1.0
    visited.push(now.joint)
  }

  visited.dedup()
  expect visited == List.filled_by(showdown.joints.size, joint => joint)
  expect progress(showdown, duration(showdown)).along == 0.0
}
