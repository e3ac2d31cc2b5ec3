// Runs the marble down a track whose pieces have all been turned over.
import ./piece { Energy, Piece, leaves_with }

pub const launch_energy = 6

// Returns the marble's energy at each joint that it reaches. Joint 0 is the start, and joint n + 1
// is the end of piece n, so the marble finished if there are more joints than pieces.
pub fn run(track: [Piece]) -> List<Energy> {
  claim is_true_run(track, result)

  // It never gets round a loop that it was too slow for.
  claim every at in 0..result.size - 1 {
    if track[at].shape is :loop { result[at] >= track[at].size }
  }

  // Only a drop gives it energy, and nothing else is free.
  claim every at in 0..result.size - 1 {
    (result[at + 1] >= result[at]) == (track[at].shape is :drop)
  }

  var joints: List<Energy> = [launch_energy]
  for at, next in track {
    leaving = next.pass(joints[at]) else break
    joints.push(leaving)
  }

  joints
}

// The marble follows the pieces, and goes on until the end or a piece that it's too slow for.
pub spec fn is_true_run(track: [Piece], joints: [Energy]) -> Bool {
  last = joints.size - 1
  follows_pieces(track, joints) and (last == track.size or is_too_slow(joints[last], track[last]))
}

spec fn follows_pieces(track: [Piece], joints: [Energy]) -> Bool {
  1 <= joints.size <= track.size + 1
    and joints[0] == launch_energy
    and every at in 0..joints.size - 1 {
      not is_too_slow(joints[at], track[at]) and leaves_with(track[at], joints[at], joints[at + 1])
    }
}

pub spec fn is_too_slow(energy: Int, next: Piece) -> Bool {
  next.shape is not :drop and energy < next.size
}
