import ./helpers { hidden, seeing }
import ./positions { endings, positions }

test "what could happen is what trying every unseen card finds" (seed: Int) {
  for position in positions(seed) {
    seen = position.seen_by(position.turn)
    possible = endings(seen)
    expect could_finish(seen) == possible.has(:finish) and could_stop(seen) == possible.has(:stop)
  }
}

test "the longest track can be worked out with every piece hidden" {
  seen = seeing(List.filled(8, hidden(:drop)) + List.filled(8, hidden(:loop)))
  expect could_finish(seen) and not could_stop(seen)
}
