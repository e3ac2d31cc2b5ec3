// What the marble would have left at the end of the track, for all that one player can see.
import ./marble { is_too_slow }
import ./piece { Energy, Piece, largest_size, leaves_with }
import ./sight { Sight }

// The least and the most energy at the end of the track, over the runs that finish.
pub data Spread { least: Energy, most: Energy }

pub type Forecast = will_finish(Spread) | may_finish(Spread) | cannot_finish

// Each hidden piece is taken on its own, even if two would then be the same card.
pub fn from_sight(seen: Sight) -> Forecast {
  claim never panics
  spec end = seen.track.size
  claim match result {
    :will_finish(spread) => is_exact(spread, seen) and not can_stop_before(seen, end)
    :may_finish(spread) => is_exact(spread, seen) and can_stop_before(seen, end)
    :cannot_finish => every energy: Int { not can_reach(seen, end, energy) }
  }

  // The least and the most aren't enough to carry along, since a piece may stop the slowest runs.
  var energies = Set.of<Energy>([marble.launch_energy]), can_stop = false
  for at, next in seen.track {
    invariant every energy: Energy { energies.has(energy) == can_reach(seen, at, energy) }
    invariant can_stop == can_stop_before(seen, at)

    // This limits the energies, to show that they can't overflow.
    invariant every energy in energies { energy <= marble.launch_energy + largest_size * at }

    cards = seen.candidates(next)
    if cards.any(card => energies.any(arriving => arriving < card.requirement())) {
      can_stop = true
    }

    energies = roll_over(energies, cards)
  }

  endings = energies.keys()
  (some(least), some(most)) = (endings.min(), endings.max()) else return :cannot_finish
  if can_stop { :may_finish(Spread { least, most }) } else { :will_finish(Spread { least, most }) }
}

// Returns each energy that the marble could leave with, if the piece is one of these cards.
fn roll_over(before: Set<Energy>, cards: [Piece]) -> Set<Energy> {
  claim every leaving: Energy {
    result.has(leaving) == any card in cards {
      any arriving in before { passes(card, arriving, leaving) }
    }
  }

  var after = Set<Energy>()
  for card in cards {
    for arriving in before {
      if card.pass(arriving) is some(leaving) { after.add(leaving) }
    }
  }

  after
}

spec fn passes(card: Piece, arriving: Int, leaving: Int) -> Bool {
  not is_too_slow(arriving, card) and leaves_with(card, arriving, leaving)
}

// With some possible sizes, the marble gets to this joint with this energy.
spec fn can_reach(seen: Sight, joint: Int, energy: Int) -> Bool {
  claim if result { energy >= 0 }

  if not 1 <= joint <= seen.track.size { return joint == 0 and energy == marble.launch_energy }
  any card: Piece, arriving: Int {
    seen.could_be(seen.track[joint - 1], card)
      and can_reach(seen, joint - 1, arriving)
      and passes(card, arriving, energy)
  }
}

// With some possible sizes, the marble never gets to this joint.
spec fn can_stop_before(seen: Sight, joint: Int) -> Bool {
  if not 1 <= joint <= seen.track.size { return false }
  can_stop_before(seen, joint - 1) or any card: Piece, arriving: Int {
    seen.could_be(seen.track[joint - 1], card)
      and can_reach(seen, joint - 1, arriving)
      and is_too_slow(arriving, card)
  }
}

spec fn is_exact(spread: Spread, seen: Sight) -> Bool {
  end = seen.track.size
  can_reach(seen, end, spread.least) and can_reach(seen, end, spread.most) and every energy: Int {
    if can_reach(seen, end, energy) { spread.least <= energy <= spread.most }
  }
}

// What the line promises of a run over a track of this many pieces.
pub spec fn comes_true(outlook: Forecast, pieces: Int, joints: [Energy]) -> Bool {
  has_finished = 0 <= pieces < joints.size
  match outlook {
    :will_finish(spread) => has_finished and spread.least <= joints[pieces] <= spread.most
    :may_finish(spread) => not has_finished or spread.least <= joints[pieces] <= spread.most
    :cannot_finish => not has_finished
  }
}

pub proof fn covers_every_run(seen: Sight, pieces: [Piece], joints: [Energy]) {
  require seen.could_have(pieces) and marble.is_true_run(pieces, joints)

  claim comes_true(from_sight(seen), pieces.size, joints)

  prove every at in 0..joints.size { can_reach(seen, at, joints[at]) }
  prove every at in joints.size..=pieces.size { can_stop_before(seen, at) }
}
