// What the marble would have left at the end of the track, for all that one player can see.
import ./marble
import ./piece { Energy }
import ./sight { Sight }

// The least and the most energy at the end of the track, over the runs that finish.
pub data Spread { least: Energy, most: Energy }

pub type Forecast = will_finish(Spread) | may_finish(Spread) | cannot_finish

// Each hidden piece is taken on its own, even if two would then be the same card.
pub fn from_sight(seen: Sight) -> Forecast {
  // The least and the most aren't enough to carry along, since a piece may stop the slowest runs.
  var energies = Set.of<Energy>([marble.launch_energy]), can_stop = false
  for next in seen.track {
    var after = Set<Energy>()
    for card in seen.candidates(next) {
      for arriving in energies {
        if card.pass(arriving) is some(leaving) { after.add(leaving) } else { can_stop = true }
      }
    }

    energies = after
  }

  endings = energies.keys()
  (some(least), some(most)) = (endings.min(), endings.max()) else return :cannot_finish
  if can_stop { :may_finish(Spread { least, most }) } else { :will_finish(Spread { least, most }) }
}
