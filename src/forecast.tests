import ./helpers { brake, drop, hidden, hill, loop_of, own, seeing }

fn will(least: Energy, most: Energy) -> Forecast { :will_finish(Spread { least, most }) }
fn may(least: Energy, most: Energy) -> Forecast { :may_finish(Spread { least, most }) }

test "a hidden piece may be any size of its shape in the deck" {
  expect from_sight(seeing([hidden(:drop)])) == will(7, 11)
  expect from_sight(seeing([hidden(:brake)])) == will(2, 5)
  expect from_sight(seeing([hidden(:hill)])) == may(3, 5)
  expect from_sight(seeing([hidden(:loop)])) == may(5, 5)
}

test "a player's own pieces have their real sizes, and exactly enough is enough" {
  expect from_sight(seeing([own(hill(6)), own(brake(3))])) == will(0, 0)
  expect from_sight(seeing([own(loop_of(7)), hidden(:drop)])) == :cannot_finish
}

test "a size is ruled out only if every copy is in the hand or among the player's own pieces" {
  expect from_sight(seeing([hidden(:drop)], [drop(5), drop(4)])) == will(7, 10)
  expect from_sight(seeing([hidden(:drop)], [drop(5), drop(4), drop(4)])) == will(7, 9)
  expect from_sight(seeing([hidden(:drop), own(drop(4))], [drop(5), drop(4)])) == will(11, 13)
  expect from_sight(seeing([hidden(:hill)], [hill(8)])) == will(3, 5)
}

test "two hidden pieces may be the same card" {
  expect from_sight(seeing([hidden(:drop), hidden(:drop)])) == will(8, 16)
}

test "the numbers leave out the runs that stop" {
  // The brake leaves 2 to 5, and only 4 and 5 get round the loop.
  expect from_sight(seeing([hidden(:brake), own(loop_of(4))])) == may(3, 4)
}

test "the least is an energy that some run really has" {
  // With no drop 2 left, the marble reaches the loop with 7, or with 9 to 11, but never with 8.
  seen = seeing([hidden(:drop), own(loop_of(8))], [drop(2), drop(2)])
  expect from_sight(seen) == may(8, 10)
}

test "the longest track can be forecast with every piece hidden" {
  seen = seeing(List.filled(8, hidden(:drop)) + List.filled(8, hidden(:loop)))
  expect from_sight(seen) == may(6 + 8 * 1 - 8, 6 + 8 * 5 - 8)
}
