import ./helpers { brake, drop, hill, loop_of }

test "the marble's energy is given at every joint" {
  expect run([]) == [6]
  expect run([drop(3), hill(8), loop_of(5), brake(3)]) == [6, 9, 5, 4, 1]
}

test "a loop is cleared with exactly its requirement, and not with one less" {
  expect run([loop_of(6)]) == [6, 5]
  expect run([loop_of(7)]) == [6]
}

test "a hill needs its whole size, though it only keeps half" {
  expect run([hill(6)]) == [6, 3]
  expect run([brake(1), hill(6)]) == [6, 5]
}

test "a marble with no energy left still reaches the next piece" {
  expect run([brake(4), brake(2), drop(1)]) == [6, 2, 0, 1]
  expect run([brake(4), brake(2), brake(1)]) == [6, 2, 0]
}

test "a later drop doesn't rescue a marble that has stopped" {
  expect run([loop_of(9), drop(6)]) == [6]
}
