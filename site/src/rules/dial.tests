const collar = Dial { scale: :radius, division: 50, marks: 80, touch: 0 }

test "a division of a radius dial takes off twice what one of a diameter dial does" {
  expect collar.bite() == 100
  expect Dial { ..collar, scale: :diameter }.bite() == 50
}

test "the reading starts again from zero after a full turn" {
  expect collar.reading(79) == Reading { turns: 0, mark: 79 }
  expect collar.reading(80) == Reading { turns: 1, mark: 0 }
  expect collar.reading(175) == Reading { turns: 2, mark: 15 }
}

test "a collar that can't be zeroed counts on from where the tool touched" {
  expect Dial { ..collar, touch: 70 }.reading(25) == Reading { turns: 1, mark: 15 }
}
