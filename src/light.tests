import ./part { Lane, Leaf }

fn leaf_at(lane: Lane, height: Size, age: Size = 3) -> Part {
  Part { place: Place { lane, height }, organ: :leaf(Leaf { size: 40 }), age }
}

fn made_beside(others: [Part]) -> Sugar { sugar_made(leaf_at(:middle, 5), others, 100) }

test "a leaf makes sugar in proportion to the sun" {
  leaf = leaf_at(:middle, 1)
  expect [0, 50, 100].map(sun => sugar_made(leaf, [leaf], sun)) == [0, 60, 120]
}

test "a leaf is shaded from above, and most in its own lane" {
  expect made_beside([leaf_at(:middle, 4), leaf_at(:left, 5)]) == 120
  expect made_beside([leaf_at(:left, 6)]) == 100
  expect made_beside([leaf_at(:middle, 6)]) == 86
}

test "pinching a leaf lets the light through" {
  var above = leaf_at(:middle, 6)
  above.tend(:pinch)
  expect made_beside([above]) == 120
}

test "an old leaf makes less" {
  expect [5, 8, 12, 30].map(age => sugar_made(leaf_at(:middle, 1, age), [], 100))
    == [120, 91, 52, 24]
}

test "a leaf's shade costs what the leaves below it lose" {
  leaves = [leaf_at(:middle, 5), leaf_at(:left, 5), leaf_at(:middle, 6)]
  expect [0, 1, 2].map(at => shade_cost(leaves, at, 100)) == [0, 0, (120 - 86) + (120 - 100)]
}
