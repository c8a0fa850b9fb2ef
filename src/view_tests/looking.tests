// Looking along the vine with Up and Down, and what brings the picture back to the arrow.
import ./player { Player, down, left, right, up, wild }
import ./reading { pot_base, pot_rim }

test "the arrows look along the vine, until the next decision" {
  expect not Player(seed: 1, week: 21).screen().contains(pot_base)
  expect Player(seed: 1, week: 21).press(down.repeat(30)).contains(pot_base)
  expect not Player(seed: 1, week: 21).press(down.repeat(30) + up).contains(pot_base)
  expect Player(seed: 1, week: 21).press(down.repeat(30) + wild(1))
    == Player(seed: 1, week: 22).screen()
}

test "the picture follows the arrow, even after a look elsewhere" {
  at_the_foot = Player(seed: 1, week: 21).press(right)
  expect at_the_foot.contains(pot_rim)
  expect not Player(seed: 1, week: 21).press(left).contains(pot_rim)
  expect Player(seed: 1, week: 21).press(right + up) != at_the_foot
  expect Player(seed: 1, week: 21).press(right + right + up + left) == at_the_foot
}
