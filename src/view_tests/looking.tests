// Looking along the vine with Up and Down, and what brings the picture back to the arrow.
import ./player { Player, down, escape, left, right, up, wild }
import ./reading { pot_base, pot_rim }

test "the arrows look along the vine, until the next decision" {
  expect not Player(seed: 1, week: 21).screen().contains(pot_base)
  expect Player(seed: 1, week: 21).press(down.repeat(30)).contains(pot_base)
  expect not Player(seed: 1, week: 21).press(down.repeat(30) + up).contains(pot_base)
  expect Player(seed: 1, week: 21).press(down.repeat(30) + wild(1))
    == Player(seed: 1, week: 22).screen()
}

test "the picture follows the arrow, even after a look elsewhere" {
  at_the_foot = Player(seed: 1, week: 21).press(right)
  expect at_the_foot.contains(pot_rim)
  expect not Player(seed: 1, week: 21).press(left).contains(pot_rim)
  expect Player(seed: 1, week: 21).press(right + up) != at_the_foot
  expect Player(seed: 1, week: 21).press(right + right + up + left) == at_the_foot
}

test "a look lasts as long as the same cluster is waiting" {
  var player = Player(seed: 3, week: 20)
  asking = player.press("k".repeat(5))
  expect asking.contains("A cluster of 6 flowers") and not asking.contains(pot_rim)
  for keys in [down.repeat(30), "t", " ", "??"] { expect player.press(keys).contains(pot_base) }

  next = player.press("k")
  expect next.contains("A cluster of") and not next.contains(pot_rim)
}

test "Escape ends a look, even if the arrow stays at the same part" {
  var player = Player(seed: 3, week: 19)
  asking = player.press("k".repeat(6))
  expect asking.contains("A side shoot") and not asking.contains(pot_rim)
  expect player.press(left.repeat(3) + down.repeat(30)).contains(pot_base)
  expect player.state.walked_to == player.state.game.plant.question()
  expect player.press(escape) == asking
}

test "a step that leads nowhere doesn't end a look" {
  var player = Player(seed: 3, week: 20)
  looking = player.press(left + down.repeat(30))
  expect looking.contains("Walking: the tip") and looking.contains(pot_base)
  expect player.press(right) == looking
}

test "a step that comes round to the same cluster ends a look" {
  var player = Player(seed: 3, week: 2, size: (80, 12))
  walking = player.press("c")
  expect walking.contains("Walking: a cluster")
  expect player.press(down) != walking
  expect player.press("c") == walking
}
