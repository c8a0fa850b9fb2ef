// How the screen fits terminals of each size.
import random
import /src/season
import ./player { Player, down, escape, left, right, up, wild }

test "nothing is cut off at 80 by 24, all season long" {
  var player = Player(seed: 1)
  week_keys = each("kkkkkkkk\r ", "tttttttt\r ", "ktkpkttk\r ")
  for key in week_keys.repeat(season.weeks).chars { expect not player.press("{key}").contains("…") }
}

test "a tall terminal keeps the choices next to their question" {
  expect Player(seed: 1, size: (120, 50)).screen().lines()[8].contains("p pinch it off")
}

test "a short terminal leaves out the outlook, and keeps the choices" {
  screen = Player(seed: 1, size: (60, 14)).screen()
  expect screen.contains("p pinch it off") and not screen.contains("Outlook")
}

test "a short terminal still shows the result, and how to play again" {
  screen = Player(seed: 1, week: 27, size: (80, 14)).screen()
  expect screen.contains("You earned") and screen.contains("n new")
}

test "below 80 by 24, the screen says what it wants, and the keys still work" {
  var player = Player(seed: 3, size: each((80, 23), (79, 24), (60, 24), (200, 10), (30, 50)))
  for keys in ["", right, "p", "?", "?", wild(26)] {
    expect player.press(keys).contains("Game wants 80 by 24")
  }

  expect player.state.game.is_over() and player.state.game.plant.parts[1].organ is :removed
}

test "the notice goes once the terminal is large enough" {
  var player = Player(seed: 3, size: (60, 24))
  expect player.screen().contains("80 by 24")
  player.session.resize(each((80, 24), (120, 50)))
  expect not player.screen().contains("80 by 24")
}

test "random keys play a whole season on any size of terminal, with walks or without" {
  seed = u32(each(0..3))
  size = each((1, 1), (20, 6), (80, 24), (200, 70))
  takes_walks = each(false, true)
  keys: List<Str> = if takes_walks {
    [right, right, right, left, "c", "c", escape, "k", "t", "t", "p", "\r", " ", " ", up]
  } else {
    ["k", "k", "t", "t", "p", " ", " ", "\r", "?", up, down]
  }

  var player = Player(seed, size: size), rng = random.new(seed)
  for _ in 0..1500 {
    if player.state.game.is_over() { break }
    screen = player.press(keys[rng.below(keys.size)])
    if size == (80, 24) { expect not screen.contains("…") }
  }

  expect player.state.game.is_over() and player.state.walked_to is none
}
