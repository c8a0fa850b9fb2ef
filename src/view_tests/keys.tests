// The keys that answer questions, pass the weeks and start again.
import random
import /src/season { Season }
import ./player { Player, escape, wild }

test "README.md's first week goes as it says" {
  var player = Player(seed: 3)
  expect player.screen().contains("A new leaf")
  expect player.press("k").contains("A side shoot")
  expect player.press("p").contains("Nothing more to decide")

  screen = player.press(" ")
  lines = screen.lines()
  expect lines[0].contains("Week 2 of 26: cloudy, then fair") and screen.contains("A new leaf")
  expect lines[21] == "Week 1: enough sugar for all."
  expect lines[22] == "Sugar: 130 made = 79 used + 51 stored (room for 200)"
}

test "each kind of part comes up in turn" {
  expect Player(seed: 1).screen().contains("A new leaf")
  expect Player(seed: 1).press("k").contains("A side shoot")
  expect Player(seed: 1).press("kp").contains("Nothing more to decide")
  expect Player(seed: 1).press("kp k").contains("A cluster of")
  expect Player(seed: 1, week: 6).screen().contains("An aging leaf")
}

test "space does nothing while a decision is waiting" {
  expect Player(seed: 1).press("k ").contains("Week 1 of 26")
  expect Player(seed: 1).press("kk ").contains("Week 2 of 26")
}

test "a cluster's last flower can't be thinned" {
  screen = Player(seed: 1).press("kp k" + "t".repeat(9))
  expect screen.contains("A cluster of 1 flower ") and not screen.contains("t thin")
}

test "a vine that's pinched bare still sees the season out" {
  expect Player(seed: 1).press("pppppp ".repeat(26)).contains("You earned $0.00")
}

test "n plants a new vine only once the season is over" {
  expect Player(seed: 1, week: 4).press("n").contains("Week 4 of 26")
  expect Player(seed: 1, week: 27).screen().contains("The season is over")
  expect Player(seed: 1, week: 27).press("n").contains("Week 1 of 26")
}

test "r replays the same season, and n doesn't" {
  expect Player(seed: 1, week: 27).press("r" + wild(26)) == Player(seed: 1, week: 27).screen()
  expect Player(seed: 1, week: 27).press("n" + wild(26)).contains("The seed was 2.")
}

test "seed 0 comes after the largest, and r and n wait until the help is closed" {
  var player = Player(seed: 4_294_967_295, week: 27)
  ending = player.screen()
  expect ending.contains("The seed was 4294967295.")

  help = player.press("?")
  for key in ["r", "n"] { expect player.press(key) == help }
  expect player.press(escape) == ending

  next = player.press("n" + wild(26))
  expect next.contains("The seed was 0.") and next == Player(seed: 0, week: 27).screen()
}

test "capitals, y and pasted text do nothing" {
  var player = Player(seed: 3)
  (screen, state) = (player.screen(), copy player.state)
  expect player.press(each("K", "T", "P", "C", "Q", "y", "\x1b[200~ppppqy\x1b[201~")) == screen
  expect player.state == state and not player.session.has_quit()
}

test "each key does what README.md says, and nothing more" (seed: u32) {
  var player = Player(seed, size: (60, 14))
  var model = Season.new(seed), rng = random.new(seed)
  keys = "kkttp\r  rnx".char_list()
  while not model.is_over() {
    key = keys[rng.below(keys.size)]
    match (key, model.plant.question()) {
      ('k', some(at)) => model.tend(at, :keep)
      ('t', some(at)) => model.tend(at, :thin)
      ('p', some(at)) => model.tend(at, :pinch)
      ('\r', _) => model.keep_the_rest()
      (' ', _) => model.pass_week()
      else => {}
    }

    _ = player.press("{key}")
    expect player.state.game == model
  }
}
