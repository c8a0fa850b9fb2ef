// What the help says, and which keys work while it's open. For q, see quitting.tests.
import /src/words
import ./player { Player, escape, left, right, roam }
import ./reading { box_text, promise }

const not_money =
  "counts tomatoes, not money: a plus can earn less, as the price changes from week to week."

// ---- What it says

test "the help and the key line explain walking" {
  expect Player(seed: 1).press("?").contains("Right and Left walk the vine")
  expect Player(seed: 1).press("?").contains("│ escape back")
  expect Player(seed: 1).screen().lines()[23].starts_with("right walk")
  expect Player(seed: 1).press(right).lines()[23].contains("c cluster  escape stop walking")
}

test "the help says what a figure counts, and all of it fits" {
  screen = Player(seed: each(1, 3)).press("?")
  said = box_text(screen)
  expect said.starts_with(words.how_to_play.join(" ") + " escape back")
  expect said.contains(
    "change in tomatoes sold, and counts from this week to the end of the season."
  )
  expect not said.contains("what it costs after")
  expect screen.lines()[1].contains("╭ How to play") and not screen.contains("…")
}

test "topping in week 12 shows a plus, and the help says that a plus can earn less" {
  expect box_text(Player(seed: 9, week: 12).press(left))
    .ends_with("p pinch it to top the vine +2 sold")
  expect box_text(Player(seed: 9, week: 12).press(left + "?")).contains(not_money)
}

test "wherever a figure shows, ? brings up the whole help, which says that it isn't money" {
  roam(each(1, 2), (80, 24), (player, screen) => {
    if player.state.shows_help or promise(screen, :pinch) is none { return }

    var trial = copy player
    said = box_text(trial.press("?"))
    expect said.starts_with(words.how_to_play.join(" ") + " escape back")
    expect said.contains(not_money)
  })
}

// ---- Keys

test "no key reaches the vine while the help is open" {
  expect Player(seed: 1).press("?p\r ?") == Player(seed: 1).screen()
}

test "no key reaches a walk while the help is open, and Escape closes only the help" {
  var player = Player(seed: 3)
  walking = player.press(right)
  _ = player.press("?" + right + "p")
  expect player.press(escape) == walking
}
