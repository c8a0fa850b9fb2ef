// Quitting, and the question that q asks first.
import random
import ./player { Player, escape, page_down, right, roam, wild }
import ./reading { box_text }

const quit_question = "Quit? This season would be lost."

test "q and y quit from a question or the help, and q alone once the season is over" {
  var player = Player(seed: 1)
  _ = player.press(each("qy", "?qy", wild(26) + "q", wild(26) + "?q"))
  expect player.session.has_quit()
}

test "q on a walk asks first, and only y, n and Escape answer" {
  var player = Player(seed: 3, week: 8)
  walking = player.press("cc")
  expect box_text(walking).contains("47%, 43%, 43%, 42%, 41%")

  asking = player.press("q")
  expect not player.session.has_quit() and asking.contains(quit_question)
  expect asking.contains("y quit  n back") and not asking.contains("…")
  for key in ["p", "t", "k", right, "\r", " ", "?", "q"] { expect player.press(key) == asking }
  expect player.press(escape) == walking
  expect player.press("qn") == walking and not player.session.has_quit()

  _ = player.press("qy")
  expect player.session.has_quit()
}

test "q in the help asks first, and n brings back the help" {
  var player = Player(seed: 3, week: 20)
  help = player.press("?")
  asking = player.press("q")
  expect not player.session.has_quit() and asking.contains(quit_question)
  expect player.press("n") == help
}

test "no one key loses a season, on any screen" {
  roam(each(1, 2), each((20, 6), (80, 24)), (player, _) => {
    for event in player.session.active_events() {
      var trial = copy player
      trial.session.send_event(event)
      _ = trial.screen()
      (was, now) = (player.state.game, trial.state.game)
      expect not trial.session.has_quit() and now.seed == was.seed and now.week >= was.week
    }
  })
}

// Every character but y and n, the named keys but Escape, and then Alt-Y, Ctrl-Y, a pasted y, the
// wheel and a click.
fn non_answers() -> List<Text> {
  characters = List.filled_by(96, at => "{Char(u8(32 + at))}").filter(key => key is not "y" | "n")
  named = ["A", "B", "C", "D", "F", "H", "2~", "3~", "5~", "6~"].map(code => "\x1b[{code}")
  others: List<Text> = [
    "\r", "\t", "\x1by", "\x19", "\x1b[200~y\x1b[201~", "\x1b[<65;9;2M", "\x1b[<0;9;2M",
  ]
  characters + named + others
}

test "q asks on any screen, and nothing that's pressed then changes the season or that screen" {
  seed = u32(each(1, 2))
  keys = non_answers()
  var rng = random.new(seed)
  roam(seed, each((20, 6), (60, 14), (80, 24)), (player, screen) => {
    var trial = copy player
    asking = trial.press("q")
    expect ["Quit?", "lost.", "y quit", "n back"].all(word => asking.contains(word))
    for _ in 0..6 {
      expect trial.press(keys[rng.below(keys.size)]) == asking
      expect trial.state.game == player.state.game
    }

    expect trial.press(["n", escape][rng.below(2)]) == screen and trial.state == player.state
    expect not trial.session.has_quit()
    _ = trial.press("qy")
    expect trial.session.has_quit()
  })
}

test "the question scrolls on a tiny terminal, and is whole once that's resized" {
  var player = Player(seed: 3, size: (14, 4))
  expect player.press("q").contains("Quit? This")
  expect player.press(page_down.repeat(3)).contains("y quit")

  player.session.resize((80, 24))
  asking = player.screen()
  expect asking.contains(quit_question) and asking.contains("y quit  n back")
  expect player.press("n") == Player(seed: 3).screen()
}
