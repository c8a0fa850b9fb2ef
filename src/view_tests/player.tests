// The tests in this folder play the game as a person would, by typing keys and reading the screen.
// They all do so through a Player.
import random
import extra/term_ui as ui
import /src/app { App }
import /src/part { Choice }
import /src/season { Season }
import /src/view

pub const up = "\x1b[A"
pub const down = "\x1b[B"
pub const right = "\x1b[C"
pub const left = "\x1b[D"
pub const page_down = "\x1b[6~"
pub const escape = "\x1b"

pub table key_to(choice: Choice) -> Str {
  :keep  => "k"
  :thin  => "t"
  :pinch => "p"
}

// Enter and Space, which keep everything, for this many weeks.
pub fn wild(weeks: Size) -> Text { "\r ".repeat(weeks) }

// A game, and the Session that stands in for its terminal.
pub data Player { state: App, session: ui.Session }

// A player who has kept everything before `week`, and hasn't yet pressed a key in it.
pub fn Player.new(seed: u32, week: Size = 1, size: (Int, Int) = (80, 24)) -> Player {
  var player = Player { state: App.new(seed), session: ui.Session.new(size) }
  _ = player.press(wild(week - 1))
  player
}

// Types the keys, and returns the text that's then on the screen.
pub fn Player.press(edit self, keys: Str) -> Text {
  @session.send_keys(keys)
  @screen()
}

pub fn Player.screen(edit self) -> Text {
  @session.render((edit provider) => with ui.View = edit provider { view.show(edit @state) }).text()
}

// Walks to the part at `at`, and returns the screen there. To save time, it draws none on the way.
pub fn Player.walk_to(edit self, at: Size) -> Text {
  @state.end_walk()
  while @state.walked_to != at { @state.walk(:next) }
  @screen()
}

// Plays a season by random answers, and calls `check` on each screen, with the game behind it.
pub fn play_at_random(seed: u32, check: fn(Season, Str)) {
  var player = Player(seed), rng = random.new(seed)
  var screen = player.screen()
  answers = "kkkkkkttttttttpp\r".char_list()
  loop {
    game = player.state.game
    check(game, screen)
    if game.is_over() { return }
    key = if game.plant.question() is none { ' ' } else { answers[rng.below(answers.size)] }
    screen = player.press("{key}")
  }
}

// Plays a season by random keys, with walks, the help and scrolling, and calls `check` on each
// screen before the result.
pub fn roam(seed: u32, size: (Int, Int), check: fn(Player, Str)) {
  keys = [right, left, "c", escape, "k", "t", "p", "?", down, page_down, "\r", wild(2)]
  var player = Player(seed, size: size), rng = random.new(seed)
  var screen = player.screen()
  while not player.state.game.is_over() {
    check(player, screen)
    screen = player.press(keys[rng.below(keys.size)])
  }
}
