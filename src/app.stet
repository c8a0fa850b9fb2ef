// The state of the interface.
import ./market { Sale }
import ./neighbor
import ./outlook
import ./part { Choice }
import ./season { Season }
import ./vine
import ./walk { Step }

pub data App {
  game: Season,
  // What other vines earn over the whole of the same season.
  next_door: Sale,
  untended: Sale,
  // The position of the part that the player has walked to, during a walk.
  walked_to: Size? = none,
  // The picture's bottom row, if the player has looked away from the arrow.
  scrolled_to: Int? = none,
  shows_help: Bool = false,
  asks_to_quit: Bool = false,
}

pub fn App.new(seed: u32) -> App {
  App {
    game: Season.new(seed),
    next_door: neighbor.takings(seed),
    untended: neighbor.untended_takings(seed),
  }
}

// The position of the part that the arrow points at.
pub fn App.arrow(self) -> Size? { @walked_to else @game.plant.question() }

// A step that leads nowhere leaves the arrow where it is.
pub fn App.walk(edit self, step: Step) {
  // Looking changes nothing.
  claim identical(@game, old @game)

  at = walk.destination(@game.plant.parts, @walked_to, step) else return
  @walked_to = at
  @scrolled_to = none
}

pub fn App.end_walk(edit self) {
  claim identical(@game, old @game)

  @walked_to = none
}

// Keeps or cuts the part at the arrow. A walk then moves on, unless the part was thinned.
pub fn App.choose(edit self, choice: Choice) {
  claim if (old self).arrow() is some(at) {
    vine.is_tended(old @game.plant, at, choice, @game.plant)
  }

  // Tomatoes that are cut off earn nothing, and count as neither sold nor too small.
  claim @game.takings == old @game.takings

  // The outlook's total changes by just what the card promised.
  claim if (old self).arrow() is some(at) {
    if outlook.change_in_sold(old @game, at, choice) returns promised {
      if outlook.left_to_sell(old @game) returns was {
        if outlook.left_to_sell(@game) returns now { now == was + promised }
      }
    }
  }

  at = @arrow() else return
  before = copy @game.plant.parts
  @game.tend(at, choice)
  if @walked_to is not none and choice is not :thin {
    @walked_to = walk.next_survivor(before, at, @game.plant.parts)
  }
}
