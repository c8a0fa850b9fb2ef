// The state of the interface, and every way that it can change. The view can only read its fields.
import ./market { Sale }
import ./neighbor
import ./outlook
import ./part { Choice }
import ./season { Season }
import ./vine
import ./walk { Step }

pub type App {
  pub readonly game: Season,
  // What other vines earn over the whole of the same season.
  pub readonly next_door: Sale,
  pub readonly untended: Sale,
  // The position of the part that the player has walked to, during a walk.
  pub readonly walked_to: Size? = none,
  // The picture's bottom row, during a look away from the arrow.
  pub readonly scrolled_to: Int? = none,
  pub readonly shows_help: Bool = false,
  pub readonly asks_to_quit: Bool = false,
}
  // A look never outlasts the card that it began on.
  claim every method {
    if @scrolled_to is not none { has_same_card(old self, self) }
  }

spec fn has_same_card(before: App, after: App) -> Bool {
  after.game.week == before.game.week
    and after.arrow() == before.arrow()
    and after.walked_to == before.walked_to
}

pub fn App.new(seed: u32) -> App {
  App {
    game: Season.new(seed),
    next_door: neighbor.takings(seed),
    untended: neighbor.untended_takings(seed),
  }
}

// The position of the part that the arrow points at.
pub fn App.arrow(self) -> Size? { @walked_to else @game.plant.question() }

// Whether any part is waiting for a decision.
pub fn App.is_waiting(self) -> Bool { @game.plant.question() is not none }

pub fn App.open_help(edit self) { @shows_help = true }
pub fn App.close_help(edit self) { @shows_help = false }

pub fn App.ask_to_quit(edit self) { @asks_to_quit = true }
pub fn App.cancel_quit(edit self) { @asks_to_quit = false }

pub fn App.replay(edit self) { self = App.new(@game.seed) }
pub fn App.plant_new_vine(edit self) { self = App.new(@game.seed +% 1) }

// ---- Walks and looks
//
// A walk ends when the player stops it, keeps the rest or lets the week pass, or when keeping or
// pinching leaves no later part to go on to.
//
// A look ends whenever the arrow is placed: at each step of a walk, at a walk's end, when a
// question is settled and when the week passes. That's so even if it lands on the same part, since
// the player has asked to see that part.

pub fn App.look_at(edit self, bottom_row: Int) { @scrolled_to = bottom_row }

// Puts the arrow at this stop of a walk. With none, there's no walk, and the arrow is at the next
// question. Nothing else ends a walk or a look within a season.
fn App.place_arrow(edit self, stop: Size?) {
  @walked_to = stop
  @scrolled_to = none
}

// A step that leads nowhere changes nothing.
pub fn App.walk(edit self, step: Step) {
  // Looking changes nothing.
  claim identical(@game, old @game)

  at = walk.destination(@game.plant.parts, @walked_to, step) else return
  @place_arrow(at)
}

pub fn App.end_walk(edit self) {
  claim identical(@game, old @game)

  @place_arrow(none)
}

// Keeps every part that's waiting or, if none is, lets the week pass.
pub fn App.move_on(edit self) {
  if @is_waiting() { @game.keep_the_rest() } else { @game.pass_week() }
  @place_arrow(none)
}

// Keeps or cuts the part at the arrow. A walk then moves on, unless the part was thinned.
pub fn App.choose(edit self, choice: Choice) {
  claim if (old self).arrow() is some(at) {
    vine.is_tended(old @game.plant, at, choice, @game.plant)
  }

  // Tomatoes that are cut off earn nothing, and count as neither sold nor too small.
  claim @game.takings == old @game.takings

  // The outlook's total changes by just what the card promised.
  claim if (old self).arrow() is some(at) {
    if outlook.change_in_sold(old @game, at, choice) returns promised {
      if outlook.left_to_sell(old @game) returns was {
        if outlook.left_to_sell(@game) returns now { now == was + promised }
      }
    }
  }

  at = @arrow() else return
  before = copy @game.plant.parts
  @game.tend(at, choice)
  if @walked_to is none {
    // A cluster that's thinned is still the question.
    if not @game.plant.parts[at].is_undecided { @place_arrow(none) }
  } else if choice is not :thin {
    @place_arrow(walk.next_survivor(before, at, @game.plant.parts))
  }
}
