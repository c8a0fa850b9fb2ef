// The state of the interface.
import ./market { Sale }
import ./neighbor
import ./season { Season }

pub data App {
  game: Season,
  // What other vines earn over the whole of the same season.
  next_door: Sale,
  untended: Sale,
  // The picture's bottom row, if the player has looked away from the part that's being decided.
  scrolled_to: Int? = none,
  shows_help: Bool = false,
}

pub fn App.new(seed: u32) -> App {
  App {
    game: Season.new(seed),
    next_door: neighbor.takings(seed),
    untended: neighbor.untended_takings(seed),
  }
}
