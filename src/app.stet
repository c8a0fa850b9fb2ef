// The state of the interface.
import ./market { Sale }
import ./neighbor
import ./season { Season }

// `next_door` and `untended` are what other vines earn over the whole of the same season.
pub data App { game: Season, next_door: Sale, untended: Sale }

pub fn App.new(seed: u32) -> App {
  App {
    game: Season.new(seed),
    next_door: neighbor.takings(seed),
    untended: neighbor.untended_takings(seed),
  }
}
