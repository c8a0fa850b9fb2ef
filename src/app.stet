// The state of the interface.
import ./season { Season }

pub data App { game: Season }

pub fn App.new(seed: u32) -> App { App { game: Season.new(seed) } }

pub fn App.start_next_season(edit self) { @game = Season.new(@game.seed +% 1) }
