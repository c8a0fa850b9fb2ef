// Helpers that the tests of several modules share.
import ./part { Part }
import ./season { Season }
import ./vine { Report, Vine }

// The position of the part that the vine is asking about.
pub fn asked(plant: Vine) -> Size { plant.question() else panic("a part is waiting") }

// A part's initial and height, such as "L7" for a leaf.
pub fn short_name(one: Part) -> Text {
  initial = match one.organ {
    :leaf(_) => "L"
    :shoot(_) => "S"
    :cluster(_) => "C"
    :removed => "x"
  }

  "{initial}{one.place.height}"
}

// ---- An unpruned season, with its seed's weather and flowers

// The game a week later, if everything is kept.
pub fn a_week_on(take game: Season) -> Season {
  game.keep_the_rest()
  game.pass_week()
  game
}

pub fn wild_season(seed: u32, week: Size) -> Season {
  var game = Season.new(seed)
  for _ in 1..week { game = a_week_on(game) }
  game
}

// ---- An unpruned vine, with the same sun and flowers each week

pub fn grow_wild(
  edit plant: Vine,
  weeks: Size,
  flowers: Size = 2,
  sun: Size = 100,
) -> List<Report> {
  List.filled_by(weeks, _ => {
    plant.keep_the_rest()
    plant.pass_week(sun, flowers)
  })
}

pub fn wild_vine(weeks: Size, flowers: Size = 2) -> Vine {
  var plant = Vine.new()
  _ = grow_wild(edit plant, weeks, flowers)
  plant
}
