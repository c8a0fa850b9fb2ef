// Finds out what really happens to a part, by growing a copy of the game. The cards are tested
// against this, so it mustn't call the code that works out what they say.
import /src/light
import /src/market
import /src/part { Part }
import /src/season { Season }
import /src/vine { Report }
import /src/words
import /src/helpers { a_week_on, grow_wild }

// Under this sun, sugar never runs short.
const ample_sun = 100_000

pub fn last_report(game: Season) -> Report {
  game.last_week?.report else panic("a week has passed")
}

// Plays on until the cluster at `at` is picked. It's none if the season ends first.
pub fn week_picked(take game: Season, at: Size) -> Int? {
  while not game.is_over() {
    game = a_week_on(game)
    if game.plant.parts[at].organ is :removed { return game.week - 1 }
  }

  none
}

// How much more the other parts really make this week, if the one at `at` is pinched first.
pub fn gain_without(game: Season, at: Size) -> Int {
  var pruned = copy game
  pruned.tend(at, :pinch)
  made = last_report(a_week_on(game)).made
  last_report(a_week_on(pruned)).made.sum() - (made.sum() - made[at])
}

// What the side shoot at `at` puts out from this week through `last_week`, if all is kept and sugar
// never runs short.
pub fn borne_at_best(game: Season, at: Size, last_week: Size = season.weeks) -> List<Part> {
  var plant = copy game.plant
  _ = grow_wild(edit plant, weeks: last_week - game.week + 1, flowers: 4, sun: ample_sun)
  base = plant.parts[at].place
  plant.parts[game.plant.parts.size..].filter(
    one => one.place.lane == base.lane and 1 <= one.place.height - base.height <= 4
  )
}

// What the part at `at` draws in each week that's left, if all is kept and sugar never runs short.
pub fn meals_at_best(game: Season, at: Size) -> List<Int> {
  var plant = copy game.plant
  reports = grow_wild(edit plant, weeks: season.weeks - game.week + 1, flowers: 4, sun: ample_sun)
  reports.map(report => Int(report.meal.shares[at]))
}

// What a walking card should say of the part at `at`, going by what happens to the vine.
pub fn true_facts(game: Season, at: Size) -> Text {
  parts = game.plant.parts
  match parts[at].organ {
    :leaf(_) => "It's {parts[at].age.with_noun("week", "weeks")} old, and gets "
      + "{light.percent_at(parts, parts[at].place)}% of the light. This week it makes "
      + "{last_report(a_week_on(game)).made[at]} sugar. Its shade costs {gain_without(game, at)}."
    :shoot(_) if at == part.main_stem => "the main stem would never bear anything new again."
    :shoot(_) => {
      var pruned = copy game
      pruned.tend(at, :pinch)
      (before, after) = (leaves_and_tomatoes(parts), leaves_and_tomatoes(pruned.plant.parts))
      "It carries {(before.0 - after.0).with_noun("leaf", "leaves")} and "
        + "{(before.1 - after.1).with_noun("tomato", "tomatoes")}, which would go with it."
    }
    :cluster(
      cluster
    ) => "It's at {cluster.tomatoes.map(size => "{size}%").join(", ")} of full size. "
      + if week_picked(game, at) is some(week) {
        "It's picked in week {week} at {words.dollars(market.price(week))}."
      } else {
        "It can't ripen"
      }
    :removed => panic("the arrow is at a removed part")
  }
}

fn leaves_and_tomatoes(parts: [Part]) -> (Int, Int) {
  tomatoes =
    parts.sum(one => if one.organ is :cluster(cluster) { cluster.tomatoes.size } else { 0 })
  (parts.count(one => one.organ is :leaf(_)), tomatoes)
}
