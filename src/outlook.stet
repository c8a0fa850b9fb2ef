// Looks ahead by growing a copy of the vine. The copy keeps everything that the vine has now, and
// is then tended as the neighbor would. Leaving out the flowers to come would promise sugar that
// they'll need, and so lead the player to keep too many.
import ./market { Sale }
import ./neighbor
import ./part { Choice }
import ./season { Season, Sky }
import ./sugar { Sugar }
import ./vine { Vine }

// The weather is known for this week and the next.
const known_weeks = 2

// `supply` includes the store. `needs` has each part's need, by its position.
pub data Forecast { week: Size, supply: Sugar, needs: List<Sugar>, sale: Sale }

// Runs until today's flowers ripen, or the season ends.
pub fn forecasts(game: Season) -> List<Forecast> {
  var plant = copy game.plant, weeks = List<Forecast>()
  plant.keep_the_rest()
  for week in game.week..min(game.week + part.ripening_weeks, season.weeks + 1) {
    stored = plant.ledger.stored
    report =
      plant.pass_week(season.sun(week, expected_sky(game, week)), neighbor.flowers_per_cluster)
    weeks.push(Forecast {
      week,
      supply: stored + report.made.sum(),
      needs: report.needs,
      sale: market.sell(report.picked, week),
    })

    while plant.question() is some(at) {
      plant.decide(neighbor.rule_of_thumb(plant.parts[at], week + 1))
    }
  }

  weeks
}

pub fn total_sold(game: Season) -> Int { forecasts(game).sum(ahead => ahead.sale.sold) }

// How making this choice for the part at `at` would change the total.
pub fn change_in_sold(game: Season, at: Size, choice: Choice) -> Int {
  var trial = copy game
  trial.tend(at, choice)
  total_sold(trial) - total_sold(game)
}

fn expected_sky(game: Season, week: Size) -> Sky {
  if week < game.week + known_weeks { game.sky(week) } else { :fair }
}
