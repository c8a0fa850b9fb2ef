// Looks ahead by growing a copy of the vine. The copy keeps everything that the vine has now, and
// is then tended as the neighbor would. Leaving out the flowers to come would promise sugar that
// they'll need, and so lead the player to keep too many.
import ./market { Sale }
import ./neighbor
import ./part { Choice }
import ./season { Season, Sky }
import ./sugar { Sugar }
import ./vine { Vine }

// The weather is known for this week and the next.
const known_weeks = 2

// The outlook has a row for each week until today's flowers ripen.
pub const weeks_shown = part.ripening_weeks

// `supply` includes the store. `needs` has each part's need, by its position.
pub data Forecast { week: Size, supply: Sugar, needs: List<Sugar>, sale: Sale }

// The outlook's rows. There are fewer than `weeks_shown` if the season ends first.
pub fn forecasts(game: Season) -> List<Forecast> {
  grow_on(game.plant, game.week, expected_skies(game).first_items(weeks_shown))
}

// How many tomatoes should sell from this week through the season's last.
pub fn left_to_sell(game: Season) -> Int {
  grow_on(game.plant, game.week, expected_skies(game)).sum(ahead => ahead.sale.sold)
}

// How making this choice for the part at `at` would change what's left to sell.
pub fn change_in_sold(game: Season, at: Size, choice: Choice) -> Int {
  var trial = copy game
  trial.tend(at, choice)
  left_to_sell(trial) - left_to_sell(game)
}

// The player is shown the week, the vine, this week's sky and, if the season has one, next week's.
// The seeds may differ, and so may all the weather and flowers that are still to come.
spec fn look_alike(game: Season, other: Season) -> Bool {
  other.week == game.week
    and identical(other.plant, game.plant)
    and other.sky(game.week) == game.sky(game.week)
    and if game.week < season.weeks { other.sky(game.week + 1) == game.sky(game.week + 1) }
}

// A cut's figure never draws on weather or flowers that the player hasn't been shown.
pub proof fn figure_gives_nothing_away(game: Season, other: Season, at: Size, choice: Choice) {
  require look_alike(game, other)
  claim if change_in_sold(game, at, choice) returns figure {
    if change_in_sold(other, at, choice) returns same { same == figure }
  }
}

// Nor does the outlook's total.
pub proof fn total_gives_nothing_away(game: Season, other: Season) {
  require look_alike(game, other)
  claim if left_to_sell(game) returns total {
    if left_to_sell(other) returns same { same == total }
  }
}

// Grows the vine for a week under each sky. It isn't given the seed, which would tell it what's
// really to come.
fn grow_on(take plant: Vine, first_week: Size, skies: [Sky]) -> List<Forecast> {
  var weeks = List<Forecast>()
  plant.keep_the_rest()
  for offset, sky in skies {
    (week, stored) = (first_week + offset, plant.ledger.stored)
    report = plant.pass_week(season.sun(week, sky), neighbor.flowers_per_cluster)
    weeks.push(Forecast {
      week,
      supply: stored + report.made.sum(),
      needs: report.needs,
      sale: market.sell(report.picked, week),
    })

    while plant.question() is some(at) {
      plant.tend(at, neighbor.rule_of_thumb(plant.parts[at], week + 1))
    }
  }

  weeks
}

// The sky for each week that's left.
fn expected_skies(game: Season) -> List<Sky> {
  claim game.week + result.size - 1 == 26
  claim every offset, sky in result {
    sky == if offset <= 1 { game.sky(game.week + offset) } else { :fair }
  }

  List.filled_by(season.weeks_left(game.week), offset => {
    if offset < known_weeks { game.sky(game.week + offset) } else { :fair }
  })
}
