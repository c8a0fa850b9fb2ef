import ./helpers { asked, wild_season }
import ./walk

test "it covers seven weeks, and stops with the season" {
  expect forecasts(wild_season(1, 1)).map(ahead => ahead.week) == [1, 2, 3, 4, 5, 6, 7]
  expect forecasts(wild_season(1, 25)).map(ahead => ahead.week) == [25, 26]
  expect forecasts(wild_season(1, 27)).is_empty()
}

// Plays on as the outlook assumes, and compares this many of its weeks with what happens.
fn check_forecasts(take game: Season, count: Size) {
  predicted = forecasts(game)
  game.keep_the_rest()
  for ahead in predicted[..count] {
    stored = game.plant.ledger.stored
    game.pass_week()
    news = game.last_week else panic("a week has passed")
    expect ahead.supply == stored + news.report.made.sum()
    expect ahead.needs == news.report.needs and ahead.sale == news.sale
    neighbor.prune(edit game)
  }
}

test "the first two weeks come true for a player who does as it assumes" {
  check_forecasts(wild_season(each(1, 2, 3), each(1..=25)), 2)
}

fn seed_with_fair_weeks(first: Size, last: Size) -> u32 {
  weeks = List.filled_by(last - first + 1, offset => first + offset)
  var seed: u32 = 0
  while weeks.any(week => Season.new(seed).sky(week) is not :fair) { seed += 1 }
  seed
}

test "the later weeks come true too, if they're fair" {
  week = each(1..=24)
  last = min(week + 6, 26)
  check_forecasts(wild_season(seed_with_fair_weeks(week + 2, last), week), last - week + 1)
}

test "it shows today's flowers drawing hardest four weeks from now" {
  var game = Season.new(1)
  game.tend(asked(game.plant), :keep)
  game.tend(asked(game.plant), :pinch)
  game.pass_week()
  game.tend(asked(game.plant), :keep)
  at = asked(game.plant)
  expect game.plant.parts[at].organ is :cluster(_)
  expect forecasts(game).max_by(ahead => ahead.needs[at])?.week == 6
}

test "it doesn't give away later weather" {
  expect expected_skies(Season.new(each(1, 2, 3)))[2..] == List.filled(24, Sky.fair)
}

// A slow model of README.md's words: what sells from now on, a week at a time.
fn sold_by_the_end(game: Season) -> Int {
  var plant = copy game.plant, sold = 0
  for week in game.week..=26 {
    while plant.question() is some(at) {
      is_on_it_now = week == game.week
      choice = if is_on_it_now { :keep } else { neighbor.rule_of_thumb(plant.parts[at], week) }
      plant.tend(at, choice)
    }

    sky = if week <= game.week + 1 { game.sky(week) } else { :fair }
    sold += plant.pass_week(season.sun(week, sky), flowers: 3).picked.count(size => size == 100)
  }

  sold
}

test "what's left to sell runs from this week through week 26" {
  game = wild_season(each(1, 2, 3), each(1..=27))
  expect left_to_sell(game) == sold_by_the_end(game)
}

test "a cut's figure is how many more would sell by the end with it than without" {
  game = wild_season(each(1, 3), each(1, 4, 8, 19, 20, 26))
  without = sold_by_the_end(game)
  for at in walk.route(game.plant.parts) {
    for cut in [Choice.thin, :pinch] {
      var pruned = copy game
      pruned.tend(at, cut)
      expect change_in_sold(game, at, cut) == sold_by_the_end(pruned) - without
    }
  }
}

test "topping a young vine shows as a loss" {
  expect change_in_sold(wild_season(each(1, 2, 3), each(1..=8)), part.main_stem, :pinch) < 0
}

test "what's left to sell comes true, if the later weeks are fair" {
  week = each(17..=26)
  var game = wild_season(seed_with_fair_weeks(min(week + 2, 26), 26), week)
  promised = game.takings.sold + left_to_sell(game)
  game.keep_the_rest()
  while not game.is_over() {
    game.pass_week()
    neighbor.prune(edit game)
  }

  expect game.takings.sold == promised
}

test "a cut with a plus can earn less, on the figure's own assumptions" {
  game = wild_season(9, 12)
  var topped = copy game
  topped.tend(part.main_stem, :pinch)
  cents = [game, topped].map(
    one => grow_on(one.plant, one.week, expected_skies(one)).sum(ahead => ahead.sale.cents)
  )
  expect change_in_sold(game, part.main_stem, :pinch) == 2 and cents[1] - cents[0] == -188
}
