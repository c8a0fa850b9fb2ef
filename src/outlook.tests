fn wild_until(seed: u32, week: Size) -> Season {
  var game = Season.new(seed)
  while game.week < week {
    game.keep_the_rest()
    game.pass_week()
  }

  game
}

test "it covers seven weeks, and stops with the season" {
  expect forecasts(wild_until(1, 1)).map(ahead => ahead.week) == [1, 2, 3, 4, 5, 6, 7]
  expect forecasts(wild_until(1, 25)).map(ahead => ahead.week) == [25, 26]
  expect forecasts(wild_until(1, 27)).is_empty()
}

// Plays on as the outlook assumes, and compares this many of its weeks with what happens.
fn check_forecasts(take game: Season, count: Size) {
  predicted = forecasts(game)
  game.keep_the_rest()
  for ahead in predicted[..count] {
    stored = game.plant.ledger.stored
    game.pass_week()
    news = game.last_week else panic("a week has passed")
    expect ahead.supply == stored + news.report.made.sum()
    expect ahead.needs == news.report.needs and ahead.sale == news.sale
    while game.plant.question() is some(at) {
      game.decide(neighbor.rule_of_thumb(game.plant.parts[at], game.week))
    }
  }
}

test "the first two weeks come true for a player who does as it assumes" {
  check_forecasts(wild_until(each(1, 2, 3), each(1..=25)), 2)
}

fn seed_with_fair_weeks(first: Size, last: Size) -> u32 {
  weeks = List.filled_by(last - first + 1, offset => first + offset)
  var seed: u32 = 0
  while weeks.any(week => Season.new(seed).sky(week) is not :fair) { seed += 1 }
  seed
}

test "the later weeks come true too, if they're fair" {
  week = each(1..=24)
  last = min(week + 6, 26)
  check_forecasts(wild_until(seed_with_fair_weeks(week + 2, last), week), last - week + 1)
}

test "it shows today's flowers drawing hardest four weeks from now" {
  var game = Season.new(1)
  game.decide(:keep)
  game.decide(:pinch)
  game.pass_week()
  game.decide(:keep)
  at = game.plant.question() else panic("the cluster is still waiting")
  expect game.plant.parts[at].organ is :cluster(_)
  expect forecasts(game).max_by(ahead => ahead.needs[at])?.week == 6
}

test "it doesn't give away later weather" {
  expect expected_sky(Season.new(each(1, 2, 3)), each(3..=7)) == :fair
}
