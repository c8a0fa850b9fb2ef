import ./helpers { a_week_on, asked, wild_season }
import ./neighbor
import ./sugar { Sugar }

test "the sun follows the calendar and the sky" {
  expect [1, 14, 26].map(week => sun(week, :fair)) == [60, 100, 66]
  expect Sky.all.map(sky => sun(14, sky)) == [120, 100, 80]
}

test "the days lengthen until midsummer, and shorten at the same pace" {
  week = each(2..=14)
  expect sun(week - 1, :fair) <= sun(week, :fair)
  expect sun(28 - week, :fair) == sun(week, :fair)
}

test "a week waits for its decisions" {
  var game = Season.new(1)
  game.tend(asked(game.plant), :keep)
  game.pass_week()
  expect game.week == 1
  game.tend(asked(game.plant), :keep)
  game.pass_week()
  expect game.week == 2
}

test "the season ends after 26 weeks, with nothing left to decide" {
  var game = wild_season(1, 26)
  expect not game.is_over()
  game = a_week_on(game)
  expect game.is_over() and game.plant.question() is none
  expect a_week_on(game) == game
}

test "every sky and every size of cluster turns up" {
  draws = List.filled_by(200, week => luck(7, week))
  expect Set.of(draws.map(draw => draw.flowers)).keys().sorted() == [4, 5, 6, 7]
  expect Sky.all.all(sky => draws.any(draw => draw.sky == sky))
}

test "different seeds bring different luck" {
  expect List.filled_by(weeks, week => luck(1, week))
    != List.filled_by(weeks, week => luck(2, week))
}

test "a full-size tomato earns nothing if its cluster isn't ripe when the season ends" {
  var game = Season.new(1), picked = List<Sugar>()
  while not game.is_over() {
    while game.plant.question() is some(at) {
      subject = game.plant.parts[at]
      is_just_too_late = subject.organ is :cluster(_) and game.week == 21
      to_one_flower = if subject.can_thin() { Choice.thin } else { :keep }
      game.tend(
        at,
        if is_just_too_late { to_one_flower } else { neighbor.rule_of_thumb(subject, game.week) },
      )
    }

    game.pass_week()
    if game.last_week is some(news) { picked.extend(news.report.picked) }
  }

  expect game.plant.parts.any(left => left.organ is :cluster(cluster) and cluster.tomatoes.has(100))
  expect game.takings.sold == picked.count(size => size == 100)
}
