// What the screen says of the season as a whole.
import /src/market { Sale }
import /src/neighbor
import /src/season
import /src/words
import /src/helpers { a_week_on }
import ./player { Player, key_to, play_at_random, wild }
import ./reading { box_text }
import ./truth { last_report }

// ---- The heading, the news and the accounts

test "the heading shows the weather, and counts only the tomatoes that sold" {
  var sold = 0, too_small = 0, cents = 0
  play_at_random(each(1, 2, 3), (game, screen) => {
    top_line = screen.lines()[0]
    expect top_line.ends_with(" {sold} sold  {words.dollars(cents)}")
    if game.is_over() { return }

    next_sky = if game.week < 26 { ", then {game.sky(game.week + 1).name}" } else { "" }
    expect top_line.contains("Week {game.week} of 26: {game.sky(game.week).name}{next_sky}  ")

    // The next key lets the week pass.
    if game.plant.question() is none {
      for size in last_report(a_week_on(game)).picked {
        if size < 100 {
          too_small += 1
        } else {
          sold += 1
          cents += market.price(game.week)
        }
      }
    }
  })

  expect sold > 0 and too_small > 0
}

test "the news says how short the week was, or what the roots took" {
  play_at_random(each(1, 2, 3), (game, screen) => {
    if game.week == 1 { return }

    report = last_report(game)
    summary = if report.meal.to_roots > 0 {
      "{report.meal.to_roots} spare sugar went to the roots."
    } else if report.meal.shares == report.needs {
      "enough sugar for all."
    } else {
      "only {100 * report.meal.shares.sum() / report.needs.sum()}% of needs met."
    }

    expect screen.contains("\nWeek {game.week - 1}: {summary}")
  })
}

test "the screen reports the sugar and the harvest that the vine really had" {
  var player = Player(seed: 3)
  for _ in 0..season.weeks {
    screen = player.press(wild(1)).replace(",", "")
    ledger = player.state.game.plant.ledger
    expect screen.contains("{ledger.made} made = {ledger.used} used + {ledger.stored} stored")

    news = player.state.game.last_week else panic("a week has passed")
    sale = news.sale
    expect screen.contains("of needs met") == (news.report.meal.shares != news.report.needs)
    expect screen.contains("Sold {sale.sold} for {words.dollars(sale.cents)}") == (sale.sold > 0)
    expect screen.contains(" {sale.too_small} too small.") == (sale.too_small > 0)
  }

  expect player.state.game.takings.sold > 0 and player.state.game.takings.too_small > 0
}

// ---- The result

test "the result compares the crop with others grown in the same weather" {
  screen = Player(seed: 1, week: 27).screen()
  expect screen.contains("You earned $0.00") and screen.contains("An untended vine earned $0.00")
  expect screen.contains("Your neighbor earned $31.68") and screen.contains("always next year")
}

test "the result keeps the three crops apart" {
  seed = u32(each(1, 2, 3))
  play_at_random(seed, (game, screen) => {
    if not game.is_over() { return }

    crops: [(Str, Sale); 3] = [
      ("You", game.takings),
      ("Your neighbor", neighbor.takings(seed)),
      ("An untended vine", neighbor.untended_takings(seed)),
    ]

    for (who, sale) in crops {
      expect box_text(screen).contains(
        "{who} earned {words.dollars(sale.cents)} {sale.sold} sold, {sale.too_small} too small"
      )
    }

    expect box_text(screen).count("●") == game.takings.sold
  })
}

test "the figures leave the crops as they were" {
  said = box_text(Player(seed: 3, week: 27).screen())
  expect said.contains("You earned $8.36 11 sold, 73 too small")
  expect said.contains("Your neighbor earned $29.28 51 sold")
}

test "a player who does just as the neighbor does has a dead heat" {
  var player = Player(seed: 1)
  while not player.state.game.is_over() {
    game = player.state.game
    key = if game.plant.question() is some(at) {
      key_to(neighbor.rule_of_thumb(game.plant.parts[at], game.week))
    } else {
      " "
    }

    _ = player.press(key)
  }

  expect player.screen().contains("A dead heat")
}
