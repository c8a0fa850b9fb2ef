import random
import ./neighbor
import ./walk
import ./view_tests/player { Player, down, escape, key_to, left, play_at_random, right, up, wild }
import ./view_tests/reading { box_text, harvests, pot_base, pot_rim, promise, shown_total }
import ./view_tests/truth { a_week_on, last_report }

test "each kind of part comes up in turn" {
  expect Player(seed: 1).screen().contains("A new leaf")
  expect Player(seed: 1).press("k").contains("A side shoot")
  expect Player(seed: 1).press("kp").contains("Nothing more to decide")
  expect Player(seed: 1).press("kp k").contains("A cluster of")
  expect Player(seed: 1, week: 6).screen().contains("An aging leaf")
}

test "space does nothing while a decision is waiting" {
  expect Player(seed: 1).press("k ").contains("Week 1 of 26")
  expect Player(seed: 1).press("kk ").contains("Week 2 of 26")
}

test "a cluster's last flower can't be thinned" {
  screen = Player(seed: 1).press("kp k" + "t".repeat(9))
  expect screen.contains("A cluster of 1 flower ") and not screen.contains("t thin")
}

test "n plants a new vine only once the season is over" {
  expect Player(seed: 1, week: 4).press("n").contains("Week 4 of 26")
  expect Player(seed: 1, week: 27).screen().contains("The season is over")
  expect Player(seed: 1, week: 27).press("n").contains("Week 1 of 26")
}

test "the result compares the crop with others grown in the same weather" {
  screen = Player(seed: 1, week: 27).screen()
  expect screen.contains("You earned $0.00") and screen.contains("An untended vine earned $0.00")
  expect screen.contains("Your neighbor earned $31.68") and screen.contains("always next year")
}

test "r replays the same season, and n doesn't" {
  expect Player(seed: 1, week: 27).press("r" + wild(26)) == Player(seed: 1, week: 27).screen()
  expect Player(seed: 1, week: 27).press("n" + wild(26)).contains("The seed was 2.")
}

test "a vine that's pinched bare still sees the season out" {
  expect Player(seed: 1).press("pppppp ".repeat(26)).contains("You earned $0.00")
}

test "the arrows look along the vine, until the next decision" {
  expect not Player(seed: 1, week: 21).screen().contains(pot_base)
  expect Player(seed: 1, week: 21).press(down.repeat(30)).contains(pot_base)
  expect not Player(seed: 1, week: 21).press(down.repeat(30) + up).contains(pot_base)
  expect Player(seed: 1, week: 21).press(down.repeat(30) + wild(1))
    == Player(seed: 1, week: 22).screen()
}

test "the screen reports the sugar and the harvest that the vine really had" {
  var player = Player(seed: 3)
  for _ in 0..season.weeks {
    screen = player.press(wild(1)).replace(",", "")
    ledger = player.state.game.plant.ledger
    expect screen.contains("{ledger.made} made = {ledger.used} used + {ledger.stored} stored")

    news = player.state.game.last_week else panic("a week has passed")
    sale = news.sale
    expect screen.contains("of needs met") == (news.report.meal.shares != news.report.needs)
    expect screen.contains("Sold {sale.sold} for {words.dollars(sale.cents)}") == (sale.sold > 0)
    expect screen.contains(" {sale.too_small} too small.") == (sale.too_small > 0)
  }

  expect player.state.game.takings.sold > 0 and player.state.game.takings.too_small > 0
}

// ---- What the screen says, against what really happens

test "the heading shows the weather, and counts only the tomatoes that sold" {
  var sold = 0, too_small = 0, cents = 0
  play_at_random(each(1, 2, 3), (game, screen) => {
    top_line = screen.lines()[0]
    expect top_line.ends_with(" {sold} sold  {words.dollars(cents)}")
    if game.is_over() { return }

    next_sky = if game.week < 26 { ", then {game.sky(game.week + 1).name}" } else { "" }
    expect top_line.contains("Week {game.week} of 26: {game.sky(game.week).name}{next_sky}  ")

    // The next key lets the week pass.
    if game.plant.question() is none {
      for size in last_report(a_week_on(game)).picked {
        if size < 100 {
          too_small += 1
        } else {
          sold += 1
          cents += market.price(game.week)
        }
      }
    }
  })

  expect sold > 0 and too_small > 0
}

test "the news says how short the week was, or what the roots took" {
  play_at_random(each(1, 2, 3), (game, screen) => {
    if game.week == 1 { return }

    report = last_report(game)
    summary = if report.meal.to_roots > 0 {
      "{report.meal.to_roots} spare sugar went to the roots."
    } else if report.meal.shares == report.needs {
      "enough sugar for all."
    } else {
      "only {100 * report.meal.shares.sum() / report.needs.sum()}% of needs met."
    }

    expect screen.contains("\nWeek {game.week - 1}: {summary}")
  })
}

test "the outlook's rows are the forecasts for the vine as it is now" {
  play_at_random(each(1, 2, 3), (game, screen) => {
    for offset, ahead in outlook.forecasts(game) {
      row = screen.lines()[12 + offset].split_text("│").list()[1].words().list()
      picked = ahead.sale.sold + ahead.sale.too_small
      harvest = if picked > 0 { " {ahead.sale.sold}/{picked}" } else { "" }
      expect row[0] == "{game.week + offset}"
      expect row[2..].join(" ") == "{ahead.supply - ahead.needs.sum()}{harvest}"
    }
  })
}

test "the outlook's title has what's left to sell, and the rows add up to it in the last weeks" {
  play_at_random(each(1, 2, 3), (game, screen) => {
    if game.is_over() { return }

    total = outlook.left_to_sell(game)
    expect screen.contains("╭ Outlook: {total} to sell by week 26 ─")
    if game.week >= 20 {
      expect harvests(screen).filter_map(week => week.cut('/').0.to_int()).sum() == total
    }
  })
}

// Makes a cut by its key, and compares what the card promised with what the outlook then shows.
fn check_promise(edit player: Player, cut: Choice) {
  (before, game) = (player.screen(), copy player.state.game)
  after = player.press(key_to(cut))
  if promise(before, cut) is some(change) {
    expect shown_total(after) == shown_total(before) + change
    expect player.state.game != game
  } else {
    expect player.state.game == game
  }
}

test "the change that a question promises is what the outlook then shows" {
  seed = u32(each(1, 2, 3))
  var player = Player(seed), rng = random.new(seed)
  for _ in 0..season.weeks {
    _ = player.press("k".repeat(rng.below(4)))
    check_promise(edit player, if rng.below(3) == 0 { :pinch } else { :thin })
    _ = player.press(wild(1))
  }
}

test "a player who does just as the neighbor does has a dead heat" {
  var player = Player(seed: 1)
  while not player.state.game.is_over() {
    game = player.state.game
    key = if game.plant.question() is some(at) {
      key_to(neighbor.rule_of_thumb(game.plant.parts[at], game.week))
    } else {
      " "
    }

    _ = player.press(key)
  }

  expect player.screen().contains("A dead heat")
}

test "the result keeps the three crops apart" {
  seed = u32(each(1, 2, 3))
  play_at_random(seed, (game, screen) => {
    if not game.is_over() { return }

    crops: [(Str, Sale); 3] = [
      ("You", game.takings),
      ("Your neighbor", neighbor.takings(seed)),
      ("An untended vine", neighbor.untended_takings(seed)),
    ]

    for (who, sale) in crops {
      expect box_text(screen).contains(
        "{who} earned {words.dollars(sale.cents)} {sale.sold} sold, {sale.too_small} too small"
      )
    }

    expect box_text(screen).count("●") == game.takings.sold
  })
}

test "each key does what README.md says, and nothing more" (seed: u32) {
  var player = Player(seed, size: (60, 14))
  var model = Season.new(seed), rng = random.new(seed)
  keys = "kkttp\r  rnx".char_list()
  while not model.is_over() {
    key = keys[rng.below(keys.size)]
    match key {
      'k' => model.decide(:keep)
      't' => model.decide(:thin)
      'p' => model.decide(:pinch)
      '\r' => model.keep_the_rest()
      ' ' => model.pass_week()
      else => {}
    }

    _ = player.press("{key}")
    expect player.state.game == model
  }
}

// ---- Walking

test "a walk visits the seedling's five parts, and Escape brings back the first screen" {
  var player = Player(seed: 3)
  first = player.screen()
  expect player.press("c") == first

  screens = List.filled_by(5, _ => player.press(right))
  for stop, name in ["a leaf", "a leaf", "a leaf", "a side shoot", "the tip"] {
    expect screens[stop].contains("Walking: {name} ")
    expect screens[stop].contains(if stop is 2 | 3 { "It's waiting." } else { "Not waiting." })
  }

  expect box_text(screens[1]).starts_with(
    "Needs 12 this week. Not waiting. It's 2 weeks old, and gets 91% of the light. "
      + "This week it makes 65 sugar. Its shade costs 18."
  )

  for key in [right, "c", " "] { expect player.press(key) == screens[4] }
  expect player.press(left.repeat(9)) == screens[0]
  expect player.press(escape) == first
}

test "Enter and Space end a walk, but only when they have something to do" {
  var player = Player(seed: 1)
  expect player.press(right + "\r") == Player(seed: 1).press("\r")
  walking = player.press(right)
  expect player.press("\r") == walking
  expect player.press(" ") == Player(seed: 1, week: 2).screen()
}

test "there's no walk once the season is over" {
  expect Player(seed: 1, week: 27).press(each(right, left, "c"))
    == Player(seed: 1, week: 27).screen()
}

test "the picture follows the arrow, even after a look elsewhere" {
  at_the_foot = Player(seed: 1, week: 21).press(right)
  expect at_the_foot.contains(pot_rim)
  expect not Player(seed: 1, week: 21).press(left).contains(pot_rim)
  expect Player(seed: 1, week: 21).press(right + up) != at_the_foot
  expect Player(seed: 1, week: 21).press(right + right + up + left) == at_the_foot
}

test "the outlook's \"this\" is the part at the arrow" {
  // The second cluster needs 152 of about 800 sugar that fill a bar, and is picked in the third
  // week.
  var player = Player(seed: 3, week: 8)
  rows = player.press("\rcc").lines()[12..19]
  expect rows[0].count("▓") == 4
  expect rows.map(row => row.contains("▓")) == [true, true, true, false, false, false, false]
}

test "a season with walks but no cuts goes just as one without" {
  seed = u32(each(1, 2, 3))
  var walker = Player(seed), stayer = Player(seed), rng = random.new(seed)
  while not stayer.state.game.is_over() {
    for _ in 0..rng.below(4) { _ = walker.press([right, left, "c"][rng.below(3)]) }
    expect walker.press(escape) == stayer.screen()
    key = ["k", "t", "p", "\r", " ", " "][rng.below(6)]
    expect walker.press(key) == stayer.press(key) and walker.state == stayer.state
  }
}

// ---- Cutting on a walk

test "a swelling cluster can be thinned, and the arrow stays" {
  var player = Player(seed: 3, week: 8)
  before = player.press("\rcc")
  expect before.lines()[12].contains(" 117 ")
  expect harvests(before).join(" ") == "6/6 - 2/5 1/4 1/5 3/6 3/4"
  expect box_text(before)
    == "Needs 152 this week. Not waiting. It's at 47%, 43%, 43%, 42%, 41% of full size. "
      + "It's picked in week 10 at $0.72. "
      + "k keep it, and walk on t thin to 4 +5 sold p pinch it all off +9 sold"

  after = player.press("t")
  expect box_text(after).contains("Not waiting. It's at 47%, 43%, 43%, 42% of full size.")
  expect harvests(after).join(" ") == "6/6 - 3/4 2/4 2/5 4/6 4/4"

  next_week = player.press(" ")
  expect next_week.contains("2,966 made = 2,820 used + 146 stored")
  expect next_week.contains("Sold 6 for $4.80.")
}

test "tomatoes that are cut off are neither sold nor too small" {
  var player = Player(seed: 3, week: 8)
  screen = player.press("\rc")
  expect box_text(screen).contains("100%, 100%, 99%, 98%, 94%, 92% of full size")
  expect promise(screen, :pinch) == -5
  expect player.press("cccccc") == screen
  expect player.press("p ").contains("2,966 made = 2,832 used + 134 stored")
  expect player.state.game.takings == Sale {}
}

test "a finished side shoot goes with everything on it" {
  var player = Player(seed: 3, week: 8)
  screen = player.press("\r" + right.repeat(4))
  expect box_text(screen)
    .starts_with("Needs 0 this week. Not waiting. It carries 3 leaves and 4 tomatoes")
  expect promise(screen, :thin) is none and promise(screen, :pinch) == 1
  expect walk.route(player.state.game.plant.parts).size == 24

  // Nothing else reaches the picture's last ten columns.
  after = player.press("p")
  expect after.lines()[1..21].all(line => line.char_list()[31..41].all(char => char == ' '))
  expect walk.route(player.state.game.plant.parts).size == 19
  expect player.press(" ").contains("2,810 made = 2,725 used + 85 stored")
}

test "pinching the tip tops the vine, and ends the walk" {
  var player = Player(seed: 3, week: 8)
  screen = player.press("\r" + left)
  expect screen.contains("Walking: the tip") and player.press("t") == screen
  expect promise(screen, :thin) is none and promise(screen, :pinch) == -16
  topped = player.press("p")
  expect topped.contains("Nothing more to decide") and topped.contains("╳")

  on_the_stem = player.state.game.plant.parts.count(one => one.parent == part.main_stem)
  expect player.press(" ").contains("2,966 made = 2,809 used + 157 stored")
  for title in ["An aging leaf", "A new leaf", "A new leaf", "Nothing more to decide"] {
    expect player.screen().contains(title)
    _ = player.press("k")
  }

  expect player.press(wild(18)).contains("The season is over")
  expect player.state.game.plant.parts.count(one => one.parent == part.main_stem) == on_the_stem
}

test "a growing side shoot takes its waiting leaf with it" {
  var player = Player(seed: 3, week: 4)
  screen = player.press(right.repeat(4))
  expect box_text(screen).contains("It carries 2 leaves") and promise(screen, :pinch) == -12
  expect player.press("p" + escape).contains("A new leaf")
  expect player.press("k").contains("A cluster of")
  expect player.press("k ").contains("761 made = 643 used + 118 stored")
}

test "a growing side shoot that's thinned stops where it is" {
  var player = Player(seed: 3, week: 4)
  screen = player.press(right.repeat(4) + "t")
  shoot = player.state.walked_to else panic("the arrow stays")
  expect screen.contains("Needs 0 this week") and promise(screen, :thin) is none
  expect player.state.game.plant.parts.count(one => one.is_undecided) == 3
  expect player.press("\r ").contains("835 made = 670 used + 165 stored")

  _ = player.press(wild(22))
  borne = player.state.game.plant.parts.filter(one => one.parent == shoot)
  expect borne.size == 2 and borne.all(one => one.organ is :leaf(_))
}

test "on a waiting part, a key answers its question" {
  key = each("k", "t", "p")
  expect Player(seed: 1).press(right.repeat(3) + key + escape) == Player(seed: 1).press(key)
  expect Player(seed: 1).press(right.repeat(4) + key + escape).contains("A new leaf")
  expect Player(seed: 1).press("kp k" + "c" + key + escape) == Player(seed: 1).press("kp k" + key)
}

test "on any other part, k just walks on" {
  expect Player(seed: 1).press(right + "k") == Player(seed: 1).press(right + right)
  expect Player(seed: 1).press(left + "k") == Player(seed: 1).screen()
}

test "a vine that's topped and bare has no walk, and still sees the season out" {
  var player = Player(seed: 3)
  bare = player.press(right + "ppppp")
  expect bare.contains("Nothing more to decide") and bare.contains("Outlook")
  for key in [right, left, "c"] { expect player.press(key) == bare }
  expect player.press(" ".repeat(26)).contains("You earned $0.00")
}

test "the change that a walking card promises is what the outlook then shows" {
  seed = u32(each(1, 2, 3))
  var player = Player(seed), rng = random.new(seed)
  for _ in 0..season.weeks {
    _ = player.press([right, right, "c", "c", left][rng.below(5)].repeat(rng.between(1, 8)))
    check_promise(edit player, if rng.below(3) == 0 { :pinch } else { :thin })
    _ = player.press(wild(1))
  }
}

// ---- A cut's figure counts to the end of the season

test "a new leaf's question in week 8 has a figure for each cut" {
  screen = Player(seed: 3, week: 8).screen()
  expect screen.contains("A new leaf") and box_text(screen).contains("will shade 13 leaves")
  expect box_text(screen).ends_with("t thin it to half its size +0 sold p pinch it off +5 sold")
}

test "a cluster of seven in week 12 has room for a figure of two digits" {
  screen = Player(seed: 3, week: 12).press("cccc")
  said = box_text(screen)
  expect said.contains("It's at 19%, 17%, 16%, ") and said.count("%") == 7
  expect said.ends_with("t thin to 6 +1 sold p pinch it all off +13 sold")
  expect not screen.contains("…")
}

test "topping pays in week 20, and the tip still warns" {
  said = box_text(Player(seed: 3, week: 20).press(left))
  expect said.contains("Careful: without its tip, the main stem would never bear anything new")
  expect said.ends_with("p pinch it to top the vine +4 sold")
}

test "nothing after the last week counts" {
  said = box_text(Player(seed: 3, week: 26).press("cc"))
  expect said.contains("It's at 53%, 49%, 47%, 45%, 41%, 39% of full size.")
  expect said.ends_with("t thin to 5 +0 sold p pinch it all off +0 sold")
}

test "the figures leave the crops as they were" {
  said = box_text(Player(seed: 3, week: 27).screen())
  expect said.contains("You earned $8.36 11 sold, 73 too small")
  expect said.contains("Your neighbor earned $29.28 51 sold")
}
