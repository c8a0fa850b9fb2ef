import random
import ./light
import ./neighbor
import ./walk
import ./view_tests/player { Player, down, escape, key_to, left, play_at_random, right, up, wild }
import ./view_tests/reading { box_text, harvests, pot_base, pot_rim, promise, shown_total }
import ./view_tests/truth {
  a_week_on, borne_at_best, gain_without, last_report, meals_at_best, true_facts, week_picked,
}

test "each kind of part comes up in turn" {
  expect Player(seed: 1).screen().contains("A new leaf")
  expect Player(seed: 1).press("k").contains("A side shoot")
  expect Player(seed: 1).press("kp").contains("Nothing more to decide")
  expect Player(seed: 1).press("kp k").contains("A cluster of")
  expect Player(seed: 1, week: 6).screen().contains("An aging leaf")
}

test "space does nothing while a decision is waiting" {
  expect Player(seed: 1).press("k ").contains("Week 1 of 26")
  expect Player(seed: 1).press("kk ").contains("Week 2 of 26")
}

test "a cluster's last flower can't be thinned" {
  screen = Player(seed: 1).press("kp k" + "t".repeat(9))
  expect screen.contains("A cluster of 1 flower ") and not screen.contains("t thin")
}

test "a cluster says when it ripens" {
  expect Player(seed: 1).press("kp k").contains("ripens in week 8")
}

test "n plants a new vine only once the season is over" {
  expect Player(seed: 1, week: 4).press("n").contains("Week 4 of 26")
  expect Player(seed: 1, week: 27).screen().contains("The season is over")
  expect Player(seed: 1, week: 27).press("n").contains("Week 1 of 26")
}

test "the result compares the crop with others grown in the same weather" {
  screen = Player(seed: 1, week: 27).screen()
  expect screen.contains("You earned $0.00") and screen.contains("An untended vine earned $0.00")
  expect screen.contains("Your neighbor earned $31.68") and screen.contains("always next year")
}

test "r replays the same season, and n doesn't" {
  expect Player(seed: 1, week: 27).press("r" + wild(26)) == Player(seed: 1, week: 27).screen()
  expect Player(seed: 1, week: 27).press("n" + wild(26)).contains("The seed was 2.")
}

test "a vine that's pinched bare still sees the season out" {
  expect Player(seed: 1).press("pppppp ".repeat(26)).contains("You earned $0.00")
}

test "the arrows look along the vine, until the next decision" {
  expect not Player(seed: 1, week: 21).screen().contains(pot_base)
  expect Player(seed: 1, week: 21).press(down.repeat(30)).contains(pot_base)
  expect not Player(seed: 1, week: 21).press(down.repeat(30) + up).contains(pot_base)
  expect Player(seed: 1, week: 21).press(down.repeat(30) + wild(1))
    == Player(seed: 1, week: 22).screen()
}

test "the screen reports the sugar and the harvest that the vine really had" {
  var player = Player(seed: 3)
  for _ in 0..season.weeks {
    screen = player.press(wild(1)).replace(",", "")
    ledger = player.state.game.plant.ledger
    expect screen.contains("{ledger.made} made = {ledger.used} used + {ledger.stored} stored")

    news = player.state.game.last_week else panic("a week has passed")
    sale = news.sale
    expect screen.contains("of needs met") == (news.report.meal.shares != news.report.needs)
    expect screen.contains("Sold {sale.sold} for {words.dollars(sale.cents)}") == (sale.sold > 0)
    expect screen.contains(" {sale.too_small} too small.") == (sale.too_small > 0)
  }

  expect player.state.game.takings.sold > 0 and player.state.game.takings.too_small > 0
}

// ---- What the screen says, against what really happens

test "an aging leaf's card says what it will really make and need" {
  play_at_random(each(1, 2, 3), (game, screen) => {
    if game.plant.question() is some(at) and screen.contains("An aging leaf") {
      leaf = game.plant.parts[at]
      lit = light.percent_at(game.plant.parts, leaf.place)
      report = last_report(a_week_on(game))
      expect box_text(screen).starts_with(
        "It's {leaf.age} weeks old, and gets {lit}% of the light. "
          + "This week it makes {report.made[at]} sugar and needs {report.needs[at]}."
      )
    }
  })
}

test "a new leaf's card counts the leaves that it really shades" {
  play_at_random(each(1, 2, 3), (game, screen) => {
    if game.plant.question() is some(at) and screen.contains("A new leaf") {
      parts = game.plant.parts
      lit = light.percent_at(parts, parts[at].place)
      shaded = parts.count(
        other => other.organ is :leaf(_) and light.percent_at([parts[at]], other.place) < 100
      )
      need = last_report(a_week_on(game)).needs[at]
      expect box_text(screen).starts_with(
        "It gets {lit}% of the light, and will shade {shaded.with_noun("leaf", "leaves")} below. "
          + "It needs {need} sugar a week"
      )
    }
  })
}

test "a leaf's question says what its shade really costs" {
  play_at_random(each(1, 2, 3), (game, screen) => {
    if game.plant.question() is some(at) and game.plant.parts[at].organ is :leaf(_) {
      said = box_text(screen).replace(".", " ")
      expect said.contains("Its shade costs {gain_without(game, at)} ")
    }
  })
}

test "a side shoot's card says what it will cost and bear" {
  said = box_text(Player(seed: 1).press("k"))
  expect said.starts_with("It needs 40 sugar a week for 4 weeks.")
  expect said.ends_with(
    "k keep for 3 leaves and a cluster t thin to 1 leaf in 1 week -3 sold p pinch it off -3 sold"
  )
}

test "a side shoot in the last weeks doesn't promise a cluster" {
  var player = Player(seed: 1), last_card = ""
  for key in "kkkkkkkkk\r ".repeat(season.weeks).chars {
    screen = player.press("{key}")
    if player.state.game.week >= 22 and screen.contains("A side shoot") {
      last_card = box_text(screen)
    }
  }

  expect last_card.contains("It's too late for it to ripen a cluster. k keep it for its leaves t")
}

test "a side shoot's card offers a cluster only if there's time to pick it" {
  var weeks_seen = Set<Int>()
  for seed in 1..=6 {
    play_at_random(u32(seed), (game, screen) => {
      if game.plant.question() is some(at) and game.plant.parts[at].organ is :shoot(_) {
        (said, borne) = (box_text(screen), borne_at_best(game, at))
        is_picked = borne.any(one => one.organ is :removed)
        leaves = borne.count(one => one.organ is :leaf(_))
        expect said.contains("too late") == not is_picked
        expect said.contains("and a cluster") == is_picked
        if is_picked { expect said.contains("keep for {leaves} leaves") }
        weeks_seen.add(game.week)
      }
    })
  }

  // These are on either side of the limit.
  expect weeks_seen.has(17) and weeks_seen.has(18)
}

test "a cluster's card gives what it would draw, the week that it will be picked, and the price" {
  play_at_random(each(1, 2, 3), (game, screen) => {
    if game.plant.question() is some(at) and game.plant.parts[at].organ is :cluster(cluster) {
      (said, flowers) = (box_text(screen), cluster.tomatoes.size)
      if week_picked(game, at) is some(week) {
        price = words.dollars(market.price(week))
        expect said.contains("draws hardest in week {game.week + 4},")
        expect said.contains("ripens in week {week}, when a full-size tomato fetches {price}.")
        expect said.contains("for {flowers * 100} sugar in all")
      } else {
        expect said.contains("can't ripen before the season ends")
      }

      expect screen.contains("A cluster of {flowers} flower")
      expect said.contains("k keep {flowers}, for {meals_at_best(game, at).sum()} sugar in all")
      expect said.contains("t thin to {flowers - 1} ") == (flowers > 1)
    }
  })
}

test "the next cluster to ripen is the one that will be picked first" {
  play_at_random(each(1, 2, 3), (game, screen) => {
    if game.is_over() or game.plant.question() is not none { return }

    // Of two that are picked together, it's the one that was asked about first.
    var harvests = List<(Int, List<Int>)>()
    for at, bearer in game.plant.parts {
      if bearer.organ is :cluster(cluster) and week_picked(game, at) is some(week) {
        harvests.push((week, cluster.tomatoes.map(size => Int(size))))
      }
    }

    if harvests.min_by(harvest => harvest.0) is some((week, tomatoes)) {
      sizes = tomatoes.map(size => "{size}%").join(", ")
      expect box_text(screen)
        .contains("ripens in week {week}. So far it's at {sizes} of full size.")
    } else {
      expect box_text(screen).starts_with("No tomatoes are on the way.")
    }
  })
}

test "the heading shows the weather, and counts only the tomatoes that sold" {
  var sold = 0, too_small = 0, cents = 0
  play_at_random(each(1, 2, 3), (game, screen) => {
    top_line = screen.lines()[0]
    expect top_line.ends_with(" {sold} sold  {words.dollars(cents)}")
    if game.is_over() { return }

    next_sky = if game.week < 26 { ", then {game.sky(game.week + 1).name}" } else { "" }
    expect top_line.contains("Week {game.week} of 26: {game.sky(game.week).name}{next_sky}  ")

    // The next key lets the week pass.
    if game.plant.question() is none {
      for size in last_report(a_week_on(game)).picked {
        if size < 100 {
          too_small += 1
        } else {
          sold += 1
          cents += market.price(game.week)
        }
      }
    }
  })

  expect sold > 0 and too_small > 0
}

test "the news says how short the week was, or what the roots took" {
  play_at_random(each(1, 2, 3), (game, screen) => {
    if game.week == 1 { return }

    report = last_report(game)
    summary = if report.meal.to_roots > 0 {
      "{report.meal.to_roots} spare sugar went to the roots."
    } else if report.meal.shares == report.needs {
      "enough sugar for all."
    } else {
      "only {100 * report.meal.shares.sum() / report.needs.sum()}% of needs met."
    }

    expect screen.contains("\nWeek {game.week - 1}: {summary}")
  })
}

test "the outlook's rows are the forecasts for the vine as it is now" {
  play_at_random(each(1, 2, 3), (game, screen) => {
    for offset, ahead in outlook.forecasts(game) {
      row = screen.lines()[12 + offset].split_text("│").list()[1].words().list()
      picked = ahead.sale.sold + ahead.sale.too_small
      harvest = if picked > 0 { " {ahead.sale.sold}/{picked}" } else { "" }
      expect row[0] == "{game.week + offset}"
      expect row[2..].join(" ") == "{ahead.supply - ahead.needs.sum()}{harvest}"
    }
  })
}

test "the outlook's title has what's left to sell, and the rows add up to it in the last weeks" {
  play_at_random(each(1, 2, 3), (game, screen) => {
    if game.is_over() { return }

    total = outlook.left_to_sell(game)
    expect screen.contains("╭ Outlook: {total} to sell by week 26 ─")
    if game.week >= 20 {
      expect harvests(screen).filter_map(week => week.cut('/').0.to_int()).sum() == total
    }
  })
}

// Makes a cut by its key, and compares what the card promised with what the outlook then shows.
fn check_promise(edit player: Player, cut: Choice) {
  (before, game) = (player.screen(), copy player.state.game)
  after = player.press(key_to(cut))
  if promise(before, cut) is some(change) {
    expect shown_total(after) == shown_total(before) + change
    expect player.state.game != game
  } else {
    expect player.state.game == game
  }
}

test "the change that a question promises is what the outlook then shows" {
  seed = u32(each(1, 2, 3))
  var player = Player(seed), rng = random.new(seed)
  for _ in 0..season.weeks {
    _ = player.press("k".repeat(rng.below(4)))
    check_promise(edit player, if rng.below(3) == 0 { :pinch } else { :thin })
    _ = player.press(wild(1))
  }
}

test "a player who does just as the neighbor does has a dead heat" {
  var player = Player(seed: 1)
  while not player.state.game.is_over() {
    game = player.state.game
    key = if game.plant.question() is some(at) {
      key_to(neighbor.rule_of_thumb(game.plant.parts[at], game.week))
    } else {
      " "
    }

    _ = player.press(key)
  }

  expect player.screen().contains("A dead heat")
}

test "the result keeps the three crops apart" {
  seed = u32(each(1, 2, 3))
  play_at_random(seed, (game, screen) => {
    if not game.is_over() { return }

    crops: [(Str, Sale); 3] = [
      ("You", game.takings),
      ("Your neighbor", neighbor.takings(seed)),
      ("An untended vine", neighbor.untended_takings(seed)),
    ]

    for (who, sale) in crops {
      expect box_text(screen).contains(
        "{who} earned {words.dollars(sale.cents)} {sale.sold} sold, {sale.too_small} too small"
      )
    }

    expect box_text(screen).count("●") == game.takings.sold
  })
}

test "each key does what README.md says, and nothing more" (seed: u32) {
  var player = Player(seed, size: (60, 14))
  var model = Season.new(seed), rng = random.new(seed)
  keys = "kkttp\r  rnx".char_list()
  while not model.is_over() {
    key = keys[rng.below(keys.size)]
    match key {
      'k' => model.decide(:keep)
      't' => model.decide(:thin)
      'p' => model.decide(:pinch)
      '\r' => model.keep_the_rest()
      ' ' => model.pass_week()
      else => {}
    }

    _ = player.press("{key}")
    expect player.state.game == model
  }
}

// ---- Walking

test "a walk visits the seedling's five parts, and Escape brings back the first screen" {
  var player = Player(seed: 3)
  first = player.screen()
  expect player.press("c") == first

  screens = List.filled_by(5, _ => player.press(right))
  for stop, name in ["a leaf", "a leaf", "a leaf", "a side shoot", "the tip"] {
    expect screens[stop].contains("Walking: {name} ")
    expect screens[stop].contains(if stop is 2 | 3 { "It's waiting." } else { "Not waiting." })
  }

  expect box_text(screens[1]).starts_with(
    "Needs 12 this week. Not waiting. It's 2 weeks old, and gets 91% of the light. "
      + "This week it makes 65 sugar. Its shade costs 18."
  )

  for key in [right, "c", " "] { expect player.press(key) == screens[4] }
  expect player.press(left.repeat(9)) == screens[0]
  expect player.press(escape) == first
}

test "Enter and Space end a walk, but only when they have something to do" {
  var player = Player(seed: 1)
  expect player.press(right + "\r") == Player(seed: 1).press("\r")
  walking = player.press(right)
  expect player.press("\r") == walking
  expect player.press(" ") == Player(seed: 1, week: 2).screen()
}

test "there's no walk once the season is over" {
  expect Player(seed: 1, week: 27).press(each(right, left, "c"))
    == Player(seed: 1, week: 27).screen()
}

test "the picture follows the arrow, even after a look elsewhere" {
  at_the_foot = Player(seed: 1, week: 21).press(right)
  expect at_the_foot.contains(pot_rim)
  expect not Player(seed: 1, week: 21).press(left).contains(pot_rim)
  expect Player(seed: 1, week: 21).press(right + up) != at_the_foot
  expect Player(seed: 1, week: 21).press(right + right + up + left) == at_the_foot
}

test "the outlook's \"this\" is the part at the arrow" {
  // The second cluster needs 152 of about 800 sugar that fill a bar, and is picked in the third
  // week.
  var player = Player(seed: 3, week: 8)
  rows = player.press("\rcc").lines()[12..19]
  expect rows[0].count("▓") == 4
  expect rows.map(row => row.contains("▓")) == [true, true, true, false, false, false, false]
}

test "a season with walks but no cuts goes just as one without" {
  seed = u32(each(1, 2, 3))
  var walker = Player(seed), stayer = Player(seed), rng = random.new(seed)
  while not stayer.state.game.is_over() {
    for _ in 0..rng.below(4) { _ = walker.press([right, left, "c"][rng.below(3)]) }
    expect walker.press(escape) == stayer.screen()
    key = ["k", "t", "p", "\r", " ", " "][rng.below(6)]
    expect walker.press(key) == stayer.press(key) and walker.state == stayer.state
  }
}

test "every walking card is true, and whole at 80 by 24" {
  var player = Player(seed: 3, week: each(1, 2, 4, 8, 13, 20, 21, 26))
  game = copy player.state.game
  needs = last_report(a_week_on(game)).needs
  for at in walk.route(game.plant.parts) {
    screen = player.press(right)
    waiting = if game.plant.parts[at].is_undecided { "It's waiting." } else { "Not waiting." }
    expect box_text(screen).starts_with("Needs {needs[at]} this week. {waiting}")
    expect box_text(screen).contains(true_facts(game, at))
    expect screen.contains("Outlook") and not screen.contains("…")
  }
}

// ---- Cutting on a walk

test "a swelling cluster can be thinned, and the arrow stays" {
  var player = Player(seed: 3, week: 8)
  before = player.press("\rcc")
  expect before.lines()[12].contains(" 117 ")
  expect harvests(before).join(" ") == "6/6 - 2/5 1/4 1/5 3/6 3/4"
  expect box_text(before)
    == "Needs 152 this week. Not waiting. It's at 47%, 43%, 43%, 42%, 41% of full size. "
      + "It's picked in week 10 at $0.72. "
      + "k keep it, and walk on t thin to 4 +5 sold p pinch it all off +9 sold"

  after = player.press("t")
  expect box_text(after).contains("Not waiting. It's at 47%, 43%, 43%, 42% of full size.")
  expect harvests(after).join(" ") == "6/6 - 3/4 2/4 2/5 4/6 4/4"

  next_week = player.press(" ")
  expect next_week.contains("2,966 made = 2,820 used + 146 stored")
  expect next_week.contains("Sold 6 for $4.80.")
}

test "tomatoes that are cut off are neither sold nor too small" {
  var player = Player(seed: 3, week: 8)
  screen = player.press("\rc")
  expect box_text(screen).contains("100%, 100%, 99%, 98%, 94%, 92% of full size")
  expect promise(screen, :pinch) == -5
  expect player.press("cccccc") == screen
  expect player.press("p ").contains("2,966 made = 2,832 used + 134 stored")
  expect player.state.game.takings == Sale {}
}

test "a finished side shoot goes with everything on it" {
  var player = Player(seed: 3, week: 8)
  screen = player.press("\r" + right.repeat(4))
  expect box_text(screen)
    .starts_with("Needs 0 this week. Not waiting. It carries 3 leaves and 4 tomatoes")
  expect promise(screen, :thin) is none and promise(screen, :pinch) == 1
  expect walk.route(player.state.game.plant.parts).size == 24

  // Nothing else reaches the picture's last ten columns.
  after = player.press("p")
  expect after.lines()[1..21].all(line => line.char_list()[31..41].all(char => char == ' '))
  expect walk.route(player.state.game.plant.parts).size == 19
  expect player.press(" ").contains("2,810 made = 2,725 used + 85 stored")
}

test "pinching the tip tops the vine, and ends the walk" {
  var player = Player(seed: 3, week: 8)
  screen = player.press("\r" + left)
  expect screen.contains("Walking: the tip") and player.press("t") == screen
  expect promise(screen, :thin) is none and promise(screen, :pinch) == -16
  topped = player.press("p")
  expect topped.contains("Nothing more to decide") and topped.contains("╳")

  on_the_stem = player.state.game.plant.parts.count(one => one.parent == part.main_stem)
  expect player.press(" ").contains("2,966 made = 2,809 used + 157 stored")
  for title in ["An aging leaf", "A new leaf", "A new leaf", "Nothing more to decide"] {
    expect player.screen().contains(title)
    _ = player.press("k")
  }

  expect player.press(wild(18)).contains("The season is over")
  expect player.state.game.plant.parts.count(one => one.parent == part.main_stem) == on_the_stem
}

test "a growing side shoot takes its waiting leaf with it" {
  var player = Player(seed: 3, week: 4)
  screen = player.press(right.repeat(4))
  expect box_text(screen).contains("It carries 2 leaves") and promise(screen, :pinch) == -12
  expect player.press("p" + escape).contains("A new leaf")
  expect player.press("k").contains("A cluster of")
  expect player.press("k ").contains("761 made = 643 used + 118 stored")
}

test "a growing side shoot that's thinned stops where it is" {
  var player = Player(seed: 3, week: 4)
  screen = player.press(right.repeat(4) + "t")
  shoot = player.state.walked_to else panic("the arrow stays")
  expect screen.contains("Needs 0 this week") and promise(screen, :thin) is none
  expect player.state.game.plant.parts.count(one => one.is_undecided) == 3
  expect player.press("\r ").contains("835 made = 670 used + 165 stored")

  _ = player.press(wild(22))
  borne = player.state.game.plant.parts.filter(one => one.parent == shoot)
  expect borne.size == 2 and borne.all(one => one.organ is :leaf(_))
}

test "on a waiting part, a key answers its question" {
  key = each("k", "t", "p")
  expect Player(seed: 1).press(right.repeat(3) + key + escape) == Player(seed: 1).press(key)
  expect Player(seed: 1).press(right.repeat(4) + key + escape).contains("A new leaf")
  expect Player(seed: 1).press("kp k" + "c" + key + escape) == Player(seed: 1).press("kp k" + key)
}

test "on any other part, k just walks on" {
  expect Player(seed: 1).press(right + "k") == Player(seed: 1).press(right + right)
  expect Player(seed: 1).press(left + "k") == Player(seed: 1).screen()
}

test "a cluster of seven shows every size and both cuts" {
  var player = Player(seed: 3), seen = 0
  for _ in 0..season.weeks {
    for bearer in copy player.state.game.plant.parts {
      if bearer.organ is not :cluster(_) { continue }
      screen = player.press("c")
      if screen.contains("a cluster of 7") {
        expect box_text(screen).count("%") == 7 and not screen.contains("…")
        expect promise(screen, :thin) is not none and promise(screen, :pinch) is not none
        seen += 1
      }
    }

    _ = player.press(wild(1))
  }

  expect seen > 0
}

test "a vine that's topped and bare has no walk, and still sees the season out" {
  var player = Player(seed: 3)
  bare = player.press(right + "ppppp")
  expect bare.contains("Nothing more to decide") and bare.contains("Outlook")
  for key in [right, left, "c"] { expect player.press(key) == bare }
  expect player.press(" ".repeat(26)).contains("You earned $0.00")
}

test "the change that a walking card promises is what the outlook then shows" {
  seed = u32(each(1, 2, 3))
  var player = Player(seed), rng = random.new(seed)
  for _ in 0..season.weeks {
    _ = player.press([right, right, "c", "c", left][rng.below(5)].repeat(rng.between(1, 8)))
    check_promise(edit player, if rng.below(3) == 0 { :pinch } else { :thin })
    _ = player.press(wild(1))
  }
}

// ---- A cut's figure counts to the end of the season

test "a new leaf's question in week 8 has a figure for each cut" {
  screen = Player(seed: 3, week: 8).screen()
  expect screen.contains("A new leaf") and box_text(screen).contains("will shade 13 leaves")
  expect box_text(screen).ends_with("t thin it to half its size +0 sold p pinch it off +5 sold")
}

test "a cluster of seven in week 12 has room for a figure of two digits" {
  screen = Player(seed: 3, week: 12).press("cccc")
  said = box_text(screen)
  expect said.contains("It's at 19%, 17%, 16%, ") and said.count("%") == 7
  expect said.ends_with("t thin to 6 +1 sold p pinch it all off +13 sold")
  expect not screen.contains("…")
}

test "topping pays in week 20, and the tip still warns" {
  said = box_text(Player(seed: 3, week: 20).press(left))
  expect said.contains("Careful: without its tip, the main stem would never bear anything new")
  expect said.ends_with("p pinch it to top the vine +4 sold")
}

test "nothing after the last week counts" {
  said = box_text(Player(seed: 3, week: 26).press("cc"))
  expect said.contains("It's at 53%, 49%, 47%, 45%, 41%, 39% of full size.")
  expect said.ends_with("t thin to 5 +0 sold p pinch it all off +0 sold")
}

test "the figures leave the crops as they were" {
  said = box_text(Player(seed: 3, week: 27).screen())
  expect said.contains("You earned $8.36 11 sold, 73 too small")
  expect said.contains("Your neighbor earned $29.28 51 sold")
}

// ---- Late in the season

const too_late = "It's too late to ripen a cluster."

test "a late side shoot warns on a walk, until it's thinned to stop short of its cluster" {
  said = box_text(Player(seed: 3, week: 19).press(left.repeat(3)))
  expect said.contains("It's waiting.") and said.contains(too_late)

  thinned = Player(seed: 3, week: 19).press(left.repeat(3) + "t")
  expect thinned.contains("Walking: a side shoot") and not thinned.contains(too_late)
}

test "a side shoot's warning goes by how far it has grown" {
  nearly_there = box_text(Player(seed: 3, week: 19).press(left.repeat(11)))
  expect nearly_there.contains("2 leaves and 0 tomatoes") and not nearly_there.contains(too_late)

  bare = box_text(Player(seed: 3, week: 20).press(left.repeat(6)))
  expect bare.contains("Not waiting. It carries 0 leaves") and bare.contains(too_late)

  bearing = box_text(Player(seed: 3, week: 20).press(left.repeat(14)))
  expect bearing.contains("and 6 tomatoes") and not bearing.contains(too_late)
}

test "a side shoot that goes short comes to warn, and its cuts still fit" {
  in_time = box_text(Player(seed: 5, week: 18).press(left.repeat(5)))
  expect in_time.contains("It carries 1 leaf") and not in_time.contains(too_late)

  screen = Player(seed: 5, week: 19).press(left.repeat(7))
  expect screen.contains(too_late) and not screen.contains("…")
  expect promise(screen, :thin) is not none and promise(screen, :pinch) is not none
}

test "any side shoot's walking card warns just when it's growing a cluster that can't be picked" {
  seed = u32(each(1..=6))
  var player = Player(seed), rng = random.new(seed), warnings = 0
  while not player.state.game.is_over() {
    game = copy player.state.game
    for at, subject in game.plant.parts {
      if subject.organ is not :shoot(_) or at == part.main_stem { continue }

      player.state.walked_to = at
      screen = player.screen()
      will_flower = borne_at_best(game, at, game.week + 3).any(one => one.organ is :cluster(_))
      is_picked = borne_at_best(game, at).any(one => one.organ is :removed)
      expect screen.contains(too_late) == (will_flower and not is_picked)
      expect promise(screen, :pinch) is not none and not screen.contains("…")
      if screen.contains(too_late) { warnings += 1 }
      if rng.below(8) == 0 { _ = player.press("t") }
    }

    _ = player.press(wild(1))
  }

  expect warnings > 0
}

test "a late cluster's total is what it would draw in the weeks that are left" {
  (seed, week, keys, total) = each(
    (3, 25, "k".repeat(10), "keep 4, for 38 sugar in all"),
    (3, 25, "k".repeat(10) + "t", "keep 3, for 29 sugar in all"),
    (3, 24, "k".repeat(7), "keep 4, for 87 sugar in all"),
    (3, 21, "k".repeat(9), "keep 7, for 677 sugar in all"),
    (3, 21, "k".repeat(9) + "t", "keep 6, for 585 sugar in all"),
    (3, 20, "k".repeat(5), "keep 6, for 600 sugar in all"),
    (5, 26, "k".repeat(12), "keep 5, for 16 sugar in all"),
  )

  said = box_text(Player(u32(seed), week).press(keys))
  expect said.contains(total) and said.contains("can't ripen") == (week > 20)
}

test "a late side shoot counts only the weeks that the season has" {
  (seed, week, keeps, span) =
    each((3, 23, 7, "4 weeks"), (1, 24, 5, "3 weeks"), (0, 25, 8, "2 weeks"), (5, 26, 11, "1 week"))
  expect box_text(Player(u32(seed), week).press("k".repeat(keeps)))
    .starts_with("It needs 40 sugar a week for {span}. It's too late for it to ripen a cluster.")
}

test "a side shoot in the last week has every choice, and none promises a leaf" {
  said = box_text(Player(seed: 5, week: 26).press("k".repeat(11)))
  expect ["k keep", "t thin", "p pinch"].all(choice => said.contains(choice))
  expect not said.contains("leaf") and not said.contains("leaves")
}

test "any side shoot's question counts the weeks it would draw, and offers only leaves in time" {
  var weeks_seen = Set<Int>()
  for seed in 0..10 {
    play_at_random(u32(seed), (game, screen) => {
      if game.plant.question() is some(at) and game.plant.parts[at].organ is :shoot(_) {
        (said, meals) = (box_text(screen), meals_at_best(game, at).filter(meal => meal > 0))
        span = meals.size.with_noun("week", "weeks")
        expect meals.all(meal => said.starts_with("It needs {meal} sugar a week for {span}."))

        // A leaf first makes sugar in the week after it's put out.
        is_in_time = borne_at_best(game, at, season.weeks - 1).any(one => one.organ is :leaf(_))
        expect said.contains("leaves") == is_in_time and said.contains("leaf") == is_in_time
        expect not screen.contains("…")
        weeks_seen.add(game.week)
      }
    })
  }

  expect [23, 24, 25, 26].all(week => weeks_seen.has(week))
}
