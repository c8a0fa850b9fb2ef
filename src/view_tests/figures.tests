// The outlook, and the figure beside each cut.
import random
import /src/outlook
import /src/part { Choice }
import /src/season
import ./player { Player, key_to, left, play_at_random, right, wild }
import ./reading { box_text, harvests, promise, shown_total }

// ---- The outlook

test "the outlook's rows are the forecasts for the vine as it is now" {
  play_at_random(each(1, 2, 3), (game, screen) => {
    for offset, ahead in outlook.forecasts(game) {
      row = screen.lines()[12 + offset].split_text("│").list()[1].words().list()
      picked = ahead.sale.sold + ahead.sale.too_small
      harvest = if picked > 0 { " {ahead.sale.sold}/{picked}" } else { "" }
      expect row[0] == "{game.week + offset}"
      expect row[2..].join(" ") == "{ahead.supply - ahead.needs.sum()}{harvest}"
    }
  })
}

test "the outlook's title has what's left to sell, and the rows add up to it in the last weeks" {
  play_at_random(each(1, 2, 3), (game, screen) => {
    if game.is_over() { return }

    total = outlook.left_to_sell(game)
    expect screen.contains("╭ Outlook: {total} to sell by week 26 ─")
    if game.week >= 20 {
      expect harvests(screen).filter_map(week => week.cut('/').0.to_int()).sum() == total
    }
  })
}

test "the outlook's \"this\" is the part at the arrow" {
  // The second cluster needs 152 of about 800 sugar that fill a bar, and is picked in the third
  // week.
  var player = Player(seed: 3, week: 8)
  rows = player.press("\rcc").lines()[12..19]
  expect rows[0].count("▓") == 4
  expect rows.map(row => row.contains("▓")) == [true, true, true, false, false, false, false]
}

// ---- A cut's figure

test "a new leaf's question in week 8 has a figure for each cut" {
  screen = Player(seed: 3, week: 8).screen()
  expect screen.contains("A new leaf") and box_text(screen).contains("will shade 13 leaves")
  expect box_text(screen).ends_with("t thin it to half its size +0 sold p pinch it off +5 sold")
}

test "a cluster of seven in week 12 has room for a figure of two digits" {
  screen = Player(seed: 3, week: 12).press("cccc")
  said = box_text(screen)
  expect said.contains("It's at 19%, 17%, 16%, ") and said.count("%") == 7
  expect said.ends_with("t thin to 6 +1 sold p pinch it all off +13 sold")
  expect not screen.contains("…")
}

test "topping pays in week 20, and the tip still warns" {
  said = box_text(Player(seed: 3, week: 20).press(left))
  expect said.contains("Careful: without its tip, the main stem would never bear anything new")
  expect said.ends_with("p pinch it to top the vine +4 sold")
}

test "nothing after the last week counts" {
  said = box_text(Player(seed: 3, week: 26).press("cc"))
  expect said.contains("It's at 53%, 49%, 47%, 45%, 41%, 39% of full size.")
  expect said.ends_with("t thin to 5 +0 sold p pinch it all off +0 sold")
}

// ---- The two agree

// Makes a cut by its key, and compares what the card promised with what the outlook then shows.
fn check_promise(edit player: Player, cut: Choice) {
  (before, game) = (player.screen(), copy player.state.game)
  after = player.press(key_to(cut))
  if promise(before, cut) is some(change) {
    expect shown_total(after) == shown_total(before) + change
    expect player.state.game != game
  } else {
    expect player.state.game == game
  }
}

test "the change that a question promises is what the outlook then shows" {
  seed = u32(each(1, 2, 3))
  var player = Player(seed), rng = random.new(seed)
  for _ in 0..season.weeks {
    _ = player.press("k".repeat(rng.below(4)))
    check_promise(edit player, if rng.below(3) == 0 { :pinch } else { :thin })
    _ = player.press(wild(1))
  }
}

test "the change that a walking card promises is what the outlook then shows" {
  seed = u32(each(1, 2, 3))
  var player = Player(seed), rng = random.new(seed)
  for _ in 0..season.weeks {
    _ = player.press([right, right, "c", "c", left][rng.below(5)].repeat(rng.between(1, 8)))
    check_promise(edit player, if rng.below(3) == 0 { :pinch } else { :thin })
    _ = player.press(wild(1))
  }
}
