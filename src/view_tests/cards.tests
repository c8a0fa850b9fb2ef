// What each card says of its part, against what really happens. For its figures, see figures.tests.
import random
import /src/light
import /src/market
import /src/part
import /src/season
import /src/walk
import /src/words
import /src/helpers { a_week_on }
import ./player { Player, left, play_at_random, right, wild }
import ./reading { box_text, promise }
import ./truth { borne_at_best, gain_without, last_report, meals_at_best, true_facts, week_picked }

// ---- Any part

test "every walking card is true, and whole at 80 by 24" {
  var player = Player(seed: 3, week: each(1, 2, 4, 8, 13, 20, 21, 26))
  game = copy player.state.game
  needs = last_report(a_week_on(game)).needs
  for at in walk.route(game.plant.parts) {
    screen = player.press(right)
    waiting = if game.plant.parts[at].is_undecided { "It's waiting." } else { "Not waiting." }
    expect box_text(screen).starts_with("Needs {needs[at]} this week. {waiting}")
    expect box_text(screen).contains(true_facts(game, at))
    expect screen.contains("Outlook") and not screen.contains("…")
  }
}

// ---- Leaves

test "a new leaf's card counts the leaves that it really shades" {
  play_at_random(each(1, 2, 3), (game, screen) => {
    if game.plant.question() is some(at) and screen.contains("A new leaf") {
      parts = game.plant.parts
      lit = light.percent_at(parts, parts[at].place)
      shaded = parts.count(
        other => other.organ is :leaf(_) and light.percent_at([parts[at]], other.place) < 100
      )
      need = last_report(a_week_on(game)).needs[at]
      expect box_text(screen).starts_with(
        "It gets {lit}% of the light, and will shade {shaded.with_noun("leaf", "leaves")} below. "
          + "It needs {need} sugar a week"
      )
    }
  })
}

test "an aging leaf's card says what it will really make and need" {
  play_at_random(each(1, 2, 3), (game, screen) => {
    if game.plant.question() is some(at) and screen.contains("An aging leaf") {
      leaf = game.plant.parts[at]
      lit = light.percent_at(game.plant.parts, leaf.place)
      report = last_report(a_week_on(game))
      expect box_text(screen).starts_with(
        "It's {leaf.age} weeks old, and gets {lit}% of the light. "
          + "This week it makes {report.made[at]} sugar and needs {report.needs[at]}."
      )
    }
  })
}

test "a leaf's question says what its shade really costs" {
  play_at_random(each(1, 2, 3), (game, screen) => {
    if game.plant.question() is some(at) and game.plant.parts[at].organ is :leaf(_) {
      said = box_text(screen).replace(".", " ")
      expect said.contains("Its shade costs {gain_without(game, at)} ")
    }
  })
}

// ---- A side shoot's question

test "a side shoot's card says what it will cost and bear" {
  said = box_text(Player(seed: 1).press("k"))
  expect said.starts_with("It needs 40 sugar a week for 4 weeks.")
  expect said.ends_with(
    "k keep for 3 leaves and a cluster t thin to 1 leaf in 1 week -3 sold p pinch it off -3 sold"
  )
}

test "a side shoot's card offers a cluster only if there's time to pick it" {
  var weeks_seen = Set<Int>()
  for seed in 1..=6 {
    play_at_random(u32(seed), (game, screen) => {
      if game.plant.question() is some(at) and game.plant.parts[at].organ is :shoot(_) {
        (said, borne) = (box_text(screen), borne_at_best(game, at))
        is_picked = borne.any(one => one.organ is :removed)
        leaves = borne.count(one => one.organ is :leaf(_))
        expect said.contains("too late") == not is_picked
        expect said.contains("and a cluster") == is_picked
        if is_picked { expect said.contains("keep for {leaves} leaves") }
        weeks_seen.add(game.week)
      }
    })
  }

  // These are on either side of the limit.
  expect weeks_seen.has(17) and weeks_seen.has(18)
}

test "a side shoot in the last weeks doesn't promise a cluster" {
  var player = Player(seed: 1), last_card = ""
  for key in "kkkkkkkkk\r ".repeat(season.weeks).chars {
    screen = player.press("{key}")
    if player.state.game.week >= 22 and screen.contains("A side shoot") {
      last_card = box_text(screen)
    }
  }

  expect last_card.contains("It's too late for it to ripen a cluster. k keep it for its leaves t")
}

test "a late side shoot counts only the weeks that the season has" {
  (seed, week, keeps, span) =
    each((3, 23, 7, "4 weeks"), (1, 24, 5, "3 weeks"), (0, 25, 8, "2 weeks"), (5, 26, 11, "1 week"))
  expect box_text(Player(u32(seed), week).press("k".repeat(keeps)))
    .starts_with("It needs 40 sugar a week for {span}. It's too late for it to ripen a cluster.")
}

test "a side shoot in the last week has every choice, and none promises a leaf" {
  said = box_text(Player(seed: 5, week: 26).press("k".repeat(11)))
  expect ["k keep", "t thin", "p pinch"].all(choice => said.contains(choice))
  expect not said.contains("leaf") and not said.contains("leaves")
}

test "any side shoot's question counts the weeks it would draw, and offers only leaves in time" {
  var weeks_seen = Set<Int>()
  for seed in 0..10 {
    play_at_random(u32(seed), (game, screen) => {
      if game.plant.question() is some(at) and game.plant.parts[at].organ is :shoot(_) {
        (said, meals) = (box_text(screen), meals_at_best(game, at).filter(meal => meal > 0))
        span = meals.size.with_noun("week", "weeks")
        expect meals.all(meal => said.starts_with("It needs {meal} sugar a week for {span}."))

        // A leaf first makes sugar in the week after it's put out.
        is_in_time = borne_at_best(game, at, season.weeks - 1).any(one => one.organ is :leaf(_))
        expect said.contains("leaves") == is_in_time and said.contains("leaf") == is_in_time
        expect not screen.contains("…")
        weeks_seen.add(game.week)
      }
    })
  }

  expect [23, 24, 25, 26].all(week => weeks_seen.has(week))
}

// ---- A side shoot on a walk

const too_late = "It's too late to ripen a cluster."

test "a late side shoot warns on a walk, until it's thinned to stop short of its cluster" {
  said = box_text(Player(seed: 3, week: 19).press(left.repeat(3)))
  expect said.contains("It's waiting.") and said.contains(too_late)

  thinned = Player(seed: 3, week: 19).press(left.repeat(3) + "t")
  expect thinned.contains("Walking: a side shoot") and not thinned.contains(too_late)
}

test "a side shoot's warning goes by how far it has grown" {
  nearly_there = box_text(Player(seed: 3, week: 19).press(left.repeat(11)))
  expect nearly_there.contains("2 leaves and 0 tomatoes") and not nearly_there.contains(too_late)

  bare = box_text(Player(seed: 3, week: 20).press(left.repeat(6)))
  expect bare.contains("Not waiting. It carries 0 leaves") and bare.contains(too_late)

  bearing = box_text(Player(seed: 3, week: 20).press(left.repeat(14)))
  expect bearing.contains("and 6 tomatoes") and not bearing.contains(too_late)
}

test "a side shoot that goes short comes to warn, and its cuts still fit" {
  in_time = box_text(Player(seed: 5, week: 18).press(left.repeat(5)))
  expect in_time.contains("It carries 1 leaf") and not in_time.contains(too_late)

  screen = Player(seed: 5, week: 19).press(left.repeat(7))
  expect screen.contains(too_late) and not screen.contains("…")
  expect promise(screen, :thin) is not none and promise(screen, :pinch) is not none
}

test "any side shoot's walking card warns just when it's growing a cluster that can't be picked" {
  seed = u32(each(1..=6))
  var player = Player(seed), rng = random.new(seed), warnings = 0
  while not player.state.game.is_over() {
    game = copy player.state.game
    for at, subject in game.plant.parts {
      if subject.organ is not :shoot(_) or at == part.main_stem { continue }

      screen = player.walk_to(at)
      will_flower = borne_at_best(game, at, game.week + 3).any(one => one.organ is :cluster(_))
      is_picked = borne_at_best(game, at).any(one => one.organ is :removed)
      expect screen.contains(too_late) == (will_flower and not is_picked)
      expect promise(screen, :pinch) is not none and not screen.contains("…")
      if screen.contains(too_late) { warnings += 1 }
      if rng.below(8) == 0 { _ = player.press("t") }
    }

    _ = player.press(wild(1))
  }

  expect warnings > 0
}

// ---- Clusters

test "a cluster says when it ripens" {
  expect Player(seed: 1).press("kp k").contains("ripens in week 8")
}

test "a cluster's card gives what it would draw, the week that it will be picked, and the price" {
  play_at_random(each(1, 2, 3), (game, screen) => {
    if game.plant.question() is some(at) and game.plant.parts[at].organ is :cluster(cluster) {
      (said, flowers) = (box_text(screen), cluster.tomatoes.size)
      if week_picked(game, at) is some(week) {
        price = words.dollars(market.price(week))
        expect said.contains("draws hardest in week {game.week + 4},")
        expect said.contains("ripens in week {week}, when a full-size tomato fetches {price}.")
        expect said.contains("for {flowers * 100} sugar in all")
      } else {
        expect said.contains("can't ripen before the season ends")
      }

      expect screen.contains("A cluster of {flowers} flower")
      expect said.contains("k keep {flowers}, for {meals_at_best(game, at).sum()} sugar in all")
      expect said.contains("t thin to {flowers - 1} ") == (flowers > 1)
    }
  })
}

test "a late cluster's total is what it would draw in the weeks that are left" {
  (seed, week, keys, total) = each(
    (3, 25, "k".repeat(10), "keep 4, for 38 sugar in all"),
    (3, 25, "k".repeat(10) + "t", "keep 3, for 29 sugar in all"),
    (3, 24, "k".repeat(7), "keep 4, for 87 sugar in all"),
    (3, 21, "k".repeat(9), "keep 7, for 677 sugar in all"),
    (3, 21, "k".repeat(9) + "t", "keep 6, for 585 sugar in all"),
    (3, 20, "k".repeat(5), "keep 6, for 600 sugar in all"),
    (5, 26, "k".repeat(12), "keep 5, for 16 sugar in all"),
  )

  said = box_text(Player(u32(seed), week).press(keys))
  expect said.contains(total) and said.contains("can't ripen") == (week > 20)
}

test "a cluster of seven shows every size and both cuts" {
  var player = Player(seed: 3), seen = 0
  for _ in 0..season.weeks {
    for bearer in copy player.state.game.plant.parts {
      if bearer.organ is not :cluster(_) { continue }
      screen = player.press("c")
      if screen.contains("a cluster of 7") {
        expect box_text(screen).count("%") == 7 and not screen.contains("…")
        expect promise(screen, :thin) is not none and promise(screen, :pinch) is not none
        seen += 1
      }
    }

    _ = player.press(wild(1))
  }

  expect seen > 0
}

test "the next cluster to ripen is the one that will be picked first" {
  play_at_random(each(1, 2, 3), (game, screen) => {
    if game.is_over() or game.plant.question() is not none { return }

    // Of two that are picked together, it's the one that was asked about first.
    var harvests = List<(Int, List<Int>)>()
    for at, bearer in game.plant.parts {
      if bearer.organ is :cluster(cluster) and week_picked(game, at) is some(week) {
        harvests.push((week, cluster.tomatoes.map(size => Int(size))))
      }
    }

    if harvests.min_by(harvest => harvest.0) is some((week, tomatoes)) {
      sizes = tomatoes.map(size => "{size}%").join(", ")
      expect box_text(screen)
        .contains("ripens in week {week}. So far it's at {sizes} of full size.")
    } else {
      expect box_text(screen).starts_with("No tomatoes are on the way.")
    }
  })
}
