// Walking the vine, and keeping or cutting its parts on the way.
import random
import /src/market { Sale }
import /src/part
import /src/walk
import ./player { Player, escape, left, right, wild }
import ./reading { box_text, harvests, promise, shown_total }

// ---- Where a walk goes, and what ends it

test "a walk visits the seedling's five parts, and Escape brings back the first screen" {
  var player = Player(seed: 3)
  first = player.screen()
  expect player.press("c") == first

  screens = List.filled_by(5, _ => player.press(right))
  for stop, name in ["a leaf", "a leaf", "a leaf", "a side shoot", "the tip"] {
    expect screens[stop].contains("Walking: {name} ")
    expect screens[stop].contains(if stop is 2 | 3 { "It's waiting." } else { "Not waiting." })
  }

  expect box_text(screens[1]).starts_with(
    "Needs 12 this week. Not waiting. It's 2 weeks old, and gets 91% of the light. "
      + "This week it makes 65 sugar. Its shade costs 18."
  )

  for key in [right, "c", " "] { expect player.press(key) == screens[4] }
  expect player.press(left.repeat(9)) == screens[0]
  expect player.press(escape) == first
}

test "Enter and Space end a walk, but only when they have something to do" {
  var player = Player(seed: 1)
  expect player.press(right + "\r") == Player(seed: 1).press("\r")
  walking = player.press(right)
  expect player.press("\r") == walking
  expect player.press(" ") == Player(seed: 1, week: 2).screen()
}

test "there's no walk once the season is over" {
  expect Player(seed: 1, week: 27).press(each(right, left, "c"))
    == Player(seed: 1, week: 27).screen()
}

test "a vine that's topped and bare has no walk, and still sees the season out" {
  var player = Player(seed: 3)
  bare = player.press(right + "ppppp")
  expect bare.contains("Nothing more to decide") and bare.contains("Outlook")
  for key in [right, left, "c"] { expect player.press(key) == bare }
  expect player.press(" ".repeat(26)).contains("You earned $0.00")
}

test "a season with walks but no cuts goes just as one without" {
  seed = u32(each(1, 2, 3))
  var walker = Player(seed), stayer = Player(seed), rng = random.new(seed)
  while not stayer.state.game.is_over() {
    for _ in 0..rng.below(4) { _ = walker.press([right, left, "c"][rng.below(3)]) }
    expect walker.press(escape) == stayer.screen()
    key = ["k", "t", "p", "\r", " ", " "][rng.below(6)]
    expect walker.press(key) == stayer.press(key) and walker.state == stayer.state
  }
}

// ---- Choices on a walk

test "on a waiting part, a key answers its question" {
  key = each("k", "t", "p")
  expect Player(seed: 1).press(right.repeat(3) + key + escape) == Player(seed: 1).press(key)
  expect Player(seed: 1).press(right.repeat(4) + key + escape).contains("A new leaf")
  expect Player(seed: 1).press("kp k" + "c" + key + escape) == Player(seed: 1).press("kp k" + key)
}

test "on any other part, k just walks on" {
  expect Player(seed: 1).press(right + "k") == Player(seed: 1).press(right + right)
  expect Player(seed: 1).press(left + "k") == Player(seed: 1).screen()
}

test "a leaf can be thinned five times, and no more" {
  var player = Player(seed: 3)
  steps = [(right, 12, 47), ("t", 6, 23), ("t", 3, 11), ("t", 2, 5), ("t", 1, 2), ("t", 1, 1)]
  for (key, need, made) in steps {
    said = box_text(player.press(key))
    expect said.starts_with("Needs {need} this week.") and said.contains("it makes {made} sugar.")
  }

  smallest = player.screen()
  expect promise(smallest, :thin) is none and player.press("t") == smallest
}

test "a swelling cluster can be thinned, and the arrow stays" {
  var player = Player(seed: 3, week: 8)
  before = player.press("\rcc")
  expect before.lines()[12].contains(" 117 ")
  expect harvests(before).join(" ") == "6/6 - 2/5 1/4 1/5 3/6 3/4"
  expect box_text(before)
    == "Needs 152 this week. Not waiting. It's at 47%, 43%, 43%, 42%, 41% of full size. "
      + "It's picked in week 10 at $0.72. "
      + "k keep it, and walk on t thin to 4 +5 sold p pinch it all off +9 sold"

  after = player.press("t")
  expect box_text(after).contains("Not waiting. It's at 47%, 43%, 43%, 42% of full size.")
  expect harvests(after).join(" ") == "6/6 - 3/4 2/4 2/5 4/6 4/4"

  next_week = player.press(" ")
  expect next_week.contains("2,966 made = 2,820 used + 146 stored")
  expect next_week.contains("Sold 6 for $4.80.")
}

test "tomatoes that are cut off are neither sold nor too small" {
  var player = Player(seed: 3, week: 8)
  screen = player.press("\rc")
  expect box_text(screen).contains("100%, 100%, 99%, 98%, 94%, 92% of full size")
  expect promise(screen, :pinch) == -5
  expect player.press("cccccc") == screen
  expect player.press("p ").contains("2,966 made = 2,832 used + 134 stored")
  expect player.state.game.takings == Sale {}
}

test "a finished side shoot goes with everything on it" {
  var player = Player(seed: 3, week: 8)
  screen = player.press("\r" + right.repeat(4))
  expect box_text(screen)
    .starts_with("Needs 0 this week. Not waiting. It carries 3 leaves and 4 tomatoes")
  expect promise(screen, :thin) is none and promise(screen, :pinch) == 1
  expect walk.route(player.state.game.plant.parts).size == 24

  // Nothing else reaches the picture's last ten columns.
  after = player.press("p")
  expect after.lines()[1..21].all(line => line.char_list()[31..41].all(char => char == ' '))
  expect walk.route(player.state.game.plant.parts).size == 19
  expect player.press(" ").contains("2,810 made = 2,725 used + 85 stored")
}

test "a growing side shoot takes its waiting leaf with it" {
  var player = Player(seed: 3, week: 4)
  screen = player.press(right.repeat(4))
  expect box_text(screen).contains("It carries 2 leaves") and promise(screen, :pinch) == -12
  expect player.press("p" + escape).contains("A new leaf")
  expect player.press("k").contains("A cluster of")
  expect player.press("k ").contains("761 made = 643 used + 118 stored")
}

test "a growing side shoot that's thinned stops where it is" {
  var player = Player(seed: 3, week: 4)
  screen = player.press(right.repeat(4) + "t")
  shoot = player.state.walked_to else panic("the arrow stays")
  expect screen.contains("Needs 0 this week") and promise(screen, :thin) is none
  expect player.state.game.plant.parts.count(one => one.is_undecided) == 3
  expect player.press("\r ").contains("835 made = 670 used + 165 stored")

  _ = player.press(wild(22))
  borne = player.state.game.plant.parts.filter(one => one.parent == shoot)
  expect borne.size == 2 and borne.all(one => one.organ is :leaf(_))
}

test "pinching the tip tops the vine, and ends the walk" {
  var player = Player(seed: 3, week: 8)
  screen = player.press("\r" + left)
  expect screen.contains("Walking: the tip") and player.press("t") == screen
  expect promise(screen, :thin) is none and promise(screen, :pinch) == -16
  topped = player.press("p")
  expect topped.contains("Nothing more to decide") and topped.contains("╳")

  on_the_stem = player.state.game.plant.parts.count(one => one.parent == part.main_stem)
  expect player.press(" ").contains("2,966 made = 2,809 used + 157 stored")
  for title in ["An aging leaf", "A new leaf", "A new leaf", "Nothing more to decide"] {
    expect player.screen().contains(title)
    _ = player.press("k")
  }

  expect player.press(wild(18)).contains("The season is over")
  expect player.state.game.plant.parts.count(one => one.parent == part.main_stem) == on_the_stem
}

test "once topping has ended a walk, the next key answers the question that comes up" {
  var player = Player(seed: 3, week: 8)
  at_the_tip = player.press(left)
  expect at_the_tip.contains("Walking: the tip") and shown_total(at_the_tip) == 49

  topped = player.press("p")
  expect topped.contains("╳") and topped.contains("A new leaf") and shown_total(topped) == 33
  expect player.press("p").contains("A side shoot")
  expect player.press(wild(1)).contains("2,972 made = 2,794 used + 178 stored")
}
