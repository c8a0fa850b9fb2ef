// What the screen says about the vine.
import ./light
import ./market
import ./neighbor
import ./part { Cluster, Part, Shoot }
import ./prospects
import ./season { Season }
import ./sugar { Ledger, Sugar }
import ./vine

pub const how_to_play: List<Text> = [
  "Grow as many full-size tomatoes as you can in {season.weeks} weeks, and earn more than your "
    + "neighbor. The market pays nothing for a small one.",
  "Leaves make sugar, but shade those below. An old, shaded leaf can cost more than it makes. "
    + "Every part draws on the same sugar. In a shortage, all go short in proportion: "
    + "shoots slow down, and leaves and tomatoes stay small. A tomato needs {part.full_tomato} sugar "
    + "in {part.ripening_weeks} weeks, and draws hardest at {part.hungriest_age} weeks old.",
  "Right and Left walk the vine, c goes to the next cluster, and Escape ends the walk. In any "
    + "week, t thins the part at the arrow, p pinches it off, and k keeps it. Cuts are final. A "
    + "cut's figure is the change in tomatoes sold, and counts from this week to the end of the "
    + "season. It counts tomatoes, not money: a plus can earn less, as the price changes from week "
    + "to week.",
  "The outlook shows each week's sugar, and how many tomatoes should sell. It and the figures "
    + "assume that you keep what's on the vine now, then prune as your neighbor does, with "
    + "{neighbor.flowers_per_cluster} flowers to a cluster, and that the weather is fair after next week.",
]

// What's said of the part at the arrow, in a question or on a walk. Each choice's text follows its
// verb.
pub data Card { title: Text, facts: Text, keep: Text, cuts: Cuts }

// `thin` is none for a part that can't be thinned.
pub data Cuts { thin: Text?, pinch: Text }

fn cuts_for(subject: Part) -> Cuts {
  var cuts = match subject.organ {
    :leaf(_) => Cuts { thin: "it to half its size", pinch: "it off" }
    :shoot(_) if subject.is_main_stem() => Cuts { thin: none, pinch: "it to top the vine" }
    :shoot(shoot) => Cuts {
      thin: "to stop at {shoot.thinned_nodes().with_noun("node", "nodes")}",
      pinch: "it off",
    }
    :cluster(cluster) => Cuts { thin: "to {cluster.tomatoes.size - 1}", pinch: "it all off" }
    :removed => panic("a removed part has no card")
  }

  if not subject.can_thin() { cuts.thin = none }
  cuts
}

// A leaf's week: its percentage of the light, the sugar that it makes, and what its shade costs.
data LeafWork { lit: Size, made: Sugar, shade_cost: Int }

fn leaf_work(game: Season, at: Size) -> LeafWork {
  parts = game.plant.parts
  sun = season.sun(game.week, game.sky(game.week))
  LeafWork {
    lit: light.percent_at(parts, parts[at].place),
    made: light.sugar_made(parts[at], parts, sun),
    shade_cost: light.shade_cost(parts, at, sun),
  }
}

// ---- Questions

// The card of a part that has come up for a decision.
pub fn question(game: Season, at: Size) -> Card {
  proved require at < game.plant.parts.size and game.plant.parts[at].organ is not :removed

  subject = game.plant.parts[at]
  cuts = cuts_for(subject)
  match subject.organ {
    :leaf(_) => leaf_question(game, at, cuts)
    :shoot(shoot) => shoot_question(shoot, game.week, cuts)
    :cluster(cluster) => cluster_question(cluster, subject.age, game.week, cuts)
    :removed => panic("a removed part never comes up for a decision")
  }
}

fn leaf_question(game: Season, at: Size, take cuts: Cuts) -> Card {
  leaf = game.plant.parts[at]
  LeafWork { lit, made, shade_cost } = leaf_work(game, at)
  if leaf.age == 0 {
    below = light.leaves_below(game.plant.parts, leaf.place).with_noun("leaf", "leaves")
    facts = "It gets {lit}% of the light, and will shade {below} below. "
      + "It needs {leaf.need()} sugar a week while it unfolds. Its shade costs {shade_cost} this week."
    return Card { title: "A new leaf", facts, keep: "it whole", cuts }
  }

  facts = "It's {leaf.age} weeks old, and gets {lit}% of the light. "
    + "This week it makes {made} sugar and needs {leaf.need()}. Its shade costs {shade_cost}."
  Card { title: "An aging leaf", facts, keep: "it whole", cuts }
}

fn shoot_question(shoot: Shoot, week: Size, take cuts: Cuts) -> Card {
  span = prospects.growing_weeks(week).with_noun("week", "weeks")
  can_leaf = prospects.has_time_for_a_leaf(week)
  can_ripen = not prospects.is_too_late(shoot, week)
  prospect = if can_ripen {
    "Its leaves reach the light beside the main stem."
  } else {
    "It's too late for it to ripen a cluster."
  }

  Card {
    title: "A side shoot",
    facts: "It needs {part.node_cost} sugar a week for {span}. {prospect}",
    keep: if can_ripen {
      "for {vine.side_shoot_nodes - 1} leaves and a cluster"
    } else if can_leaf {
      "it for its leaves"
    } else {
      "it anyway"
    },
    // A waiting shoot has no nodes yet, so thinning would leave it just its first leaf.
    cuts: if can_leaf { Cuts { ..cuts, thin: "to 1 leaf in 1 week" } } else { cuts },
  }
}

fn cluster_question(cluster: Cluster, age: Size, week: Size, take cuts: Cuts) -> Card {
  flowers = cluster.tomatoes.size
  facts = if prospects.picking_week(age, week) is some(ripe_week) {
    "It draws hardest in week {week + part.hungriest_age}, and ripens in week {ripe_week}, "
      + "when a full-size tomato fetches {dollars(market.price(ripe_week))}."
  } else {
    "It can't ripen before the season ends, but it would still draw sugar."
  }

  Card {
    title: "A cluster of {flowers.with_noun("flower", "flowers")}",
    facts,
    keep: "{flowers}, for {part.cluster_cost(flowers, season.weeks_left(week))} sugar in all",
    cuts,
  }
}

test "week 20's flowers are the last to ripen" {
  cuts = Cuts { thin: "to 3", pinch: "it all off" }
  expect cluster_question(Cluster.new(4), 0, 20, cuts).facts.contains("ripens in week 26")
  expect cluster_question(Cluster.new(4), 0, 21, cuts).facts.contains("can't ripen")
}

// ---- Walking

// The card of a part on a walk, which needn't be waiting for a decision.
pub fn visit(game: Season, at: Size) -> Card {
  subject = game.plant.parts[at]
  keep = "it, and walk on"
  cuts = cuts_for(subject)
  match subject.organ {
    :leaf(_) => Card {
      title: "Walking: a leaf",
      facts: leaf_visit(subject.age, leaf_work(game, at)),
      keep,
      cuts,
    }
    :shoot(_) if subject.is_main_stem() => Card {
      title: "Walking: the tip",
      facts: "Careful: without its tip, the main stem would never bear anything new again.",
      keep: "it, and end the walk",
      cuts,
    }
    :shoot(shoot) => Card {
      title: "Walking: a side shoot",
      facts: shoot_visit(game.plant.parts.filter(each => each.parent == at))
        + if prospects.is_too_late(shoot, game.week) {
          "\nIt's too late to ripen a cluster."
        } else {
          ""
        },
      keep,
      cuts,
    }
    :cluster(cluster) => Card {
      title: "Walking: a cluster of {cluster.tomatoes.size}",
      facts: cluster_visit(cluster, prospects.picking_week(subject.age, game.week)),
      keep,
      cuts,
    }
    :removed => panic("a walk visits only living parts")
  }
}

pub fn status(subject: Part) -> Text {
  waiting = if subject.is_undecided { "It's waiting." } else { "Not waiting." }
  "Needs {subject.need()} this week. {waiting}"
}

fn leaf_visit(age: Size, work: LeafWork) -> Text {
  "It's {age.with_noun("week", "weeks")} old, and gets {work.lit}% of the light. "
    + "This week it makes {work.made} sugar. Its shade costs {work.shade_cost}."
}

fn shoot_visit(carried: [Part]) -> Text {
  leaves = carried.count(each => each.organ is :leaf(_))
  tomatoes =
    carried.sum(each => if each.organ is :cluster(cluster) { cluster.tomatoes.size } else { 0 })
  "It carries {leaves.with_noun("leaf", "leaves")} and {tomatoes.with_noun("tomato", "tomatoes")}, "
    + "which would go with it."
}

fn cluster_visit(cluster: Cluster, picking_week: Size?) -> Text {
  picking = if picking_week is some(week) {
    "It's picked in week {week} at {dollars(market.price(week))}."
  } else {
    "It can't ripen this season."
  }

  "It's at {sizes(cluster)} of full size.\n{picking}"
}

fn sizes(cluster: Cluster) -> Text {
  cluster.tomatoes.map(size => "{100 * size / part.full_tomato}%").join(", ")
}

// ---- The rest of the screen

// A cut's figure, which always has a sign.
pub fn figure(change: Int) -> Text {
  if change < 0 { "{change} sold" } else { "+{change} sold" }
}

expect [-5, 0, 14].map(change => figure(change)) == ["-5 sold", "+0 sold", "+14 sold"]

pub fn next_harvest(game: Season) -> Text {
  harvest =
    prospects.next_harvest(game.plant.parts, game.week) else return "No tomatoes are on the way."

  "The next cluster ripens in week {harvest.week}. "
    + "So far it's at {sizes(harvest.cluster)} of full size."
}

pub fn calendar(game: Season) -> Text {
  today = "Week {game.week} of {season.weeks}: {game.sky(game.week).name}"
  if game.week == season.weeks { today } else { "{today}, then {game.sky(game.week + 1).name}" }
}

pub fn news(game: Season) -> Text {
  last_week = game.last_week else return "The seedling is planted. Press ? to read how to play."
  report = last_week.report
  (drawn, needed) = (report.meal.shares.sum(), report.needs.sum())
  var line = "Week {game.week - 1}: "
    + if drawn < needed {
      "only {100 * drawn / needed}% of needs met."
    } else if report.meal.to_roots > 0 {
      "{report.meal.to_roots} spare sugar went to the roots."
    } else {
      "enough sugar for all."
    }

  sale = last_week.sale
  if sale.sold > 0 { line.add(" Sold {sale.sold} for {dollars(sale.cents)}.") }
  if sale.too_small > 0 { line.add(" {sale.too_small} too small.") }
  line
}

pub fn accounts(ledger: Ledger) -> Text {
  "Sugar: {ledger.made.with_commas()} made = {ledger.used.with_commas()} used + "
    + "{ledger.stored} stored (room for {sugar.store_capacity})"
}

// `lead` is how many cents the player is ahead of the neighbor.
pub table verdict(lead: Int) -> Str {
  600..     => "First prize at the show!"
  1..=599   => "Your neighbor asks for your secret."
  0         => "A dead heat with your neighbor."
  -600..=-1 => "A fine crop, and a close second."
  else      => "There's always next year."
}

test verdict {
  600  => "First prize at the show!"
  599  => "Your neighbor asks for your secret."
  1    => "Your neighbor asks for your secret."
  0    => "A dead heat with your neighbor."
  -1   => "A fine crop, and a close second."
  -600 => "A fine crop, and a close second."
  -601 => "There's always next year."
}

pub fn dollars(cents: Size) -> Text { "${cents / 100}.{(cents % 100).zero_pad(2)}" }

expect [0, 5, 1240].map(cents => dollars(cents)) == ["$0.00", "$0.05", "$12.40"]
