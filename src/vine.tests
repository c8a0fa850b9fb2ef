import random
import ./helpers { asked, grow_wild, short_name, wild_vine }

fn Vine.answer_all(edit self, choice: Choice) {
  while @question() is some(at) { @tend(at, choice) }
}

// The parts in a lane, from the oldest, as their initials and heights.
fn Vine.sketch(self, lane: part.Lane) -> Text {
  @parts.filter(one => one.place.lane == lane).map(short_name).join(" ")
}

test "a seedling asks about its new leaf, and then its side shoot" {
  var vine = Vine.new()
  vine.tend(asked(vine), :keep)
  vine.tend(asked(vine), :pinch)
  expect vine.question() is none
  expect vine.sketch(:middle) == "S0 L1 L2 L3" and vine.sketch(:right) == "x3"
}

test "a well-fed vine adds a node a week to each shoot" {
  vine = wild_vine(5)
  expect vine.sketch(:middle) == "S0 L1 L2 L3 L4 C4 L5 C5 L6 L7 C7 L8 C8"
  expect vine.sketch(:right) == "S3 L4 L5 C6 L7"
  expect vine.sketch(:left) == "S6 L7 L8"
}

test "side shoots take the lanes by turns, so they never overlap" {
  vine = wild_vine(26, flowers: 1)
  shoots = part.Lane.all.map(
    lane => vine.sketch(lane).words().filter(word => word.starts_with("S")).join(" ")
  )
  expect shoots == ["S6 S12 S18 S24", "S0", "S3 S9 S15 S21 S27"]
}

test "a cluster is picked seven weeks after it appears" {
  var vine = Vine.new()
  picked = grow_wild(edit vine, 8).map(report => report.picked)
  expect picked == [[], [], [], [], [], [], [], [100, 100]]
  expect vine.sketch(:middle).contains("L4 x4")
}

test "in the dark, nothing grows" {
  var vine = Vine.new()
  vine.answer_all(:pinch)
  for _ in 0..3 { expect vine.pass_week(0, 4).meal.shares.sum() == 0 }
  expect vine.parts.size == Vine.new().parts.size
}

// The sugar that's built into a part, for those that don't burn any as upkeep.
fn built_in(one: Part) -> Int? {
  match one.organ {
    :shoot(shoot) => shoot.eaten
    :cluster(cluster) => cluster.tomatoes.sum()
    :leaf(_) | :removed => none
  }
}

test "whatever is chosen, parts grow by their shares and new ones are asked about" (seed: u32) {
  var vine = Vine.new(), rng = random.new(seed)
  choices: [Choice; 6] = [:keep, :keep, :keep, :thin, :thin, :pinch]
  for _ in 0..26 {
    while vine.question() is some(at) { vine.tend(at, choices[rng.below(6)]) }
    before = vine.parts
    report = vine.pass_week(rng.between(0, 120), rng.between(4, 7))
    for at, was in before {
      if built_in(was) is some(had) and built_in(vine.parts[at]) is some(has) {
        expect has == had + report.meal.shares[at]
      }
    }

    expect vine.parts[before.size..].all(bud => bud.is_undecided)

    // However slowly a node grew, it has two parts on the main stem, or one on a side shoot.
    put_out = vine.parts.sum(one => match one.organ {
      :shoot(shoot) => shoot.nodes() * if one.place.lane is :middle { 2 } else { 1 }
      else => 0
    })

    // The seedling's two lowest nodes have just a leaf, and the stem is a part too.
    expect vine.parts.size == put_out - 2 + 1
  }
}

test "a side shoot that's pinched takes everything on it, even a part that's waiting" {
  var vine = wild_vine(3)
  expect vine.sketch(:right) == "S3 L4 L5 C6"
  others = vine.parts.filter(one => one.place.lane is not :right)
  vine.tend(vine.parts.find_where(one => one.place.lane is :right) else panic("it's there"), :pinch)
  expect vine.sketch(:right) == "x3 x4 x5 x6"
  expect vine.parts.filter(one => one.place.lane is not :right) == others
  expect not vine.parts.any(one => one.place.lane is :right and one.is_undecided)
}

// This goes by where the parts are, and not by the parents that they record.
test "whatever is cut, each living part beside the main stem is on a living shoot" (seed: u32) {
  var vine = Vine.new(), rng = random.new(seed)
  for _ in 0..26 {
    _ = grow_wild(edit vine, 1, flowers: 4)
    vine.tend(rng.below(vine.parts.size), Choice.all[rng.below(3)])
    for one in vine.parts {
      if one.place.lane is :middle or one.organ is :shoot(_) | :removed { continue }
      below = vine.parts.find_where(
        shoot => shoot.organ is :shoot(_)
          and shoot.place.lane == one.place.lane
          and 1 <= one.place.height - shoot.place.height <= 4
      )
      expect below == one.parent
    }
  }
}

test "a topped vine adds nothing to its main stem, and the rest lives on" {
  var vine = wild_vine(1)
  vine.tend(main_stem, :pinch)
  expect grow_wild(edit vine, 5).all(report => report.needs[main_stem] == 0)
  expect vine.sketch(:middle) == "S0 L1 L2 L3 L4 C4"
  expect vine.sketch(:right) == "S3 L4 L5 C6 L7"
}

test "the tip can't be thinned" {
  var vine = Vine.new()
  vine.tend(main_stem, :thin)
  expect vine == Vine.new()
}
