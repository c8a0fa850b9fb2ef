fn new_part(take organ: Organ) -> Part { Part { place: Place { lane: :middle, height: 1 }, organ } }

// Gives the part this percentage of its need each week, and returns what it drew.
fn Part.live(edit self, weeks: Size, percent: Size) -> List<Int> {
  var meals = List<Int>()
  for _ in 0..weeks {
    meal = @need() * percent / 100
    @grow(meal)
    meals.push(meal)
  }

  meals
}

fn Part.tomatoes(self) -> List<Sugar> {
  :cluster(cluster) = @organ else panic("it isn't a cluster")
  cluster.tomatoes
}

test "a tomato draws hardest four weeks after it flowers, and stops at full size" {
  var flower = new_part(:cluster(Cluster.new(1)))
  expect flower.live(7, 100) == [4, 7, 13, 23, 32, 21, 0]
}

test "a tomato that's behind asks for more in its last two weeks" {
  var flower = new_part(:cluster(Cluster.new(1)))
  _ = flower.live(5, 0)
  expect flower.live(2, 100) == [28, 18]
}

test "each tomato asks for 2% less for each place that it is from the stem" {
  expect Cluster.new(7).needs(hungriest_age) == [32, 31, 30, 30, 29, 28, 28]
}

test "every tomato of a well-fed cluster reaches full size in time" {
  flowers = each(1..=7)
  var cluster = new_part(:cluster(Cluster.new(flowers)))
  _ = cluster.live(ripening_weeks, 100)
  expect cluster.tomatoes() == List.filled(flowers, 100)
}

test "a mild shortage costs the tomatoes at the tip" {
  var cluster = new_part(:cluster(Cluster.new(7)))
  _ = cluster.live(6, 85)
  _ = cluster.live(1, 100)
  expect cluster.tomatoes()[0] == 100 and cluster.tomatoes()[6] < 100
}

test "a cluster that ends one unit short loses the tomato at its tip" {
  var cluster = new_part(:cluster(Cluster.new(4)))
  _ = cluster.live(5, 100)
  for _ in 0..2 { cluster.grow(cluster.need() - 1) }
  expect cluster.tomatoes() == [100, 100, 100, 99]
}

test "all that a cluster draws ends up in its tomatoes" {
  var cluster = new_part(:cluster(Cluster.new(each(1..=7))))
  meals = cluster.live(ripening_weeks, each(0, 13, 50, 99))
  expect cluster.tomatoes().sum() == meals.sum()
}

test "a leaf unfolds for two weeks, and then needs upkeep" {
  var leaf = new_part(:leaf(Leaf {}))
  expect leaf.live(4, 100) == [15, 15, 12, 12]
}

test "a leaf that went short stays small" {
  var leaf = new_part(:leaf(Leaf {}))
  _ = leaf.live(2, 40)
  _ = leaf.live(3, 100)
  expect leaf.organ == :leaf(Leaf { size: 22 })
  expect leaf.need() == 7  // Its upkeep is rounded up.
}

test "a grown leaf's upkeep is 30% of its size, rounded up" {
  size = each(1..=40)
  leaf = Part { ..new_part(:leaf(Leaf { size })), age: 2 }
  expect 0 <= 100 * leaf.need() - 30 * size < 100
}

test "a leaf comes up again at 8 weeks old, and every 4 after that" {
  age = each(1..=17)
  var leaf = new_part(:leaf(Leaf {}))
  _ = leaf.live(age, 100)
  expect leaf.is_undecided == [8, 12, 16].has(age)
}

test "a thinned leaf grows to half the size" {
  var leaf = new_part(:leaf(Leaf {}))
  leaf.tend(:thin)
  expect not leaf.is_undecided
  _ = leaf.live(3, 100)
  expect leaf.organ == :leaf(Leaf { size: 20, max_size: 20 })
}

test "a thinned shoot stops at one node" {
  var kept = new_part(:shoot(Shoot { max_nodes: 4 }))
  var thinned = copy kept
  thinned.tend(:thin)
  expect kept.live(5, 100) == [40, 40, 40, 40, 0]
  expect thinned.live(3, 100) == [40, 0, 0]
}

test "a cluster is thinned a flower at a time, down to one" {
  var cluster = new_part(:cluster(Cluster.new(3)))
  for flowers in [2, 1, 1] {
    cluster.tend(:thin)
    expect cluster.tomatoes().size == flowers and cluster.is_undecided
  }
}

test "a growing shoot stops at the nodes that it has, even partway to another" {
  var shoot = new_part(:shoot(Shoot { eaten: each(40..160), max_nodes: 4 }))
  expect shoot.need() > 0 and shoot.can_thin()
  shoot.tend(:thin)
  expect shoot.need() == 0 and not shoot.can_thin()
}

test "a shoot that's thinned short of its first node grows on to it" {
  var shoot = new_part(:shoot(Shoot { eaten: 25, max_nodes: 4 }))
  shoot.tend(:thin)
  expect not shoot.can_thin()
  expect shoot.live(2, 100) == [15, 0]
}

expect not new_part(:shoot(Shoot { eaten: 160, max_nodes: 4 })).can_thin()

test "thinning a swelling cluster takes its tip tomato, and raises no question" {
  var cluster = new_part(:cluster(Cluster.new(4)))
  _ = cluster.live(4, 100)
  expect cluster.tomatoes() == [47, 43, 43, 42]
  cluster.tend(:thin)
  expect cluster.tomatoes() == [47, 43, 43] and not cluster.is_undecided
}

test "a leaf can be halved again and again, and still comes up at its usual age" {
  var leaf = new_part(:leaf(Leaf {}))
  _ = leaf.live(7, 100)
  for size in [20, 10, 5, 2, 1, 1] {
    leaf.tend(:thin)
    expect leaf.organ == :leaf(Leaf { size, max_size: size }) and not leaf.is_undecided
  }

  _ = leaf.live(1, 100)
  expect leaf.is_undecided
}
