// One part of the vine: what it needs, how it grows, and what thinning does to it.
import ./sugar { Sugar }

// The main stem climbs the middle lane, and side shoots climb beside it.
pub type Lane = left | middle | right

// A height counts nodes from the ground.
pub data Place { lane: Lane, height: Size }

pub type Organ = leaf(Leaf) | shoot(Shoot) | cluster(Cluster) | removed

// The main stem's position among the vine's parts.
pub const main_stem = 0

// An age is in weeks. `parent` is the position of the shoot that put this part out.
pub data Part {
  place: Place,
  organ: Organ,
  parent: Size = main_stem,
  age: Size = 0,
  is_undecided: Bool = true,
}

pub type Choice = keep | thin | pinch

// ---- Leaves

pub const full_leaf = 40
const leaf_bud = 10
const leaf_growth = 15
const unfolding_weeks = 2
const upkeep_percent = 30

// An aging leaf comes up for a decision at this age, and then again after each interval.
const old_age = 8
const review_interval = 4

// A leaf that goes short while it unfolds never reaches its `max_size`.
pub data Leaf { size: Size = leaf_bud, max_size: Size = full_leaf }

fn Leaf.need(self, age: Size) -> Sugar {
  if age < unfolding_weeks { return min(leaf_growth, @max_size - @size) }
  (@size * upkeep_percent).ceil_div(100)
}

// ---- Shoots

// A shoot asks for one node's sugar a week, so a hungry one just grows more slowly.
pub const node_cost = 40

// The main stem is a shoot with no `max_nodes`, until it's topped.
pub data Shoot { eaten: Sugar = 0, max_nodes: Size? }

pub fn Shoot.nodes(self) -> Int { @eaten / node_cost }

// A shoot that's cut short may be partway to a node that it will never reach.
pub fn Shoot.is_stopped(self) -> Bool { @max_nodes is some(limit) and @nodes() >= limit }

// Where thinning would stop it.
pub fn Shoot.thinned_nodes(self) -> Size { max(@nodes(), 1) }

fn Shoot.need(self) -> Sugar {
  if @is_stopped() { return 0 }
  max_nodes = @max_nodes else return node_cost
  min(node_cost, max_nodes * node_cost - @eaten)
}

// ---- Clusters

pub const full_tomato = 100
pub const ripening_weeks = 7
pub const hungriest_age = 4

// The most that a tomato draws in a week. These add up to more than a full tomato, so one can catch
// up after a mild shortage.
table appetite(age: Size) -> Sugar {
  0    => 4
  1    => 7
  2    => 13
  3    => 23
  4    => 32
  5    => 28
  6    => 18
  else => 0
}

claim every age: Size { appetite(age) <= appetite(hungriest_age) }

// A tomato's size is the sugar that it has drawn. The one nearest the stem comes first.
pub type Cluster { pub readonly tomatoes: List<Sugar> }
  // No tomato is bigger than one that's nearer the stem, so a shortage costs those at the tip.
  claim every at in 1..@tomatoes.size { @tomatoes[at] <= @tomatoes[at - 1] }

pub fn Cluster.new(flowers: Size) -> Cluster { Cluster { tomatoes: List.filled(flowers, 0) } }

// Tomatoes farther from the stem draw less strongly, so they're the first to end up small.
fn Cluster.needs(self, age: Size) -> List<Sugar> {
  List.filled_by(@tomatoes.size, position => {
    strength_percent = 100 - 2 * position
    min(appetite(age) * strength_percent / 100, full_tomato - @tomatoes[position])
  })
}

// The tomatoes share `meal` by their needs, and grow by that much between them. None shrinks, and
// none grows past full size.
pub spec fn is_swollen(before: Cluster, age: Size, meal: Sugar, after: [Sugar]) -> Bool {
  shares = sugar.share(meal, before.needs(age))
  after.size == before.tomatoes.size
    and shares.size == after.size
    and after.sum() == before.tomatoes.sum() + meal
    and every position, size in before.tomatoes {
      after[position] == size + shares[position] and after[position] <= full_tomato
    }
}

fn Cluster.swell(edit self, age: Size, meal: Sugar) {
  proved require meal <= @needs(age).sum()
  claim is_swollen(old self, age, meal, @tomatoes)

  needs = @needs(age)
  shares = sugar.share(meal, needs)
  prove every at in 1..@tomatoes.size {
    @tomatoes[at] + shares[at] <= @tomatoes[at - 1] + shares[at - 1]
  } by {
    sugar.lead_is_kept(shares, meal, needs, at, @tomatoes[at - 1] - @tomatoes[at])
  }

  for position, share in shares { @tomatoes[position] += share }
}

// What a new cluster draws in its first `weeks`, with sugar to spare.
pub fn cluster_cost(flowers: Size, weeks: Size) -> Sugar {
  var cluster = Cluster.new(flowers)
  for age in 0..weeks { cluster.swell(age, cluster.needs(age).sum()) }
  cluster.tomatoes.sum()
}

// ---- Any part

pub fn Part.is_main_stem(self) -> Bool { @organ is :shoot(_) and @place.lane is :middle }

// Whether this is the main stem, with its tip pinched off.
pub fn Part.is_topped(self) -> Bool {
  @is_main_stem() and @organ is :shoot(stem) and stem.is_stopped()
}

// The sugar that this part asks for this week.
pub fn Part.need(self) -> Sugar {
  match @organ {
    :leaf(leaf) => leaf.need(@age)
    :shoot(shoot) => shoot.need()
    :cluster(cluster) => cluster.needs(@age).sum()
    :removed => 0
  }
}

// A living part is a week older, and bigger by just what it drew, unless that was a leaf's upkeep.
pub spec fn is_grown(before: Part, meal: Sugar, after: Part) -> Bool {
  if before.organ is :removed { return after == before }

  after.place == before.place
    and after.age == before.age + 1
    and match (before.organ, after.organ) {
      (:leaf(was), :leaf(now)) => now.max_size == was.max_size
        and now.size == was.size + if before.age < unfolding_weeks { meal } else { 0 }
      (:shoot(was), :shoot(now)) => now.max_nodes == was.max_nodes and now.eaten == was.eaten + meal
      (:cluster(was), :cluster(now)) => is_swollen(was, before.age, meal, now.tomatoes)
      else => false
    }
}

// Whether this leaf has reached one of the ages at which it comes up again.
pub spec fn is_due_for_review(aging: Part) -> Bool {
  aging.organ is :leaf(_) and aging.age >= 8 and aging.age % 4 == 0
}

// Lives through a week on `meal`.
pub fn Part.grow(edit self, meal: Sugar) {
  proved require meal <= @need()
  claim is_grown(old self, meal, self)
  claim if @organ is not :removed { @is_undecided == is_due_for_review(self) }

  match edit @organ {
    :leaf(leaf) => if @age < unfolding_weeks { leaf.size += meal }
    :shoot(shoot) => shoot.eaten += meal
    :cluster(cluster) => cluster.swell(@age, meal)
    :removed => return
  }

  @age += 1
  @is_undecided = @organ is :leaf(_) and @age >= old_age and (@age - old_age) % review_interval == 0
}

// A cluster's last flower can only be pinched off, and a side shoot can only be stopped short of
// where it would stop anyway.
pub fn Part.can_thin(self) -> Bool {
  claim if @organ is :leaf(leaf) { result == (leaf.size / 2 > 0) }
  claim if @organ is :shoot(shoot) {
    result == (shoot.max_nodes is some(limit) and limit > 1 and shoot.eaten < limit * node_cost)
  }

  claim if @organ is :cluster(cluster) { result == (cluster.tomatoes.size >= 2) }

  match @organ {
    :leaf(leaf) => leaf.size > 1
    :shoot(shoot) => shoot.max_nodes is some(limit) and shoot.thinned_nodes() < limit
    :cluster(cluster) => cluster.tomatoes.size > 1
    :removed => false
  }
}

// What each choice does to a part. None of them moves it or changes its age.
pub spec fn is_outcome(before: Part, choice: Choice, after: Part) -> Bool {
  settled = Part { ..before, is_undecided: false }
  match choice {
    :keep => after == settled
    :pinch if before.is_main_stem() => is_stopped_where_it_was(before.organ, after.organ)
      and after == Part { ..settled, organ: after.organ }
    :pinch => after == Part { ..settled, organ: :removed }
    :thin if not before.can_thin() => after == before
    :thin => is_thinned(before.organ, after.organ)
      and after == Part {
        ..before,
        organ: after.organ,
        is_undecided: before.is_undecided and after.organ is :cluster(_),
      }
  }
}

spec fn is_stopped_where_it_was(before: Organ, after: Organ) -> Bool {
  before is :shoot(was) and after is :shoot(now) and now.eaten == was.eaten and now.is_stopped()
}

spec fn is_thinned(before: Organ, after: Organ) -> Bool {
  match (before, after) {
    (:leaf(was), :leaf(now)) => now.size == was.size / 2 and now.max_size == was.max_size / 2
    (:shoot(was), :shoot(now)) => now.eaten == was.eaten
      and now.max_nodes is some(limit)
      and limit == max(was.eaten / node_cost, 1)
    (:cluster(was), :cluster(now)) =>
      now.tomatoes.size == was.tomatoes.size - 1 and now.tomatoes.is_prefix_of(was.tomatoes)
    else => false
  }
}

// A cluster is thinned one flower at a time, so one that's undecided stays so until it's kept or
// pinched.
pub fn Part.tend(edit self, choice: Choice) {
  claim is_outcome(old self, choice, self)

  if choice is :thin and not @can_thin() { return }
  @is_undecided = @is_undecided and choice is :thin and @organ is :cluster(_)
  match choice {
    :keep => {}
    :thin => @thin()
    :pinch => @pinch()
  }
}

// The main stem loses only its tip, since it holds up everything else.
fn Part.pinch(edit self) {
  if @is_main_stem() and @organ is :shoot(stem) {
    @organ = :shoot(Shoot { ..stem, max_nodes: stem.nodes() })
  } else {
    @organ = :removed
  }
}

fn Part.thin(edit self) {
  match edit @organ {
    :leaf(leaf) => leaf = Leaf { size: leaf.size / 2, max_size: leaf.max_size / 2 }
    :shoot(shoot) => shoot.max_nodes = shoot.thinned_nodes()
    :cluster(cluster) => _ = cluster.tomatoes.pop()
    :removed => {}
  }
}
