// The whole plant, and what happens to it in a week.
import ./light
import ./part { Choice, Cluster, Leaf, Part, Place, Shoot, main_stem }
import ./sugar { Ledger, Meal, Sugar }

const seedling_nodes = 3

// Each node of the main stem has a leaf. Every third has a side shoot, and the rest have clusters.
const nodes_per_side_shoot = 3

// A side shoot has one cluster, and a leaf at each of its other nodes.
pub const side_shoot_nodes = 4
const side_cluster_node = 3

// A part keeps its position in `parts` for the whole season, even after it's removed.
pub type Vine { pub readonly parts: List<Part>, pub readonly ledger: Ledger }
  // A removed part never comes back.
  claim every method { stay_removed(old @parts, @parts) }

  // Nor does it come up for a decision.
  claim every each in @parts {
    if each.organ is :removed { not each.is_undecided }
  }

  // Nothing lives on a side shoot that's been pinched off.
  claim every each in @parts {
    if each.organ is not :removed { is_attached(each, @parts) }
  }

  // Only the main stem climbs the middle lane, and only it has side shoots.
  claim every at, each in @parts {
    if each.organ is :shoot(_) {
      each.parent == main_stem and (each.place.lane is :middle) == (at == main_stem)
    }
  }

  // The main stem comes first, and grows without limit unless it's been topped.
  claim @parts.size > 0
    and not @parts[main_stem].is_undecided
    and @parts[main_stem].organ is :shoot(stem)
    and (stem.max_nodes is none or stem.max_nodes == stem.nodes())

  // Once it's topped, it stays just as it is.
  claim every method {
    if (old @parts)[main_stem].is_topped() {
      @parts[main_stem].organ == (old @parts)[main_stem].organ
    }
  }

// A part's parent is a living shoot that's no longer a question. A leaf or a cluster is in its
// lane.
spec fn is_attached(child: Part, parts: [Part]) -> Bool {
  parts.get(child.parent) is some(parent)
    and parent.organ is :shoot(_)
    and not parent.is_undecided
    and (child.organ is :shoot(_) or child.place.lane == parent.place.lane)
}

pub spec fn stay_removed(before: [Part], after: [Part]) -> Bool {
  after.size >= before.size and every at in 0..before.size {
    if before[at].organ is :removed { after[at].organ is :removed }
  }
}

// What happened in a week. `made`, `needs` and the meal's shares have an entry for each part that
// the vine began the week with. `picked` has the size of each tomato that ripened.
pub data Report { made: List<Sugar>, needs: List<Sugar>, meal: Meal, picked: List<Sugar> }

// A seedling has grown leaves below its top node, which is new.
pub fn Vine.new() -> Vine {
  claim result.ledger.made == 0
  claim every each in result.parts { each.organ is not :cluster(_) }
  claim every each in result.parts[1..] { each.is_undecided == (each.age == 0) }

  stem = Shoot { eaten: seedling_nodes * part.node_cost, max_nodes: none }
  ground = Place { lane: :middle, height: 0 }
  var parts: List<Part> = [Part { place: ground, organ: :shoot(stem), is_undecided: false }]
  for height in 1..seedling_nodes {
    parts.push(Part {
      place: Place { lane: :middle, height },
      organ: :leaf(Leaf { size: part.full_leaf }),
      age: seedling_nodes + 1 - height,
      is_undecided: false,
    })
  }

  Vine { parts: parts + buds_at(main_stem, ground, seedling_nodes, 0), ledger: Ledger.new() }
}

// The new parts at this node of the shoot at position `parent`, which starts at `base`.
fn buds_at(parent: Size, base: Place, node: Size, flowers: Size) -> List<Part> {
  claim every bud in result { bud.is_undecided and is_bud(bud, flowers) }

  place = Place { ..base, height: base.height + node }
  leaf = Part { place, organ: :leaf(Leaf {}), parent }
  cluster = Part { place, organ: :cluster(Cluster.new(flowers)), parent }
  if base.lane is not :middle {
    return if node == side_cluster_node { [cluster] } else { [leaf] }
  }

  if node % nodes_per_side_shoot != 0 { return [leaf, cluster] }

  beside = Place { ..place, lane: if node % 2 == 0 { :left } else { :right } }
  [leaf, Part { place: beside, organ: :shoot(Shoot { max_nodes: side_shoot_nodes }), parent }]
}

// The fewest weeks until this side shoot puts out its cluster, at a node a week. It's none if the
// cluster is already out, or the shoot will stop short of it.
pub fn weeks_to_flower(shoot: Shoot) -> Size? {
  nodes_to_go = side_cluster_node - shoot.nodes()
  stops_short = shoot.max_nodes is some(limit) and limit < side_cluster_node
  if nodes_to_go <= 0 or stops_short { none } else { nodes_to_go }
}

// The position of the next part to decide on. Clusters come last, since how many flowers the vine
// can afford depends on the other decisions.
pub fn Vine.question(self) -> Size? {
  claim (result is none) == every each in @parts { not each.is_undecided }
  claim if result is some(at) { at < @parts.size and @parts[at].is_undecided }
  claim if result is some(at) and @parts[at].organ is :cluster(_) {
    every each in @parts {
      if each.is_undecided { each.organ is :cluster(_) }
    }
  }

  greenery = @parts.find_where(each => each.is_undecided and each.organ is not :cluster(_))
  greenery else @parts.find_where(each => each.is_undecided)
}

// The choice is carried out on the part at `target`. A side shoot that's pinched takes everything
// on it too, and nothing else changes.
pub spec fn is_tended(before: Vine, target: Int, choice: Choice, after: Vine) -> Bool {
  after.ledger == before.ledger
    and after.parts.size == before.parts.size
    and every at, was in before.parts {
      if at == target {
        part.is_outcome(was, choice, after.parts[at])
      } else if choice is :pinch and target != main_stem and was.parent == target {
        after.parts[at] == Part { ..was, organ: :removed, is_undecided: false }
      } else {
        after.parts[at] == was
      }
    }
}

pub spec fn are_others_unchanged(before: [Part], target: Int, after: [Part]) -> Bool {
  after.size == before.size and every at, was in before { at == target or after[at] == was }
}

// Keeps or cuts the part at `at`. If that part is waiting for a decision, this is its answer.
pub fn Vine.tend(edit self, at: Size, choice: Choice) {
  require at < @parts.size
  claim is_tended(old self, at, choice, self)

  // Answering a question changes no other part, since nothing grows on a shoot that's still
  // waiting.
  claim if (old @parts)[at].is_undecided { are_others_unchanged(old @parts, at, @parts) }

  @parts[at].tend(choice)
  if choice is :pinch and at != main_stem {
    for edit each in @parts {
      if each.parent == at { each.tend(:pinch) }
    }
  }
}

// Every question is settled, and nothing else changes.
pub spec fn is_all_kept(before: Vine, after: Vine) -> Bool {
  after.ledger == before.ledger
    and after.parts.size == before.parts.size
    and every at, was in before.parts { part.is_outcome(was, :keep, after.parts[at]) }
}

pub fn Vine.keep_the_rest(edit self) {
  claim is_all_kept(old self, self)

  for edit each in @parts { each.is_undecided = false }
}

// Each leaf works in the shade of the parts that the week began with. Those parts share the sugar
// by their needs, and the ledger records just what they made and drew.
pub spec fn is_fed(before: Vine, sun: Size, report: Report, after: Ledger) -> Bool {
  report.made == before.parts.map(each => light.sugar_made(each, before.parts, sun))
    and report.needs == before.parts.map(each => each.need())
    and sugar.is_fair(report.meal.shares, before.ledger.stored + report.made.sum(), report.needs)
    and after.made == before.ledger.made + report.made.sum()
    and after.used == before.ledger.used + report.meal.shares.sum() + report.meal.to_roots
}

// Whether this is a cluster's last week on the vine.
spec fn ripens(bearer: Part) -> Bool {
  bearer.organ is :cluster(_) and bearer.age + 1 >= part.ripening_weeks
}

// A cluster that ripened is gone, and every other part has grown by its own share.
pub spec fn have_grown(before: [Part], shares: [Sugar], after: [Part]) -> Bool {
  every at, was in before {
    if ripens(was) {
      after[at].organ is :removed
    } else {
      part.is_grown(was, shares[at], after[at])
    }
  }
}

// `picked` has the tomatoes of each cluster that ripened, in order, and nothing else. They've grown
// by just that cluster's share.
pub spec fn is_harvest(before: [Part], shares: [Sugar], picked: [Sugar]) -> Bool {
  last = before.last() else return picked.is_empty()
  at = before.size - 1
  if ripens(last) and last.organ is :cluster(cluster) {
    earlier = picked.size - cluster.tomatoes.size
    earlier >= 0
      and shares.get(at) is some(share)
      and part.is_swollen(cluster, last.age, share, picked[earlier..])
      and is_harvest(before[..at], shares, picked[..earlier])
  } else {
    is_harvest(before[..at], shares, picked)
  }
}

// Every new part and every aging leaf waits for a decision, and no other part does.
pub spec fn are_asked_about(before: [Part], after: [Part]) -> Bool {
  every at, each in after {
    each.is_undecided == (at >= before.size or part.is_due_for_review(each))
  }
}

// A new shoot or cluster has drawn no sugar yet, and a new cluster has all of its flowers.
spec fn is_bud(bud: Part, flowers: Int) -> Bool {
  bud.age == 0 and match bud.organ {
    :leaf(leaf) => leaf == Leaf {}
    :shoot(shoot) => shoot.eaten == 0
    :cluster(cluster) => cluster.tomatoes.size == flowers
      and every size in cluster.tomatoes { size == 0 }
    :removed => false
  }
}

spec fn has_growing_parent(bud: Part, parts: [Part]) -> Bool {
  parts.get(bud.parent) is some(parent) and parent.organ is :shoot(shoot) and not shoot.is_stopped()
}

pub spec fn have_budded(before: [Part], flowers: Int, after: [Part]) -> Bool {
  every at in before.size..after.size { is_bud(after[at], flowers) }
}

// `flowers` is the size of any cluster that appears this week.
pub fn Vine.pass_week(edit self, sun: Size, flowers: Size) -> Report {
  require @question() is none

  claim is_fed(old self, sun, result, @ledger)
  claim have_grown(old @parts, result.meal.shares, @parts)
  claim is_harvest(old @parts, result.meal.shares, result.picked)
  claim have_budded(old @parts, flowers, @parts)
  claim are_asked_about(old @parts, @parts)

  // A removed part neither makes nor draws sugar.
  claim every at, each in old @parts {
    if each.organ is :removed { result.made[at] == 0 and result.meal.shares[at] == 0 }
  }

  // A shoot that's stopped, such as a topped main stem, draws nothing and puts out nothing.
  claim every at, each in old @parts {
    if each.organ is :shoot(shoot) and shoot.is_stopped() { result.meal.shares[at] == 0 }
  }

  claim every bud in @parts[(old @parts).size..] { has_growing_parent(bud, old @parts) }

  made = @parts.map(each => light.sugar_made(each, @parts, sun))
  needs = @parts.map(each => each.need())
  meal = @ledger.feed(made.sum(), needs)

  var buds = List<Part>(), picked = List<Sugar>()
  for at, share in meal.shares {
    invariant is_harvest((old @parts)[..at], meal.shares, picked)
    invariant every each in @parts[..at] { each.is_undecided == part.is_due_for_review(each) }
    invariant every bud in buds { bud.is_undecided and is_bud(bud, flowers) }

    buds.append(grow(edit @parts[at], at, share, flowers))
    picked.append(pick_if_ripe(edit @parts[at]))
  }

  @parts.append(buds)
  Report { made, needs, meal, picked }
}

// Grows the part at position `at` for a week, and returns any new parts that it puts out.
fn grow(edit grower: Part, at: Size, meal: Sugar, flowers: Size) -> List<Part> {
  proved require meal <= grower.need()

  nodes_before = if grower.organ is :shoot(shoot) { shoot.nodes() } else { 0 }
  grower.grow(meal)
  if grower.organ is :shoot(shoot) and shoot.nodes() > nodes_before {
    return buds_at(at, grower.place, shoot.nodes(), flowers)
  }

  []
}

// A cluster ripens on time whatever size its tomatoes are.
fn pick_if_ripe(edit bearer: Part) -> List<Sugar> {
  :cluster(cluster) = copy bearer.organ else return []
  if bearer.age < part.ripening_weeks { return [] }
  bearer.organ = :removed
  cluster.tomatoes
}
