// How much light reaches each leaf, and how much sugar the leaf makes from it.
import ./part { Part, Place }
import ./sugar { Sugar }

// A leaf under this much shade gets a quarter of the light.
const deep_shade = 450

// What a young leaf in the open makes in a fair summer week, for each unit of its size.
const sugar_per_size = 3

// A leaf shades what's below it, and twice as much in its own lane.
fn shade_from(part: Part, place: Place) -> Size {
  claim if part.place.height <= place.height or part.organ is not :leaf(_) { result == 0 }
  claim if part.organ is :leaf(leaf) and part.place.height > place.height { result >= leaf.size }

  :leaf(leaf) = part.organ else return 0
  if part.place.height <= place.height { return 0 }
  if part.place.lane == place.lane { 2 * leaf.size } else { leaf.size }
}

// The size of a part, if it's a leaf that's higher than `place`.
spec fn cover(part: Part, place: Place) -> Int {
  if part.organ is :leaf(leaf) and part.place.height > place.height { leaf.size } else { 0 }
}

// Every higher leaf counts once, and those in the same lane count again.
spec fn shade_at(parts: [Part], place: Place) -> Int {
  parts.sum(other => cover(other, place) * if other.place.lane == place.lane { 2 } else { 1 })
}

spec fn percent_through(shade: Int) -> Int {
  100 * deep_shade * deep_shade / ((deep_shade + shade) * (deep_shade + shade))
}

// The percentage of the daylight that gets through to `place`.
pub fn percent_at(parts: [Part], place: Place) -> Size {
  claim result == percent_through(shade_at(parts, place))
  claim result <= 100
  claim (result < 100) == any other in parts {
    other.place.height > place.height and other.organ is :leaf(leaf) and leaf.size > 0
  }

  depth = deep_shade + parts.sum(other => shade_from(other, place))
  100 * deep_shade * deep_shade / (depth * depth)
}

// A leaf is at its best until it's five weeks old, and then fades to a fifth of that.
pub fn vigor_percent(age: Size) -> Size { (100 - 8 * (age - 5)).clamp(20, 100) }

// What `maker` makes in a week, among `parts`. `sun` is 100 in a fair summer week.
pub fn sugar_made(maker: Part, parts: [Part], sun: Size) -> Sugar {
  claim if maker.organ is not :leaf(_) { result == 0 }

  // A leaf makes what it would in the open, cut down to the light that reaches it.
  claim if maker.organ is :leaf(leaf) {
    in_the_open = leaf.size * sugar_per_size * sun * vigor_percent(maker.age)
    result == in_the_open * percent_at(parts, maker.place) / 1_000_000
  }

  :leaf(leaf) = maker.organ else return 0
  millionths = sun * percent_at(parts, maker.place) * vigor_percent(maker.age)
  leaf.size * sugar_per_size * millionths / 1_000_000
}

// How many leaves are in the shade of a leaf at `place`.
pub fn leaves_below(parts: [Part], place: Place) -> Size {
  parts.count(other => other.organ is :leaf(_) and other.place.height < place.height)
}

// How much more the other leaves would make in a week without the leaf at `at`.
pub fn shade_cost(parts: [Part], at: Size, sun: Size) -> Int {
  others = parts[..at] + parts[at + 1..]
  others.sum(other => sugar_made(other, others, sun) - sugar_made(other, parts, sun))
}

// Nothing that happens level with a place, or below it, changes the light that it gets.
pub proof fn only_higher_parts_matter(parts: [Part], changed: [Part], place: Place) {
  require changed.size == parts.size
  require every at, was in parts {
    changed[at] == was or max(was.place.height, changed[at].place.height) <= place.height
  }

  claim if percent_at(parts, place) returns before {
    if percent_at(changed, place) returns after { after == before }
  }

  prove shade_at(changed, place) == shade_at(parts, place)
}
