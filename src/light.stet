// How much light reaches each leaf, and how much sugar the leaf makes from it.
import ./part { Part, Place }
import ./sugar { Sugar }

// A leaf under this much shade gets a quarter of the light.
const deep_shade = 450

// What a young leaf in the open makes in a fair summer week, for each unit of its size.
const sugar_per_size = 3

// A leaf shades what's below it, and twice as much in its own lane.
fn shade_from(part: Part, place: Place) -> Size {
  claim if part.place.height <= place.height or part.organ is not :leaf(_) { result == 0 }
  claim if part.organ is :leaf(leaf) and part.place.height > place.height { result >= leaf.size }

  :leaf(leaf) = part.organ else return 0
  if part.place.height <= place.height { return 0 }
  if part.place.lane == place.lane { 2 * leaf.size } else { leaf.size }
}

// The percentage of the daylight that gets through to `place`.
pub fn percent_at(parts: [Part], place: Place) -> Size {
  claim (result < 100) == any other in parts {
    other.place.height > place.height and other.organ is :leaf(leaf) and leaf.size > 0
  }

  depth = deep_shade + parts.sum(other => shade_from(other, place))
  100 * deep_shade * deep_shade / (depth * depth)
}

// A leaf is at its best until it's five weeks old, and then fades to a fifth of that.
pub fn vigor_percent(age: Size) -> Size { (100 - 8 * (age - 5)).clamp(20, 100) }

// What `maker` makes in a week, among `parts`. `sun` is 100 in a fair summer week.
pub fn sugar_made(maker: Part, parts: [Part], sun: Size) -> Sugar {
  claim if maker.organ is not :leaf(_) { result == 0 }

  :leaf(leaf) = maker.organ else return 0
  millionths = sun * percent_at(parts, maker.place) * vigor_percent(maker.age)
  leaf.size * sugar_per_size * millionths / 1_000_000
}
